#!/bin/sh
# Tests the output and exit codes of the built program, $PROGRAM. It runs in an empty folder.
set -eu

# Runs a command, saves what it prints in the files out and err, and checks its exit code.
expect_exit() {
  expected_code=$1
  shift
  code=0
  "$@" > out 2> err || code=$?
  if [ "$code" != "$expected_code" ]; then
    echo "$*: expected exit code $expected_code, but got $code: $(cat err)"
    exit 1
  fi
}

printf 'TURN 0\nTURN 7.5\nPAUSE\n' > commands
expect_exit 0 "$PROGRAM" pack commands -o packed
expect_exit 0 "$PROGRAM" expand packed
cmp commands out

expect_exit 1 "$PROGRAM" expand commands
expect_exit 2 "$PROGRAM" expand missing

# Standard output carries the packed bytes alone when it's named as the output.
"$PROGRAM" pack - -o /dev/stdout < commands | "$PROGRAM" expand - > out
cmp commands out

# So it does under another name. An outline after those bytes would overrun the window.
ln -s /dev/stdout uplink
"$PROGRAM" pack commands -o uplink | cmp - packed
expect_exit 0 "$PROGRAM" pack commands -o uplink
cmp packed out

# Those bytes are filled out to whole blocks as a file's are.
"$PROGRAM" pack commands -o /dev/stdout --block 4096 | cat > filled
[ "$(wc -c < filled)" -eq 4096 ]
expect_exit 0 "$PROGRAM" expand filled
cmp commands out

# The input is safe from being overwritten when it's given on standard input too.
cp commands original
expect_exit 2 "$PROGRAM" pack - -o commands < commands
cmp original commands

# Parts go beside an output in any folder, and nothing else is left there.
awk 'BEGIN { for (n = 0; n < 255; n++) printf "C%03d\n", n }' > unlike
mkdir work passes
(cd work && expect_exit 0 "$PROGRAM" pack ../unlike -o ../passes/day --window 21 --split)
[ "$(ls -A passes | wc -l)" -eq 255 ]
expect_exit 0 "$PROGRAM" expand passes/*
cmp unlike out

# No part goes to standard output, or over an input that's given on standard input.
expect_exit 2 "$PROGRAM" pack commands -o uplink --window 99 --split
ln -s /dev/stdout linked.1
expect_exit 2 "$PROGRAM" pack commands -o linked --window 99 --split
[ ! -s out ]
cp commands plan.1
expect_exit 2 "$PROGRAM" pack - -o plan --window 99 --split < plan.1
cmp commands plan.1

# A word that isn't UTF-8 is matched by its bytes.
printf 'FIRST COMMAND\nG\260 SECOND COMMAND\n' > latin
expect_exit 0 "$PROGRAM" pack latin -o latin --window 36 --split --cut-before "$(printf 'G\260')"
