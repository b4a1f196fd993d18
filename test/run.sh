#!/bin/sh
# Tests the output and exit codes of the built program, $PROGRAM. It runs in an empty folder.
set -eu

# Runs a command, saves what it prints in the files out and err, and checks its exit code.
expect_exit() {
  expected_code=$1
  shift
  code=0
  "$@" > out 2> err || code=$?
  if [ "$code" != "$expected_code" ]; then
    echo "$*: expected exit code $expected_code, but got $code: $(cat err)"
    exit 1
  fi
}

printf 'TURN 0\nTURN 7.5\nPAUSE\n' > commands
expect_exit 0 "$PROGRAM" pack commands -o packed
expect_exit 0 "$PROGRAM" expand packed
cmp commands out

expect_exit 1 "$PROGRAM" expand commands
expect_exit 2 "$PROGRAM" expand missing

# Standard output carries the packed bytes alone when it's named as the output.
"$PROGRAM" pack - -o /dev/stdout < commands | "$PROGRAM" expand - > out
cmp commands out

# So it does under another name. An outline after those bytes would overrun the window.
ln -s /dev/stdout uplink
"$PROGRAM" pack commands -o uplink | cmp - packed
expect_exit 0 "$PROGRAM" pack commands -o uplink
cmp packed out

# The input is safe from being overwritten when it's given on standard input too.
cp commands original
expect_exit 2 "$PROGRAM" pack - -o commands < commands
cmp original commands
