#!/bin/sh
# Splits a hundred panoramas with the built program, $PROGRAM, for a window of 256 bytes.
set -eu

# $1 is their kind. $2 is how many parts it takes to fill each in turn with whole panoramas.
split_hundred() {
  awk -v kind="$1" -f "$(dirname "$0")/hundred.awk" > commands
  rm -f part.*
  "$PROGRAM" pack commands -o part --window 256 --split > outline
  "$PROGRAM" expand part.* -o expanded
  cmp commands expanded
  [ "$(ls part.* | wc -l)" -le "$2" ]
  for part in part.*; do [ "$(wc -c < "$part")" -le 256 ]; done
}

split_hundred varied 15
split_hundred stowed 17
