#!/bin/sh
# Splits a hundred panoramas with the built program, $PROGRAM, for a window of 256 bytes.
set -eu

# $1 follows each panorama. $2 is how many parts it takes to fill each in turn with whole panoramas.
split_hundred() {
  awk -v between="$1" 'BEGIN {
    for (p = 0; p < 100; p++) {
      for (row = 0; row < 2 + 3 * p % 7; row++) {
        for (frame = 0; frame < 6 + 11 * p % 35; frame++) {
          printf "POINT az=%d el=%d\n", p * p % 181 + frame * (1 + 5 * p % 12), p * p % 61 - 30 + 5 * row
          printf "EXPOSE %d\nSAVE img_%05d\nPAUSE 2\n", 20 + p * p % 379, images++
        }
      }
      printf "%s", between
    }
  }' > commands

  rm -f part.*
  "$PROGRAM" pack commands -o part --window 256 --split > outline
  "$PROGRAM" expand part.* -o expanded
  cmp commands expanded
  [ "$(ls part.* | wc -l)" -le "$2" ]
  for part in part.*; do [ "$(wc -c < "$part")" -le 256 ]; done
}

split_hundred '' 15
split_hundred 'POINT az=0 el=0\nPAUSE 2\n' 17
