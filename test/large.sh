#!/bin/sh
# Packs large inputs with the built program, $PROGRAM, and checks what comes back and its size.
set -eu

# Packs the file `commands`, which has to come back the same, fit a window of $1 bytes, and be
# counted rightly by the outline.
round_trip() {
  "$PROGRAM" pack commands -o packed --window "$1" > outline
  "$PROGRAM" expand packed -o expanded
  cmp commands expanded
  head -n 1 outline
  [ "$(head -n 1 outline | tr -d , | cut -d ' ' -f 2)" -eq "$(wc -l < commands)" ]
}

# A million commands, with an exception in every 997th frame and an extra command in every 50th row.
# No rule gives its window, which is about a tenth more than the 722 bytes that the search reaches.
awk 'BEGIN {
  for (row = 0; row < 250; row++) {
    printf "TILT %.1f\n", row * 0.5 - 60
    if (row % 50 == 7) print "CALIBRATE"
    for (column = 0; column < 400; column++) {
      printf "TURN %.2f\n", column * 0.75
      for (filter = 1; filter <= 4; filter++) {
        is_odd = (row * 400 + column) % 997 == 500 && filter == 2
        printf "FILTER L%d\nEXPOSE %d\n", filter, is_odd ? 300 + column : 80 + 20 * filter
      }
      print "PAUSE 2"
    }
  }
}' > commands
round_trip 800

# The same, filled out to the largest block.
"$PROGRAM" pack commands -o filled --block 4096 > outline
[ "$(wc -c < filled)" -eq 4096 ]
"$PROGRAM" expand filled | cmp - commands

# Packs a hundred panoramas of the kind $1 into a window of $2 bytes.
pack_hundred() {
  awk -v kind="$1" -f "$(dirname "$0")/hundred.awk" > commands
  round_trip "$2"
}

# Each window is the size, by FORMAT.md, of the whole file that has one nest for each panorama. So
# it's what rule 9 in NOTES.md allows, and doesn't come from the search.
pack_hundred varied 2534
pack_hundred stowed 3034          # The same nests, and 5 bytes for the commands after each.
pack_hundred largest 2582         # This and the next come nearest to the limit on the search's work.
pack_hundred one_width 2505
pack_hundred filters 23981        # Each frame is written out, with no loop over its filters.
pack_hundred back_and_forth 4925  # A nest is a loop over pairs of rows, and one for an odd last row.
pack_hundred lead_in 2268         # Each row's TILT and EXPOSE come before its loop over frames.
pack_hundred tenths 1704          # Whole degrees and tenths each have their own form of POINT.

# These are nearly regular at every period, and would each take about a minute if the search had no limit.
# Their windows allow 7 bytes for each SEEK, and 2 for each SET with 20 for the rest of the file. That's
# about what they take with no loops.
awk 'BEGIN { for (i = 0; i < 100000; i++) printf "SEEK %.0f 7\n", i * i }' > commands
round_trip 700000
awk 'BEGIN { x = 1; for (i = 0; i < 100000; i++) { x = x * 16807 % 2147483647; print "SET", x % 2 } }' > commands
round_trip 200020
