#!/bin/sh
# Packs large inputs with the built program, $PROGRAM, and checks what comes back and its size.
set -eu

# Packs the file `commands`, which has to come back the same, fit a window of $1 bytes, and be
# counted rightly by the outline.
round_trip() {
  "$PROGRAM" pack commands -o packed --window "$1" > outline
  "$PROGRAM" expand packed -o expanded
  cmp commands expanded
  head -n 1 outline
  [ "$(head -n 1 outline | tr -d , | cut -d ' ' -f 2)" -eq "$(wc -l < commands)" ]
}

# A million commands, with an exception in every 997th frame and an extra command in every 50th row.
awk 'BEGIN {
  for (row = 0; row < 250; row++) {
    printf "TILT %.1f\n", row * 0.5 - 60
    if (row % 50 == 7) print "CALIBRATE"
    for (column = 0; column < 400; column++) {
      printf "TURN %.2f\n", column * 0.75
      for (filter = 1; filter <= 4; filter++) {
        is_odd = (row * 400 + column) % 997 == 500 && filter == 2
        printf "FILTER L%d\nEXPOSE %d\n", filter, is_odd ? 300 + column : 80 + 20 * filter
      }
      print "PAUSE 2"
    }
  }
}' > commands
round_trip 800

# The same, filled out to the largest block.
"$PROGRAM" pack commands -o filled --block 4096 > outline
[ "$(wc -c < filled)" -eq 4096 ]
"$PROGRAM" expand filled | cmp - commands

# Writes a hundred panoramas. $1 to $3 are formulas in p for the rows, the frames in a row and the
# azimuth's step, and $4 follows each panorama.
hundred_panoramas() {
  awk -v between="$4" 'BEGIN {
    for (p = 0; p < 100; p++) {
      for (row = 0; row < '"$1"'; row++) {
        for (frame = 0; frame < '"$2"'; frame++) {
          printf "POINT az=%d el=%d\n", p * p % 181 + frame * ('"$3"'), p * p % 61 - 30 + 5 * row
          printf "EXPOSE %d\nSAVE img_%05d\nPAUSE 2\n", 20 + p * p % 379, images++
        }
      }
      printf "%s", between
    }
  }' > commands
}

# Each window is the size of the file that has one nest for each panorama. The last two are the kinds
# that come nearest to the limit on the search's work.
hundred_panoramas '2 + 3 * p % 7' '6 + 11 * p % 35' '1 + 5 * p % 12' ''
round_trip 2534
hundred_panoramas '2 + 3 * p % 7' '6 + 11 * p % 35' '1 + 5 * p % 12' 'POINT az=0 el=0\nPAUSE 2\n'
round_trip 3034
hundred_panoramas 8 40 '1 + 5 * p % 12' ''
round_trip 2582
hundred_panoramas '2 + p % 7' 7 5 ''
round_trip 2505

# A hundred panoramas with 11 to 21 filters, and so up to 64 commands in a frame.
awk 'BEGIN {
  for (p = 0; p < 100; p++) {
    for (row = 0; row < 2 + p % 3; row++) {
      for (frame = 0; frame < 3 + 5 * p % 7; frame++) {
        printf "POINT az=%d el=%d\n", p * p % 181 + frame * (1 + 5 * p % 12), p * p % 61 - 30 + 5 * row
        for (k = 0; k < (p % 2 ? 21 : 11 + p % 10); k++) {
          printf "FILTER %d\nEXPOSE %d\nSAVE img_%05d\n", k, 20 + (k + p) ^ 3 % 397, images++
        }
      }
    }
  }
}' > commands
round_trip 23981

# A hundred whose rows go back and forth.
awk 'BEGIN {
  for (p = 0; p < 100; p++) {
    frames = 6 + 11 * p % 35
    for (row = 0; row < 2 + 3 * p % 7; row++) {
      for (frame = 0; frame < frames; frame++) {
        column = row % 2 ? frames - 1 - frame : frame
        printf "POINT az=%d el=%d\n", p * p % 181 + column * (1 + 5 * p % 12), p * p % 61 - 30 + 5 * row
        printf "EXPOSE %d\nSAVE img_%05d\n", 20 + p * p % 379, images++
      }
    }
  }
}' > commands
round_trip 4925

# A hundred whose first rows each begin with the command that ends their frames.
awk 'BEGIN {
  for (p = 0; p < 100; p++) {
    for (row = 0; row < 2 + 3 * p % 7; row++) {
      printf "TILT %d\nEXPOSE %d\n", p * p % 61 - 30 + 5 * row, 20 + p * p % 379
      for (frame = 0; frame < 6 + 11 * p % 35; frame++) {
        printf "TURN %d\nEXPOSE %d\n", p * p % 181 + frame * (1 + 5 * p % 12), 20 + p * p % 379 + 10 * row
      }
    }
  }
}' > commands
round_trip 2268

# A hundred of which every third is in tenths of a degree.
awk 'BEGIN {
  for (p = 0; p < 100; p++) {
    unit = p % 3 == 1 ? 10 : 1
    point = unit == 10 ? "POINT az=%.1f el=%.1f\n" : "POINT az=%d el=%d\n"
    for (row = 0; row < 2 + 3 * p % 7; row++) {
      for (frame = 0; frame < 6 + 11 * p % 35; frame++) {
        printf point, (p * p % 181 + frame * (1 + 5 * p % 12)) / unit, (p * p % 61 - 30 + 7 * row) / unit
        printf "EXPOSE %d\n", 20 + p * p % 379
      }
    }
  }
}' > commands
round_trip 1704

# These are nearly regular at every period, and would each take about a minute if the search had no limit.
awk 'BEGIN { for (i = 0; i < 100000; i++) printf "SEEK %.0f 7\n", i * i }' > commands
round_trip 700000
awk 'BEGIN { x = 1; for (i = 0; i < 100000; i++) { x = x * 16807 % 2147483647; print "SET", x % 2 } }' > commands
round_trip 200020
