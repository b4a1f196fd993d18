#!/bin/sh
# Packs large inputs with the built program, $PROGRAM, and checks what comes back and its size.
set -eu

# Packs the file `commands`, which has to come back the same, fit a window of $1 bytes, and be
# counted rightly by the outline.
round_trip() {
  "$PROGRAM" pack commands -o packed --window "$1" > outline
  "$PROGRAM" expand packed -o expanded
  cmp commands expanded
  head -n 1 outline
  [ "$(head -n 1 outline | tr -d , | cut -d ' ' -f 2)" -eq "$(wc -l < commands)" ]
}

# A million commands, with an exception in every 997th frame and an extra command in every 50th row.
awk 'BEGIN {
  for (row = 0; row < 250; row++) {
    printf "TILT %.1f\n", row * 0.5 - 60
    if (row % 50 == 7) print "CALIBRATE"
    for (column = 0; column < 400; column++) {
      printf "TURN %.2f\n", column * 0.75
      for (filter = 1; filter <= 4; filter++) {
        is_odd = (row * 400 + column) % 997 == 500 && filter == 2
        printf "FILTER L%d\nEXPOSE %d\n", filter, is_odd ? 300 + column : 80 + 20 * filter
      }
      print "PAUSE 2"
    }
  }
}' > commands
round_trip 800

# These are nearly regular at every period, and would each take about a minute if the search had no limit.
awk 'BEGIN { for (i = 0; i < 100000; i++) printf "SEEK %.0f 7\n", i * i }' > commands
round_trip 700000
awk 'BEGIN { x = 1; for (i = 0; i < 100000; i++) { x = x * 16807 % 2147483647; print "SET", x % 2 } }' > commands
round_trip 200020
