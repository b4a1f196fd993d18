#!/bin/sh
# Runs the examples in README.md with the built program, $PROGRAM, and checks what they print.
set -eu

# An indented block is either commands alone, or commands after a `$`, each followed by its output.
awk '
  !/^    / { has_prompts = 0; next }
  { line = substr($0, 5) }
  line ~ /^stet build/ { next }
  line ~ /^\$ / { has_prompts = 1; print substr(line, 3) > "examples"; next }
  { print line > (has_prompts ? "shown" : "examples") }
' "$(dirname "$0")/../README.md"

ln -s "$PROGRAM" roverloop
sh -eu examples > printed
diff shown printed
