# Writes a plan of a hundred panoramas with no exceptions, for large.sh and split.sh:
#
#     awk -v kind=KIND -f hundred.awk
#
# varied           Each has 2 to 8 rows of 6 to 40 frames. The other kinds differ from this as they say.
# stowed           The camera is stowed after each.
# largest          Each has 8 rows of 40 frames.
# one_width        Each has rows of 7 frames, 5 degrees apart.
# filters          Each is smaller, but has 11 to 21 filters, and so up to 64 commands in a frame.
# back_and_forth   Every second row runs backwards.
# lead_in          The first row of each begins with the command that ends its frames.
# tenths           Every third is in tenths of a degree.

BEGIN {
  if (kind !~ /^(varied|stowed|largest|one_width|filters|back_and_forth|lead_in|tenths)$/) exit 2

  for (p = 0; p < 100; p++) {
    choose_panorama(p)
    for (row = 0; row < rows; row++) write_row(p, row)
    if (kind == "stowed") print "POINT az=0 el=0\nPAUSE 2"
  }
}

# The formulas only have to make the panoramas differ, in the same way with any awk.
function choose_panorama(p) {
  rows = 2 + 3 * p % 7
  frames = 6 + 11 * p % 35
  first_azimuth = p * p % 181
  step = 1 + 5 * p % 12
  first_elevation = p * p % 61 - 30
  rise = kind == "tenths" ? 7 : 5
  exposure = 20 + p * p % 379

  if (kind == "largest") { rows = 8; frames = 40 }
  if (kind == "one_width") { rows = 2 + p % 7; frames = 7; step = 5 }
  if (kind == "filters") { rows = 2 + p % 3; frames = 3 + 5 * p % 7; filters = p % 2 ? 21 : 11 + p % 10 }
}

function write_row(p, row,    elevation, frame, column) {
  elevation = first_elevation + rise * row
  if (kind == "lead_in") printf "TILT %d\nEXPOSE %d\n", elevation, exposure
  for (frame = 0; frame < frames; frame++) {
    column = kind == "back_and_forth" && row % 2 ? frames - 1 - frame : frame
    write_aim(p, first_azimuth + column * step, elevation)
    write_shots(p, row)
  }
}

function write_aim(p, azimuth, elevation) {
  if (kind == "lead_in") printf "TURN %d\n", azimuth
  else if (kind == "tenths" && p % 3 == 1) printf "POINT az=%.1f el=%.1f\n", azimuth / 10, elevation / 10
  else printf "POINT az=%d el=%d\n", azimuth, elevation
}

function write_shots(p, row,    filter) {
  if (kind == "filters") {
    for (filter = 0; filter < filters; filter++) {
      printf "FILTER %d\nEXPOSE %d\nSAVE img_%05d\n", filter, 20 + (filter + p) ^ 3 % 397, images++
    }
  }
  else if (kind == "lead_in") printf "EXPOSE %d\n", exposure + 10 * row
  else if (kind == "tenths") printf "EXPOSE %d\n", exposure
  else if (kind == "back_and_forth") printf "EXPOSE %d\nSAVE img_%05d\n", exposure, images++
  else printf "EXPOSE %d\nSAVE img_%05d\nPAUSE 2\n", exposure, images++
}
