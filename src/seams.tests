import ./codec

// Returns the places that have rank 0, for each ranking.
fn best_places(text: Str) -> List<List<Int>> {
  whole = codec.checked_encoding(text, 4)
  rankings(whole.file, whole.commands).map(ranks => {
    List.filled_by(ranks.size, at => at).filter(at => ranks[at] == 0)
  })
}

fn sweep(first: Int, frames: Int, tilt: Int = 0) -> Text {
  List.filled_by(frames, n => "TURN {first + 5 * n} {tilt}\nPAUSE 2\n").join("")
}

test "a place's rank says how deep it is in the loops" {
  row = "TILT 1\n{"SHOT 1000 1000\n".repeat(3)}"
  expect loop_ranks(codec.pack("ON\n{row}{row}OFF", 4)) == [0, 0, 2, 3, 3, 1, 2, 3, 3, 0, 0]
}

test "panoramas that share a loop are told apart" {
  panorama = ["", "DRIVE 5\n"][each(0, 1)]
  text = [0, 200]
    .map(first => panorama + List.filled_by(3, row => sweep(first, 4, row)).join(""))
    .join("")
  size = text.lines().size
  places = best_places(text)
  expect places[0] == [0, size] and places.has([0, size / 2, size])
}

test "the commands between panoramas may go with either, even if they end as a frame does" {
  places = best_places("{sweep(0, 5)}STOW\nPAUSE 2\n{sweep(900, 6)}STOW\nPAUSE 2\n")
  expect places.has([0, 10, 24, 26]) and places.has([0, 12, 26])
  expect places.has([0, 10, 11, 12, 24, 25, 26])
}

test "a gap may be cut before the commands that lead up to each panorama" {
  places = best_places("ON\nDRIVE 3\n{sweep(0, 5)}STOW\nDRIVE 70\n{sweep(900, 6)}")
  expect places.has([0, 13, 26])
}

test "noise has only the ranking by its loops" {
  sweeps = "{sweep(0, 5)}STOW\n{sweep(900, 6)}"
  noise = List.filled_by(100, n => "NOTE{n} unlike\n").join("")
  expect best_places(sweeps).size > 1 and best_places(sweeps + noise).size == 1
}
