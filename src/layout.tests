import ./samples

// Twelve commands of two bytes each.
fn twelve() -> Plain { Plain.new(samples.commands("A 1;".repeat(12))) }

fn piece(start: Size, end: Size, body_size: Size, patches_size: Size = 0) -> Piece {
  body = Program { bytes: List.filled(body_size, u8(0)), depth: 0, work: 0 }
  Piece { start, end, count: 2, patches: List.filled(patches_size, u8(0)), body }
}

test "a piece's size is what writing it takes" {
  plain = Plain.new(samples.commands("A 1;".repeat(200)))
  whole = piece(0, 200, each(1, 127, 128), each(0, 1, 127, 128))
  expect write(plain, [whole], 0).bytes.size == whole.size()
}

test "each stretch of the commands gets the better of two ways" {
  best = best_of(twelve(), [piece(0, 6, 2), piece(6, 12, 5)], [piece(0, 6, 5), piece(6, 12, 2)])
  expect best == [piece(0, 6, 2), piece(6, 12, 2)]
}

test "a tie goes to the way with no exceptions, or else to the first" {
  halves: List<Piece> = [piece(0, 6, 2), piece(6, 12, 2)]
  expect best_of(twelve(), [piece(0, 12, 2, 4)], halves) == halves
  expect best_of(twelve(), halves, [piece(0, 12, 7)]) == halves
}
