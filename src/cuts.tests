import ./listing

test "neighbors that fit as one are joined, again and again" {
  text = List.filled_by(9, n => "C{n.zero_pad(3)}\n").join("")
  splitter = Splitter {
    lines: listing.command_lines(text),
    allowed: [],
    stack_depth: 4,
    window: 42,
    whole_size: 71,
  }

  expect splitter.join_neighbors([0, 1, 2, 3, 4, 5, 6, 7, 8, 9]) == [0, 4, 8, 9]
  expect splitter.join_neighbors([0, 3, 6, 7, 9]) == [0, 3, 7, 9]
  expect splitter.count_fitting(0, List.filled_by(9, n => Seam { at: n + 1, rank: 0 }), each(0..12))
    == 4
}

test "a cut that isn't allowed passes its rank to the next that is" {
  expect seams_at([1, 4, 5], [0, 2, 0, 3, 4, 1])
    == [Seam { at: 1, rank: 2 }, Seam { at: 4, rank: 0 }, Seam { at: 5, rank: 1 }]
}
