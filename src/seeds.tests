import ./samples

fn seeds_in(text: Str, lag: Size, loops: [Folded] = []) -> List<Seed> {
  commands = samples.commands(text)
  var found = List<Seed>()
  _ = each_at_lag(commands, landmarks(commands, loops), lag, seed => found.push(seed))
  found
}

test "steady steps give a seed, and erratic ones don't" {
  expect seeds_in("X;A 1;A 3;A 5;Y", 1) == [Seed { start: 1, period: 1 }]
  expect seeds_in("A 1;A 3;A 9;A 4;A 70", each(1, 2)).is_empty()
  expect seeds_in("A;B;C;D", each(1, 2, 5)).is_empty()
}

test "a loop counts as one item" {
  loops = [Folded { start: 1, end: 6, period: 1 }, Folded { start: 7, end: 12, period: 1 }]
  expect seeds_in("T 0;A;A;A;A;A;T 5;A;A;A;A;A", 2, loops) == [Seed { start: 0, period: 6 }]
}

test "each turn of a short loop is a landmark" {
  commands = samples.commands("T;A;B;A;B;A;B;T")
  found = landmarks(commands, [Folded { start: 1, end: 7, period: 2 }])
  expect found.map(item => (item.at, item.period)) == [(0, 0), (1, 2), (3, 0), (5, 0), (7, 0)]
}

test "a long group that comes just twice is found from its start" {
  lead = each(0..12)
  group = List.filled_by(40, i => "A {i * i * i % 101};").join("")
  expect seeds_in("X;".repeat(lead) + group.repeat(2), 40).first()
    == Seed { start: lead, period: 40 }
}
