import ./samples

fn run_from(text: Str, start: Size, period: Size) -> Run {
  commands = samples.commands(text)
  follow(
    commands,
    pattern.fit(commands, start, period, pattern.similar_turns(commands, start, period)),
    start,
  )
}

fn sweep(from: Int, to: Int) -> Text { List.filled_by(to - from, i => "A {from + i};B;").join("") }

test "a run spreads both ways from its seed" {
  run = run_from(sweep(0, 20), 11, 2)
  expect run.edits.is_empty()
  expect run.whole == Span { start: Place { slot: -11, at: 0 }, end: Place { slot: 29, at: 40 } }
  expect run.solid == run.whole
}

test "a run carries on past exceptions, and lists them in order" {
  run = run_from(sweep(0, 4) + "A 99;B;" + sweep(5, 16) + "A 16;C;" + sweep(17, 25), 20, 2)
  expect run.edits.map(each => each.place.at) == [8, 33]
  expect run.solid.start.at == 0 and run.solid.end.at == 50
}

test "a run gets back in step after extra or missing commands, on either side of its seed" {
  text = sweep(0, 8) + "X;Y;" + sweep(8, 16) + sweep(17, 30)
  run = run_from(text, each(2, 22, 44), 2)
  expect run.whole.start.at == 0 and run.whole.end.at == 60
  expect run.edits.map(each => each.kind) == [:insert, :insert, :skip, :skip]

  boundaries = run.boundaries(run.whole.start.slot, run.patch_bytes(samples.commands(text)))
  expect boundaries[7..=10].map(boundary => boundary.at) == [14, 18, 20, 22]
  expect boundaries.size == 31 and boundaries[30].at == 60
}

test "a second vote mends a pattern that two turns got wrong" {
  turns = List.filled_by(6, i => {
    List.filled_by(40, j => "F{j} {if i == 1 and j == 5 { 99 } else { i }};").join("")
  })

  text = turns[..2].join("") + "X;" + turns[2..].join("")
  first = run_from(text, 0, 40)
  second = try first.refitted(samples.commands(text))
  expect first.edits.size == 5
  expect second.edits.map(each => each.place.at) == [45, 80] and second.size() == 241
}

test "a run stops soon after a sweep starts again" {
  run = run_from(sweep(0, 30).repeat(3), 70, 2)
  expect run.solid.start.at == 59 and run.solid.end.at == 120
  expect run.whole.start.at > 50 and run.whole.end.at < 130
}
