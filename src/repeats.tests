import ./pattern
import ./samples

// Returns the period and the turns of each repeat that begins at the first command.
fn found_in(text: Str, rank: Depth) -> List<(Int, Int)> {
  commands = samples.commands(text)
  var finder = Finder.new(commands)
  finder.starting_at(0, rank).map(repeat => (repeat.period, repeat.turns))
}

fn row(tilt: Int, frames: Size) -> Text {
  "TILT {tilt};" + List.filled_by(frames, i => "TURN {6 * i};SHOT;").join("")
}

test "a repeat ends at its first exception" {
  expect found_in("A 0;B;A 2;B;A 4;B;A 7;B;A 8;B", 1) == [(2, 3)]
}

test "two turns count only if they look regular" {
  expect found_in("A 1 5;A 2 5;B", 1) == [(1, 2)]
  expect found_in("A 1 5;A 2 9;B", 1).is_empty()
}

test "an outer loop is found from its inner one, even with two turns" {
  expect found_in(row(0, 20) + row(5, 20) + row(10, 19), 2) == [(41, 2)]
  expect found_in(row(0, 20) + row(5, 19) + row(10, 19), 2).is_empty()
}

test "what was measured from other commands doesn't change a repeat" {
  commands = samples.commands(row(0, 40) + row(5, 40) + row(10, 30))
  var finder = Finder.new(commands)
  is_backward = each(false, true)
  for n in 0..commands.size() {
    start = if is_backward { commands.size() - 1 - n } else { n }
    for rank in 1..=2 {
      var fresh = Finder.new(commands)
      expect finder.starting_at(start, rank) == fresh.starting_at(start, rank)
    }
  }
}

type Bit = Int where 0 <= it <= 1

test "every repeat gives exactly its commands" (lines: List<(Bit, Bit)>) {
  commands = samples.commands(lines.map(((form, value)) => "C{form} 7 {value};").join("").repeat(2))
  var finder = Finder.new(commands)
  for start in 0..commands.size() {
    for repeat in [1, 2, 3].flat_map(rank => finder.starting_at(start, rank)) {
      fitted = pattern.fit(commands, start, repeat.period, 2)
      for at in start..repeat.end() { expect fitted.compare(at - start, commands.at(at)) == :same }
    }
  }
}
