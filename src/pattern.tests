import ./samples

fn line_through(values: [Int]) -> Line {
  vote(List.filled_by(values.size, turn => Sample { turn, value: values[turn] }), may_step: true)
}

test "an exception in any turn is outvoted" {
  var values = [10, 13, 16, 19, 22]
  values[each(0..5)] = 99
  values[each(0..5)] = -50
  expect line_through(values) == Line { start: 10, step: 3, is_loose: false }
}

test "with little evidence, a level line is preferred" {
  expect line_through([450, 120, 120]) == Line { start: 120, step: 0, is_loose: false }
  expect line_through([450, 120]) == Line { start: 450, step: -330, is_loose: false }
  expect line_through([4, 90, 17, 33, 8]).is_loose
}

test "the largest numbers wrap, as they do in the expander" {
  (low, high) = (Int.min_value(), Int.max_value())
  expect line_through([low, high]).at(1) == high
}

test "a pattern extends in both directions, whatever form an exception has" {
  commands = samples.commands("A 0;B;C;D 7; A 2;B;C;X; A 4;B;C;D 7; A 6;B;C;D 7")
  pattern = fit(commands, 4, 4, 3)
  expect pattern.compare(-4, commands.at(0)) == :same
  expect pattern.compare(3, commands.at(7)) == :different
  expect pattern.compare(3, commands.at(3)) == :same

  var terms = List<Int>()
  expect pattern.predict(400, edit terms) == 0 and terms == [202]
}

test "only turns with nearly the same forms may vote" {
  commands = samples.commands("A;B;C;D; A;B;X;D; A;B;C;D; X;A;B;C;D")
  expect similar_turns(commands, 0, 4) == 3 and similar_turns(commands, 0, 3) == 1
}

test "a term that follows no line is loose" {
  commands = samples.commands("A 0 4;A 1 90;A 2 17;A 3 33;A 9 8")
  pattern = fit(commands, 0, 1, 5)
  expect pattern.has_loose_terms()
  expect pattern.compare(3, commands.at(3)) == :loose
  expect pattern.compare(4, commands.at(4)) == :different
}

test "a body can begin at any slot, and gains a step for each argument" {
  body = fit(samples.commands("A 0 5;B 9;A 2 5;B 8;A 4 5;B 7"), 0, 2, 3).body(1)
  expect body.level == 1 and body.size() == 2
  expect body.at(0).terms == [9, -1] and body.at(1).terms == [2, 2, 5, 0]
}
