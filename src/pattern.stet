// A guess that a group of commands repeats forever in both directions, with each argument moving by
// a constant step. Its commands are numbered by *slot*, where slot 0 is the first of turn 0.
import ./sequence { Command, Sequence }

// Enough turns to outvote two exceptions.
pub const voting_turns = 5

pub type Pattern {
  pub readonly period: Size,
  level: Size,
  forms: List<Int> = [],     // One for each command of the group.
  lines: List<Line> = [],    // One for each term of those commands.
  offsets: List<Int> = [0],  // Command i has the lines from offsets[i] to offsets[i + 1].
}

// A term's value is `start + turn * step`. A loose one follows no line in the input, so it's
// expected to need a patch on each turn.
data Line { start: Int, step: Int, is_loose: Bool }

inline fn Line.at(self, turn: Int) -> Int { @start +% turn *% @step }

// A `loose` command differs from the pattern, but only in its loose terms.
pub type Likeness = same | loose | different

data Sample { turn: Int, value: Int }

// Finds the pattern that best suits this many turns from `start`.
pub fn fit(commands: Sequence, start: Size, period: Size, turns: Size) -> Pattern {
  require period > 0, turns >= 2, start + turns * period <= commands.size()

  var pattern = Pattern { period, level: commands.level }
  var voters = List<Int>(), samples = List<Sample>()
  for first in start..start + period {
    find_voters(commands, first, period, turns, edit voters)
    typical = commands.at(first + voters[0] * period)
    pattern.forms.push(typical.form)
    for term in 0..typical.terms.size {
      samples.clear()
      for turn in voters {
        samples.push(Sample { turn, value: commands.at(first + turn * period).terms[term] })
      }

      pattern.lines.push(vote(samples, typical.may_step(term)))
    }

    pattern.offsets.push(pattern.lines.size)
  }

  pattern
}

// Counts the turns that have nearly the same forms as the first, up to `voting_turns`.
pub fn similar_turns(commands: Sequence, start: Size, period: Size) -> Size {
  var turns = 1
  while turns < voting_turns and start + (turns + 1) * period <= commands.size() {
    var unlike = 0
    for at in start..start + period {
      unlike += Int(commands.at(at).form != commands.at(at + turns * period).form)
    }

    if 4 * unlike > period { break }
    turns += 1
  }

  turns
}

// Lists the turns in which one command of the group has its commonest form.
fn find_voters(commands: Sequence, first: Int, period: Size, turns: Int, edit voters: List<Int>) {
  voters.clear()
  for proposer in 0..turns {
    if turns - proposer <= voters.size { return }
    form = commands.at(first + proposer * period).form
    var votes = 0
    for turn in proposer..turns {
      votes += Int(commands.at(first + turn * period).form == form)
    }

    if votes <= voters.size { continue }

    voters.clear()
    for turn in proposer..turns {
      if commands.at(first + turn * period).form == form { voters.push(turn) }
    }
  }
}

// Returns the line through the most samples. A level line wins a tie, as it's cheaper to store.
fn vote(samples: [Sample], may_step: Bool) -> Line {
  var best = Line { start: samples[0].value, step: 0, is_loose: false }
  var best_hits = hits(best, samples)
  for i, earlier in samples {
    for later in samples[i + 1..] {
      if best_hits == samples.size { return best }
      step = if may_step { (later.value -% earlier.value) / (later.turn - earlier.turn) } else { 0 }
      line = Line { start: earlier.value -% earlier.turn *% step, step, is_loose: false }
      line_hits = hits(line, samples)
      if line_hits > best_hits or (line_hits == best_hits and step == 0 and best.step != 0) {
        best = line
        best_hits = line_hits
      }
    }
  }

  // A sloping line can be drawn through any two samples, so it takes a third to confirm one.
  hits_needed = min(samples.size, if best.step == 0 { 2 } else { 3 })
  Line { ..best, is_loose: best_hits < hits_needed }
}

fn hits(line: Line, samples: [Sample]) -> Int {
  samples.count(sample => line.at(sample.turn) == sample.value)
}

pub fn Pattern.has_loose_terms(self) -> Bool { @lines.any(line => line.is_loose) }

// Returns a slot's turn, its form, and the lines of its terms.
inline fn Pattern.locate(self, slot: Int) -> (Int, Int, [Line]) {
  turn = slot.floor_div(@period)
  index = slot - turn * @period
  (turn, @forms[index], @lines[@offsets[index]..@offsets[index + 1]])
}

pub fn Pattern.compare(self, slot: Int, command: Command) -> Likeness {
  (turn, form, lines) = @locate(slot)
  if form != command.form { return :different }

  var likeness = Likeness.same
  for i, line in lines {
    if line.at(turn) == command.terms[i] { continue }
    if not line.is_loose { return :different }
    likeness = :loose
  }

  likeness
}

// Puts the terms of a slot's command in `terms`, and returns its form.
pub fn Pattern.predict(self, slot: Int, edit terms: List<Int>) -> Int {
  (turn, form, lines) = @locate(slot)
  terms.clear()
  for line in lines { terms.push(line.at(turn)) }
  form
}

// Returns the body of a loop whose first turn begins at `first_slot`.
pub fn Pattern.body(self, first_slot: Int) -> Sequence {
  var body = Sequence.new(@level + 1), terms = List<Int>()
  for slot in first_slot..first_slot + @period {
    (turn, form, lines) = @locate(slot)
    terms.clear()
    for line in lines { terms.push(line.at(turn)) }
    body.push_stepping(Command { form, terms, level: @level }, term => lines[term].step)
  }

  body
}
