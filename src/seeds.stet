// Guesses where a group of commands may repeat. A guess is cheap and may be wrong.
//
// Trying every period everywhere would take quadratic time. So periods are measured between the
// items of the best selection so far. Once each row of a panorama is one loop, the next row is only
// an item or two away, however many commands lie between.
import ./sequence { Sequence }
import ./walk { Edit }

// A group of `period` commands that begins at `start`, and has room for a second turn.
pub data Seed { start: Size, period: Size }

// A loop in the best selection so far, which covers the commands from `start` to `end`.
pub data Folded { start: Size, end: Size, period: Size }

// Where an item of that selection begins. The period is 0 unless the item is a loop.
pub data Landmark { at: Size, form: Int, period: Size = 0 }

const items_to_compare = 4
const turns_of_short_loop = 4
const commands_to_probe = 8
const patches_to_pair = 8
const convincing_recurrences = 4

pub fn landmarks(commands: Sequence, loops: [Folded]) -> List<Landmark> {
  var items = List<Landmark>(), at = 0, next_loop = 0
  while at < commands.size() {
    if loops.get(next_loop) is some(folded) and folded.start == at {
      items.push(Landmark { at, form: commands.at(at).form, period: folded.period })

      // A short loop may have formed by chance across the edge of a longer group, so each of its
      // turns is a landmark too.
      if folded.end - at <= turns_of_short_loop * folded.period {
        for turn in at + folded.period..folded.end by folded.period {
          items.push(Landmark { at: turn, form: commands.at(turn).form })
        }
      }

      at = folded.end
      next_loop += 1
    } else {
      items.push(Landmark { at, form: commands.at(at).form })
      at += 1
    }
  }

  items
}

// Calls `visit` with a seed wherever items resemble those that are `lag` items later. A long repeat
// can't hide between widely spaced probes, so all the lags together take n log n probes.
//
// Returns how many commands it looked at besides those probes.
pub fn each_at_lag(commands: Sequence, items: [Landmark], lag: Size, visit: fn(Seed)) -> Int {
  var work = 0
  compared = min(lag, items_to_compare)
  for first in 0..=items.size - lag - compared by max(lag / 4, 1) {
    (here, there) = (items[first], items[first + lag])
    if here.form != there.form { continue }

    period = there.at - here.at
    if not have_same_loops(items[first..first + compared], items[first + lag..])
        and not looks_regular(commands, here.at, period) {
      continue
    }

    start = if lag < 8 { here.at } else { slide_back(commands, here.at, period) }
    work += here.at - start
    if start + 2 * period <= commands.size() { visit(Seed { start, period }) }
  }

  work
}

// Whether the later items begin like the earlier ones, and at least one of those is a loop.
fn have_same_loops(earlier: [Landmark], later: [Landmark]) -> Bool {
  for i, item in earlier {
    if item.form != later[i].form or item.period != later[i].period { return false }
  }

  earlier.any(item => item.period > 0)
}

// Calls `visit` with a seed wherever a loop's patches come at even intervals. They aren't
// exceptions then, but part of a longer group.
pub fn each_among_patches(commands: Sequence, edits: [Edit], end_slot: Int, visit: fn(Seed)) {
  for i, first in edits {
    for second in edits[i + 1..].first_items(patches_to_pair) {
      interval = second.place.slot - first.place.slot
      period = second.place.at - first.place.at
      if second.kind != first.kind or interval <= 1 or period <= 1 { continue }
      if not recurs(edits[i..], interval, end_slot) { continue }

      start = min(first.place.at, commands.size() - 2 * period)
      if start >= 0 { visit(Seed { start, period }) }
    }
  }
}

// Whether the first edit is followed by others at this interval, for long enough to rule out chance
// or, if there are at least three, until the loop ends.
fn recurs(edits: [Edit], interval: Int, end_slot: Int) -> Bool {
  for times in 2..=convincing_recurrences {
    slot = edits[0].place.slot + times * interval
    if slot >= end_slot { return times > 2 }
    found = edits.get(edits.partition_point(each => each.place.slot < slot)) else return false
    if found.place.slot != slot { return false }
  }

  true
}

// Whether a few commands have the same forms one period later, and at least half of their arguments
// are predictable.
pub fn looks_regular(commands: Sequence, start: Size, period: Size) -> Bool {
  var balance = 0
  for at in start..min(start + min(period, commands_to_probe), commands.size() - period) {
    balance += regularity(commands, at, period) else return false
  }

  balance >= 0
}

// A probe may land in the middle of the first turn, so this looks for where that began.
fn slide_back(commands: Sequence, start: Size, period: Size) -> Size {
  var last_regular = start
  for at in reverse max(start - period / 2, 0)..start {
    balance = regularity(commands, at, period) else return at + 1
    if balance >= 0 { last_regular = at }
    if last_regular - at >= commands_to_probe { return last_regular }
  }

  max(start - period / 2, 0)
}

// Returns how many more of a command's arguments are predictable than not, or none if the form is
// different one period later. A predictable one stays the same, or takes the same step twice.
fn regularity(commands: Sequence, at: Size, period: Size) -> Int? {
  (first, second) = (commands.at(at), commands.at(at + period))
  if first.form != second.form { return none }
  third = if at + 2 * period < commands.size() { commands.at(at + 2 * period) } else { second }

  var balance = 0
  first.each_base(base => {
    step = second.terms[base] -% first.terms[base]
    is_steady = third.form == first.form and third.terms[base] -% second.terms[base] == step
    balance += if step == 0 or is_steady { 1 } else { -1 }
  })

  balance
}
