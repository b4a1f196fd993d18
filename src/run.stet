// Follows a pattern forward and backward through the commands, noting each exception, until the two
// have clearly parted.
import ./choose { Cut }
import ./encoder { Patches }
import ./pattern { Pattern }
import ./sequence { Command, Sequence }

// A slot of the pattern, and the index of the command that lines up with it.
pub data Place { slot: Int, at: Int }

// Places between commands: `start` is just before its own, and so is `end`.
pub data Span { start: Place, end: Place }

// A place where the commands depart from the pattern.
pub data Edit { kind: EditKind, place: Place }

// `drift` is how far each kind moves the later commands, relative to their slots.
pub table EditKind | drift: Int {
  change           | 0
  insert           | 1
  skip             | -1
}

pub data Run {
  pattern: Pattern,
  edits: List<Edit>,  // In order. With them, the pattern gives exactly the commands in `whole`.
  whole: Span,
  solid: Span,  // The same, without the burst of misses at each end.
}

// Slot 0 of the pattern lines up with the command at `start`.
pub fn follow(commands: Sequence, take pattern: Pattern, start: Size) -> Run {
  before = walk(commands, pattern, Place { slot: -1, at: start - 1 }, -1)
  after = walk(commands, pattern, Place { slot: 0, at: start }, 1)
  Run {
    pattern,
    edits: before.edits.reversed() + after.edits,
    whole: Span { start: before.stop.moved(1), end: after.stop },
    solid: Span { start: before.solid_stop.moved(1), end: after.solid_stop },
  }
}

fn Place.moved(self, distance: Int) -> Place {
  Place { slot: @slot + distance, at: @at + distance }
}

// What a walk in one direction found. Each stop is the first place that it doesn't include.
type Trail { edits: List<Edit>, stop: Place, solid_stop: Place }

// Each miss adds this much strain, and each match takes one away.
const strain_of_miss = 3

// How many turns in a row have missed one command of the group, and where the first of them was.
type Streak { misses: Int = 0, first: Place = Place { slot: 0, at: 0 } }

// Stopping late only wastes time, since a loop needn't use all of its run.
fn walk(commands: Sequence, pattern: Pattern, from: Place, direction: Int) -> Trail {
  max_strain = 24 + pattern.period / 2
  max_streak = 3 + min(pattern.period, 8) / 2
  var streaks = List.filled(pattern.period, Streak {})
  var trail = Trail { edits: [], stop: from, solid_stop: from }, strain = 0
  while 0 <= trail.stop.at < commands.size() and strain <= max_strain {
    here = trail.stop
    edit streak = streaks[here.slot.floor_mod(pattern.period)]
    likeness = pattern.compare(here.slot, commands.at(here.at))
    if likeness is :different {
      strain += strain_of_miss
      if realign(commands, pattern, here, direction) is some(shift) {
        trail.take_shift(shift, direction)
        continue
      }

      if streak.misses == 0 { streak.first = here }
      streak.misses += 1
      if streak.misses == max_streak {
        if direction * (trail.solid_stop.slot - streak.first.slot) > 0 {
          trail.solid_stop = streak.first
        }

        break
      }
    } else {
      streak.misses = 0
      strain = max(strain - 1, 0)
    }

    if likeness is not :same { trail.edits.push(Edit { kind: :change, place: here }) }
    trail.stop = here.moved(direction)
    if strain == 0 { trail.solid_stop = trail.stop }
  }

  trail
}

// A way to bring the commands back in step with the pattern.
type Shift = extra(Int) | missing(Int)

fn Trail.take_shift(edit self, shift: Shift, direction: Int) {
  match shift {
    :extra(count) => for _ in 0..count {
      // An insertion belongs to the slot that follows it, whichever way the walk is going.
      slot = if direction > 0 { @stop.slot } else { @stop.slot + 1 }
      @edits.push(Edit { kind: :insert, place: Place { slot, at: @stop.at } })
      @stop.at += direction
    }
    :missing(count) => for _ in 0..count {
      @edits.push(Edit { kind: :skip, place: @stop })
      @stop.slot += direction
    }
  }
}

// The typical sizes of patches, in bytes.
const command_patch_size = 4
const skip_patch_size = 1

// Returns the shift that the commands ahead call for, if any.
fn realign(commands: Sequence, pattern: Pattern, here: Place, direction: Int) -> Shift? {
  horizon = min(3 * pattern.period + 3, 128)
  if best_shift(commands, pattern, here, direction, horizon) is some(shift) { return shift }

  // A second shift within the horizon would have hidden the first.
  if horizon < 64 { none } else { best_shift(commands, pattern, here, direction, horizon / 4) }
}

// Returns the shift that makes the next `horizon` commands cheapest to patch, unless it's as cheap
// to stay in step.
fn best_shift(
  commands: Sequence,
  pattern: Pattern,
  here: Place,
  direction: Int,
  horizon: Int,
) -> Shift? {
  var best: Shift? = none
  var best_size =
    command_patch_size * misses_ahead(commands, pattern, here, direction, horizon, horizon)
  for count in 1..=min(2 * pattern.period + 2, 64) {
    if count * skip_patch_size >= best_size { break }
    for shift in [Shift.missing(count), Shift.extra(count)] {
      (there, shift_size) = match shift {
        :missing(_) =>
          (Place { ..here, slot: here.slot + direction * count }, count * skip_patch_size)
        :extra(_) => (Place { ..here, at: here.at + direction * count }, count * command_patch_size)
      }

      if shift_size >= best_size or not 0 <= there.at < commands.size() { continue }
      if pattern.compare(there.slot, commands.at(there.at)) is :different { continue }

      // A shift has to be followed by a nearly clean stretch, or any noise would suggest one.
      tolerated = 1 + horizon / 32
      misses = misses_ahead(commands, pattern, there, direction, horizon, tolerated + 1)
      size = shift_size + command_patch_size * misses
      if misses <= tolerated and size < best_size {
        best = shift
        best_size = size
      }
    }
  }

  best
}

// Counts the misses among the next `horizon` commands, but stops when it has found `enough`.
fn misses_ahead(
  commands: Sequence,
  pattern: Pattern,
  from: Place,
  direction: Int,
  horizon: Int,
  enough: Int,
) -> Int {
  var misses = 0
  for distance in 0..horizon {
    Place { slot, at } = from.moved(direction * distance)
    if misses == enough or not 0 <= at < commands.size() { break }
    misses += Int(pattern.compare(slot, commands.at(at)) is :different)
  }

  misses
}

// A seed's turns stop lining up at the first extra or missing command, which may leave too few to
// vote. This votes again among turns that the run has lined up, and returns the new pattern's run
// if that has fewer edits for its length.
pub fn Run.refitted(self, commands: Sequence) -> Run? {
  period = @pattern.period
  first_turn = max(@whole.start.slot.ceil_div(period), -2)
  turns = min(@whole.end.slot.floor_div(period) - first_turn, pattern.voting_turns)
  if turns < 3 { return none }

  (first_slot, end_slot) = (first_turn * period, (first_turn + turns) * period)
  if @edits_between(first_slot, end_slot).all(each => each.kind is :change) { return none }

  voters = @lined_up(commands, first_slot, end_slot)
  other = follow(commands, pattern.fit(voters, 0, period, turns), @cut_at(first_slot))
  if other.edits.size * @size() < @edits.size * other.size() { other } else { none }
}

// Returns the command in each of these slots. The pattern stands in for any that's missing.
fn Run.lined_up(self, commands: Sequence, first_slot: Int, end_slot: Int) -> Sequence {
  var lined_up = Sequence.new(commands.level), terms = List<Int>()
  var edits = @edits_between(first_slot, end_slot), at = @cut_at(first_slot)
  for slot in first_slot..end_slot {
    var is_missing = false
    while edits.first() is some(next) and next.place.slot == slot {
      at += Int(next.kind is :insert)
      is_missing = next.kind is :skip
      edits = edits[1..]
    }

    if is_missing {
      form = @pattern.predict(slot, edit terms)
      lined_up.push(form, terms)
    } else {
      lined_up.push(commands.at(at).form, commands.at(at).terms)
      at += 1
    }
  }

  lined_up
}

// Returns how many commands come before the cut at a slot.
fn Run.cut_at(self, slot: Int) -> Int {
  drift = @edits[..@edits_before_cut(slot)].sum(each => each.kind.drift)
  @whole.start.at + (slot - @whole.start.slot) + drift
}

// Returns how many commands it covers.
pub fn Run.size(self) -> Int { @whole.end.at - @whole.start.at }

// Returns the slots at which a loop's first turn might best begin. Its turns may line up with the
// seed, with the run's start or with its end.
pub fn Run.first_slots(self) -> List<Int> {
  var slots = List<Int>()
  for aligned in [@solid.start.slot, @solid.end.slot, 0] {
    slots.push_unique(@whole.start.slot + (aligned - @whole.start.slot).floor_mod(@pattern.period))
  }

  slots
}

// Returns the size of the first n edits' patches, for each n.
pub fn Run.patch_bytes(self, commands: Sequence) -> List<Int> {
  var sizes: List<Int> = [0], patches = Patches.new(commands.level)
  for each in @edits {
    @add_patch(each, commands, @whole.start.slot, edit patches)
    sizes.push(patches.bytes.size)
  }

  sizes
}

// Returns the cuts between whole turns, from `first_slot` on. Extra commands between two turns come
// before the cut, so that no loop begins with a patch for them.
pub fn Run.cuts(self, first_slot: Int, patch_bytes: [Int]) -> List<Cut> {
  var cuts = List<Cut>(), passed = 0
  var offset = @whole.start.at - @whole.start.slot
  for slot in first_slot..=@whole.end.slot by @pattern.period {
    while passed < @edits.size and @edits[passed].is_before_cut(slot) {
      offset += @edits[passed].kind.drift
      passed += 1
    }

    cuts.push(Cut { at: slot + offset, patch_bytes: patch_bytes[passed] })
  }

  cuts
}

fn Edit.is_before_cut(self, slot: Int) -> Bool {
  @place.slot < slot or (@place.slot == slot and @kind is :insert)
}

// Returns how many extra commands come just before the cut at a slot. A loop that ends there leaves
// them to be written plainly.
pub fn Run.extras_before(self, slot: Int) -> Size { @edits_before_cut(slot) - @edits_before(slot) }

// Returns the patches of a loop that covers these slots.
pub fn Run.patches(self, commands: Sequence, first_slot: Int, end_slot: Int) -> List<u8> {
  var patches = Patches.new(commands.level)
  for each in @edits_between(first_slot, end_slot) {
    @add_patch(each, commands, first_slot, edit patches)
  }

  patches.bytes
}

pub fn Run.edits_between(self, first_slot: Int, end_slot: Int) -> [Edit] {
  @edits[@edits_before_cut(first_slot)..@edits_before(end_slot)]
}

fn Run.edits_before(self, slot: Int) -> Size {
  @edits.partition_point(each => each.place.slot < slot)
}

fn Run.edits_before_cut(self, slot: Int) -> Size {
  @edits.partition_point(each => each.is_before_cut(slot))
}

fn Run.add_patch(self, change: Edit, commands: Sequence, first_slot: Int, edit patches: Patches) {
  Place { slot, at } = change.place
  match change.kind {
    :skip => patches.skip(slot - first_slot)
    :insert => patches.insert(slot - first_slot, commands.at(at))
    :change => {
      var terms = List<Int>()
      form = @pattern.predict(slot, edit terms)
      patches.change(slot - first_slot, Command { form, terms }, commands.at(at))
    }
  }
}
