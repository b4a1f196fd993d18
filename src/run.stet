// A run is a pattern, the stretch of commands that follows it, and the exceptions in that stretch.
// Any two or more of its turns can become a loop.
import ./choose { Boundary }
import ./encoder { Patches }
import ./pattern { Pattern }
import ./sequence { Command, Sequence }
import ./walk { Edit, Place }

// Places between commands: `start` is just before its own, and so is `end`.
pub data Span { start: Place, end: Place }

pub data Run {
  pattern: Pattern,
  edits: List<Edit>,  // In order. With them, the pattern gives exactly the commands in `whole`.
  whole: Span,
  solid: Span,  // The same, without the burst of misses at each end.
  work: Int,    // How many commands were compared to find it.
}

// Slot 0 of the pattern lines up with the command at `start`.
pub fn follow(commands: Sequence, take pattern: Pattern, start: Size) -> Run {
  before = walk.walk(commands, pattern, Place { slot: -1, at: start - 1 }, -1)
  after = walk.walk(commands, pattern, Place { slot: 0, at: start }, 1)
  Run {
    pattern,
    edits: before.edits.reversed() + after.edits,
    whole: Span { start: before.stop.moved(1), end: after.stop },
    solid: Span { start: before.solid_stop.moved(1), end: after.solid_stop },
    work: before.work + after.work,
  }
}

// A seed's turns stop lining up at the first extra or missing command, which may leave too few to
// vote. This votes again among turns that the run has lined up, and follows the new pattern.
pub fn Run.refitted(self, commands: Sequence) -> Run? {
  period = @pattern.period
  first_turn = max(@whole.start.slot.ceil_div(period), -2)
  turns = min(@whole.end.slot.floor_div(period) - first_turn, pattern.voting_turns)
  if turns < 3 { return none }

  (first_slot, end_slot) = (first_turn * period, (first_turn + turns) * period)
  if @edits_between(first_slot, end_slot).all(each => each.kind is :change) { return none }

  voters = @lined_up(commands, first_slot, end_slot)
  follow(commands, pattern.fit(voters, 0, period, turns), @boundary_at(first_slot))
}

// Whether it has fewer edits for its length.
pub fn Run.is_cleaner_than(self, other: Run) -> Bool {
  @edits.size * other.size() < other.edits.size * @size()
}

// Returns the command in each of these slots. The pattern stands in for any that's missing.
fn Run.lined_up(self, commands: Sequence, first_slot: Int, end_slot: Int) -> Sequence {
  var lined_up = Sequence.new(commands.level), terms = List<Int>()
  var edits = @edits_between(first_slot, end_slot), at = @boundary_at(first_slot)
  for slot in first_slot..end_slot {
    var is_missing = false
    while edits.first() is some(next) and next.place.slot == slot {
      at += Int(next.kind is :insert)
      is_missing = next.kind is :skip
      edits = edits[1..]
    }

    if is_missing {
      form = @pattern.predict(slot, edit terms)
      lined_up.push(form, terms)
    } else {
      lined_up.push(commands.at(at).form, commands.at(at).terms)
      at += 1
    }
  }

  lined_up
}

// Returns how many commands come before the boundary at a slot.
fn Run.boundary_at(self, slot: Int) -> Int {
  drift = @edits[..@edits_before_boundary(slot)].sum(each => each.kind.drift)
  @whole.start.at + (slot - @whole.start.slot) + drift
}

// Returns how many commands it covers.
fn Run.size(self) -> Int { @whole.end.at - @whole.start.at }

// Returns the slots at which a loop's first turn might best begin. Its turns may line up with the
// seed, with the run's start or with its end.
pub fn Run.first_slots(self) -> List<Int> {
  var slots = List<Int>()
  for aligned in [@solid.start.slot, @solid.end.slot, 0] {
    slots.push_unique(@whole.start.slot + (aligned - @whole.start.slot).floor_mod(@pattern.period))
  }

  slots
}

// Returns the size of the first n edits' patches, for each n.
pub fn Run.patch_bytes(self, commands: Sequence) -> List<Int> {
  var sizes: List<Int> = [0], patches = Patches.new()
  for each in @edits {
    @add_patch(each, commands, @whole.start.slot, edit patches)
    sizes.push(patches.bytes.size)
  }

  sizes
}

// Returns the boundaries between whole turns, from `first_slot` on. Extra commands between two
// turns come before the boundary, so that no loop begins with a patch for them.
pub fn Run.boundaries(self, first_slot: Int, patch_bytes: [Int]) -> List<Boundary> {
  var boundaries = List<Boundary>(), passed = 0
  var offset = @whole.start.at - @whole.start.slot
  for slot in first_slot..=@whole.end.slot by @pattern.period {
    while passed < @edits.size and is_before_boundary(@edits[passed], slot) {
      offset += @edits[passed].kind.drift
      passed += 1
    }

    boundaries.push(Boundary { at: slot + offset, patch_bytes: patch_bytes[passed] })
  }

  boundaries
}

fn is_before_boundary(change: Edit, slot: Int) -> Bool {
  change.place.slot < slot or (change.place.slot == slot and change.kind is :insert)
}

// Returns how many extra commands come just before the boundary at a slot. A loop that ends there
// leaves them to be written plainly.
pub fn Run.extras_before(self, slot: Int) -> Size {
  @edits_before_boundary(slot) - @edits_before(slot)
}

// Returns the patches of a loop that covers these slots.
pub fn Run.patches(self, commands: Sequence, first_slot: Int, end_slot: Int) -> List<u8> {
  var patches = Patches.new()
  for each in @edits_between(first_slot, end_slot) {
    @add_patch(each, commands, first_slot, edit patches)
  }

  patches.bytes
}

pub fn Run.edits_between(self, first_slot: Int, end_slot: Int) -> [Edit] {
  @edits[@edits_before_boundary(first_slot)..@edits_before(end_slot)]
}

fn Run.edits_before(self, slot: Int) -> Size {
  @edits.partition_point(each => each.place.slot < slot)
}

fn Run.edits_before_boundary(self, slot: Int) -> Size {
  @edits.partition_point(each => is_before_boundary(each, slot))
}

fn Run.add_patch(self, change: Edit, commands: Sequence, first_slot: Int, edit patches: Patches) {
  Place { slot, at } = change.place
  match change.kind {
    :skip => patches.skip(slot - first_slot)
    :insert => patches.insert(slot - first_slot, commands.at(at))
    :change => {
      var terms = List<Int>()
      form = @pattern.predict(slot, edit terms)
      given = Command { form, terms, level: commands.level }
      patches.change(slot - first_slot, given, commands.at(at))
    }
  }
}
