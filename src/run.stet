// Follows a pattern forward and backward through the commands, noting each exception, until the two
// have clearly parted.
import ./choose { Cut }
import ./encoder { Patches }
import ./pattern { Pattern }
import ./sequence { Command, Sequence }

// A slot of the pattern, and the index of the command that lines up with it.
pub data Place { slot: Int, at: Int }

// Places between commands: `start` is just before its own, and so is `end`.
pub data Span { start: Place, end: Place }

// A place where the commands depart from the pattern.
pub data Edit { place: Place }

pub data Run {
  pattern: Pattern,
  edits: List<Edit>,  // In order. With them, the pattern gives exactly the commands in `whole`.
  whole: Span,
  solid: Span,  // The same, without the burst of misses at each end.
}

// Slot 0 of the pattern lines up with the command at `start`.
pub fn follow(commands: Sequence, take pattern: Pattern, start: Size) -> Run {
  before = walk(commands, pattern, Place { slot: -1, at: start - 1 }, -1)
  after = walk(commands, pattern, Place { slot: 0, at: start }, 1)
  Run {
    pattern,
    edits: before.edits.reversed() + after.edits,
    whole: Span { start: before.stop.moved(1), end: after.stop },
    solid: Span { start: before.solid_stop.moved(1), end: after.solid_stop },
  }
}

fn Place.moved(self, distance: Int) -> Place {
  Place { slot: @slot + distance, at: @at + distance }
}

// What a walk in one direction found. Each stop is the first place that it doesn't include.
type Trail { edits: List<Edit>, stop: Place, solid_stop: Place }

// Each miss adds this much strain, and each match takes one away.
const strain_of_miss = 3

// Stopping late only wastes time, since a loop needn't use all of its run.
fn walk(commands: Sequence, pattern: Pattern, from: Place, direction: Int) -> Trail {
  max_strain = 24 + pattern.period / 2
  max_streak = 3 + min(pattern.period, 8) / 2

  // For each command of the group, how many turns in a row have missed it.
  var streaks = List.filled(pattern.period, 0), index = from.slot.floor_mod(pattern.period)
  var trail = Trail { edits: [], stop: from, solid_stop: from }, strain = 0
  while 0 <= trail.stop.at < commands.size() and strain <= max_strain {
    here = trail.stop
    likeness = pattern.compare(here.slot, commands.at(here.at))
    if likeness is :different {
      streaks[index] += 1
      strain += strain_of_miss
      if streaks[index] == max_streak {
        first_miss = here.moved(-direction * (max_streak - 1) * pattern.period)
        if direction * (trail.solid_stop.slot - first_miss.slot) > 0 {
          trail.solid_stop = first_miss
        }

        break
      }
    } else {
      streaks[index] = 0
      strain = max(strain - 1, 0)
    }

    if likeness is not :same { trail.edits.push(Edit { place: here }) }
    trail.stop = here.moved(direction)
    if strain == 0 { trail.solid_stop = trail.stop }
    index = trail.stop.slot.floor_mod(pattern.period)
  }

  trail
}

// Returns the slots at which a loop's first turn might best begin. Its turns may line up with the
// seed, with the run's start or with its end.
pub fn Run.first_slots(self) -> List<Int> {
  var slots = List<Int>()
  for aligned in [@solid.start.slot, @solid.end.slot, 0] {
    slots.push_unique(@whole.start.slot + (aligned - @whole.start.slot).floor_mod(@pattern.period))
  }

  slots
}

// Returns the size of the first n edits' patches, for each n.
pub fn Run.patch_bytes(self, commands: Sequence) -> List<Int> {
  var sizes: List<Int> = [0], patches = Patches.new(commands.level)
  for each in @edits {
    @add_patch(each, commands, @whole.start.slot, edit patches)
    sizes.push(patches.bytes.size)
  }

  sizes
}

// Returns the cuts between whole turns, from `first_slot` on.
pub fn Run.cuts(self, first_slot: Int, patch_bytes: [Int]) -> List<Cut> {
  var cuts = List<Cut>(), passed = 0
  offset = @whole.start.at - @whole.start.slot
  for slot in first_slot..=@whole.end.slot by @pattern.period {
    while passed < @edits.size and @edits[passed].place.slot < slot { passed += 1 }
    cuts.push(Cut { at: slot + offset, patch_bytes: patch_bytes[passed] })
  }

  cuts
}

// Returns the patches of a loop that covers these slots.
pub fn Run.patches(self, commands: Sequence, first_slot: Int, end_slot: Int) -> List<u8> {
  var patches = Patches.new(commands.level)
  for each in @edits[@edits_before(first_slot)..@edits_before(end_slot)] {
    @add_patch(each, commands, first_slot, edit patches)
  }

  patches.bytes
}

fn Run.edits_before(self, slot: Int) -> Size {
  @edits.partition_point(each => each.place.slot < slot)
}

fn Run.add_patch(self, change: Edit, commands: Sequence, first_slot: Int, edit patches: Patches) {
  Place { slot, at } = change.place
  var terms = List<Int>()
  form = @pattern.predict(slot, edit terms)
  patches.change(slot - first_slot, Command { form, terms }, commands.at(at))
}
