// Walks a pattern along the commands in one direction, noting each exception, until the two have
// clearly parted.
import ./pattern { Likeness, Pattern }
import ./sequence { Sequence }

// A slot of the pattern, and the index of the command that lines up with it.
pub data Place { slot: Int, at: Int }

pub fn Place.moved(self, distance: Int) -> Place {
  Place { slot: @slot + distance, at: @at + distance }
}

// A place where the commands depart from the pattern.
pub data Edit { kind: EditKind, place: Place }

// `drift` is how far each kind moves the later commands, relative to their slots.
pub table EditKind | drift: Int {
  change           | 0
  insert           | 1
  skip             | -1
}

// What a walk found. Each stop is the first place that it doesn't include.
pub data Trail {
  edits: List<Edit> = [],  // In the order that they were met.
  stop: Place,
  solid_stop: Place,  // Where the last burst of misses began.
  work: Int = 0,      // How many commands were compared.
}

// Each miss adds this much strain, and each match takes one away.
const strain_of_miss = 3

// Looking for a shift is slow, and seldom helps after the first few misses of a burst.
const max_strain_to_realign = 5 * strain_of_miss

// The typical sizes of patches, in bytes.
const command_patch_size = 4
const skip_patch_size = 1

// How many turns in a row have missed one command of the group, and where the first of them was.
type Streak { misses: Int = 0, first: Place = Place { slot: 0, at: 0 } }

// A way to bring the commands back in step with the pattern.
type Shift = extra(Int) | missing(Int)

type Walker { commands: read Sequence, pattern: read Pattern, direction: Int, trail: Trail }

// The direction is 1 or -1.
pub fn walk(commands: Sequence, pattern: Pattern, from: Place, direction: Int) -> Trail {
  var walker = Walker {
    commands,
    pattern,
    direction,
    trail: Trail { stop: from, solid_stop: from },
  }

  walker.go()
  walker.trail
}

// Stopping late only wastes time, since a loop needn't use all of its run.
fn Walker.go(edit self) {
  max_strain = 24 + @pattern.period / 2
  max_streak = 3 + min(@pattern.period, 8) / 2
  var streaks = List.filled(@pattern.period, Streak {}), strain = 0
  while @has_command(@trail.stop) and strain <= max_strain {
    here = @trail.stop
    edit streak = streaks[here.slot.floor_mod(@pattern.period)]
    likeness = @compare(here)
    if likeness is :different {
      strain += strain_of_miss
      if strain <= max_strain_to_realign and @realign() is some(shift) {
        @take_shift(shift)
        continue
      }

      if streak.misses == 0 { streak.first = here }
      streak.misses += 1
      if streak.misses == max_streak {
        is_earlier = @direction * (@trail.solid_stop.slot - streak.first.slot) > 0
        if is_earlier { @trail.solid_stop = streak.first }
        return
      }
    } else {
      streak.misses = 0
      strain = max(strain - 1, 0)
    }

    if likeness is not :same { @trail.edits.push(Edit { kind: :change, place: here }) }
    @trail.stop = here.moved(@direction)
    if strain == 0 { @trail.solid_stop = @trail.stop }
  }
}

fn Walker.has_command(self, place: Place) -> Bool { 0 <= place.at < @commands.size() }

fn Walker.compare(edit self, place: Place) -> Likeness {
  @trail.work += 1
  @pattern.compare(place.slot, @commands.at(place.at))
}

fn Walker.take_shift(edit self, shift: Shift) {
  edit trail = @trail
  match shift {
    :extra(count) => for _ in 0..count {
      // An insertion belongs to the slot that follows it, whichever way the walk is going.
      slot = if @direction > 0 { trail.stop.slot } else { trail.stop.slot + 1 }
      trail.edits.push(Edit { kind: :insert, place: Place { slot, at: trail.stop.at } })
      trail.stop.at += @direction
    }
    :missing(count) => for _ in 0..count {
      trail.edits.push(Edit { kind: :skip, place: trail.stop })
      trail.stop.slot += @direction
    }
  }
}

// Returns the shift that the commands ahead call for, if any.
fn Walker.realign(edit self) -> Shift? {
  horizon = min(3 * @pattern.period + 3, 128)
  if @best_shift(horizon) is some(shift) { return shift }

  // A second shift within the horizon would have hidden the first.
  if horizon < 64 { none } else { @best_shift(horizon / 4) }
}

// Returns the shift that makes the next `horizon` commands cheapest to patch, unless it's as cheap
// to stay in step.
fn Walker.best_shift(edit self, horizon: Int) -> Shift? {
  // A shift has to be followed by a nearly clean stretch, or any noise would suggest one.
  tolerated = 1 + horizon / 32
  here = @trail.stop
  var best: Shift? = none, best_size = command_patch_size * @misses_ahead(here, horizon, horizon)
  for count in 1..=min(2 * @pattern.period + 2, 64) {
    if count * skip_patch_size >= best_size { break }
    for shift in [Shift.missing(count), Shift.extra(count)] {
      (there, patch_size) = match shift {
        :missing(_) => (Place { ..here, slot: here.slot + @direction * count }, skip_patch_size)
        :extra(_) => (Place { ..here, at: here.at + @direction * count }, command_patch_size)
      }

      if count * patch_size >= best_size or not @has_command(there) { continue }
      if @compare(there) is :different { continue }

      misses = @misses_ahead(there, horizon, tolerated + 1)
      size = count * patch_size + misses * command_patch_size
      if misses <= tolerated and size < best_size { (best, best_size) = (shift, size) }
    }
  }

  best
}

// Counts the misses among the next `horizon` commands, but stops when it has found `enough`.
fn Walker.misses_ahead(edit self, from: Place, horizon: Int, enough: Int) -> Int {
  var misses = 0
  for distance in 0..horizon {
    place = from.moved(@direction * distance)
    if misses == enough or not @has_command(place) { break }
    misses += Int(@compare(place) is :different)
  }

  misses
}
