// Finds the loops with no exceptions that begin at a given command.
//
// An innermost loop has a short period, so each of those is tried. The period of an outer loop is
// the distance from its inner loop to the next copy of that, which is only a few commands further
// on. If the rows go back and forth, it's two rows on.
import ./packet { Depth, max_depth }
import ./seeds
import ./sequence { Sequence }

// The most commands that the turn of an innermost loop may have.
pub const max_frame = 64

// The most commands that any other turn may have besides its inner loop.
const max_besides_inner = 32

// A steady stretch that's no longer than this is cheap enough to measure again.
const max_forgotten_stretch = 32

// Turns that each step from the last by the same amounts. One command alone is a repeat of rank 0,
// and a repeat that was found around another has the next rank.
pub data Repeat { start: Size, period: Size = 1, turns: Size = 1, rank: Depth = 0 }

pub fn Repeat.end(self) -> Size { @start + @size() }

pub fn Repeat.size(self) -> Size { @turns * @period }

pub fn Repeat.is_pair(self) -> Bool { @turns == 2 }

// Any two groups with the same forms make two turns, so that alone is little evidence.
pub fn Repeat.may_be_chance(self) -> Bool { @rank == 1 and @is_pair() }

// The commands around a loop may happen to fit it, so the turns at its ends may not be its own.
// This leaves those out, as far as two turns remain.
fn Repeat.middle(self) -> Repeat {
  if @is_pair() { return self }
  Repeat { ..self, start: @start + @period, turns: max(@turns - 2, 2) }
}

// The repeats that begin at one command, up to some rank.
type Known { rank: Depth = 0, repeats: List<Repeat> = [] }

// Each command from `start` up to `end` takes the same step twice, and the one at `end` doesn't.
data Stretch { start: Size, end: Size }

pub type Finder {
  commands: read Sequence,
  known: List<Known>,
  steady: Map<Size, Stretch> = Map(),  // For each period, the last long stretch that was measured.
  pub readonly work: Int = 0,          // How many commands have been looked at.
}

pub fn Finder.new(commands: Sequence) -> Finder {
  Finder { commands, known: List.filled(commands.size(), Known {}) }
}

// Returns the repeats of this rank that begin at `start`.
pub fn Finder.starting_at(edit self, start: Size, rank: Depth) -> List<Repeat> {
  @find_up_to(start, rank)
  @known[start].repeats.filter(repeat => repeat.rank == rank)
}

// Returns the last repeat from `start` whose rank is no higher than this.
fn Finder.outermost(edit self, start: Size, rank: Depth) -> Repeat {
  @find_up_to(start, rank)
  @known[start].repeats.last_where(repeat => repeat.rank <= rank) else Repeat { start }
}

fn Finder.find_up_to(edit self, start: Size, rank: Depth) {
  if @known[start].rank == 0 {
    @find_innermost(start)
    @known[start].rank = 1
  }

  while @known[start].rank < rank {
    // With no inner loop nearby, there's no use in trying the higher ranks.
    inner_rank = @known[start].rank
    has_inner = @find_outer(start, inner_rank)
    @known[start].rank = if has_inner { inner_rank + 1 } else { max_depth }
  }
}

// Lists each period that reaches further than the shorter ones do. Of those that give only two
// turns, just the shortest is considered.
fn Finder.find_innermost(edit self, start: Size) {
  commands = @commands
  form = commands.at(start).form
  var best = Repeat { start }, has_paired = false
  for period in 1..=min(max_frame, (commands.size() - start) / 2) {
    if commands.at(start + period).form != form { continue }
    if period < best.size() and period % best.period == 0 { continue }

    repeat = Repeat { start, period, turns: 2 + @further_turns(start, period), rank: 1 }
    if repeat.size() <= best.size() { continue }
    if repeat.may_be_chance() {
      if best.rank > 0 or has_paired or not @can_step(start, period) { continue }
      has_paired = true

      // In a body, it's evidence enough that their steps in the outer loops are the same.
      if commands.is_whole_plan() and not seeds.looks_regular(commands, start, period) { continue }
    }

    best = repeat
    @known[start].repeats.push(repeat)
  }
}

// Tries nearby loops of this rank as the inner one, and returns whether there were any.
fn Finder.find_outer(edit self, start: Size, inner_rank: Depth) -> Bool {
  var scan = Scan { at: start, end: min(start + max_besides_inner, @commands.size()) }
  while @next_inner(edit scan, inner_rank) is some(inner) {
    if inner.may_be_chance() {
      // It's too little evidence to end the search, or to look for rows that go back and forth.
      if @around(start, inner) is some(outer) { @add_outer(outer, inner) }
    } else if @add_rows_around(start, inner) {
      break
    }
  }

  scan.last_found is not none
}

// A search for inner loops that begin from `at` up to `end`.
type Scan { at: Size, end: Size, last_found: Repeat? = none }

fn Finder.next_inner(edit self, edit scan: Scan, rank: Depth) -> Repeat? {
  while scan.at < scan.end {
    inner = @outermost(scan.at, rank)
    @work += 1

    // A chance pair may hide the real inner loop, so look inside it for one that's shorter.
    scan.at = if inner.may_be_chance() { scan.at + 1 } else { inner.end() }
    if inner.rank == rank and scan.is_worth_trying(inner) {
      scan.last_found = inner
      return inner
    }
  }

  none
}

// A chance pair is only tried if it's the first loop, or shorter than the last.
fn Scan.is_worth_trying(self, inner: Repeat) -> Bool {
  not (inner.may_be_chance() and @last_found is some(last) and last.size() <= inner.size())
}

// Adds the repeats from `start` whose turn is one row or two, and returns whether it met either.
fn Finder.add_rows_around(edit self, start: Size, inner: Repeat) -> Bool {
  one_row = @around(start, inner)
  if one_row is some(outer) {
    @add_outer(outer, inner)

    // Any two rows of one shape make a pair, so it takes a third to rule out going back and forth.
    if not outer.is_pair() { return true }
  }

  two_rows = @around_two_rows(start, inner)
  if two_rows is some(outer) { @add_outer(outer, inner) }
  one_row is not none or two_rows is not none
}

fn Finder.add_outer(edit self, outer: Repeat, inner: Repeat) {
  if not outer.is_pair() or @is_worth_pairing(inner, outer.period) {
    @known[outer.start].repeats.push_unique(outer)
  }
}

// Returns the repeat from `start` whose period is the distance to the next copy of `inner`.
fn Finder.around(edit self, start: Size, inner: Repeat) -> Repeat? {
  form = @commands.at(start).form
  longest = min(inner.size() + max_besides_inner, (@commands.size() - start) / 2)
  for period in inner.end() - start..=longest {
    if @commands.at(start + period).form != form { continue }
    if @with_period(start, inner, period) is some(outer) { return outer }
  }

  none
}

// Returns the repeat from `start` whose turn is two rows of one length. The first holds `inner`,
// and the second goes another way.
fn Finder.around_two_rows(edit self, start: Size, inner: Repeat) -> Repeat? {
  form = @commands.at(start).form
  middle = inner.middle()
  longest = min(inner.size() + max_besides_inner, (@commands.size() - start) / 4)
  for row in middle.end() - start..=longest {
    if @commands.at(start + row).form != form { continue }
    if @commands.at(start + 2 * row).form != form { continue }

    is_like_next_rows = @steps_match(middle.start, middle.start + middle.period, row, row)
    if is_like_next_rows { return none }

    way_back = Repeat { ..middle, start: middle.start + row }
    if @comes_again(way_back, 2 * row) and @with_period(start, inner, 2 * row) is some(outer) {
      return outer
    }
  }

  none
}

// Returns the repeat from `start` that has this period, if `inner` is in both of its first turns.
fn Finder.with_period(edit self, start: Size, inner: Repeat, period: Size) -> Repeat? {
  if not (@comes_again(inner.middle(), period) and @can_step(start, period)) { return none }

  // The middle also matches a copy that's a turn out of line.
  is_out_of_line = not @comes_again(inner, period)
    and (@comes_again(inner, period - inner.period) or @comes_again(inner, period + inner.period))
  if is_out_of_line { return none }

  Repeat { start, period, turns: 2 + @further_turns(start, period), rank: inner.rank + 1 }
}

// Two panoramas of one width would pair up from any of their rows, and pricing all of those would
// use up the work. So unless it's innermost, a loop is only paired with one of the same length.
fn Finder.is_worth_pairing(edit self, inner: Repeat, distance: Size) -> Bool {
  is_innermost = inner == @known[inner.start].repeats[0] and inner.rank == 1
  is_innermost or 2 + @further_turns(inner.start + distance, inner.period) == inner.turns
}

// Whether there's a loop like this one, with the same steps, `distance` commands later.
fn Finder.comes_again(edit self, repeat: Repeat, distance: Size) -> Bool {
  repeat.end() + distance <= @commands.size()
    and @steps_match(repeat.start, repeat.end() - repeat.period, repeat.period, distance)
}

// Whether a group and the next can be two turns of a loop.
fn Finder.can_step(edit self, start: Size, period: Size) -> Bool {
  @steps_match(start, start + period, period, 0)
}

// Counts the turns after the second that take the same steps as it does.
fn Finder.further_turns(edit self, start: Size, period: Size) -> Size {
  known = @steady.get(period) else Stretch { start: 0, end: 0 }
  var end = start
  while end + 2 * period < @commands.size() {
    if known.start <= end < known.end {
      end = known.end
      break
    }

    @work += 1
    if not step_matches(@commands, end, period, period) { break }
    end += 1
  }

  if end - start > max_forgotten_stretch { @steady[period] = Stretch { start, end } }
  (end - start) / period
}

// Whether each command from `start` up to `end` can step to the one a period later, and the command
// `distance` further on takes the same step. A wrong guess tends to show at the end, so that's
// first.
fn Finder.steps_match(edit self, start: Size, end: Size, period: Size, distance: Size) -> Bool {
  for at in reverse start..end {
    @work += 1
    if not step_matches(@commands, at, period, distance) { return false }
  }

  true
}

pub fn step_matches(commands: Sequence, at: Size, period: Size, distance: Size) -> Bool {
  (from, to) = (commands.at(at), commands.at(at + period))
  if to.form != from.form { return false }
  (later_from, later_to) = (commands.at(at + distance), commands.at(at + distance + period))
  if later_from.form != from.form or later_to.form != from.form { return false }

  for i, term in from.terms {
    step = to.terms[i] -% term
    if later_to.terms[i] -% later_from.terms[i] != step { return false }
    if step != 0 and not from.may_step(i) { return false }
  }

  true
}
