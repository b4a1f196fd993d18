// Folds a sequence into nests that have no exceptions, working from its first command to its last.
//
// When panoramas follow one another, a guess that's made in the middle can't tell where one of them
// begins. But it begins where the last one ended, or a few commands later. So this looks for
// repeats just after each loop that it has found, and prices them by their real bytes.
import ./budget { Budget }
import ./layout { Piece, Program }
import ./packet { Depth }
import ./pattern
import ./plain { Plain }
import ./repeats { Finder, Repeat }
import ./sequence { Sequence }

// Most plans of panoramas stay within this much work. The limit is there for noise.
const least_work = 2_000_000
const work_per_command = 256

// A loop over frames has rank 1, and this is the rank of the loop around it.
const rank_of_rows = 2

// A frame this long is slow to price, so its loop is begun at only the first few of its commands.
const min_long_frame = 16
const max_shift = 2

// A pair of groups this long may be two rows of two frames, whose inner loop wasn't noticed.
const min_paired_row = 5

// A piece of up to this many commands may well have formed by chance.
const max_short_piece = 32

// A panorama is likeliest to begin within this many commands of the end of a loop.
const max_edge_distance = 32

// A rival may begin and end partway through a panorama, which leaves up to two loops at each edge.
const loops_at_edges = 4

// Returns the loops in order, and adds how many commands it looked at to `work`. The rivals are the
// loops that another search has found, in order. This skips the rest of one that it can't beat.
pub fn find(
  commands: Sequence,
  plain: Plain,
  levels: Depth,
  rivals: [Piece],
  edit work: Int,
) -> List<Piece> {
  claim every piece in result { piece.body.depth < levels }

  var sweep = Sweep { commands, levels, finder: Finder.new(commands) }
  var race = Race { later_rivals: rivals }, funds = Funds.new(commands)
  for at in 0..commands.size() {
    race.advance_to(at, sweep.total)
    if not race.is_lost(at, sweep.total) and sweep.is_worth_a_look() {
      sweep.look_if_funded(edit funds, at)
    }

    sweep.advance_to(at + 1, plain.between(at, at + 1).size)
  }

  work += sweep.work()
  layout.cheapest(plain, sweep.pieces)
}

// Returns a body as a program whose loops have no patches.
fn exact_program(commands: Sequence, levels: Depth) -> Program {
  claim result.depth <= levels

  plain = Plain.new(commands)
  var work: Int = commands.size()
  pieces = find(commands, plain, levels, [], edit work)
  layout.write(plain, pieces, work)
}

// How the sweep is doing against the last rival that it has reached.
type Race { later_rivals: [Piece], rival_end: Size = 0, total_to_beat: Int = 0 }

// `total` is the size of the sweep's program up to `at`.
fn Race.advance_to(edit self, at: Size, total: Int) {
  if @later_rivals.first() is some(rival) and rival.start == at {
    @rival_end = rival.end
    @total_to_beat = total + rival.size() + loops_at_edges * rival.body.bytes.size
    @later_rivals = @later_rivals[1..]
  }
}

fn Race.is_lost(self, at: Size, total: Int) -> Bool { at < @rival_end and total > @total_to_beat }

// The work that a sweep may do. If a whole plan's budget runs out, its reserve still pays for the
// rows of each panorama, from where the last one ended. A body has no reserve.
type Funds { budget: Budget, reserve: Budget? }

fn Funds.new(commands: Sequence) -> Funds {
  budget = Budget.new(least_work + work_per_command * commands.size(), commands.size())
  reserve: Budget? = if commands.is_whole_plan() { budget } else { none }
  Funds { budget, reserve }
}

// A piece that the sweep is partway through. `total` is the size of the program up to its end.
data Pending { repeat: Repeat, is_nest: Bool, size: Int, total: Int }

type Sweep {
  commands: read Sequence,
  levels: Depth,
  finder: Finder,
  total: Int = 0,               // The size of the smallest program for the commands so far.
  loop_end: Size = 0,           // Where such a program last ended with a loop.
  nest_end: Size = 0,           // Where it last ended with a loop that holds another.
  pending: List<Pending> = [],  // The one that ends soonest is last.
  pieces: List<Piece> = [],
  work_in_bodies: Int = 0,
}
  claim every piece in @pieces { piece.body.depth < @levels }

fn Sweep.work(self) -> Int { @finder.work + @work_in_bodies }

// A nest from here is no use if a piece gets further for fewer bytes, unless that piece has taken
// the start of a panorama by chance. A short one may well have, so it doesn't count. One that runs
// across the end of a loop counts double, since the rest of that panorama would need a loop too.
fn Sweep.is_worth_a_look(self) -> Bool {
  @pending.all(piece => {
    margin = if piece.repeat.start < @loop_end { piece.size } else { 0 }
    piece.repeat.size() <= max_short_piece or @total <= piece.total + margin
  })
}

// Whether a loop has just ended, and no long one has been found since. A panorama is likeliest to
// begin there.
fn Sweep.is_at_edge(self, at: Size) -> Bool {
  at - @loop_end <= max_edge_distance and @pending.all(piece => {
    piece.repeat.start < @loop_end or piece.repeat.size() <= repeats.max_frame
  })
}

// Moves past one command, whose plain bytes have this size.
fn Sweep.advance_to(edit self, at: Size, plain_size: Size) {
  @total += plain_size
  while @pending.last()?.repeat.end() == at and @pending.pop() is some(piece) {
    if piece.total > @total { continue }
    (@total, @loop_end) = (piece.total, at)
    if piece.is_nest { @nest_end = at }
  }
}

fn Sweep.look_if_funded(edit self, edit funds: Funds, at: Size) {
  if funds.budget.allows(at) {
    @look_within(edit funds.budget, at, @levels)
  } else if edit funds.reserve is some(reserve) and @is_at_edge(at) and reserve.allows(at) {
    @look_within(edit reserve, at, min(@levels, rank_of_rows))
  }
}

fn Sweep.look_within(edit self, edit budget: Budget, start: Size, top_rank: Depth) {
  require top_rank <= @levels

  work_before = @work()
  @look_at(start, top_rank)
  budget.charge(@work() - work_before, start, start + 1)
}

fn Sweep.look_at(edit self, start: Size, top_rank: Depth) {
  require top_rank <= @levels

  for rank in 1..=top_rank {
    found = @finder.starting_at(start, rank)
    if found.last() is some(longest) and @is_priced_already(longest) { return }

    for repeat in found {
      if not @is_left_to_first_pass(repeat) { @price(repeat) }
    }
  }
}

// Noise is full of short chance pairs, and the search for exceptions is left to judge those. But a
// body gets no such search.
fn Sweep.is_left_to_first_pass(self, repeat: Repeat) -> Bool {
  @commands.is_whole_plan() and repeat.may_be_chance() and repeat.period < min_paired_row
}

// Whether it's only a loop that has been priced, begun partway through a turn. Just where a loop
// has ended, it may be the earlier one that's out of step.
fn Sweep.is_priced_already(self, repeat: Repeat) -> Bool {
  repeat.start != @loop_end and @pending.any(piece => {
    earlier = piece.repeat
    earlier.period == repeat.period
      and (@is_cut_short(repeat, earlier) or is_shifted_far(repeat, earlier))
  })
}

// A loop that's begun partway through a turn usually ends sooner than the real one.
fn Sweep.is_cut_short(self, repeat: Repeat, earlier: Repeat) -> Bool {
  earlier.start >= @nest_end and repeat.end() < earlier.end()
}

// A loop of long frames that's begun well into a frame needn't be cut short, since what follows it
// may be like the start of a frame.
fn is_shifted_far(repeat: Repeat, earlier: Repeat) -> Bool {
  has_long_frames = not repeat.is_pair() and min_long_frame <= repeat.period <= repeats.max_frame
  has_long_frames
    and (repeat.start - earlier.start) % repeat.period > max_shift
    and repeat.end() < earlier.end() + earlier.period
}

// The last turn may belong to the next panorama, so the loop is also offered without it.
fn Sweep.price(edit self, longest: Repeat) {
  commands = pattern.fit(@commands, longest.start, longest.period, 2).body(0)
  body = exact_program(commands, @levels - 1)
  @work_in_bodies += body.work
  for turns in max(longest.turns - 1, 2)..=longest.turns {
    repeat = Repeat { ..longest, turns }
    piece = Piece { start: repeat.start, end: repeat.end(), count: turns, body }
    size = piece.size()
    place = @pending.partition_point(other => other.repeat.end() > repeat.end())
    @pending.insert(place, Pending { repeat, is_nest: body.depth > 0, size, total: @total + size })
    @pieces.push(piece)
  }
}
