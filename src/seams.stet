// Ranks the places where a plan could be cut. The lower a rank, the less a cut there breaks.
//
// Half of a panorama packs larger than all of it, so it's best to cut outside loops. But the
// smallest loops don't always follow the panoramas, since several may share one. And the commands
// between two panoramas may pack better with either. So there are a few rankings to try.
import ./expander { Expander }
import ./nests
import ./packet { Depth, max_depth }
import ./plain { Plain }
import ./repeats { step_matches }
import ./sequence { Sequence }

// A file that's larger than this, and has more than a byte for each command, is mostly noise.
const min_noise_bytes = 1000

// A gap between panoramas that has more commands than this is work of its own.
const max_short_gap = 32

data Span { start: Size, end: Size }

fn Span.size(self) -> Int { @end - @start }

// A gap is the commands between two panoramas, if any. Its lead-in is the last of those, as far as
// they're like the ones before the first panorama.
type CutInGap = at_start | before_lead_in | anywhere

// Each ranking has a rank for the place before each command, and then for the end. `whole` is the
// file that has all of the commands.
pub fn rankings(whole: [u8], commands: Sequence) -> List<List<Int>> {
  by_loops = loop_ranks(whole)
  var found: List<List<Int>> = [by_loops]

  // Trial packs of noise are slow, so it gets no more tries.
  if whole.size > max(min_noise_bytes, commands.size()) { return found }

  for panoramas in [exact_loops(commands, 2), stacked(exact_loops(commands, 1), commands)] {
    gaps = gaps_around(panoramas, commands)
    for cut in CutInGap.all { found.push_unique(gap_ranks(by_loops, gaps, cut, commands)) }
  }

  found
}

fn exact_loops(commands: Sequence, levels: Depth) -> List<Span> {
  var work = 0
  pieces = nests.find(commands, Plain.new(commands), levels, [], edit work)
  pieces.map(piece => Span { start: piece.start, end: piece.end })
}

// Gathers rows into panoramas. Unlike a search for the fewest bytes, this never lets two share a
// loop.
fn stacked(rows: [Span], commands: Sequence) -> List<Span> {
  var panoramas = List<Span>(), rest = rows
  while not rest.is_empty() {
    var count = 1
    while count < rest.size and is_next_row(rest, count, commands) { count += 1 }

    // Any two rows of one shape step, so they also have to look like neighbors.
    if count == 2 and not is_mostly_same(rest[0], rest[1], commands) { count = 1 }
    panoramas.push(Span { start: rest[0].start, end: rest[count - 1].end })
    rest = rest[count..]
  }

  panoramas
}

// Whether row `n` steps from the one before, just as the second row does from the first.
fn is_next_row(rows: [Span], n: Size, commands: Sequence) -> Bool {
  (first, period) = (rows[0], rows[1].start - rows[0].start)
  if rows[n] != Span { start: first.start + n * period, end: first.end + n * period } {
    return false
  }

  for at in first.start..first.end {
    if not step_matches(commands, at, period, (n - 1) * period) { return false }
  }

  true
}

// Whether two rows of one shape agree in at least half of their arguments.
fn is_mostly_same(row: Span, other: Span, commands: Sequence) -> Bool {
  var balance = 0
  for offset in 0..row.size() {
    later = commands.at(other.start + offset).terms
    for i, term in commands.at(row.start + offset).terms {
      balance += if term == later[i] { 1 } else { -1 }
    }
  }

  balance >= 0
}

// The rank is 0 outside all of the file's loops, 1 between the turns of an outermost loop, 2
// between the items of its body, and so on.
fn loop_ranks(file: [u8]) -> List<Int> {
  var machine = Expander.new(packet.open(file), max_depth), ranks = List<Int>(), rank = 0
  loop {
    frames_before = machine.frames_in_use
    match machine.step() {
      :finished => return ranks + [0]
      :command => {
        ranks.push(rank)
        rank = 2 * machine.frames_in_use
      }
      :working => {
        has_turned = machine.frames_in_use == frames_before
        rank = min(rank, 2 * machine.frames_in_use - Int(has_turned))
      }
    }
  }
}

// Only the places in gaps have rank 0. A long gap may be cut anywhere.
fn gap_ranks(by_loops: [Int], gaps: [Span], cut: CutInGap, commands: Sequence) -> List<Int> {
  var ranks = by_loops.map(rank => max(rank, 1))
  for gap in gaps {
    match if gap.size() > max_short_gap { CutInGap.anywhere } else { cut } {
      :at_start => ranks[gap.start] = 0
      :before_lead_in => ranks[gap.end - lead_in_size(gap, gaps[0], commands)] = 0
      :anywhere => ranks[gap.start..gap.end + 1].fill(0)
    }
  }

  ranks[0] = 0
  ranks[ranks.size - 1] = 0
  ranks
}

fn lead_in_size(gap: Span, first: Span, commands: Sequence) -> Int {
  most = min(gap.size(), first.size())
  for size in 0..most {
    if commands.at(gap.end - 1 - size).form != commands.at(first.end - 1 - size).form {
      return size
    }
  }

  most
}

// Returns the gap before each panorama, and the one after the last.
fn gaps_around(panoramas: [Span], commands: Sequence) -> List<Span> {
  var gaps = List.filled_by(panoramas.size + 1, i => Span {
    start: panoramas.get(i - 1)?.end else 0,
    end: panoramas.get(i)?.start else commands.size(),
  })

  // If a gap ends as each frame does, the loop after it may have begun and ended that much too
  // soon.
  for i in 1..gaps.size {
    gaps.edit_two(i - 1, i, (edit before, edit after) => {
      while before.size() > 0
          and after.size() > 0
          and commands.at(before.end) == commands.at(after.start) {
        before.end += 1
        after.start += 1
      }
    })
  }

  gaps
}
