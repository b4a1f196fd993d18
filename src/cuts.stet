// Chooses where to cut a plan into parts. Nothing but packing some commands tells how large they'd
// be, so this searches with as few trial packs as it can.
import parallel
import ./codec
import ./packet { Depth, label_size, max_parts }

pub data Plan { lines: [[u8]], stack_depth: Depth, window: Size, whole_size: Size }

pub data TooManyParts {}

// The commands from this one up to the next allowed cut don't fit a part.
pub data Stuck { command: Size }

// A place where a part may end. The lower its rank, the less a cut there breaks.
data Seam { at: Size, rank: Int }

fn Plan.fits(self, start: Size, end: Size) -> Bool {
  codec.encode(@lines[start..end], @stack_depth).size + label_size <= @window
}

// Returns where each part begins, and then the plan's end. `allowed` has the places where a part
// may end, in order, of which the last is the plan's end. It fills the parts once for each ranking
// of the places, and keeps the fewest.
pub fn choose(plan: Plan, allowed: [Size], rankings: [List<Int>]) -> List<Size> {
  var distinct = List<List<Seam>>()
  for ranks in rankings { distinct.push_unique(seams_at(allowed, ranks)) }

  tries = parallel.map(distinct, seams => plan.fill(seams))
  best = tries.min_by(cuts => (-cuts[cuts.size - 1], cuts.size)) else panic("there's no ranking")
  reached = best[best.size - 1]
  if reached == plan.lines.size { return plan.join_neighbors(best) }
  if best.size > max_parts { fail TooManyParts {} }
  fail Stuck { command: reached }
}

// If a good place for a cut isn't allowed, the next that is takes its rank.
fn seams_at(allowed: [Size], ranks: [Int]) -> List<Seam> {
  List.filled_by(allowed.size, i => {
    previous = if i == 0 { 0 } else { allowed[i - 1] }
    rank = ranks[previous + 1..allowed[i] + 1].min() else panic("the places are in order")
    Seam { at: allowed[i], rank }
  })
}

// Fills each part in turn, until the plan ends, it's stuck or there can be no more parts.
fn Plan.fill(self, seams: [Seam]) -> List<Size> {
  var cuts: List<Size> = [0], start = Seam { at: 0, rank: 0 }

  // A part tends to hold as many items as the last that began at the same rank.
  var guesses = Map<Int, Int>()
  guesses[0] = seams.count(seam => seam.rank == 0) * @window / @whole_size
  while start.at < @lines.size and cuts.size <= max_parts {
    edit guess = guesses.get_or_insert(start.rank, 1)
    start = @end_of_part(start, seams, edit guess) else break
    cuts.push(start.at)
  }

  cuts
}

// Fills a part with whole items, such as panoramas. It only cuts into the next item if that
// wouldn't fit a part of its own, and then takes its rows, frames or commands in the same way.
fn Plan.end_of_part(self, start: Seam, seams: [Seam], edit guess: Int) -> Seam? {
  var end = start, limit = @lines.size + 1
  loop {
    ends = item_ends(seams, end, limit)
    is_outermost = limit > @lines.size
    if ends.is_empty() { break }
    if end.at > start.at and @fits(end.at, limit) { break }

    count = @count_fitting(start.at, ends, if is_outermost { guess } else { 1 })
    if is_outermost { guess = count }
    if count > 0 { end = ends[count - 1] }
    if count < ends.size { limit = ends[count].at }
  }

  if end.at > start.at { end } else { none }
}

// Returns the ends of the outermost items that come after `start` and before `limit`. From inside a
// loop, those are the rest of its own turns, and then of the loop around it.
fn item_ends(seams: [Seam], start: Seam, limit: Int) -> List<Seam> {
  later = seams[seams.partition_point(seam => seam.at <= start.at)..]
  between = later[..later.partition_point(seam => seam.at < limit)]
  lowest = between.min_by(seam => seam.rank) else return []
  var ends = List<Seam>(), rank = max(start.rank, lowest.rank)
  for seam in between {
    if seam.rank > rank { continue }
    rank = seam.rank
    ends.push(seam)
  }

  ends
}

// Returns how many of the ends a part from `start` can get through. The last of those fits, and the
// next doesn't. It takes growing strides from the guess, and then halves what's left.
fn Plan.count_fitting(self, start: Size, ends: [Seam], guess: Int) -> Size {
  var low = 0, high = ends.size + 1, next = guess, stride = 1
  while high - low > 1 {
    count = next.clamp(low + 1, high - 1)
    if @fits(start, ends[count - 1].at) {
      low = count
      next = min(count + stride, (low + high) / 2)
    } else {
      high = count
      next = max(count - stride, (low + high) / 2)
    }

    stride = min(2 * stride, ends.size)
  }

  low
}

// More commands can pack into fewer bytes, so filling may have made a cut that isn't needed.
fn Plan.join_neighbors(self, take cuts: List<Size>) -> List<Size> {
  var first = 1
  loop {
    unchecked = List.filled_by(cuts.size - 1 - first, i => first + i)
    found = parallel.find_where(unchecked, i => @fits(cuts[i - 1], cuts[i + 1])) else return cuts
    _ = cuts.remove(first + found)
    first = max(first + found - 1, 1)
  }
}
