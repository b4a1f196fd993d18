// Chooses where to cut a plan into parts. Nothing but packing some commands tells how large they'd
// be, so this searches with as few trial packs as it can.
import parallel
import ./codec
import ./packet { Depth, label_size, max_parts }

// A plan's commands, and all that decides which of them can make a part.
pub data Splitter {
  lines: [[u8]],
  allowed: [Size],  // Where a part may end, in order. The last is the splitter's end.
  stack_depth: Depth,
  window: Size,
  whole_size: Size,
}

pub data TooManyParts {}

// The commands from this one up to the next allowed cut don't fit a part.
pub data Stuck { command: Size }

// A place where a part may end. The lower its rank, the less a cut there breaks.
data Seam { at: Size, rank: Int }

pub fn Splitter.fits(self, start: Size, end: Size) -> Bool {
  claim start <= end <= @lines.size

  codec.encode(@lines[start..end], @stack_depth).file.size + label_size <= @window
}

// The cuts begin with the plan, are in order and allowed, and leave parts that fit.
pub spec fn Splitter.can_cut_at(self, cuts: [Size]) -> Bool {
  1 <= cuts.size <= max_parts + 1
    and cuts[0] == 0
    and every i in 1..cuts.size { @is_part(cuts[i - 1], cuts[i]) }
}

pub spec fn Splitter.is_part(self, start: Size, end: Size) -> Bool {
  start < end <= @lines.size and @allowed.has(end) and @fits(start, end)
}

pub spec fn Splitter.is_too_large(self, start: Size, end: Size) -> Bool {
  if @fits(start, end) returns does_fit { not does_fit }
}

spec fn Splitter.allows(self, seams: [Seam]) -> Bool {
  every seam in seams { @allowed.has(seam.at) }
}

// Returns where each part begins, and then the plan's end. It cuts the plan once for each ranking
// of the places, and keeps the fewest parts.
pub fn choose(splitter: Splitter, rankings: [List<Int>]) -> List<Size> {
  claim if succeeds {
    splitter.can_cut_at(result) and result[result.size - 1] == splitter.lines.size
  }

  // No two neighbors would fit as one part.
  claim if succeeds {
    every i in 1..result.size - 1 { splitter.is_too_large(result[i - 1], result[i + 1]) }
  }

  var distinct = List<List<Seam>>()
  for ranks in rankings {
    invariant every seams in distinct { splitter.allows(seams) }

    distinct.push_unique(seams_at(splitter.allowed, ranks))
  }

  tries = parallel.map(distinct, seams => splitter.cut_along(seams))
  best = tries.min_by(cuts => (-cuts[cuts.size - 1], cuts.size)) else panic("there's no ranking")
  reached = best[best.size - 1]
  if reached == splitter.lines.size { return splitter.join_neighbors(best) }
  if best.size > max_parts { fail TooManyParts {} }
  fail Stuck { command: reached }
}

// If a good place for a cut isn't allowed, the next that is takes its rank.
fn seams_at(allowed: [Size], ranks: [Int]) -> List<Seam> {
  claim every seam in result { allowed.has(seam.at) }

  List.filled_by(allowed.size, i => {
    previous = if i == 0 { 0 } else { allowed[i - 1] }
    rank = ranks[previous + 1..allowed[i] + 1].min() else panic("the places are in order")
    Seam { at: allowed[i], rank }
  })
}

// Cuts off each part in turn, until the plan ends, it's stuck or there can be no more parts.
fn Splitter.cut_along(self, seams: [Seam]) -> List<Size> {
  claim if @allows(seams) { @can_cut_at(result) }

  var cuts: List<Size> = [0], start = Seam { at: 0, rank: 0 }

  // A part tends to hold as many items as the last that began at the same rank.
  var guesses = Map<Int, Int>()
  guesses[0] = seams.count(seam => seam.rank == 0) * @window / @whole_size
  while start.at < @lines.size and cuts.size <= max_parts {
    invariant cuts.size >= 1 and cuts[cuts.size - 1] == start.at

    edit guess = guesses.get_or_insert(start.rank, 1)
    start = @end_of_part(start, seams, edit guess) else break
    cuts.push(start.at)
  }

  cuts
}

// Gives a part whole items, such as panoramas. It only cuts into the next item if that
// wouldn't fit a part of its own, and then takes its rows, frames or commands in the same way.
fn Splitter.end_of_part(self, start: Seam, seams: [Seam], edit guess: Int) -> Seam? {
  claim if @allows(seams) and result is some(end) { @is_part(start.at, end.at) }

  var end = start, limit = @lines.size + 1
  loop {
    ends = item_ends(seams, end, limit)
    is_outermost = limit > @lines.size
    if ends.is_empty() { break }
    if end.at > start.at and @fits(end.at, limit) { break }

    count = @count_fitting(start.at, ends, if is_outermost { guess } else { 1 })
    if is_outermost { guess = count }
    if count > 0 { end = ends[count - 1] }
    if count < ends.size { limit = ends[count].at }
  }

  if end.at > start.at { end } else { none }
}

// Returns the ends of the outermost items that come after `start` and before `limit`. From inside a
// loop, those are the rest of its own turns, and then of the loop around it.
fn item_ends(seams: [Seam], start: Seam, limit: Int) -> List<Seam> {
  claim every end in result { seams.has(end) }

  later = seams[seams.partition_point(seam => seam.at <= start.at)..]
  between = later[..later.partition_point(seam => seam.at < limit)]
  lowest = between.min_by(seam => seam.rank) else return []
  var ends = List<Seam>(), rank = max(start.rank, lowest.rank)
  for seam in between {
    if seam.rank > rank { continue }
    rank = seam.rank
    ends.push(seam)
  }

  ends
}

// Returns how many of the ends a part from `start` can get through. The last of those fits, and the
// next doesn't. It takes growing strides from the guess, and then halves what's left.
fn Splitter.count_fitting(self, start: Size, ends: [Seam], guess: Int) -> Size {
  claim result <= ends.size
  claim if result > 0 {
    ends[result - 1].at <= @lines.size and @fits(start, ends[result - 1].at)
  }

  var low = 0, high = ends.size + 1, next = guess, stride = 1
  while high - low > 1 {
    count = next.clamp(low + 1, high - 1)
    if @fits(start, ends[count - 1].at) {
      low = count
      next = min(count + stride, (low + high) / 2)
    } else {
      high = count
      next = max(count - stride, (low + high) / 2)
    }

    stride = min(2 * stride, ends.size)
  }

  low
}

// More commands can pack into fewer bytes, so `cut_along` may have made a cut that isn't needed.
fn Splitter.join_neighbors(self, take cuts: List<Size>) -> List<Size> {
  proved require @can_cut_at(cuts)

  claim @can_cut_at(result) and result[result.size - 1] == old cuts[cuts.size - 1]
  claim every i in 1..result.size - 1 { @is_too_large(result[i - 1], result[i + 1]) }

  var first = 1
  loop {
    invariant first >= 1
      and every i in 1..min(first, cuts.size - 1) { @is_too_large(cuts[i - 1], cuts[i + 1]) }

    needless = @first_needless(cuts, first) else return cuts
    _ = cuts.remove(needless)
    first = max(needless - 1, 1)
  }
}

// Returns the first cut, from the one at `first` on, whose two parts would fit as one.
fn Splitter.first_needless(self, cuts: [Size], first: Int) -> Int? {
  require first >= 1

  claim if result is some(i) {
    first <= i < cuts.size - 1 and @fits(cuts[i - 1], cuts[i + 1])
  }

  claim every i in first..(result else cuts.size - 1) { @is_too_large(cuts[i - 1], cuts[i + 1]) }

  indexes = List.filled_by(cuts.size - 1, i => i)
  parallel.find_where(indexes, i => i >= first and @fits(cuts[i - 1], cuts[i + 1]))
}
