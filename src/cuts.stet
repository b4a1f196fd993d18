// Chooses where to cut a plan into parts. Nothing but packing some commands tells how large they'd
// be, so this searches with as few trial packs as it can.
import ./codec
import ./packet { Depth, label_size, max_parts }

pub data Plan { lines: [[u8]], stack_depth: Depth, window: Size }

pub data TooManyParts {}

// The commands from this one up to the next allowed cut don't fit a part.
pub data Stuck { command: Size }

// The size of a part with the commands from `start` up to `end`.
fn Plan.size(self, start: Size, end: Size) -> Int {
  codec.encode(@lines[start..end], @stack_depth).size + label_size
}

fn Plan.fits(self, start: Size, end: Size) -> Bool { @size(start, end) <= @window }

// Returns where each part begins, and then the plan's end. `allowed` has the places where a part
// may end, in order, of which the last is the plan's end.
pub fn choose(plan: Plan, allowed: [Size]) -> List<Size> {
  var cuts: List<Size> = [0], start: Size = 0, guess = 1
  while start < plan.lines.size {
    ends = allowed[allowed.partition_point(at => at <= start)..]
    guess = plan.count_fitting(start, ends, guess)
    if guess == 0 { fail Stuck { command: start } }
    end = ends[guess - 1]

    // More commands can pack into fewer bytes, so the search may have stopped short.
    while cuts.size >= 2 and plan.fits(cuts[cuts.size - 2], end) { _ = cuts.pop() }
    cuts.push(end)
    if cuts.size - 1 > max_parts { fail TooManyParts {} }
    start = end
  }

  cuts
}

// Returns how many of the ends a part from `start` can get through. The last of those fits, and the
// next doesn't. It takes growing strides from the guess, and then halves what's left.
fn Plan.count_fitting(self, start: Size, ends: [Size], guess: Int) -> Size {
  var low = 0, high = ends.size + 1, next = guess, stride = 1
  while high - low > 1 {
    count = next.clamp(low + 1, high - 1)
    if @fits(start, ends[count - 1]) {
      low = count
      next = min(count + stride, (low + high) / 2)
    } else {
      high = count
      next = max(count - stride, (low + high) / 2)
    }

    stride = min(2 * stride, ends.size)
  }

  low
}
