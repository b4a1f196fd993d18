// Chooses among overlapping loops by dynamic programming. Only sizes matter here.

// A point between two turns, where a loop could begin or end.
pub data Boundary {
  at: Size,           // How many commands come before it.
  patch_bytes: Size,  // The size of the offer's patches so far.
}

// A loop that's on offer between any two of its boundaries that are at least two turns apart. It
// costs `fixed_bytes`, plus the patches between those boundaries. The boundaries are in order.
pub data Offer { fixed_bytes: Size, boundaries: List<Boundary> }

// A loop that runs from one of an offer's boundaries to another.
pub data Choice { offer: Size, first_boundary: Size, last_boundary: Size }

// The loops are in order, and commands that none of them covers are written plainly.
pub data Selection { loops: List<Choice>, bytes: Int }

// Where the search has got to in one offer.
type Progress {
  next_end: Size = 0,    // The next boundary to try as a loop's end.
  next_start: Size = 0,  // The next boundary to try as a loop's start.
  best_start: Size = 0,
  best_bytes: Int? = none,     // The least cost up to a start, less the patches before that start.
  next_waiting: Size? = none,  // Another offer whose next end is at the same command.
}

// Returns the cheapest selection. Written plainly, the first n commands take `plain_bytes[n]`.
// Its time is linear in the number of commands and boundaries.
pub fn cheapest(plain_bytes: [Int], offers: [Offer]) -> Selection {
  require not plain_bytes.is_empty()

  // least[n] is the least cost of the first n commands, and ending[n] is the loop that ends them.
  var least = List.filled(plain_bytes.size, 0)
  var ending = List<Choice?>.filled(plain_bytes.size, none)

  // Each offer waits in a linked list at the command where its next boundary is.
  var waiting = List<Size?>.filled(plain_bytes.size, none)
  var progress = List.filled(offers.size, Progress {})
  for number, offer in offers {
    if offer.boundaries.first() is some(boundary) {
      progress[number].next_waiting = replace(edit waiting[boundary.at], number)
    }
  }

  for at in 0..plain_bytes.size {
    if at > 0 {
      least[at] = least[at - 1] + plain_bytes[at] - plain_bytes[at - 1]
    }

    while waiting[at] is some(number) {
      offer = offers[number]
      edit state = progress[number]
      waiting[at] = state.next_waiting
      state.try_starts(offer, least[..at])
      if state.best_bytes is some(before) {
        bytes = before + offer.fixed_bytes + offer.boundaries[state.next_end].patch_bytes
        if bytes < least[at] {
          least[at] = bytes
          ending[at] = Choice {
            offer: number,
            first_boundary: state.best_start,
            last_boundary: state.next_end,
          }
        }
      }

      state.next_end += 1
      if offer.boundaries.get(state.next_end) is some(boundary) {
        state.next_waiting = replace(edit waiting[boundary.at], number)
      }
    }
  }

  Selection { loops: trace_back(ending, offers), bytes: least[least.size - 1] }
}

// Tries each start that's two turns before the next end, and whose own least cost is settled.
fn Progress.try_starts(edit self, offer: Offer, settled: [Int]) {
  while @next_start + 2 <= @next_end and offer.boundaries[@next_start].at < settled.size {
    boundary = offer.boundaries[@next_start]
    bytes = settled[boundary.at] - boundary.patch_bytes
    if not (@best_bytes is some(best) and best <= bytes) {
      @best_bytes = bytes
      @best_start = @next_start
    }

    @next_start += 1
  }
}

fn trace_back(ending: [Choice?], offers: [Offer]) -> List<Choice> {
  var loops = List<Choice>(), at = ending.size - 1
  while at > 0 {
    if ending[at] is some(choice) {
      loops.push(choice)
      at = offers[choice.offer].boundaries[choice.first_boundary].at
    } else {
      at -= 1
    }
  }

  loops.reverse()
  loops
}
