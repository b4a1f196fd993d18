import random

fn offer(fixed_bytes: Size, boundaries: [Int]) -> Offer {
  Offer { fixed_bytes, boundaries: boundaries.map(at => Boundary { at, patch_bytes: 0 }) }
}

fn three_bytes_each(count: Size) -> List<Int> { List.filled_by(count + 1, n => 3 * n) }

test "the longest loop is passed over when two others do better" {
  offers = [offer(5, [2, 4, 6, 8, 10]), offer(5, [0, 3, 6]), offer(5, [6, 9, 12])]
  selection = cheapest(three_bytes_each(12), offers)
  expect selection.bytes == 10 and selection.loops.map(choice => choice.offer) == [1, 2]
}

test "a loop gives up the turns that it shares with a neighbor" {
  selection =
    cheapest(three_bytes_each(11), [offer(5, [0, 3, 6]), offer(4, [5, 6, 7, 8, 9, 10, 11])])
  expect selection.bytes == 9
    and selection.loops[1] == Choice { offer: 1, first_boundary: 1, last_boundary: 6 }
}

expect cheapest(three_bytes_each(2), [offer(6, [0, 1, 2])]) == Selection { loops: [], bytes: 6 }
expect cheapest([0], []) == Selection { loops: [], bytes: 0 }

// Tries every way to write the commands from `at` on.
fn least_by_trial(plain_bytes: [Int], offers: [Offer], at: Int) -> Int {
  if at == plain_bytes.size - 1 { return 0 }
  var least = plain_bytes[at + 1] - plain_bytes[at] + least_by_trial(plain_bytes, offers, at + 1)
  for each in offers {
    for i, first in each.boundaries {
      for j, last in each.boundaries {
        if first.at != at or last.at == at or j - i < 2 { continue }
        bytes = each.fixed_bytes + last.patch_bytes - first.patch_bytes
        least = min(least, bytes + least_by_trial(plain_bytes, offers, last.at))
      }
    }
  }

  least
}

fn random_offer(edit rng: random.Rng, count: Size) -> Offer {
  var boundaries = List<Boundary>()
  var boundary = Boundary { at: rng.below(count + 1), patch_bytes: 0 }
  while boundary.at <= count and boundaries.size < 7 {
    boundaries.push(boundary)
    boundary = Boundary {
      at: boundary.at + rng.below(4),
      patch_bytes: boundary.patch_bytes + rng.below(3),
    }
  }

  Offer { fixed_bytes: rng.between(1, 8), boundaries }
}

test "no selection is cheaper, and the selection costs what it says" (seed: u64) {
  var rng = random.new(seed), plain_bytes: List<Int> = [0]
  count = rng.below(13)
  for n in 0..count { plain_bytes.push(plain_bytes[n] + rng.between(1, 5)) }
  offers = List.filled_by(rng.below(6), _ => random_offer(edit rng, count))
  selection = cheapest(plain_bytes, offers)
  expect selection.bytes == least_by_trial(plain_bytes, offers, 0)

  var bytes = 0, at = 0
  for choice in selection.loops {
    chosen = offers[choice.offer]
    (first, last) =
      (chosen.boundaries[choice.first_boundary], chosen.boundaries[choice.last_boundary])
    expect at <= first.at < last.at and choice.last_boundary - choice.first_boundary >= 2
    bytes += plain_bytes[first.at] - plain_bytes[at]
    bytes += chosen.fixed_bytes + last.patch_bytes - first.patch_bytes
    at = last.at
  }

  expect selection.bytes == bytes + plain_bytes[count] - plain_bytes[at]
}
