// Random valid programs, with loops up to three deep and every kind of patch.
import leb128
import random
import ./model

// Form n has n arguments.
pub const arities: [u8; 3] = [0, 1, 2]

pub fn random_program(seed: u64) -> List<u8> {
  var rng = random.new(seed)
  random_items(edit rng, 0)
}

fn put_random_argument(edit out: List<u8>, edit rng: random.Rng, has_steps: Bool, level: Int) {
  leb128.put(edit out, rng.next() >> rng.below(64))
  if not has_steps { return }
  mask = u8(rng.below(1 << level))
  out.push(mask)
  for _ in 0..mask.count_ones() { leb128.put(edit out, rng.next() >> rng.below(64)) }
}

fn put_random_command(edit out: List<u8>, edit rng: random.Rng, level: Int) {
  form = rng.below(3)
  has_steps = rng.chance(0.5)
  out.push(u8(2 + 2 * form + Int(has_steps)))
  for _ in 0..form { put_random_argument(edit out, edit rng, has_steps, level) }
}

// Patches a loop that gives these lines.
fn random_patches(edit rng: random.Rng, lines: [model.Line], level: Int) -> List<u8> {
  var out = List<u8>(), used = 0
  loop {
    gap = rng.below(4)
    used += gap
    if used >= lines.size { return out }
    kind = rng.below(4)
    out.push(u8(4 * gap + kind))
    if kind == 1 or kind == 2 { put_random_command(edit out, edit rng, level) }
    if kind == 3 {
      mask = u8(rng.below(1 << lines[used].form))
      out.extend([u8(3 + 2 * lines[used].form), mask])
      for _ in 0..mask.count_ones() { put_random_argument(edit out, edit rng, true, level) }
    }

    if kind != 1 { used += 1 }
  }
}

fn random_items(edit rng: random.Rng, level: Int) -> List<u8> {
  var out = List<u8>()
  for _ in 0..rng.between(1, 3) {
    if level == 3 or rng.chance(0.5) {
      put_random_command(edit out, edit rng, level)
      continue
    }

    body = random_items(edit rng, level + 1)
    count = rng.between(2, 4)
    is_patched = rng.chance(0.6)
    out.extend([u8(Int(is_patched)), u8(count)])
    if is_patched {
      turn = model.unroll(body, arities, level + 1).lines
      patches = random_patches(edit rng, List.filled(count, turn).flat_map(lines => lines), level)
      leb128.put(edit out, u64(patches.size))
      out.extend(patches)
    }

    leb128.put(edit out, u64(body.size))
    out.extend(body)
  }

  out
}
