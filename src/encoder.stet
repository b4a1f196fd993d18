// Writes the items of a program. FORMAT.md describes their bytes.
import leb128
import ./decoder { PatchKind, first_command_tag, loop_tag, patched_loop_tag }
import ./sequence { Command }

const every_argument = u64.max_value()

pub fn put_command(edit out: List<u8>, command: Command) {
  has_steps = put_tag(edit out, command, every_argument)
  put_arguments(edit out, command, every_argument, has_steps)
}

// Writes a loop if it's smaller than the bytes that it would replace, and returns whether it did.
// Nothing else writes a loop.
pub fn put_loop_if_smaller(
  edit out: List<u8>,
  count: Size,
  patches: [u8],
  body: [u8],
  replaced: [u8],
) -> Bool {
  require count >= 2, not body.is_empty()

  claim if result { out.size - old out.size < replaced.size } else { out == old out }

  // The patches and the body are both paid for.
  claim if result { out.size - old out.size > patches.size + body.size }

  var item = List<u8>()
  item.push(if patches.is_empty() { loop_tag } else { patched_loop_tag })
  leb128.put(edit item, u64(count))
  if not patches.is_empty() { put_sized(edit item, patches) }
  put_sized(edit item, body)
  if item.size >= replaced.size { return false }

  out.extend(item)
  true
}

pub fn loop_size(count: Size, body_size: Size, patches_size: Size = 0) -> Int {
  patch_field = if patches_size == 0 { 0 } else { varint_size(patches_size) + patches_size }
  1 + varint_size(count) + patch_field + varint_size(body_size) + body_size
}

fn varint_size(n: Size) -> Int { max(u64(n).bit_width(), 1).ceil_div(7) }

// Writes a size, and then that many bytes.
fn put_sized(edit out: List<u8>, field: [u8]) {
  leb128.put(edit out, u64(field.size))
  out.extend(field)
}

// The patches of a loop. A position counts the commands that the loop's body has given, and they
// have to come in order.
pub type Patches { pub readonly bytes: List<u8> = [], passed: Int = 0 }

pub fn Patches.new() -> Patches { Patches {} }

pub fn Patches.skip(edit self, position: Int) { @begin(position, :skip) }

pub fn Patches.insert(edit self, position: Int, command: Command) {
  @begin(position, :insert)
  put_command(edit @bytes, command)
}

// Turns the command that the body gives into the one that's wanted, in the shorter of the two ways.
pub fn Patches.change(edit self, position: Int, given: Command, wanted: Command) {
  var whole = List<u8>(), partial = List<u8>()
  put_command(edit whole, wanted)
  can_amend = given.form == wanted.form and wanted.has_several_arguments()
  if can_amend { put_amendment(edit partial, given, wanted) }

  is_amended = can_amend and partial.size < whole.size
  @begin(position, if is_amended { :amend } else { :replace })
  @bytes.extend(if is_amended { partial[..] } else { whole[..] })
}

fn Patches.begin(edit self, position: Int, kind: PatchKind) {
  leb128.put(edit @bytes, u64(4 * (position - @passed) + Int(kind)))
  @passed = if kind is :insert { position } else { position + 1 }
}

fn put_amendment(edit out: List<u8>, given: Command, wanted: Command) {
  var changed = u64(0)
  for i, term in wanted.terms {
    if term != given.terms[i] { changed |= u64(1) << wanted.argument_of(i) }
  }

  has_steps = put_tag(edit out, wanted, changed)
  leb128.put(edit out, changed)
  put_arguments(edit out, wanted, changed, has_steps)
}

// Calls `visit` with the base and the steps of each argument whose bit is set in `chosen`.
fn each_chosen(command: Command, chosen: u64, visit: fn(Int, [Int])) {
  var bits = chosen
  command.each_argument((base, steps) => {
    if bits & 1 == 1 { visit(base, steps) }
    bits >>= 1
  })
}

// Returns whether any of the chosen arguments has a step.
fn put_tag(edit out: List<u8>, command: Command, chosen: u64) -> Bool {
  var has_steps = false
  each_chosen(command, chosen, (_, steps) => {
    if steps.any(step => step != 0) { has_steps = true }
  })

  leb128.put(edit out, u64(first_command_tag + 2 * command.form + Int(has_steps)))
  has_steps
}

fn put_arguments(edit out: List<u8>, command: Command, chosen: u64, has_steps: Bool) {
  each_chosen(command, chosen, (base, steps) => {
    leb128.put_zigzag(edit out, base)
    if not has_steps { return }

    mask_at = out.size
    out.push(0)
    for outer, step in steps {
      if step == 0 { continue }
      out[mask_at] |= u8(1) << outer
      leb128.put_zigzag(edit out, step)
    }
  })
}
