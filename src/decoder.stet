// Reads the items of a program. FORMAT.md describes their bytes.
import leb128
import ./listing { max_arguments }
import ./packet { Damage, Depth, Packet, max_depth }

pub const loop_tag = 0
pub const patched_loop_tag = 1
pub const first_command_tag = 2

// The start of a command. Its arguments follow.
pub data Head { form: Size, arity: Size, has_steps: Bool } where arity <= max_arguments

// A loop takes its turns from 0 to `last_turn`.
pub data Loop { last_turn: u64, patches: Reader, body: Reader } where last_turn < u64.max_value()

// A kind's position in this list is its code.
pub type PatchKind = skip | insert | replace | amend

// The start of a patch. `gap` commands go by untouched before it applies.
pub data Patch { gap: u64, kind: PatchKind }

// An argument's value is its base, plus a step for each turn that each loop around it has taken.
// The outermost loop's step comes first.
pub data Argument { base: Int, steps: [Int; max_depth] }

// The bytes that are still to be read.
pub data Reader { rest: [u8] = [] }

pub fn Reader.is_done(self) -> Bool { @rest.is_empty() }

// Reads a whole loop if that's the next item, and otherwise reads nothing.
pub fn Reader.next_loop(edit self) -> Loop? {
  var ahead = self
  tag = ahead.varint()
  if tag >= first_command_tag { return none }

  count = ahead.varint()
  patches = if tag == patched_loop_tag { ahead.sized() } else { Reader {} }
  body = ahead.sized()
  if count < 2 or body.is_done() { fail Damage.bad_program }
  self = ahead
  Loop { last_turn: count - 1, patches, body }
}

// Returns none if there are no more patches.
pub fn Reader.next_patch(edit self) -> Patch? {
  if @is_done() { return none }
  code = @varint()
  Patch { gap: code / 4, kind: PatchKind.all[Int(code % 4)] }
}

// Reads which of a command's arguments an `amend` patch gives, as one bit for each.
pub fn Reader.amended_arguments(edit self, head: Head) -> u64 {
  mask = @varint()
  if mask >> head.arity != 0 { fail Damage.bad_program }
  mask
}

pub fn Reader.head(edit self, opened: Packet) -> Head {
  tag = @varint()
  if tag < first_command_tag { fail Damage.bad_program }
  form = Int((tag - first_command_tag) / 2)
  if form >= opened.arities.size { fail Damage.bad_program }
  Head { form, arity: opened.arities[form], has_steps: tag % 2 == 1 }
}

// Reads an argument of a command that's inside `level` loops.
pub fn Reader.argument(edit self, head: Head, level: Depth) -> Argument {
  var argument = Argument { base: leb128.from_zigzag(@varint()), steps: [0; max_depth] }
  if not head.has_steps { return argument }

  mask = @rest.first() else fail Damage.bad_program
  @rest = @rest[1..]
  if Int(mask) >> level != 0 { fail Damage.bad_program }
  for outer in 0..level {
    if (mask >> outer) & 1 == 1 { argument.steps[outer] = leb128.from_zigzag(@varint()) }
  }

  argument
}

// Reads a size, and then that many bytes.
fn Reader.sized(edit self) -> Reader {
  size = @varint()
  if size > u64(@rest.size) { fail Damage.bad_program }
  field = Reader { rest: @rest[..Int(size)] }
  @rest = @rest[Int(size)..]
  field
}

fn Reader.varint(edit self) -> u64 {
  var size = 0
  number = leb128.read(@rest, edit size) else fail Damage.bad_program
  @rest = @rest[size..]
  number
}
