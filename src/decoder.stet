// Reads the items of a program. FORMAT.md describes their bytes.
import leb128
import ./listing { max_arguments }
import ./packet { Damage, Packet }

pub const first_command_tag = 2

// The start of a command. Its arguments follow.
pub data Head { form: Size, arity: Size } where arity <= max_arguments

// The bytes that are still to be read.
pub data Reader { rest: [u8] = [] }

pub fn Reader.is_done(self) -> Bool { @rest.is_empty() }

pub fn Reader.head(edit self, opened: Packet) -> Head {
  tag = @varint()
  if tag < first_command_tag or tag % 2 == 1 { fail Damage.bad_program }
  form = Int((tag - first_command_tag) / 2)
  if form >= opened.arities.size { fail Damage.bad_program }
  Head { form, arity: opened.arities[form] }
}

pub fn Reader.argument(edit self) -> Int { leb128.from_zigzag(@varint()) }

fn Reader.varint(edit self) -> u64 {
  var size = 0
  number = leb128.read(@rest, edit size) else fail Damage.bad_program
  @rest = @rest[size..]
  number
}
