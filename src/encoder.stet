// Writes the items of a program. FORMAT.md describes their bytes.
import leb128
import ./decoder { first_command_tag }
import ./sequence { Command, Sequence }

pub fn put_command(edit out: List<u8>, command: Command) {
  leb128.put(edit out, u64(first_command_tag + 2 * command.form))
  for term in command.terms { leb128.put_zigzag(edit out, term) }
}

// Writes the commands from `start` to `end`, with no loops.
pub fn put_plain(edit out: List<u8>, commands: Sequence, start: Int, end: Int) {
  for at in start..end { put_command(edit out, commands.at(at)) }
}
