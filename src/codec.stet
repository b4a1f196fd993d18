// Packs a planner's text, and expands it again.
import ./encoder
import ./expander { Expander }
import ./listing
import ./packet { Depth }

pub fn pack(text: [u8]) -> List<u8> {
  // No file is returned until the expander has given back the planner's commands from it.
  claim expands_to(result, text)

  parsed = listing.parse(listing.command_lines(text))
  var program = List<u8>()
  for at in 0..parsed.commands.size() {
    encoder.put_command(edit program, parsed.commands.at(at), 0)
  }

  file = packet.seal(0, parsed.forms, program)
  if not expands_to(file, text) { panic("the packed sequence doesn't expand to its input") }
  file
}

// Calls `visit` with each command's line, which has no newline.
pub fn expand<E>(file: [u8], stack_depth: Depth, visit: fn([u8]) fails E) {
  opened = packet.open(file)
  forms = opened.forms()
  var machine = Expander.new(opened, stack_depth), line = List<u8>()
  loop {
    match machine.step() {
      :finished => return
      :working => {}
      :command => {
        line.clear()
        forms[machine.form].write(machine.arguments, edit line)
        visit(line)
      }
    }
  }
}

type Mismatch {}

// Whether the file expands to all of the text's commands, in order, and to nothing else.
fn expands_to(file: [u8], text: [u8]) -> Bool {
  lines = listing.command_lines(text)
  var matched = 0
  expand(file, 0, line => {
    if matched == lines.size or line != lines[matched] { fail Mismatch {} }
    matched += 1
  }) catch _ {
    return false
  }

  matched == lines.size
}
