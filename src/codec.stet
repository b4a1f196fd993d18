// Packs a planner's text, and expands it again.
import ./expander { Expander }
import ./fold
import ./listing
import ./packet { Depth }

pub fn pack(text: [u8], stack_depth: Depth) -> List<u8> {
  // No file is returned until an expander with the stated depth has given back the planner's
  // commands from it.
  claim expands_to(result, stack_depth, text)

  parsed = listing.parse(listing.command_lines(text))
  program = fold.fold(parsed.commands, stack_depth)
  file = packet.seal(program.depth, parsed.forms, program.bytes)
  if not expands_to(file, stack_depth, text) {
    panic("the packed sequence doesn't expand to its input")
  }

  file
}

// Calls `visit` with each command's line, which has no newline.
pub fn expand<E>(file: [u8], stack_depth: Depth, visit: fn([u8]) fails E) {
  opened = packet.open(file)
  forms = opened.forms()
  var machine = Expander.new(opened, stack_depth), line = List<u8>()
  loop {
    match machine.step() {
      :finished => return
      :working => {}
      :command => {
        line.clear()
        forms[machine.form].write(machine.arguments, edit line)
        visit(line)
      }
    }
  }
}

type Mismatch {}

// Whether the file expands to all of the text's commands, in order, and to nothing else.
fn expands_to(file: [u8], stack_depth: Depth, text: [u8]) -> Bool {
  lines = listing.command_lines(text)
  var matched = 0
  expand(file, stack_depth, line => {
    if matched == lines.size or line != lines[matched] { fail Mismatch {} }
    matched += 1
  }) catch _ {
    return false
  }

  matched == lines.size
}
