// Measures what each loop of a finished file saves. It works from the file's bytes alone, and uses
// nothing of the search or the encoder, so a slip in those can't hide a loop that doesn't pay.
import leb128
import ./decoder { Head, Loop, Reader }
import ./packet { Depth, Packet }
import ./sequence { Command, Sequence }

// Returns how many bytes smaller each loop is, with its patches, than the commands that it gives.
// A loop comes after those that are inside it. The file has to be one that expands.
pub fn savings(file: [u8]) -> List<Int> {
  var audit = Audit { opened: packet.open(file) }
  _ = audit.unroll(Reader { rest: audit.opened.program }, 0)
  audit.savings
}

type Audit { opened: Packet, savings: List<Int> = [] }

// Returns the commands that some items give. They're inside `level` loops, and may step with those.
fn Audit.unroll(edit self, items: Reader, level: Depth) -> Sequence {
  var commands = Sequence.new(level), rest = items
  while not rest.is_done() {
    unread = rest.rest.size
    if rest.next_loop() is some(next) {
      first = commands.size()
      @add_loop(next, edit commands)
      loop_size = unread - rest.rest.size
      @savings.push(plain_size_from(commands, first) - loop_size)
    } else {
      @add_command(edit rest, edit commands)
    }
  }

  commands
}

fn Audit.add_loop(edit self, added: Loop, edit commands: Sequence) {
  body = @unroll(added.body, commands.level + 1)
  var patches = added.patches, position = 0, terms = List<Int>()
  while patches.next_patch() is some(patch) {
    add_turns(body, position, position + Int(patch.gap), edit commands)
    position += Int(patch.gap)
    match patch.kind {
      :skip => {}
      :insert | :replace => @add_command(edit patches, edit commands)
      :amend => {
        _ = command_at(body, position, edit terms)
        head = patches.head(@opened)
        read_terms(edit patches, head, patches.amended_arguments(head), commands.level, edit terms)
        commands.push(head.form, terms)
      }
    }

    if patch.kind is not :insert { position += 1 }
  }

  add_turns(body, position, body.size() * Int(added.last_turn + 1), edit commands)
}

fn Audit.add_command(self, edit rest: Reader, edit commands: Sequence) {
  head = rest.head(@opened)
  var terms = List.filled(head.arity * (commands.level + 1), 0)
  read_terms(edit rest, head, u64.max_value(), commands.level, edit terms)
  commands.push(head.form, terms)
}

// Reads the arguments whose bits are set in `given`, and leaves the terms of the others alone.
fn read_terms(edit rest: Reader, head: Head, given: u64, level: Depth, edit terms: List<Int>) {
  for i in 0..head.arity {
    if (given >> i) & 1 == 0 { continue }
    argument = rest.argument(head, level)
    first = i * (level + 1)
    terms[first] = argument.base
    for outer in 0..level { terms[first + 1 + outer] = argument.steps[outer] }
  }
}

// Adds the commands that a loop's body gives between two positions, counted over all of its turns.
fn add_turns(body: Sequence, start: Int, end: Int, edit commands: Sequence) {
  var terms = List<Int>()
  for position in start..end {
    form = command_at(body, position, edit terms)
    commands.push(form, terms)
  }
}

// Puts the terms of the command at a position in `terms`, and returns its form. The step in the
// body's own loop goes into the base.
fn command_at(body: Sequence, position: Int, edit terms: List<Int>) -> Int {
  turn = position / body.size()
  command = body.at(position % body.size())
  terms.clear()
  for argument in command.terms.chunks(body.level + 1) {
    terms.push(argument[0] +% turn *% argument[body.level])
    terms.extend(argument[1..body.level])
  }

  command.form
}

fn plain_size_from(commands: Sequence, first: Size) -> Int {
  var size = 0
  for at in first..commands.size() { size += plain_size(commands.at(at), commands.level) }
  size
}

// The fewest bytes in which the format can hold a command that's inside `level` loops.
fn plain_size(command: Command, level: Size) -> Int {
  var bases = 0, steps = 0, masks = 0
  for argument in command.terms.chunks(level + 1) {
    bases += signed_size(argument[0])
    masks += 1
    for step in argument[1..] {
      if step != 0 { steps += signed_size(step) }
    }
  }

  varint_size(u64(2 + 2 * command.form)) + bases + if steps == 0 { 0 } else { masks + steps }
}

fn signed_size(n: Int) -> Int { varint_size(leb128.zigzag(n)) }

fn varint_size(n: u64) -> Int {
  claim result == leb128.encoding(Int(n)).size

  var size = 1, rest = n
  while rest >= 128 {
    size += 1
    rest /= 128
  }

  size
}
