import ./model
import ./programs { arities, random_program }
import ./samples { forms_of }

// Returns each command as its form, followed by its arguments.
fn run(program: [u8], depth: Depth = 3, stack_depth: Depth = 3) -> List<List<Int>> {
  file = packet.seal(depth, forms_of("A\nB 1\nC 1 2"), program)
  var machine = Expander.new(packet.open(file), stack_depth), commands = List<List<Int>>()
  loop {
    match machine.step() {
      :finished => return commands
      :working => {}
      :command => commands.push(concat_ints(machine.form, machine.arguments[..machine.form]))
    }
  }
}

fn concat_ints(first: Int, rest: [Int]) -> List<Int> {
  var all: List<Int> = [first]
  all.extend(rest)
  all
}

// Two turns of { three turns of { B 5 + 10i - j }, A }.
const nested: [u8; 12] = [0, 2, 9, 0, 3, 5, 5, 10, 0b11, 20, 1, 2]

test "nested loops, worked by hand" {
  expect run(nested) == [[1, 5], [1, 4], [1, 3], [0], [1, 15], [1, 14], [1, 13], [0]]
}

test "a program that needs more frames than there are is refused" {
  expect run(nested, depth: 2, stack_depth: 2).size == 8
  expect run(nested, depth: 2, stack_depth: 1) fails :too_deep
  expect run(nested, depth: 1, stack_depth: 8) fails :bad_program
}

test "a malformed item is refused" {
  expect run([8]) fails :bad_program                    // There's no such form.
  expect run([6, 1]) fails :bad_program                 // An argument is missing.
  expect run([0, 1, 1, 2]) fails :bad_program           // The loop has one turn.
  expect run([0, 2, 0]) fails :bad_program              // The body is empty.
  expect run([0, 2, 2, 2]) fails :bad_program           // The body is cut short.
  expect run([0, 2, 1, 4, 0]) fails :bad_program        // A command runs out of its body.
  expect run([0, 2, 4, 5, 0, 2, 2]) fails :bad_program  // A step has no loop.
}

test "each kind of patch, worked by hand" {
  // Five turns of { C i, 7 }. Skip the first, insert A before the third, replace that one with B 9,
  // and amend the fifth's second argument to 8.
  patches: [u8; 10] = [0, 4 + 1, 2, 2, 4, 18, 4 + 3, 6, 0b10, 16]
  expect run(concat([[1, 5, 10], patches, [6, 7, 0, 1, 2, 14, 0]]))
    == [[2, 1, 7], [0], [1, 9], [2, 3, 7], [2, 4, 8]]
}

test "an inner patch applies on every outer turn, and an outer patch has the last word" {
  // Three turns of { two turns of { B 1 }, the second of them replaced with B 10 + i }.
  inner: [u8; 11] = [1, 2, 5, 4 + 2, 5, 20, 1, 2, 2, 4, 2]
  expect run(concat([[1, 3, 2, 3 * 4 + 2, 2, 11], inner]))
    == [[1, 1], [1, 10], [1, 1], [0], [1, 1], [1, 12]]
}

test "a patch that doesn't suit its loop is refused" {
  expect run([1, 2, 1, 2 * 4, 1, 2]) fails :bad_program          // It's beyond the last command.
  expect run([1, 2, 2, 2 * 4 + 1, 2, 1, 2]) fails :bad_program   // It inserts after the last.
  expect run([1, 2, 4, 3, 4, 1, 0, 1, 2]) fails :bad_program     // It amends another form.
  expect run([1, 2, 4, 3, 4, 2, 0, 2, 4, 0]) fails :bad_program  // There's no such argument.
  expect run([1, 2, 3, 2, 0, 2, 1, 2]) fails :bad_program        // It holds a loop.
}

test "the expander agrees with a plain reading of the format" (seed: u64) {
  program = random_program(seed)
  lines = model.unroll(program, arities).lines
  expect run(program)
    == lines.map(line => concat_ints(line.form, line.arguments.map(terms => terms[0])))
}
