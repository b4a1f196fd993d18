import ./model
import ./programs { arities, random_program }
import ./samples { forms_of }

fn savings_of(program: [u8]) -> List<Int> {
  savings(packet.seal(3, forms_of("A\nB 1\nC 1 2"), program))
}

test "savings, worked by hand" {
  expect savings_of([2, 4, 0]) == []

  // A takes one byte, and a loop of it takes four.
  expect savings_of([0, 3, 1, 2, 0, 4, 1, 2, 0, 5, 1, 2]) == [-1, 0, 1]

  // B 62 and B 63 take two bytes, and B 64 takes three.
  expect savings_of([0, 3, 4, 5, 124, 1, 2]) == [7 - 7]
}

test "a loop pays for its patches, and gets no credit for what they skip" {
  expect savings_of([1, 7, 1, 4, 1, 2]) == [6 - 6]
  expect savings_of([1, 7, 3, 4 + 1, 4, 0, 1, 2]) == [9 - 8]
}

test "an inner loop is measured once, however much the loop around it saves" {
  // A hundred turns of { two turns of { B 5 + 10i - j } }. Each B would take four bytes there.
  expect savings_of([0, 100, 8, 0, 2, 5, 5, 10, 0b11, 20, 1]) == [2 * 4 - 8, 588 - 11]
}

test "the audit agrees with a plain reading of the format" (seed: u64) {
  program = random_program(seed)
  expect savings_of(program) == model.unroll(program, arities).savings
}
