import ./model

fn encoded(form: Int, terms: [Int], level: Size) -> List<u8> {
  var out = List<u8>()
  put_command(edit out, Command { form, terms, level })
  out
}

test "commands, worked by hand" {
  expect encoded(1, [5, -1], 0) == [4, 10, 1]
  expect encoded(1, [5, 0, 0], 2) == [4, 10]
  expect encoded(1, [5, 0, 3, 7, 0, 0], 2) == [5, 10, 0b10, 6, 14, 0]
}

test "a command reads back the same" (first: [Int; 3], second: [Int; 3]) {
  lines = model.unroll(encoded(0, copy first[..] + copy second[..], 2), [2], 2).lines
  expect lines == [model.Line { form: 0, arguments: [copy first[..], copy second[..]] }]
}

fn outside_loops(form: Int, terms: [Int]) -> Command { Command { form, terms, level: 0 } }

test "a change is written in the shorter way" {
  var patches = Patches.new()
  patches.change(1, outside_loops(0, [1, 2]), outside_loops(0, [1, 3]))
  patches.change(2, outside_loops(0, [900, 2]), outside_loops(0, [900, 3]))
  patches.insert(5, outside_loops(1, []))
  patches.skip(5)
  expect patches.bytes == [4 + 2, 2, 2, 6, 3, 2, 0b10, 6, 2 * 4 + 1, 4, 0]
}

test "a loop that only breaks even isn't written" {
  var out = List<u8>()
  expect not put_loop_if_smaller(edit out, 4, [], [2], [2, 2, 2, 2]) and out.is_empty()
  expect put_loop_if_smaller(edit out, 5, [], [2], [2, 2, 2, 2, 2]) and out == [0, 5, 1, 2]

  out.clear()
  expect not put_loop_if_smaller(edit out, 7, [4], [2], [u8(2); 6])
  expect put_loop_if_smaller(edit out, 8, [4], [2], [u8(2); 7]) and out == [1, 8, 1, 4, 1, 2]
}

test "a loop's size is predicted exactly" {
  (count, body_size) = (each(2, 127, 128, 16_384), each(1, 127, 128))
  var out = List<u8>()
  expect put_loop_if_smaller(edit out, count, [], List.filled(body_size, u8(2)), [u8(2); 200])
  expect out.size == loop_size(count, body_size)
}
