// A slow and plain reading of FORMAT.md, for other tests to compare with. It shares no code with
// the program, and expects a valid one.
import cursor { Cursor }

// Each argument is its base, and then a step for each loop around it.
pub data Line { form: Int, arguments: List<List<Int>> }

pub data Reading {
  lines: List<Line> = [],
  depth: Int = 0,           // How deep the loops nest.
  savings: List<Int> = [],  // For each loop, how much smaller it is than its commands would be.
}

// Unrolls every loop in a series of items that's inside `level` loops.
pub fn unroll(program: [u8], arities: [u8], level: Int = 0) -> Reading {
  var input = cursor.new(program), reading = Reading {}
  while not input.is_at_end() {
    start = input.position()
    tag = input.varint_size()
    if tag >= 2 {
      reading.lines.push(read_line(edit input, tag, arities, level))
      continue
    }

    count = input.varint_size()
    patches = if tag == 1 { input.length_prefixed() } else { [] }
    body = unroll(input.length_prefixed(), arities, level + 1)
    var lines = List<Line>()
    for turn in 0..count { lines.append(body.lines.map(line => at_turn(line, turn))) }

    lines = patched(lines, patches, arities, level)
    reading.savings.append(body.savings)
    reading.savings.push(lines.sum(plain_size) - (input.position() - start))
    reading.lines.append(lines)
    reading.depth = max(reading.depth, body.depth + 1)
  }

  reading
}

fn patched(lines: [Line], patches: [u8], arities: [u8], level: Int) -> List<Line> {
  var input = cursor.new(patches), out = List<Line>(), used = 0
  while not input.is_at_end() {
    code = input.varint_size()
    out.extend(lines[used..used + code / 4])
    used += code / 4
    if code % 4 == 1 or code % 4 == 2 {
      tag = input.varint_size()
      out.push(read_line(edit input, tag, arities, level))
    } else if code % 4 == 3 {
      tag = input.varint_size()
      mask = input.varint_size()
      var line = lines[used]
      for i in 0..line.arguments.size {
        if mask / 2.pow(i) % 2 == 1 { line.arguments[i] = read_argument(edit input, tag, level) }
      }

      out.push(line)
    }

    if code % 4 != 1 { used += 1 }
  }

  out.extend(lines[used..])
  out
}

fn read_line(edit input: Cursor, tag: Int, arities: [u8], level: Int) -> Line {
  var line = Line { form: tag / 2 - 1, arguments: [] }
  for _ in 0..Int(arities[line.form]) { line.arguments.push(read_argument(edit input, tag, level)) }
  line
}

fn read_argument(edit input: Cursor, tag: Int, level: Int) -> List<Int> {
  var terms: List<Int> = [input.zigzag_varint()]
  mask = if tag % 2 == 1 { Int(input.u8()) } else { 0 }
  for bit in 0..level {
    terms.push(if mask / 2.pow(bit) % 2 == 1 { input.zigzag_varint() } else { 0 })
  }

  terms
}

// Puts in a number for the innermost loop's turn.
fn at_turn(line: Line, turn: Int) -> Line {
  arguments = line.arguments.map(terms => {
    var outer = copy terms[..terms.size - 1]
    outer[0] = outer[0] +% turn *% terms[terms.size - 1]
    outer
  })

  Line { form: line.form, arguments }
}

// The fewest bytes in which the format can hold one command.
fn plain_size(line: Line) -> Int {
  steps = line.arguments.flat_map(terms => terms[1..].filter(step => step != 0))
  masks = if steps.is_empty() { 0 } else { line.arguments.size }
  bases = line.arguments.sum(terms => signed_size(terms[0]))
  unsigned_size(2 + 2 * line.form) + bases + masks + steps.sum(signed_size)
}

fn signed_size(n: Int) -> Int {
  unsigned_size(if n < 0 { -2 * i128(n) - 1 } else { 2 * i128(n) })
}

fn unsigned_size(n: i128) -> Int {
  if n < 128 { 1 } else { 1 + unsigned_size(n / 128) }
}
