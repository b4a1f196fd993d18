// Packed files that are made by hand, as a yardstick for the search. Their programs are written
// here from FORMAT.md, with nothing of the encoder.
import leb128
import ./codec
import ./listing { Form }
import ./packet { Depth, max_depth }
import ./samples { forms_of }

pub type Item = command(example: Text, List<List<Int>>) | repeated(turns: Int, body: List<Item>)

// A command that's spelled like the example. An argument is its base, and then its step in each
// loop around it, from the outermost. Steps of zero can be left off the end.
pub fn command(example: Str, arguments: List<List<Int>> = []) -> List<Item> {
  [:command(example, arguments)]
}

// A single turn is written with no loop, and without the steps in that loop.
pub fn repeated(turns: Int, body: List<Item>) -> List<Item> { [:repeated(turns, body)] }

// The file lists only the forms that its items use, so it has no byte to spare.
pub fn file_of(items: [Item]) -> List<u8> {
  var writer = Writer {}
  program = writer.bytes_of(items, [])
  packet.seal(writer.depth, writer.forms, program)
}

pub fn plan_of(items: [Item]) -> Text { codec.expansion(file_of(items), max_depth).utf8_lossy() }

// Expects that the commands which these items give pack into a file that's no larger than theirs.
pub fn expect_no_larger(items: [Item], stack_depth: Depth = 4) {
  expect codec.pack(plan_of(items), stack_depth).size <= file_of(items).size
}

type Writer { forms: List<Form> = [], depth: Depth = 0 }

// `around` has the turns of each `repeated` that the items are in.
fn Writer.bytes_of(edit self, items: [Item], around: [Int]) -> List<u8> {
  @depth = max(@depth, around.count(turns => turns > 1))
  var out = List<u8>()
  for item in items {
    match item {
      :command(example, arguments) => {
        out.extend(command_bytes(@form_like(example), arguments, around))
      }
      :repeated(turns, body) => {
        bytes = @bytes_of(body, around + [turns])
        if turns > 1 {
          out.extend([0, u8(turns)])
          leb128.put(edit out, u64(bytes.size))
        }

        out.extend(bytes)
      }
    }
  }

  out
}

fn Writer.form_like(edit self, example: Str) -> Int {
  form = forms_of(example)[0]
  @forms.push_unique(form)
  @forms.find(form) else panic("it was just added")
}

fn command_bytes(form: Int, arguments: [List<Int>], around: [Int]) -> List<u8> {
  has_steps = arguments.any(terms => steps_of(terms, around).any(step => step != 0))
  var out: List<u8> = [u8(2 + 2 * form + Int(has_steps))]
  for terms in arguments {
    leb128.put_zigzag(edit out, terms[0])
    if not has_steps { continue }
    steps = steps_of(terms, around)
    var mask = u8(0)
    for level, step in steps { mask |= u8(step != 0) << level }
    out.push(mask)
    for step in steps.filter(step => step != 0) { leb128.put_zigzag(edit out, step) }
  }

  out
}

// Returns an argument's steps in the loops that are written.
fn steps_of(terms: [Int], around: [Int]) -> List<Int> {
  var steps = List<Int>()
  for level, step in terms[1..] {
    if around[level] > 1 { steps.push(step) }
  }

  steps
}

test "a single turn takes no loop, and a form that's never used takes no room" {
  row = command("TILT 1", [[3, 5]]) + repeated(2, command("TURN 1", [[0, 9, 6]]))
  expect plan_of(repeated(2, row)) == "TILT 3\nTURN 0\nTURN 6\nTILT 8\nTURN 9\nTURN 15\n"

  file = file_of(repeated(1, row))
  opened = packet.open(file)
  expect opened.program == [2, 6, 0, 2, 4, 5, 0, 0b1, 12]
  expect opened.depth == 1 and opened.forms().size == 2
}
