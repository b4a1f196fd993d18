// Turns a planner's text into commands. Each line is split into its numbers, which are the
// arguments, and its form, which is everything else. `TURN az=12.5` has the form `TURN az=…`.
part proofs/listing

import ./numeral { DigitCount, Numeral, Style, Survey }
import ./sequence { Sequence }

// The expander holds one command's arguments at a time. Any further numbers stay in the form.
pub const max_arguments = 32

// There's a piece of text before each argument, and one after the last.
pub data Form { pieces: List<List<u8>>, styles: List<Style> } where pieces.size == styles.size + 1

pub data Listing { forms: List<Form>, commands: Sequence }

const name_bytes = ascii_set_where(c => c is 'a'..='z' | 'A'..='Z' | '0'..='9' | '_')
const byte_order_mark: [u8; 3] = [0xef, 0xbb, 0xbf]

// A line can't contain a newline, so that marks where an argument was taken out.
const hole: u8 = '\n'

// The commands that a planner's text holds, as README.md defines them.
pub spec fn commands_in(text: [u8]) -> List<List<u8>> { commands_among(lines_in(text)) }

// CR LF counts as two line ends, but the empty line between them is no command.
spec fn lines_in(text: [u8]) -> List<List<u8>> { text.split_where(byte => byte is '\n' | '\r') }

spec fn commands_among(lines: [List<u8>]) -> List<List<u8>> {
  lines.map(line => content_of(line)).filter(line => line.size > 0 and line[0] != '#')
}

// A line without the blanks at its ends, or the byte order marks among those that begin it.
spec fn content_of(line: [u8]) -> [u8] {
  decreases line.size

  rest = line.trim()
  if rest.starts_with([0xef, 0xbb, 0xbf]) { content_of(rest[3..]) } else { rest }
}

// Returns the lines that hold commands, without the blanks around them.
pub fn command_lines(text: [u8]) -> List<[u8]> {
  claim result == commands_in(text)

  all_lines = text.split_where(byte => byte is '\n' | '\r')
  var lines = List<[u8]>()
  for at, untrimmed in all_lines {
    invariant lines == commands_among(all_lines[..at])

    line = trimmed(untrimmed)
    if is_command(line) { lines.push(line) }
  }

  lines
}

// Any line may have been the first of a file, so any may begin with a byte order mark.
fn trimmed(line: [u8]) -> [u8] {
  claim result == content_of(line)

  var rest = line
  loop {
    // Nothing but blanks and marks has been taken off.
    invariant content_of(rest) == content_of(line)

    rest = rest.trim().strip_prefix(byte_order_mark) else return rest.trim()
  }
}

fn is_command(content: [u8]) -> Bool { not content.is_empty() and content[0] != '#' }

// Returns the number that an editor shows for the line of a command, given its index.
pub fn line_number(text: [u8], command: Size) -> Int {
  var passed = 0
  for at, line in text.replace("\r\n", "\n").split_where(byte => byte is '\n' | '\r') {
    if not is_command(trimmed(line)) { continue }
    if passed == command { return at + 1 }
    passed += 1
  }

  panic("the text has no such command")
}

// Returns the ways to read the lines that may pack smallest. If whole degrees and tenths share a
// style, that saves a form, but it makes the degrees longer, and leaves out a number like 13.0.
pub fn readings(lines: [[u8]]) -> List<Listing> {
  shapes = Shapes.new(lines)
  var found: List<Listing> = [shapes.read(lines, one_style)]
  if shapes.has_mixed_places() { found.push_unique(shapes.read(lines, places_apart)) }
  found
}

// How the numbers in one argument are stored, as far as that can spell them.
type Convention = shared(Style) | own_places(width: DigitCount)

fn one_style(seen: Survey) -> Convention { :shared(seen.style()) }

fn places_apart(seen: Survey) -> Convention {
  if seen.has_mixed_places() { :own_places(seen.style().width) } else { one_style(seen) }
}

fn Convention.style_for(self, number: Numeral) -> Style {
  match self {
    :shared(style) => style
    :own_places(width) => Style { ..number.style, width }
  }
}

// Each shape of line in a plan has a number, and a survey of each of its arguments.
type Shapes { numbers: Map<List<u8>, Size> = Map(), surveys: List<List<Survey>> = [] }

fn Shapes.new(lines: [[u8]]) -> Shapes {
  var shapes = Shapes {}, split = SplitLine {}
  for line in lines {
    split.read(line)
    shape = shapes.numbers.get_or_insert(split.shape, shapes.surveys.size)
    if shape == shapes.surveys.size {
      shapes.surveys.push(List.filled(split.numerals.size, Survey.new()))
    }

    for i, number in split.numerals { shapes.surveys[shape][i].add(number) }
  }

  shapes
}

fn Shapes.has_mixed_places(self) -> Bool {
  @surveys.any(arguments => arguments.any(seen => seen.has_mixed_places()))
}

fn Shapes.read(self, lines: [[u8]], convention_for: fn(Survey) -> Convention) -> Listing {
  conventions = @surveys.map(arguments => arguments.map(seen => convention_for(seen)))
  var listing = Listing { forms: [], commands: Sequence.new() }
  var form_numbers = Map<(Int, List<Style>), Int>(), split = SplitLine {}, values = List<Int>()
  for line in lines {
    split.read(line)
    shape = @numbers.get(split.shape) else panic("every line was surveyed")
    var styles = List<Style>()
    values.clear()
    for i, number in split.numerals {
      // A number that's spelled unlike its neighbors keeps its spelling, in a form of its own.
      usual = conventions[shape][i].style_for(number)
      scaled = number.in_style(usual)
      styles.push(if scaled is none { number.style } else { usual })
      values.push(scaled else number.value)
    }

    form = form_numbers.get_or_insert((shape, styles), listing.forms.size)
    if form == listing.forms.size {
      listing.forms.push(Form { pieces: split.shape.split(hole).map(piece => copy piece), styles })
    }

    listing.commands.push(form, values)
  }

  listing
}

// A line's shape is its text, with a hole in place of each of its numbers.
type SplitLine { shape: List<u8> = [], numerals: List<Numeral> = [] }

fn SplitLine.read(edit self, line: [u8]) {
  @shape.clear()
  @numerals.clear()

  // Digits in the command's name aren't an argument.
  var at = if line.first() is some(first) and first.is_letter() {
    line.skip(0, name_bytes)
  } else {
    0
  }

  var copied = 0
  while at < line.size and @numerals.size < max_arguments {
    if not line[at].is_digit() {
      at += 1
      continue
    }

    end = numeral.end_of(line, at)
    if numeral.read(line[at..end]) is some(number) {
      // A zero can't hold a sign, so the sign of -0 stays in the shape.
      is_negative = has_minus_sign(line, at) and number.value != 0
      @shape.extend(line[copied..at - Int(is_negative)])
      @shape.push(hole)
      @numerals.push(if is_negative { Numeral { ..number, value: -number.value } } else { number })
      copied = end
    }

    at = end
  }

  @shape.extend(line[copied..])
}

// The dash in `tile-3` or `2027-01` is a hyphen.
fn has_minus_sign(line: [u8], at: Int) -> Bool {
  at >= 1 and line[at - 1] == '-' and not (at >= 2 and name_bytes.has(line[at - 2]))
}

// Appends the line that has this form and these arguments, with no newline.
pub fn Form.write(self, arguments: [Int], edit out: List<u8>) {
  for i, style in @styles {
    out.extend(@pieces[i])
    style.write(arguments[i], edit out)
  }

  out.extend(@pieces[@styles.size])
}
