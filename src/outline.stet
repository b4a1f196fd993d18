// Shows a packed sequence to the people who review it. It reads the packed bytes, so what it shows
// is what the rover will get.
import unicode
import ./decoder { Argument, Head, Loop, Reader }
import ./listing { Form, max_arguments }
import ./numeral { Style }
import ./packet { Damage, Depth, Packet, max_depth }

const counters = "ijklmnpq"       // One for each level of loop.
const braille_blank = '\u{2800}'  // Unicode lists it as a symbol.

pub fn describe(file: [u8]) -> Text {
  // It recurses once for each level of loop, and there are at most eight.
  claim never panics except ["deep recursion"]

  opened = packet.open(file)
  var outline = Outline { opened, forms: opened.forms() }
  count = outline.add_items(Reader { rest: opened.program }, 0)
  nesting = if opened.depth == 0 { "no loops" } else { "loops {opened.depth} deep" }
  commands = count.with_noun("command", "commands")
  label = opened.label
  place = if label.count == 1 { "" } else { "part {label.number} of {label.count}: " }
  "# {place}{commands} in {file.size.with_commas()} bytes, with {nesting}\n{outline.text}"
}

type Outline {
  opened: Packet,
  forms: List<Form>,
  text: Text = "",
  last_turns: [u64; max_depth] = [0; max_depth],  // Those of the loops around the current line.
}
  claim @forms.size == @opened.arities.size
  claim every form in @forms { form.styles.size <= max_arguments }

// Returns how many commands the items expand to.
fn Outline.add_items(edit self, items: Reader, level: Depth) -> Int {
  claim if succeeds { result >= 0 }

  var rest = items, count = 0
  while not rest.is_done() {
    if rest.next_loop() is some(next) {
      count = add_counts(count, @add_loop(next, level))
    } else {
      @add_line(level, @command_text(edit rest, level))
      count = add_counts(count, 1)
    }
  }

  count
}

fn Outline.add_loop(edit self, shown: Loop, level: Depth) -> Int {
  claim if succeeds { result >= 0 }

  if level >= @opened.depth { fail Damage.bad_program }
  counter = Char(counters[level])
  @add_line(level, "for {counter} = 0 to {shown.last_turn}:")
  @last_turns[level] = shown.last_turn
  per_turn = @add_items(shown.body, level + 1)
  turns = Int.of(shown.last_turn + 1) else fail Damage.bad_program
  unpatched = per_turn.checked_mul(turns) else fail Damage.bad_program

  var rest = shown.patches, position = 0, count = unpatched
  while rest.next_patch() is some(patch) {
    invariant 0 <= position <= unpatched and count >= unpatched - position

    position = add_counts(position, Int(patch.gap))
    (used, added, effect) = match patch.kind {
      :skip => {
        skipped = 1 + read_adjacent_skips(edit rest)
        (skipped, -skipped, "skip {skipped.with_noun("command", "commands")}")
      }
      :insert => (0, 1, "first run {@command_text(edit rest, level)}")
      :replace => (1, 0, "use {@command_text(edit rest, level)}")
      :amend => (1, 0, "use {@amendment_text(edit rest, level)}")
    }

    if position > unpatched - max(used, 1) { fail Damage.bad_program }
    within_turn = if per_turn == 1 { "" } else { ", command {position % per_turn + 1}" }
    @add_line(level, "except at {counter} = {position / per_turn}{within_turn}: {effect}")
    position += used
    count = add_counts(count, added)
  }

  count
}

// The format allows fewer than 2^63 commands.
fn add_counts(a: Int, b: Int) -> Int { a.checked_add(b) else fail Damage.bad_program }

fn read_adjacent_skips(edit rest: Reader) -> Int {
  var count = 0, ahead = rest
  while ahead.next_patch() == decoder.Patch { gap: 0, kind: :skip } {
    count += 1
    rest = ahead
  }

  count
}

fn Outline.add_line(edit self, level: Depth, line: Str) {
  @text.add("{"  ".repeat(level)}{line}\n")
}

fn Outline.command_text(self, edit rest: Reader, level: Depth) -> Text {
  head = rest.head(@opened)
  @form_text(edit rest, head, level, u64.max_value())
}

fn Outline.amendment_text(self, edit rest: Reader, level: Depth) -> Text {
  head = rest.head(@opened)
  @form_text(edit rest, head, level, rest.amended_arguments(head))
}

// Reads the arguments whose bits are set in `given`, and shows a star for each of the others.
fn Outline.form_text(self, edit rest: Reader, head: Head, level: Depth, given: u64) -> Text {
  proved require head.form < @forms.size

  form = @forms[head.form]
  var line = escaped(form.pieces[0], begins_command: true)
  for i, style in form.styles {
    if (given >> i) & 1 == 1 {
      @write_argument(rest.argument(head, level), style, edit line)
    } else {
      line.push('*')
    }

    line.extend(escaped(form.pieces[i + 1], begins_command: false))
  }

  line.utf8_lossy()
}

// Spells a piece of a command so that it's safe to print, and can't pass for the outline's notation
// or for an indent.
fn escaped(piece: [u8], begins_command: Bool) -> List<u8> {
  text = piece.replace("\t", " ")
  var out = List<u8>(), at = 0
  if begins_command and (text.starts_with("for ") or text.starts_with("except ")) { out.push('\\') }
  while at < text.size {
    if text.decode_char(at) is some((char, size))
        and is_plain_to_see(char)
        and not (begins_command and at == 0 and char == ' ') {
      if char is '\\' | '{' | '*' { out.push('\\') }
      out.extend(text[at..at + size])
      at += size
    } else {
      out.extend("\\x{Int(text[at]).hex(2)}")
      at += 1
    }
  }

  out
}

// Whether it's safe to print, and is neither invisible nor a blank that would pass for a space.
fn is_plain_to_see(char: Char) -> Bool {
  is_other_blank = (char.is_space() and char != ' ') or char == braille_blank
  not (char.is_unsafe_to_print() or unicode.is_default_ignorable(char) or is_other_blank)
}

// Writes a number, or a formula such as {-30 + 7.5i}.
fn Outline.write_argument(self, argument: Argument, style: Style, edit line: List<u8>) {
  if argument.steps.all(step => step == 0) { return style.write(argument.base, edit line) }

  line.push('{')
  style.write(argument.base, edit line)
  for level, step in argument.steps {
    if step == 0 { continue }
    size = magnitude(step, style)
    line.extend(if step < 0 { " - " } else { " + " })
    if size != "1".bytes { line.extend(size) }
    line.push(counters[level])
  }

  if @can_wrap(argument) {
    line.extend(concat([", wrapping at ", magnitude(Int.min_value(), style)]))
  }

  if hides_padding(argument.base, style) {
    line.extend(concat([", padded like ", spelled(0, style)]))
  }

  line.push('}')
}

// Whether the style pads with zeros at either end, and this value doesn't show it.
fn hides_padding(value: Int, style: Style) -> Bool {
  text = spelled(value, style)
  (style.width > 1 and text == spelled(value, Style { ..style, width: 0 }))
    or (style.min_places > 0 and text == spelled(value, Style { ..style, min_places: 0 }))
}

fn spelled(value: Int, style: Style) -> List<u8> {
  var text = List<u8>()
  style.write(value, edit text)
  text
}

// Spells a number with no sign and no needless zeros.
fn magnitude(value: Int, style: Style) -> List<u8> {
  text = spelled(value, Style { places: style.places })
  copy (text.strip_prefix("-") else text)
}

// Whether the formula leaves 64 bits on some turn. The expander's arithmetic then wraps, so plain
// arithmetic would give a reader the wrong number.
fn Outline.can_wrap(self, argument: Argument) -> Bool {
  var lowest = argument.base, highest = argument.base
  for level, step in argument.steps {
    reach = i128(step) * i128(@last_turns[level])
    lowest = Int.of(lowest + min(reach, 0)) else return true
    highest = Int.of(highest + max(reach, 0)) else return true
  }

  false
}
