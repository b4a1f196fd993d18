// Reads an outline as README.md tells a planner to, and works out the commands that it stands for.
// It shares no code with the program.

// A command is a list of characters and numbers. A number keeps its spelling.
pub type Token = character(u8) | number(Text) | left_alone
pub data Line { tokens: List<Token> }

const counters = "ijklmnpq"
const number_bytes = ascii_set("-.0123456789")

// Reads the text of some commands, each of which ends with a newline. A tab counts as a space.
pub fn read_commands(text: [u8]) -> List<Line> {
  var lines = List<Line>(), tokens = List<Token>(), rest = text
  while not rest.is_empty() {
    (token, size) = first_token(rest)
    rest = rest[size..]
    match token {
      :character('\n') => lines.push(Line { tokens: replace(edit tokens, []) })
      :character('\t') => tokens.push(:character(' '))
      else => tokens.push(token)
    }
  }

  lines
}

// Reads a number, or else one byte, and returns it with its size.
fn first_token(text: [u8]) -> (Token, Size) {
  end = text.skip(0, number_bytes)
  if end == 0 { (:character(text[0]), 1) } else { (:number(text[..end].utf8_lossy()), end) }
}

// Reads an outline without its heading.
pub fn read_outline(lines: [Str]) -> List<Line> { read_block(lines, []) }

// `turns` has the counter of each loop around these lines.
fn read_block(lines: [Str], turns: [Int]) -> List<Line> {
  indent = "  ".repeat(turns.size)
  var commands = List<Line>(), rest = lines
  while rest.first() is some(first) {
    rest = rest[1..]
    text = first.strip_prefix(indent) else panic("a line is indented too little")
    counter = Char(counters.get(turns.size) else '?')
    last_turn = text.strip_prefix("for {counter} = 0 to ") else {
      commands.push(read_line(text, turns))
      continue
    }

    body = leading(rest, "{indent}  ")
    patches = leading(rest[body.size..], "{indent}except at {counter} = ")
    rest = rest[body.size + patches.size..]
    count = whole(last_turn.trim_suffix(":")) + 1
    given = List.filled_by(count, turn => read_block(body, concat_turn(turns, turn)))
    commands.append(patched(given, patches, turns))
  }

  commands
}

fn concat_turn(turns: [Int], turn: Int) -> List<Int> {
  var longer = copy turns
  longer.push(turn)
  longer
}

fn leading(lines: [Str], prefix: Str) -> [Str] {
  from lines

  lines[..lines.find_where(line => not line.starts_with(prefix)) else lines.size]
}

// Applies a loop's `except` lines to the commands that each of its turns gives.
fn patched(given: [List<Line>], patches: [Str], turns: [Int]) -> List<Line> {
  per_turn = given[0].size
  var kept: List<Line?> = given.flat_map(turn => turn.map(line => some(line)))
  var extras = List.filled(kept.size, List<Line>())
  for patch in patches {
    (place, some(effect)) = after(patch, " = ").cut_text(": ") else panic("a patch has no effect")
    (turn, command) = place.cut_text(", command ")
    expect (command is none) == (per_turn == 1)
    expect 1 <= whole(command else "1") <= per_turn
    at = whole(turn) * per_turn + whole(command else "1") - 1

    if effect.strip_prefix("first run ") is some(extra) {
      extras[at].push(read_line(extra, turns))
    } else if effect.strip_prefix("use ") is some(other) {
      usual = kept[at] else panic("a skipped command is changed")
      var line = read_line(other, turns)
      for i, edit token in line.tokens {
        if token is :left_alone { token = copy usual.tokens[i] }
      }

      kept[at] = line
    } else {
      for skipped in at..at + whole(after(effect, "skip ").cut(' ').0) { kept[skipped] = none }
    }
  }

  var commands = List<Line>()
  for at, line in kept {
    commands.extend(extras[at])
    if line is some(command) { commands.push(command) }
  }

  commands
}

fn read_line(text: Str, turns: [Int]) -> Line {
  expect not (text.bytes.decode_char(0) is some((first, _)) and first.is_space())

  var tokens = List<Token>(), rest = text.bytes
  while not rest.is_empty() {
    if rest.starts_with(`\x`) {
      tokens.push(:character(u8(rest[2..4].parse_digits(16) else panic("that isn't a byte"))))
      rest = rest[4..]
    } else if rest[0] == '\\' {
      tokens.push(:character(rest[1]))
      rest = rest[2..]
    } else if rest[0] == '*' {
      tokens.push(:left_alone)
      rest = rest[1..]
    } else if rest[0] == '{' {
      end = rest.find('}') else panic("a formula has no end")
      tokens.push(:number(spell(rest[1..end].utf8_lossy(), turns)))
      rest = rest[end + 1..]
    } else {
      (token, size) = first_token(rest)
      tokens.push(token)
      rest = rest[size..]
    }
  }

  Line { tokens }
}

// Spells a formula's value, with the padding that its example shows, or else its first number.
fn spell(formula: Str, turns: [Int]) -> Text {
  (sum, example) = formula.cut_text(", padded like ")
  (units, fraction) = (example else sum.cut(' ').0).trim_prefix("-").cut('.')
  width = if units.starts_with("0") { units.size } else { 0 }
  places = if fraction is some(shown) and shown.ends_with("0") { shown.size } else { 0 }

  value = evaluate(sum, turns)
  digits = "{value}".trim_prefix("-").pad_start(max(width, 1) + 3, '0')
  var decimals = digits[digits.size - 3..]
  while decimals.size > places and decimals.ends_with("0") { decimals = decimals.trim_suffix("0") }

  sign = if value < 0 { "-" } else { "" }
  copy "{sign}{digits[..digits.size - 3]}.{decimals}".trim_suffix(".")
}

// Works out a formula such as `-30 + 7.5i - j` in thousandths, in exact arithmetic.
fn evaluate(formula: Str, turns: [Int]) -> i128 {
  (sum, limit) = formula.cut_text(", wrapping at ")
  words = sum.words().list()
  var value = thousandths(words[0])
  for pair in words[1..].chunks(2) {
    term = pair[1]
    step = if term.size == 1 { 1000 } else { thousandths(term[..term.size - 1]) }
    turn = turns[counters.find(term[term.size - 1]) else panic("there's no such counter")]
    expect pair[0] is "+" | "-"
    value += if pair[0] == "+" { step * turn } else { -step * turn }
  }

  half = limit.map(thousandths) else return value
  wrapped = (value + half) % (2 * half)
  if wrapped < 0 { wrapped + half } else { wrapped - half }
}

fn thousandths(number: Str) -> i128 {
  (units, fraction) = number.trim_prefix("-").cut('.')
  var value = i128(0)
  for digit in "{units}{(fraction else "").pad_end(3, '0')}".bytes {
    value = 10 * value + i128(digit.to_digit(10) else panic("that isn't a digit"))
  }

  if number.starts_with("-") { -value } else { value }
}

fn whole(number: Str) -> Int { number.to_int() else panic("that isn't a whole number") }

fn after(text: Str, marker: Str) -> Str {
  from text

  text.cut_text(marker).1 else panic("a line is missing a part")
}
