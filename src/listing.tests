fn parsed(text: Str) -> Listing { readings(command_lines(text))[0] }

fn Listing.lines(self) -> List<List<u8>> {
  List.filled_by(@commands.size(), i => {
    command = @commands.at(i)
    var line = List<u8>()
    @forms[command.form].write(command.terms, edit line)
    line
  })
}

fn arguments_of(line: Str) -> List<Int> { copy parsed(line).commands.at(0).terms }

test "comments, blank lines and outer blanks aren't commands" {
  lines = command_lines("\u{feff}# sol 12\r\n\r\n  TURN  5 \r\n\t# next\nPAUSE # 1")
  expect lines.map(line => line.utf8_lossy()) == ["TURN  5", "PAUSE # 1"]
}

test "only a CR or an LF ends a line, and a byte order mark is only dropped where one begins" {
  lines = command_lines("A\rB\n# note\rC\n\u{feff}D\u{feff}\n\u{b}\u{feff}E\u{c}")
  expect lines.map(line => line.utf8_lossy()) == ["A", "B", "C", "D\u{feff}", "\u{b}\u{feff}E"]
}

table PlanLine | text: Str     | command: Str {
  turn         | "TURN 5"      | "TURN 5"
  indented     | "  STOW # 1 " | "STOW # 1"
  comment      | " # TURN 6"   | ""
  empty        | ""            | ""
}

table LineEnd | text: Str {
  lf          | "\n"
  cr_lf       | "\r\n"
  cr          | "\r"
}

test "no mix of line ends hides a command or joins two" (lines: List<(PlanLine, LineEnd)>) {
  text = lines.map(((line, end)) => line.text + end.text).join("")
  commands = lines.map(((line, _)) => line.command.bytes).filter(command => command.size > 0)
  expect command_lines(text) == commands
}

table Indent | text: Str {
  space      | " "
  tab        | "\t"
  form_feed  | "\u{c}"
  mark       | "\u{feff}"
}

test "an indent changes no command and no line number" (lines: List<(List<Indent>, PlanLine)>) {
  plain = lines.map(((_, line)) => line.text).join("\n")
  indented = lines.map(((indent, line)) => indent.map(each => each.text).join("") + line.text)
  text = indented.join("\n")
  expect command_lines(text) == command_lines(plain)
  for command in 0..command_lines(plain).size {
    expect line_number(text, command) == line_number(plain, command)
  }
}

test "the numbers in a line are its arguments" {
  expect arguments_of("TURN az=12.5 el=-3") == [125, -3]
  expect arguments_of("CAM2 L3 tile-007.img") == [3, 7]
  expect arguments_of("12:05 TURN(-1,-0.0)") == [12, 5, -1, 0]
  expect arguments_of("KEY 1234567890123456789 4") == [4]
  expect arguments_of("LOAD" + " 1".repeat(40)).size == 32
}

test "numbers with different places share a form" {
  listing = parsed("TURN 12.5\nTURN 15\nTURN 17.25")
  expect listing.forms.size == 1
  expect List.filled_by(3, i => listing.commands.at(i).terms[0]) == [1250, 1500, 1725]
}

test "a number that's spelled unlike the others gets its own form" {
  listing = parsed("TURN 12.50\nTURN 15\nTURN 17.25")
  expect List.filled_by(3, i => listing.commands.at(i).form) == [0, 1, 0]
}

test "a second reading keeps mixed places apart, and leaves the other arguments alone" {
  found = readings(command_lines("GO 6 0\nGO 12 7.5\nGO 11.7 15\nGO 13.0 22.5"))
  expect found.size == 2
  expect List.filled_by(4, i => found[1].commands.at(i).form) == [0, 0, 1, 1]
  expect readings(command_lines("GO 0\nGO 7.5\nGO 15")).size == 1
}

table Token | text: Str {
  name      | "A"
  blank     | " "
  newline   | "\n"
  minus     | "-"
  point     | "."
  zero      | "0"
  five      | "5"
  many      | "999999999"
}

test "every line is spelled as it was written" (tokens: List<Token>) {
  text = tokens.map(token => token.text).join("")
  lines = command_lines(text)
  for reading in readings(lines) { expect reading.lines() == lines.map(line => copy line) }
}

test "a line may hold any bytes" (text: List<u8>) {
  lines = command_lines(text)
  expect readings(lines)[0].lines() == lines.map(line => copy line)
}

test "lines are numbered as an editor does, whichever ends they have" {
  text = "\u{feff}# sol 13\nA\n\n \t\n  # B\n C\nD".replace("\n", each("\n", "\r\n", "\r"))
  expect List.filled_by(3, command => line_number(text, command)) == [2, 6, 7]
  expect line_number("A\r\r\n\n\rB", 1) == 5
}
