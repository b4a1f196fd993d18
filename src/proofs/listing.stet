// Shows that the rule for which lines are commands can't lose any of what a planner wrote.
part of listing

spec fn without_blanks(text: [u8]) -> [u8] {
  text.filter(byte => byte is not ' ' | '\t' | '\n' | '\r' | 12)
}

spec fn has_mark(text: [u8]) -> Bool {
  any at in 0..text.size - 2 {
    text[at] == 0xef and text[at + 1] == 0xbb and text[at + 2] == 0xbf
  }
}

// From a text with no comments and no byte order mark, nothing but blanks is dropped, and nothing
// is added or moved.
pub proof fn only_blanks_are_dropped(text: [u8]) {
  require not text.has('#'), not has_mark(text)

  claim commands_in(text).flat_map(line => without_blanks(line)) == without_blanks(text)

  lines_lose_only_blanks(text)
}

// A line that begins with no blank, byte order mark or `#`, and doesn't end with a blank, is always
// kept whole and in its place, whatever is on the lines around it.
pub proof fn a_command_is_kept(before: [u8], opening: u8, command: [u8], closing: u8, after: [u8]) {
  require opening is '\n' | '\r', closing is '\n' | '\r'
  require command.size > 0, not command.has('\n'), not command.has('\r'), command[0] != '#'
  require not command[0].is_space(), not command[command.size - 1].is_space()
  require not command.starts_with([0xef, 0xbb, 0xbf])

  claim commands_in(before + [opening] + command + [closing] + after)
    == commands_in(before) + [command] + commands_in(after)

  prove command.trim() == command
  prove lines_in(command) == [command]

  plans_can_be_joined(before, opening, command)
  plans_can_be_joined(before + [opening] + command, closing, after)
}

// Putting two plans in one file gives the commands of each. So no comment turns into a command.
pub proof fn plans_can_be_joined(first: [u8], line_end: u8, second: [u8]) {
  require line_end is '\n' | '\r'

  claim commands_in(first + [line_end] + second) == commands_in(first) + commands_in(second)

  lines_around(first, line_end, second)
}

proof fn lines_around(before: [u8], line_end: u8, after: [u8]) {
  require line_end is '\n' | '\r'
  decreases before.size

  claim lines_in(before + [line_end] + after) == lines_in(before) + lines_in(after)

  if before.find_where(byte => byte is '\n' | '\r') is some(end) {
    lines_around(before[end + 1..], line_end, after)
  }
}

proof fn among_both(first: [List<u8>], second: [List<u8>]) {
  claim commands_among(first + second) == commands_among(first) + commands_among(second)
}

proof fn lines_lose_only_blanks(text: [u8]) {
  require not text.has('#'), not has_mark(text)
  decreases text.size

  claim commands_among(lines_in(text)).flat_map(line => without_blanks(line))
    == without_blanks(text)

  end = text.find_where(byte => byte is '\n' | '\r') else text.size
  line_loses_only_blanks(text[..end])
  if end < text.size {
    rest = text[end + 1..]
    lines_lose_only_blanks(rest)
    among_both([text[..end]], lines_in(rest))
    prove text == text[..end] + [text[end]] + rest
    prove without_blanks(text) == without_blanks(text[..end]) + without_blanks(rest)
  }
}

proof fn line_loses_only_blanks(line: [u8]) {
  require not line.has('#'), not has_mark(line)

  claim commands_among([line]).flat_map(kept => without_blanks(kept)) == without_blanks(line)

  start = spaces_from(line, 0)
  end = spaces_back(line, start, line.size)
  prove content_of(line) == line.trim()
  prove without_blanks(line[..start]) == []
  prove without_blanks(line[end..]) == []
  prove line == line[..start] + line.trim() + line[end..]
}
