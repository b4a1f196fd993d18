// Shows that the rule for which lines are commands can't lose any of what a planner wrote.
part of listing

spec fn without_blanks(text: [u8]) -> [u8] {
  text.filter(byte => byte is not ' ' | '\t' | '\n' | '\r' | 12)
}

// From a text with no comments and no byte order mark, nothing but blanks is dropped, and nothing
// is added or moved.
pub proof fn only_blanks_are_dropped(text: [u8]) {
  require not text.has('#'), not text.starts_with([0xef, 0xbb, 0xbf])

  claim commands_in(text).flat_map(line => without_blanks(line)) == without_blanks(text)

  lines_lose_only_blanks(text)
}

// A line that begins with neither a blank nor a `#`, and doesn't end with a blank, is always kept
// whole and in its place, whatever is on the lines around it.
pub proof fn a_command_is_kept(before: [u8], command: [u8], after: [u8]) {
  require command.size > 0, not command.has('\n'), command[0] != '#'
  require not command[0].is_space(), not command[command.size - 1].is_space()

  claim commands_in(before + ['\n'] + command + ['\n'] + after)
    == commands_in(before) + [command] + commands_among(after.parts('\n'))

  unmarked = if before.starts_with([0xef, 0xbb, 0xbf]) { before[3..] } else { before }
  whole = before + ['\n'] + command + ['\n'] + after
  prove whole.starts_with([0xef, 0xbb, 0xbf]) == before.starts_with([0xef, 0xbb, 0xbf])
  prove commands_in(whole)
    == commands_among((unmarked + ['\n'] + command + ['\n'] + after).parts('\n'))
  prove command.trim() == command
  among_both(unmarked.parts('\n'), [command])
  among_both(unmarked.parts('\n') + [command], after.parts('\n'))
}

proof fn among_both(first: [List<u8>], second: [List<u8>]) {
  claim commands_among(first + second) == commands_among(first) + commands_among(second)
}

proof fn lines_lose_only_blanks(text: [u8]) {
  require not text.has('#')
  decreases text.size

  claim commands_among(text.parts('\n')).flat_map(line => without_blanks(line))
    == without_blanks(text)

  end = text.find_or_end('\n')
  line_loses_only_blanks(text[..end])
  if end < text.size {
    rest = text[end + 1..]
    lines_lose_only_blanks(rest)
    among_both([text[..end]], rest.parts('\n'))
    prove text == text[..end] + ['\n'] + rest
    prove without_blanks(text) == without_blanks(text[..end]) + without_blanks(rest)
  }
}

proof fn line_loses_only_blanks(line: [u8]) {
  require not line.has('#')

  claim commands_among([line]).flat_map(kept => without_blanks(kept)) == without_blanks(line)

  start = spaces_from(line, 0)
  end = spaces_back(line, start, line.size)
  prove without_blanks(line[..start]) == []
  prove without_blanks(line[end..]) == []
  prove line == line[..start] + line.trim() + line[end..]
}
