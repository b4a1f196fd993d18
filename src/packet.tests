fn forms_of(text: Str) -> List<Form> { listing.parse(listing.command_lines(text)).forms }

fn with_checksum(contents: [u8]) -> List<u8> {
  concat([contents, crc.crc32(0, contents).le_bytes()])
}

test "the header, worked by hand" {
  expected = concat([[0xb1, 3, 2, 1, 0, 11], "GO \n", [1], "m\nOFF\n", [0xaa]])
  expect seal(3, forms_of("GO 1.5m\nOFF"), [0xaa]) == with_checksum(expected)
}

test "opening undoes sealing" (depth: Depth, text: Text, program: List<u8>) {
  forms = forms_of("TURN 01.5 -2\nTURN 02.25 3\n{text}")
  file = seal(depth, forms, program)
  opened = open(file)
  expect opened.depth == depth and opened.program == program and opened.forms() == forms
}

test "a file with any bit flipped, or cut short anywhere, is refused" {
  file = seal(2, forms_of("TURN 1.5"), [4, 30])
  for at in 0..file.size {
    expect open(file[..at]) fails :not_packed | :bad_checksum
    for bit in 0..8 {
      var damaged = copy file
      damaged[at] ^= u8(1) << bit
      expect open(damaged) fails :not_packed | :bad_checksum
    }
  }
}

test "an impossible header is refused, even with a good checksum" {
  expect open(with_checksum([0xb1, 9, 0, 0])) fails :bad_header
  expect open(with_checksum([0xb1, 0, 1, 33, 0])) fails :bad_header
  expect open(with_checksum([0xb1, 0, 0, 5, 0])) fails :bad_header
  expect open(with_checksum([0xb1, 0, 1, 0, 1, 'A'])).forms() fails :bad_header
  expect open(with_checksum([0xb1, 0, 0, 1, '\n'])).forms() fails :bad_header
  expect open(with_checksum([0xb1, 0, 1, 1, 3, '\n', 19, '\n'])).forms() fails :bad_header
}
