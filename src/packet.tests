import ./samples { forms_of }

fn with_checksum(contents: [u8]) -> List<u8> {
  concat([contents, crc.crc32(0, contents).le_bytes()])
}

test "the header, worked by hand" {
  expected = concat([[0xb1, 3, 2, 1, 0, 11], "GO \n", [1], "m\nOFF\n", [0xaa]])
  expect seal(3, forms_of("GO 1.5m\nOFF"), [0xaa]) == with_checksum(expected)
}

test "opening undoes sealing" (depth: Depth, text: Text, program: List<u8>) {
  forms = forms_of("TURN 01.5 -2\nTURN 02.25 3\n{text}")
  file = seal(depth, forms, program)
  opened = open(file)
  expect opened.depth == depth and opened.program == program and opened.forms() == forms
}

test "a file with any bit flipped, or cut short anywhere, is refused" {
  unsplit = seal(2, forms_of("TURN 1.5"), [4, 30])
  unfilled = each(unsplit, with_label(unsplit, Label { number: 2, count: 3, split_id: 7 }))
  file = with_filler(unfilled, each(1, unfilled.size + 1, 64))
  for at in 0..file.size {
    expect open(file[..at]) fails :not_packed | :bad_checksum
    for bit in 0..8 {
      var damaged = copy file
      damaged[at] ^= u8(1) << bit
      expect open(damaged) fails :not_packed | :bad_checksum
    }
  }
}

test "an impossible header is refused, even with a good checksum" {
  expect open(with_checksum([0xb1, 9, 0, 0])) fails :bad_header
  expect open(with_checksum([0xb1, 0, 1, 33, 0])) fails :bad_header
  expect open(with_checksum([0xb1, 0, 0, 5, 0])) fails :bad_header
  expect open(with_checksum([0xb1, 0, 1, 0, 1, 'A'])).forms() fails :bad_header
  expect open(with_checksum([0xb1, 0, 0, 1, '\n'])).forms() fails :bad_header
  expect open(with_checksum([0xb1, 0, 1, 1, 3, '\n', 19, '\n'])).forms() fails :bad_header
}

test "a label, worked by hand" {
  label = Label { number: 2, count: 3, split_id: 0x0403_0201 }
  expect with_label(seal(1, forms_of("OFF"), [2]), label)
    == with_checksum(concat([[0xb2, 1, 2, 3, 1, 2, 3, 4, 1, 0, 4], "OFF\n", [2]]))
}

test "a part opens as its file would, with its label" (label: Label, program: List<u8>) {
  forms = forms_of("TURN 01.5 -2")
  file = seal(2, forms, program)
  opened = open(if label.count > 1 { with_label(file, label) } else { file })
  expect opened.depth == 2 and opened.program == program and opened.forms() == forms
  expect opened.label.number == label.number and opened.label.count == label.count
  expect label.count == 1 or opened.label == label
}

test "an impossible label is refused, even with a good checksum" {
  (number, count): (u8, u8) = each((0, 2), (3, 2), (1, 1), (0, 0))
  expect open(with_checksum([0xb2, 0, number, count, 0, 0, 0, 0, 0, 0])) fails :bad_header
  expect open(with_checksum([0xb2, 0, 1, 2, 0, 0, 0])) fails :bad_header
}

test "filler, worked by hand" {
  file = seal(1, forms_of("OFF"), [2])
  fields = concat([[0xb1, 1, 1, 0, 4], "OFF\n", [2]])
  expect with_filler(file, each(1, 2, 7, 14)) == with_checksum(fields)
  expect with_filler(file, each(3, 15)) == with_checksum(concat([[0xb0], fields]))
  expect with_filler(file, 8) == with_checksum(concat([[0xb0, 0xb0], fields]))
}

test "a filled file opens as it would unfilled" (
  label: Label,
  program: List<u8>,
  block: BlockSize,
) {
  unsplit = seal(2, forms_of("TURN 01.5 -2"), program)
  file = each(unsplit, if label.count > 1 { with_label(unsplit, label) } else { unsplit })
  filled = with_filler(file, block)
  expect filled.size % block == 0 and file.size <= filled.size < file.size + block
  expect open(filled) == open(file)
}

test "filler that's lost or added on the way is damage" {
  file = seal(2, forms_of("TURN 1.5"), [4, 30])
  filled = with_filler(file, 4096)
  for count in 1..=filled.size - file.size {
    expect open(filled[count..]) fails :bad_checksum
    expect open(concat([filled[..count], file])) fails :bad_checksum
    expect open(concat([file, filled[..count]])) fails :bad_checksum
  }
}

test "filler with no file after it is refused, even with a good checksum" {
  expect open(List.filled(each(0..9), filler)) fails :not_packed
  expect open(with_checksum(List.filled(each(0..9), filler) + [marker])) fails :not_packed
}
