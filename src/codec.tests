import ./outline
import ./samples { forms_of }

// This has nested loops, decimal places and each kind of patch.
fn patched_panorama() -> List<u8> {
  forms = forms_of("STOP\nTILT 1.5\nSHOT 01 t=2")
  patches: [u8; 10] = [4, 4 + 1, 2, 2, 4, 20, 4 + 3, 6, 0b10, 16]
  body: [u8; 14] = [5, 5, 1, 49, 0, 3, 7, 7, 2, 0b11, 6, 2, 0, 0]
  packet.seal(2, forms, concat([[1, 4, 10], patches, [14], body, [2]]))
}

fn expanded(file: [u8]) -> Text { expansion(file, 8).utf8_lossy() }

test "a sequence comes back without its comments" {
  expect expanded(pack("# sol 12\nPOWER on\r\n\n  TURN -12.5 3\nPAUSE", 4))
    == "POWER on\nTURN -12.5 3\nPAUSE\n"
  expect expanded(pack("", 4)) == ""
}

test "any bytes but zero can be packed" (bytes: List<u8>) {
  text = bytes.filter(byte => byte != 0)
  expect expands_to(pack(text, 4), 4, listing.command_lines(text))
}

test "a degree sign is kept, in UTF-8 or in Latin-1" {
  expect outline.describe(pack("\u{feff}# sol 12\r\nTURN 45°\r\n", 4))
    == "# 1 command in 21 bytes, with no loops\nTURN 45°\n"
  latin = concat(["TURN 45", [0xb0], "\n"])
  expect expansion(pack(latin, 4), 4) == latin
}

test "a file that an earlier release packed with a zero byte still expands and outlines" {
  file: [u8; 17] = [0xb1, 0, 1, 1, 6, 0x41, 0, 0x20, 0xa, 0, 0xa, 2, 2, 0xd7, 0xc3, 0x23, 0x51]
  expect expanded(file) == "A\u{0} 1\n"
  expect outline.describe(file) == "# 1 command in 17 bytes, with no loops\nA\\x00 1\n"
}

expect expanded(patched_panorama()).lines().size == 17

type Enough {}

// A checksum only stops accidents, so this also makes the checksum right.
test "no change to a file makes expanding or outlining it panic" (position: u16, byte: u8) {
  var file = patched_panorama()
  file.truncate(file.size - 4)
  file[Int(position) % file.size] = byte
  file.put_le32(crc.crc32(0, file))

  var lines = 0
  expand(file, 8, _ => {
    lines += 1
    if lines > 1000 { fail Enough {} }
  }) catch _ {}

  _ = outline.describe(file) catch _ { "" }
}

test "the check notices a changed, missing, extra or misplaced command" {
  file = pack("A 1\nB 2", 0)
  lines = listing.command_lines("A 1\nB 2")
  expect expands_to(file, 0, lines)
  other = each("A 1\nB 3", "A 1\nB 2.0", "A 1", "A 1\nB 2\nB 2", "B 2\nA 1", "")
  expect not expands_to(file, 0, listing.command_lines(other))
  expect not expands_to(file[1..], 0, lines)
}

test "the check notices a loop that only breaks even, wherever it is" {
  forms = forms_of("STOP")
  expect every_loop_pays(packet.seal(2, forms, [0, 5, 1, 2, 0, 9, 4, 0, 5, 1, 2]))
  expect not every_loop_pays(packet.seal(2, forms, [0, 4, 1, 2, 0, 9, 4, 0, 5, 1, 2]))
  expect not every_loop_pays(packet.seal(2, forms, [0, 5, 1, 2, 0, 9, 4, 0, 4, 1, 2]))
}
