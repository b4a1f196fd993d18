fn expanded(file: [u8]) -> Text {
  var text = ""
  expand(file, 8, line => text.add("{line.utf8_lossy()}\n"))
  text
}

test "a sequence comes back without its comments" {
  expect expanded(pack("# sol 12\nPOWER on\r\n\n  TURN -12.5 3\nPAUSE", 4))
    == "POWER on\nTURN -12.5 3\nPAUSE\n"
  expect expanded(pack("", 4)) == ""
}

test "any bytes can be packed" (text: List<u8>) { expect expands_to(pack(text, 4), 4, text) }

test "the check notices a changed, missing, extra or misplaced command" {
  file = pack("A 1\nB 2", 0)
  expect expands_to(file, 0, "A 1\nB 2")
  expect not expands_to(
    file,
    0,
    each("A 1\nB 3", "A 1\nB 2.0", "A 1", "A 1\nB 2\nB 2", "B 2\nA 1", ""),
  )
  expect not expands_to(file[1..], 0, "A 1\nB 2")
}
