// Part n of these has the one command `STEP n`.
fn step(number: Int, count: Int = 3, split_id: u32 = 7) -> List<u8> {
  packet.with_label(codec.pack("STEP {number}", 4), Label { number, count, split_id })
}

// Whatever the reason for a refusal, it has to come before any command.
fn expanded(files: [List<u8>], only: PartNumber? = none, stack_depth: Depth = 4) -> Text {
  var lines = List<u8>()
  expand(files, stack_depth, only, line => lines.extend(line)) catch e {
    expect lines.is_empty()
    fail e
  }

  lines.utf8_lossy()
}

test "parts run in order, however they're given" {
  numbers = each([1, 2, 3], [1, 3, 2], [2, 1, 3], [2, 3, 1], [3, 1, 2], [3, 2, 1])
  files = numbers.map(number => step(number))
  expect expanded(files) == "STEP 1\nSTEP 2\nSTEP 3\n"
  for number in 1..=3 { expect expanded(files, number) == "STEP {number}\n" }
}

test "one part needs the earlier ones, and not the later" {
  expect expanded([step(1)], 1) == "STEP 1\n"
  expect expanded([step(3), step(1)], 1) == "STEP 1\n"
  expect expanded([step(2), step(1)], 2) == "STEP 2\n"
  expect expanded([step(2), step(3)], 2) fails Mismatch.missing(1)
}

test "the lowest missing part is named" {
  expect expanded([step(1), step(2)]) fails Mismatch.missing(3)
  expect expanded([step(3)]) fails Mismatch.missing(1)
  beyond = each(4, 5, 256, Int.max_value())
  expect expanded([step(1), step(2), step(3)], beyond) fails Mismatch.missing(4)
  expect expanded([step(1), step(3)], beyond) fails Mismatch.missing(2)
}

test "a stranger is reported before a repeat, and a repeat before a gap, even in a later part" {
  only: PartNumber? = each(none, 1)
  stranger = each(step(2, split_id: 8), step(2, count: 2), codec.pack("STEP 2", 4))
  expect expanded([step(3), step(3), stranger], only) fails Mismatch.strangers
  expect expanded([step(3), step(2), step(3)], only) fails Mismatch.twice(3)
}

test "an unsplit file is part 1 of 1" {
  file = codec.pack("STOP", 4)
  expect expanded([file]) == "STOP\n" and expanded([file], 1) == "STOP\n"
  expect expanded([file], 2) fails Mismatch.missing(2)
  expect expanded([file, file]) fails Mismatch.twice(1)
  expect expanded([file, codec.pack("STOW", 4)]) fails Mismatch.strangers
}

test "a fault in any file comes first, even if that part isn't needed" {
  only: PartNumber? = each(none, 1)
  others = each([step(1), step(2)], [step(1), step(1)], [step(1), step(2, split_id: 8)])
  label = Label { number: 3, count: 3, split_id: 7 }
  var flipped = step(3)
  flipped[4] ^= 1
  expect expanded(others + [flipped], only) fails packet.Damage.bad_checksum

  deep = packet.with_label(codec.pack("STOP\n".repeat(9), 4), label)
  expect expanded(others + [deep], only, stack_depth: 0) fails packet.Damage.too_deep

  malformed = packet.with_label(packet.seal(0, [], [2]), label)
  expect expanded(others + [malformed], only) fails packet.Damage.bad_program
}

test "filler doesn't change which split a file is from, even an unsplit one" {
  block = each(2, 32, 4096)
  moved = packet.with_filler(step(2), block)
  expect expanded([step(3), moved, packet.with_filler(step(1), 5)]) == "STEP 1\nSTEP 2\nSTEP 3\n"
  expect expanded([step(1), step(2), moved, step(3)]) fails Mismatch.twice(2)

  file = codec.pack("STOP", 4)
  filled = packet.with_filler(file, block)
  expect expanded([filled, packet.with_filler(file, each(1, 7))]) fails Mismatch.twice(1)
  expect expanded([
    filled,
    packet.with_filler(codec.pack("STOW", 4), block),
  ]) fails Mismatch.strangers
}
