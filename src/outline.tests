import random
import unicode
import ./codec
import ./model
import ./planner
import ./programs { arities, random_program }
import ./samples { forms_of, panorama }

fn outline_of(program: [u8], depth: Depth = 2) -> Text {
  forms = forms_of("STOP\nTILT 1.5\nSHOT 01 t=2\nSAY\t\u{1b}[m")
  describe(packet.seal(depth, forms, program))
}

test "loops are indented, and steps are shown as formulas" {
  expect outline_of([0, 2, 14, 5, 5, 1, 49, 0, 3, 7, 7, 2, 0b11, 6, 2, 0, 0, 2]) == """
    # 9 commands in 65 bytes, with loops 2 deep
    for i = 0 to 1:
      TILT \{-0.3 - 2.5i, padded like 0.0}
      for j = 0 to 2:
        SHOT \{01 + 3i + j} t=0
    STOP

    """
}

test "patches say where they apply" {
  patches: [u8; 12] = [4, 0, 0, 4 + 1, 2, 2, 4, 20, 4 + 3, 6, 0b10, 16]
  expect outline_of(concat([[1, 4, 12], patches, [4, 2, 6, 2, 14]]), depth: 1) == """
    # 6 commands in 67 bytes, with loops 1 deep
    for i = 0 to 3:
      STOP
      SHOT 01 t=7
    except at i = 0, command 2: skip 3 commands
    except at i = 2, command 2: first run STOP
    except at i = 2, command 2: use TILT 1.0
    except at i = 3, command 2: use SHOT * t=8

    """
}

test "a part's heading says which it is" {
  label = packet.Label { number: 2, count: 3, split_id: 7 }
  expect describe(packet.with_label(codec.pack("STOP", 4), label))
    == "# part 2 of 3: 1 command in 21 bytes, with no loops\nSTOP\n"
}

test "control characters don't reach the terminal" {
  expect outline_of([8], depth: 0) == "# 1 command in 48 bytes, with no loops\nSAY \\x1b[m\n"
}

// Whether a planner would see nothing, or only what looks like a space. The ranges are Unicode's
// Default_Ignorable_Code_Point, and U+2800 is the blank in Braille.
fn is_unseen(char: Char) -> Bool {
  is_ignorable = Int(char) is 0xad | 0x34f | 0x61c | 0x115f..=0x1160 | 0x17b4..=0x17b5
    | 0x180b..=0x180f | 0x200b..=0x200f | 0x202a..=0x202e | 0x2060..=0x206f | 0x3164
    | 0xfe00..=0xfe0f | 0xfeff | 0xffa0 | 0xfff0..=0xfff8 | 0x1bca0..=0x1bca3 | 0x1d173..=0x1d17a
    | 0xe0000..=0xe0fff
  is_blank = unicode.category(char).label is "Zs" | "Zl" | "Zp" or char == '\u{2800}'
  is_ignorable or (is_blank and char != ' ') or char.is_unsafe_to_print()
}

test "every character is shown as itself if it can be seen, and otherwise in hex" {
  set_time_limit(120s)
  for code in 0..=0x10ffff {
    char = Char.of(u32(code)) else continue
    if char is '\t' | '\\' | '\{' | '*' { continue }
    text = "{char}"
    hex = if is_unseen(char) { text.bytes.map(byte => "\\x{Int(byte).hex(2)}") } else { [text] }
    expect escaped(text, begins_command: false) == hex.join("").bytes
  }
}

// The outline of a packed text, without its heading.
fn shown(text: [u8]) -> Text { describe(codec.pack(text, 4)).lines()[1..].join("\n") }

test "a comment that an earlier release packed as a command still expands, and is shown in hex" {
  spellings = "A\n\u{feff}# B\n"
  file = concat([[0xb1, 0, 2, 0, 0, 9], spellings, [2, 4, 0x92, 0xd7, 0xfa, 0x09]])
  expect codec.expansion(file, 0) == spellings.bytes
  expect describe(file).lines()[1..] == ["A", `\xef\xbb\xbf# B`]
}

test "a command's own text isn't shown as notation, or as another command" {
  shots = "SHOT 100\n".repeat(9)
  expect shown("{shots}STOW\n{shots}") != shown("{shots}SHOT 100\n{shots}except at i = 9: use STOW")
  expect shown(concat(["MOVE 5", [0xb0]])) != shown(concat(["MOVE 5", [0xb5]]))

  // The first of these deletes everything, and the second only file 1000.
  deletes = "DELETE 1000 1\n".repeat(9)
  expect shown("{deletes}DELETE * 2\n{deletes}") != shown("{deletes}DELETE 1000 2\n{deletes}")
}

test "a formula shows padding that its first number doesn't need" {
  // The fourth pause is .09 in one plan, and .9 in the other.
  padded = List.filled_by(10, i => "PAUSE .{(12 - i).zero_pad(2)}\n").join("")
  expect shown(padded) != shown(padded.replace(".0", "."))
}

test "a malformed program is refused" {
  expect outline_of([0, 2, 1, 2], depth: 0) fails :bad_program
  expect outline_of([1, 2, 1, 2 * 4, 1, 2]) fails :bad_program
  expect outline_of([1, 2, 3, 0, 0, 0, 1, 2]) fails :bad_program
  expect outline_of(concat([[0], [u8(0xff); 9], [1, 1, 2]])) fails :bad_program
}

test "no program makes it panic" (program: List<u8>) {
  _ = outline_of(program.map(byte => byte % 10)) catch _ { "" }
}

// Expects that a planner who follows the outline gets the commands that the expander gives.
fn expect_truthful(file: [u8], depth: Depth) {
  commands = planner.read_commands(codec.expansion(file, depth))
  text = describe(file)
  lines = text.lines()
  expect planner.read_outline(lines[1..]) == commands
  expect lines.all(line => not line.char_list().any(c => is_unseen(c)))

  numbers = lines[0].replace(",", "").words().filter_map(word => word.to_int())
  expect numbers[..2] == [commands.size, file.size] and (numbers.get(2) else 0) == depth
}

test "the outline of any program says what the expander does" (seed: u64) {
  program = random_program(seed)
  depth = model.unroll(program, arities).depth
  forms = forms_of("STOP\nTILT 1.0\nSHOT 01 t=0.25")
  expect_truthful(packet.seal(depth, forms, program), depth)
}

// Text that could be taken for notation or an indent, or that a terminal can't show.
fn random_piece(edit rng: random.Rng) -> List<u8> {
  words = "for i = |for\tj = |except at i = | to |:|\{|}|*|\\|xff|A| |\t|\u{a0}|é|\u{202e}|\u{1b}"
  choices = "{words}|\u{feff}|\u{200b}|\u{ad}|\u{3000}|\u{e0041}".split('|').map(word => Text(word))
  var piece = List<u8>()
  for _ in 0..rng.between(1, 3) {
    piece.extend(choices[rng.below(choices.size)])
    if rng.chance(0.1) { piece.push(u8(rng.between(128, 255))) }
  }

  piece
}

fn random_form(edit rng: random.Rng, arity: Int) -> Form {
  Form {
    pieces: List.filled_by(arity + 1, _ => random_piece(edit rng)),
    styles: List.filled_by(arity, _ => {
      places = rng.below(4)
      Style { places, min_places: rng.below(places + 1), width: rng.below(5) }
    }),
  }
}

test "the outline says what the expander does, however the commands are spelled" (seed: u64) {
  var rng = random.new(seed)
  program = random_program(rng.next())
  depth = model.unroll(program, arities).depth
  forms = arities.map(arity => random_form(edit rng, arity))
  expect_truthful(packet.seal(depth, forms, program), depth)
}

test "a formula says so if it wraps, and only then" {
  // Two turns of TILT, which steps by 0.1 or -0.1 from a base of ten bytes.
  (start, top) = ([u8(0), 2, 13, 5], concat([[u8(0xff); 8], [1]]))
  expect outline_of(concat([start, [0xfc], top, [1, 2]]))
    .contains("\{922337203685477580.6 + 0.1i, padded like 0.0}")
  expect outline_of(concat([start, [0xfe], top, [1, 2]]))
    .contains("\{922337203685477580.7 + 0.1i, wrapping at 922337203685477580.8, padded like 0.0}")
  expect outline_of(concat([start, [0xfd], top, [1, 1]]))
    .contains("\{-922337203685477580.7 - 0.1i, padded like 0.0}")
  expect outline_of(concat([start, [0xff], top, [1, 1]]))
    .contains("\{-922337203685477580.8 - 0.1i, wrapping at 922337203685477580.8, padded like 0.0}")
}

test "a packed step that wraps isn't shown as a small one" {
  huge = "922337203685477580"
  file = codec.pack("A 0.5\nA {huge}\nB 100000000\nA -{huge}\nB 100000000", 1)
  expect describe(file).contains("A \{{huge} + 1.6i, wrapping at {huge}.8}")
  expect_truthful(file, 1)
}

test "the outline of a panorama with exceptions says what the planner wrote" (seed: u64) {
  var rng = random.new(seed)
  var lines = panorama(rng.between(1, 5), rng.between(1, 12), rng.below(4))
  for _ in 0..rng.below(5) {
    at = rng.below(lines.size)
    odd = "{["TURN", "EXPOSE", "CALIBRATE"][rng.below(3)]} {F64(rng.between(-40, 40)) / 8.0}"
    match rng.below(3) {
      0 => lines[at] = odd
      1 => lines.insert(at, odd)
      else => lines.remove_range(at, min(at + rng.between(1, 4), lines.size - 1))
    }
  }

  file = codec.pack(lines.join("\n"), 4)
  expect codec.expansion(file, 4) == "{lines.join("\n")}\n".bytes
  expect_truthful(file, packet.open(file).depth)
}

test "each of the eight levels has a counter of its own" {
  // Each loop has two turns, and the argument steps by a different power of two with each.
  var program: List<u8> = [5, 0, 0xff, 2, 4, 8, 16, 32, 64, 128, 1, 128, 2]
  for _ in 0..8 { program = concat([[0, 2, u8(program.size)], program]) }
  expect_truthful(packet.seal(8, forms_of("STOP\nGO 1"), program), 8)
}

test "a count of commands that doesn't fit in 63 bits is refused" {
  // Each of these has 2^62 turns.
  turns = concat([[0], [u8(0x80); 8], [0x40]])
  expect outline_of(concat([turns, [1, 2]])).starts_with("# 4,611,686,018,427,387,904 commands")
  expect outline_of(concat([turns, [2, 2, 2]])) fails :bad_program
  expect outline_of(concat([turns, [1, 2], turns, [1, 2]])) fails :bad_program
}
