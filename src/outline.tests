fn outline_of(program: [u8], depth: Depth = 2) -> Text {
  forms = listing.parse(listing.command_lines("STOP\nTILT 1.5\nSHOT 01 t=2\nSAY\t\u{1b}[m")).forms
  describe(packet.seal(depth, forms, program))
}

test "loops are indented, and steps are shown as formulas" {
  expect outline_of([0, 2, 14, 5, 5, 1, 49, 0, 3, 7, 7, 2, 0b11, 6, 2, 0, 0, 2]) == """
    # 9 commands in 65 bytes, with loops 2 deep
    for i = 0 to 1:
      TILT \{-0.3 - 2.5i}
      for j = 0 to 2:
        SHOT \{01 + 3i + j} t=0
    STOP

    """
}

test "patches say where they apply" {
  patches: [u8; 12] = [4, 0, 0, 4 + 1, 2, 2, 4, 20, 4 + 3, 6, 0b10, 16]
  expect outline_of(concat([[1, 4, 12], patches, [4, 2, 6, 2, 14]]), depth: 1) == """
    # 6 commands in 67 bytes, with loops 1 deep
    for i = 0 to 3:
      STOP
      SHOT 01 t=7
    except at i = 0, command 2: skip 3 commands
    except at i = 2, command 2: first run STOP
    except at i = 2, command 2: use TILT 1.0
    except at i = 3, command 2: use SHOT * t=8

    """
}

test "control characters don't reach the terminal" {
  expect outline_of([8], depth: 0) == "# 1 command in 48 bytes, with no loops\nSAY \u{fffd}[m\n"
}

test "a malformed program is refused" {
  expect outline_of([0, 2, 1, 2], depth: 0) fails :bad_program
  expect outline_of([1, 2, 1, 2 * 4, 1, 2]) fails :bad_program
  expect outline_of([1, 2, 3, 0, 0, 0, 1, 2]) fails :bad_program
  expect outline_of(concat([[0], [u8(0xff); 9], [1, 1, 2]])) fails :bad_program
}

test "no program makes it panic" (program: List<u8>) {
  _ = outline_of(program.map(byte => byte % 10)) catch _ { "" }
}
