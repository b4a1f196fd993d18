// These tests run the real main on a simulated machine.
import server/scenarios {
  CommandResult, check_all_or_nothing, read_file, read_file_bytes, run_command, write_file,
}
import ./mosaics { mosaic, numbered }
import ./samples { counting, forms_of }

const sweep = "POWER on\nTURN 0\nTURN 7.5\nTURN 15\nTURN 22.5\nTURN 30\nTURN 37.5\nPOWER off\n"

fn with_tool(scene: fn()) {
  scenarios.run(main, autostart: false, files: [("sweep", sweep)], scene)
}

fn packed_file() -> List<u8> { read_file_bytes("packed") else panic("nothing was packed") }

fn refusal(exit_code: Int, message: Str) -> CommandResult {
  CommandResult { exit_code, stderr: "roverloop: {message}\n" }
}

test "expanding gives back what was packed" with scenarios {
  with_tool(() => {
    expect run_command("pack sweep -o packed").exit_code == 0
    expect run_command("expand packed") == CommandResult { stdout: sweep }
    expect run_command("expand packed -o again") == CommandResult {}
    expect read_file("again") == sweep
  })
}

test "packing prints the outline of the file that it wrote" with scenarios {
  with_tool(() => {
    printed = run_command("pack sweep -o packed").stdout
    expect printed.starts_with("# 8 commands in {packed_file().size} bytes")
    expect run_command("outline packed") == CommandResult { stdout: printed }
  })
}

test "the file holds exactly the bytes that were checked" with scenarios {
  with_tool(() => {
    depth = each(0..=2)
    expect run_command("pack sweep -o packed --depth {depth}").exit_code == 0
    expect packed_file() == codec.pack(sweep, depth)
  })
}

test "a dash stands for standard input" with scenarios {
  with_tool(() => {
    expect run_command("pack - -o packed", input: sweep).exit_code == 0
    expect run_command("expand -", input: packed_file()).stdout == sweep
  })
}

test "a plan packs the same, whichever line ends it was saved with" with scenarios {
  with_tool(() => {
    write_file("plan", "# sol 12\n{sweep}".replace("\n", each("\n", "\r\n", "\r")))
    expect run_command("pack plan -o packed").exit_code == 0
    expect run_command("expand packed").stdout == sweep
  })
}

const zero_byte_message = "the plan has a zero byte, so it may be UTF-16: save it as UTF-8"

test "a plan that's saved as UTF-16 is refused, and the output is left alone" with scenarios {
  with_tool(() => {
    var wide = List<u8>()
    if each(true, false) { wide.put_le16(0xfeff) }
    for byte in "# DRIVE 5\r\nTURN 1\r\n".bytes { wide.put_le16(byte) }
    write_file("wide", wide)
    earlier = run_command("pack sweep -o packed")
    expect run_command("pack wide -o packed") == refusal(2, zero_byte_message)
    expect run_command("outline packed") == earlier
  })
}

test "a zero byte is refused on standard input too, even in a comment" with scenarios {
  with_tool(() => {
    options = each("-o packed", "-o packed --window 0", "-o /dev/stdout")
    expect run_command("pack - {options}", input: "TURN 1\n# sol\u{0} 12\nTURN 2\n")
      == refusal(2, zero_byte_message)
    expect read_file_bytes("packed") is none
  })
}

test "a damaged file gives no commands" with scenarios {
  with_tool(() => {
    expect run_command("pack sweep -o packed").exit_code == 0
    var damaged = packed_file()
    damaged[damaged.size - 5] ^= 1
    write_file("packed", damaged)
    expect run_command("expand packed")
      == refusal(1, "the checksum doesn't match, so the file is damaged")
    expect run_command("expand sweep") == refusal(1, "this isn't a packed sequence")
  })
}

test "a sequence that doesn't fit the window isn't written" with scenarios {
  with_tool(() => {
    expect run_command("pack sweep -o packed --window 47")
      == refusal(1, "it packs into 48 bytes, but the window holds 47")
    expect read_file_bytes("packed") is none
    expect run_command("pack sweep -o packed --window 48").exit_code == 0
    expect packed_file().size == 48
  })
}

test "the stated depth limits packing, and is checked before expanding" with scenarios {
  with_tool(() => {
    expect run_command("pack sweep -o packed --depth 0").stdout.contains("with no loops")
    expect run_command("expand packed --depth 0").stdout == sweep
    expect run_command("pack sweep -o packed --depth 1").stdout.contains("with loops 1 deep")
    expect run_command("expand packed --depth 0")
      == refusal(1, "the loops nest deeper than the expander's stack")
    expect run_command("pack sweep -o packed --depth 9").exit_code == 2
  })
}

test "the depth is 4 unless another is stated" with scenarios {
  with_tool(() => {
    write_file("grid", counting(base: 3, digits: 5).join("\n"))
    expect run_command("pack grid -o packed").stdout.contains("with loops 4 deep")
    expect run_command("expand packed").exit_code == 0
    expect run_command("pack grid -o packed --depth 5").stdout.contains("with loops 5 deep")
    expect run_command("expand packed")
      == refusal(1, "the loops nest deeper than the expander's stack")
  })
}

test "a refusal leaves an earlier output as it was" with scenarios {
  with_tool(() => {
    // The fault comes after a command, and the checksum is right.
    write_file("forged", packet.seal(0, forms_of("STOP"), [2, 4]))
    write_file("out", "earlier")
    command = each("pack sweep --window 0", "expand sweep", "expand forged")
    expect run_command("{command} -o out").exit_code == 1
    expect read_file("out") == "earlier"
  })
}

test "a mistake on the command line exits with 2, and harms no file" with scenarios {
  with_tool(() => {
    expect run_command("pack x -o packed") == refusal(2, "\"x\": no such file or folder")
    expect run_command("pack sweep -o ./sweep")
      == refusal(2, "the output would overwrite the input")
    expect run_command("pack sweep").exit_code == 2
    expect read_file("sweep") == sweep and read_file("packed") is none
  })
}

test "whatever fails, the packed file is whole or absent" with scenarios {
  with_tool(() => check_all_or_nothing("pack sweep -o packed"))
}

// Writes the parts of a plan of two steps, under names that don't say which is which.
fn write_steps() {
  for (name, number) in [("late", 1), ("early", 2)] {
    label = packet.Label { number, count: 2, split_id: 7 }
    write_file(name, packet.with_label(codec.pack("STEP {number}", 4), label))
  }
}

test "parts expand under any names, together or one at a time" with scenarios {
  with_tool(() => {
    write_steps()
    expect run_command("expand early late") == CommandResult { stdout: "STEP 1\nSTEP 2\n" }
    expect run_command("expand late --part 1") == CommandResult { stdout: "STEP 1\n" }
    expect run_command("expand - late --part 2", input: read_file_bytes("early") else [])
      == CommandResult { stdout: "STEP 2\n" }
  })
}

test "the wrong parts give no commands, and leave the output as it was" with scenarios {
  with_tool(() => {
    write_steps()
    write_file("whole", codec.pack(sweep, 4))
    write_file("out", "earlier")
    (files, message) = each(
      ("late early sweep", "this isn't a packed sequence"),
      ("late early whole", "the files don't all belong to one split"),
      ("late early ./late", "part 1 is given twice"),
      ("late", "part 2 is missing"),
      ("late early --part 300", "part 3 is missing"),
    )

    expect run_command("expand {files} {each("", "-o out")}") == refusal(1, message)
    expect read_file("out") == "earlier"
  })
}

test "expanding needs a file, a part from 1 up, and an output that's no input" with scenarios {
  with_tool(() => {
    write_steps()
    for arguments in ["", "late --part 0", "late --part -1", "late early nothing"] {
      ran = run_command("expand {arguments}")
      expect ran.exit_code == 2 and ran.stdout == ""
    }

    expect run_command("expand late early -o {each("late", "./early")}")
      == refusal(2, "the output would overwrite the input")
    expect run_command("expand early late").exit_code == 0
  })
}

// Three panoramas, each with the drive that comes before it. The exposure is the second one's.
fn sites(exposure: Int = 200) -> List<Text> {
  drives = [12, 7, 30]
  day = numbered([
    mosaic(2, 4, 0, 10, -10, 120),
    mosaic(3, 4, 100, 5, 0, exposure),
    mosaic(1, 6, 40, 20, 15, 60),
  ])

  List.filled_by(day.size, i => "DRIVE {drives[i]}\n{day[i].text()}")
}

fn pack_day(name: Str, exposure: Int = 200, options: Str = "--window 92") -> CommandResult {
  write_file("{name}.txt", "# sol 12\n{sites(exposure).join("\n")}")
  run_command("pack {name}.txt -o {name}.bin {options} --split --cut-before DRIVE")
}

const day_outline = """
  # part 1 of 3: 25 commands in 91 bytes, with loops 2 deep
  DRIVE 12
  for i = 0 to 1:
    for j = 0 to 3:
      POINT az=\{0 + 10j} el=\{-10 + 5i}
      EXPOSE 120
      SAVE img_\{00000 + 4i + j}
  # part 2 of 3: 37 commands in 92 bytes, with loops 2 deep
  DRIVE 7
  for i = 0 to 2:
    for j = 0 to 3:
      POINT az=\{100 + 5j} el=\{0 + 5i}
      EXPOSE 200
      SAVE img_\{00008 + 4i + j}
  # part 3 of 3: 19 commands in 85 bytes, with loops 1 deep
  DRIVE 30
  for i = 0 to 5:
    POINT az=\{40 + 20i} el=15
    EXPOSE 60
    SAVE img_\{00020 + i}

  """

test "a day is split before its drives, and comes back whole or a part at a time" with scenarios {
  with_tool(() => {
    expect pack_day("day") == CommandResult { stdout: day_outline }
    expect List.filled_by(3, i => run_command("outline day.bin.{i + 1}").stdout).join("")
      == day_outline
    expect read_file_bytes("day.bin") is none and read_file_bytes("day.bin.4") is none

    expect run_command("expand day.bin.3 day.bin.1 day.bin.2")
      == CommandResult { stdout: sites().join("") }
    expect run_command("expand day.bin.1 day.bin.2 --part 2")
      == CommandResult { stdout: sites()[1] }
    expect run_command("expand day.bin.1 day.bin.3") == refusal(1, "part 2 is missing")
  })
}

test "a part from before the plan was edited doesn't belong" with scenarios {
  with_tool(() => {
    expect pack_day("day").exit_code == 0
    expect pack_day("edited", 210)
      == CommandResult { stdout: day_outline.replace("EXPOSE 200", "EXPOSE 210") }
    expect run_command("expand edited.bin.1 day.bin.2 edited.bin.3")
      == refusal(1, "the files don't all belong to one split")
  })
}

test "a plan that fits whole goes into the first part, as it would unsplit" with scenarios {
  with_tool(() => {
    unsplit = run_command("pack - -o packed", input: sites()[0])
    expect unsplit.stdout.starts_with("# 25 commands in 85 bytes, with loops 2 deep\n")
    expect run_command("pack - -o one.bin --window 85 --split", input: sites()[0]) == unsplit
    expect read_file_bytes("one.bin.1") == packed_file() and read_file_bytes("one.bin") is none
  })
}

test "a refused split prints no outline, and leaves the earlier parts" with scenarios {
  with_tool(() => {
    write_file("out.1", "earlier")
    note = "NOTE check the left front wheel for damage before the next drive"
    (plan, window, refused) = each(
      (
        "# sol 13\r\nTURN 1\r\n\r\nTURN 2\r\n{note}\r\nTURN 3\r\n",
        60,
        refusal(1, "the commands from line 5 up to the next cut don't fit a part"),
      ),
      (
        List.filled_by(256, n => "C{n}\n").join(""),
        21,
        refusal(1, "the plan needs more than 255 parts"),
      ),
      ("{sweep}# \u{0}", 40, refusal(2, zero_byte_message)),
    )

    expect run_command("pack - -o out --window {window} --split", input: plan) == refused
    expect read_file("out.1") == "earlier" and read_file_bytes("out.2") is none
  })
}

test "a split needs a window and files, and a cut needs a split" with scenarios {
  with_tool(() => {
    (options, message) = each(
      ("-o out --split", "--split needs --window"),
      ("-o out --window 99 --cut-before TURN", "--cut-before needs --split"),
      ("-o /dev/stdout --window 99 --split", "parts can't go to standard output"),
    )

    ran = run_command("pack sweep {options}")
    expect ran.exit_code == 2 and ran.stdout == "" and ran.stderr.contains(message)
    expect read_file_bytes("out") is none and read_file_bytes("out.1") is none
  })
}

test "no part overwrites the input, though OUT may name it" with scenarios {
  with_tool(() => {
    write_file("plan.2", sweep)
    expect run_command("pack plan.2 -o ./plan --window 44 --split")
      == refusal(2, "the output would overwrite the input")
    expect read_file("plan.2") == sweep and read_file_bytes("plan.1") is none
    expect run_command("pack plan.2 -o plan --window 48 --split").exit_code == 0
    expect run_command("pack sweep -o sweep --window 44 --split").exit_code == 0
    expect read_file("plan.2") == sweep and read_file("sweep") == sweep
  })
}

test "a part that can't be written leaves the others as they were" with scenarios {
  with_tool(() => {
    blocked = each(1..=3)
    others = [1, 2, 3].filter(number => number != blocked).map(number => "day.bin.{number}")
    write_file("day.bin.{blocked}/inside", "")
    write_file(others[0], "earlier")
    expect pack_day("day") == refusal(2, "\"./day.bin.{blocked}\": it's a folder")
    expect read_file(others[0]) == "earlier" and read_file_bytes(others[1]) is none
  })
}

// Four rows of eight frames, one of which has a longer exposure. It packs into 72 bytes.
fn small_panorama() -> Text {
  List
    .filled_by(32, n => {
      tilt = if n % 8 == 0 { "TILT {n / 8 * 5 - 10}\n" } else { "" }
      "{tilt}TURN {n % 8 * 6}\nEXPOSE {if n == 11 { 450 } else { 120 }}\nPAUSE 2.5\n"
    })
    .join("")
}

const small_loops = """
  for i = 0 to 3:
    TILT \{-10 + 5i}
    for j = 0 to 7:
      TURN \{0 + 6j}
      EXPOSE 120
      PAUSE 2.5
  except at i = 1, command 12: use EXPOSE 450

  """

test "a plan is filled out to whole blocks, and only its heading shows it" with scenarios {
  with_tool(() => {
    (block, size) = each((32, 96), (73, 73), (71, 142), (4096, 4096), (1, 72), (8, 72), (72, 72))
    write_file("plan", small_panorama())
    shown = CommandResult {
      stdout: "# 100 commands in {size.with_commas()} bytes, with loops 2 deep\n{small_loops}",
    }

    expect run_command("pack plan -o packed --block {block}") == shown
    expect packed_file().size == size
    expect size > 72 or packed_file() == codec.pack(small_panorama(), 4)
    expect run_command("outline packed") == shown
    expect run_command("expand packed") == CommandResult { stdout: small_panorama() }
  })
}

test "a block is from 1 to 4,096 bytes" with scenarios {
  with_tool(() => {
    block = each("4097", "0", "-1", "1.5", "x", "")
    ran = run_command("pack - -o packed --block {block}", input: "TURN 1\n")
    expect ran.exit_code == 2 and ran.stdout == "" and ran.stderr.contains("--block")
    expect read_file_bytes("packed") is none
  })
}

// The day's outline, with other sizes for its parts of 91, 92 and 85 bytes.
fn day_outline_with(sizes: [Int]) -> Text {
  day_outline
    .replace("in 85", "in {sizes[2]}")
    .replace("in 92", "in {sizes[1]}")
    .replace("in 91", "in {sizes[0]}")
}

test "a part that's packed for another station runs with the earlier ones" with scenarios {
  with_tool(() => {
    for (name, block, sizes) in [("day", 32, [96, 96, 96]), ("moved", 4, [92, 92, 88])] {
      expect pack_day(name, options: "--window 96 --block {block}")
        == CommandResult { stdout: day_outline_with(sizes) }
      for i, size in sizes { expect read_file_bytes("{name}.bin.{i + 1}")?.size == size }
    }

    expect pack_day("plain", options: "--window 96").exit_code == 0
    expect read_file_bytes("plain.bin.2") == read_file_bytes("moved.bin.2")
    expect run_command("expand moved.bin.3 {each("day", "plain")}.bin.1 moved.bin.2")
      == CommandResult { stdout: sites().join("") }
    expect run_command("expand day.bin.1 day.bin.2 moved.bin.2 day.bin.3")
      == refusal(1, "part 2 is given twice")
  })
}

test "a plan that fits whole is filled too, and is the same part in any block size" with scenarios {
  with_tool(() => {
    expect run_command("pack sweep -o one --window 64 --split --block 32").exit_code == 0
    expect read_file_bytes("one.1")?.size == 64
    expect run_command("pack sweep -o packed {each("", "--block 7")}").exit_code == 0
    expect run_command("expand one.1 packed") == refusal(1, "part 1 is given twice")
  })
}

test "a file isn't written if its filler would overrun the window" with scenarios {
  with_tool(() => {
    write_file("packed", "earlier")
    output = each("-o packed", "-o packed --split", "-o /dev/stdout")
    expect run_command("pack sweep {output} --window 63 --block 32")
      == refusal(1, "48 bytes fill out to 64, but the window holds 63")
    expect read_file("packed") == "earlier" and read_file_bytes("packed.1") is none
    expect run_command("pack sweep -o packed --window 64 --block 32").exit_code == 0
  })
}

test "no part is written if a later one's filler would overrun the window" with scenarios {
  with_tool(() => {
    write_file("day.bin.1", "earlier")
    expect pack_day("day", options: "--window 92 --block 7")
      == refusal(1, "92 bytes fill out to 98, but the window holds 92")
    expect read_file("day.bin.1") == "earlier" and read_file_bytes("day.bin.3") is none

    // The window needn't be a whole number of blocks, so long as each part fits.
    expect pack_day("day", options: "--window 95 --block 4")
      == CommandResult { stdout: day_outline_with([92, 92, 88]) }
  })
}

test "a comment stays a comment when plans with byte order marks are joined" with scenarios {
  with_tool(() => {
    second = "\u{feff}# DRIVE 50\nTURN 2\n\u{feff}\u{feff}  PAUSE 3\n \u{feff}\n"
    write_file("day", "\u{feff}# sol 1\nTURN 1\n{second}")
    expect run_command("pack day -o packed") == CommandResult {
      stdout: "# 3 commands in 33 bytes, with no loops\nTURN 1\nTURN 2\nPAUSE 3\n",
    }

    expect run_command("expand packed").stdout == "TURN 1\nTURN 2\nPAUSE 3\n"
  })
}

test "invisible characters stay in their commands, and the outline shows them" with scenarios {
  with_tool(() => {
    pasted = "DRIVE 1\u{200b}0\nSAVE pano\u{ad}rama_café\nTILT\u{a0}45°\n"
      + "\u{2060}# PAUSE 2\nTURN 1\u{feff}# DRIVE 50\n"
    write_file("pasted", pasted)
    expect run_command("pack pasted -o packed").stdout.lines() == [
      "# 5 commands in 106 bytes, with no loops",
      `DRIVE 1\xe2\x80\x8b0`,
      `SAVE pano\xc2\xadrama_café`,
      `TILT\xc2\xa045°`,
      `\xe2\x81\xa0# PAUSE 2`,
      `TURN 1\xef\xbb\xbf# DRIVE 50`,
    ]
    expect run_command("expand packed").stdout == pasted
  })
}

// Eight rows of twenty frames. The second row has an extra command, and the seventh lacks a frame.
fn flawed_panorama() -> Text {
  var text = ""
  for row in 0..8 {
    text.add("TILT {5 * row - 20}\n")
    for column in 0..20 {
      if (row, column) == (1, 6) { text.add("CALIBRATE\n") }
      if (row, column) != (6, 9) { text.add("TURN {9 * column}\nEXPOSE 120\n") }
    }
  }

  text
}

test "a panorama with an extra command and a lost frame fits just its window" with scenarios {
  with_tool(() => {
    write_file("plan", flawed_panorama())
    shown = """
      # 327 commands in 72 bytes, with loops 2 deep
      for i = 0 to 7:
        TILT \{-20 + 5i}
        for j = 0 to 19:
          TURN \{0 + 9j}
          EXPOSE 120
      except at i = 1, command 14: first run CALIBRATE
      except at i = 6, command 20: skip 2 commands

      """

    expect run_command("pack plan -o packed --window 72") == CommandResult { stdout: shown }
    expect run_command("expand packed --depth 1")
      == refusal(1, "the loops nest deeper than the expander's stack")
    expect run_command("pack plan -o packed --window 71")
      == refusal(1, "it packs into 72 bytes, but the window holds 71")
    expect run_command("pack plan -o packed --window 95 --block 32")
      == refusal(1, "72 bytes fill out to 96, but the window holds 95")
    expect run_command("pack plan -o ./plan") == refusal(2, "the output would overwrite the input")
    expect run_command("expand plan") == refusal(1, "this isn't a packed sequence")
    expect run_command("expand packed --depth 2") == CommandResult { stdout: flawed_panorama() }
  })
}

test "the outline marks commands that look like its own words, and shows padding" with scenarios {
  with_tool(() => {
    slots = List.filled_by(6, i => "SLOT {(12 - i).zero_pad(2)}\n").join("")
    plan = "for each wheel\nDELETE *\nSET \{a}\n{"STOP\n".repeat(4)}{slots}"
    shown = """
      # 13 commands in 73 bytes, with loops 1 deep
      \\for each wheel
      DELETE \\*
      SET \\\{a}
      STOP
      STOP
      STOP
      STOP
      for i = 0 to 5:
        SLOT \{12 - i, padded like 00}

      """

    expect run_command("pack - -o packed", input: plan) == CommandResult { stdout: shown }
  })
}
