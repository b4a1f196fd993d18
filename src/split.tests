import random
import ./mosaics { Mosaic, mosaic, numbered }
import ./packet { label_size }
import ./parts
import ./samples { grid }

fn commands_of(part: [u8]) -> Text { codec.expansion(part, 8).utf8_lossy() }

fn size_as_part(commands: Str, stack_depth: Depth) -> Int {
  codec.pack(commands, stack_depth).size + label_size
}

fn begins_with_one_of(commands: Str, words: [Text]) -> Bool {
  words.is_empty()
    or words.any(word => [" ", "\t", "\n"].any(end => commands.starts_with(word + end)))
}

// Splits a plan that has only commands, and checks the parts against the rules in NOTES.md.
fn checked_split(
  text: Str,
  window: Size,
  words: [Text] = [],
  stack_depth: Depth = 4,
) -> List<Text> {
  files = pack(text, stack_depth, window, words.map(word => copy word.bytes))
  var given = List<u8>()
  parts.expand(files.reversed(), stack_depth, none, line => given.extend(line))
  expect given == text.bytes
  expect files.all(file => file.size <= window)

  whole = codec.pack(text, stack_depth)
  if whole.size <= window {
    expect files == [whole]
    return [text]
  }

  texts = files.map(commands_of)
  split_id = packet.open(files[0]).label.split_id
  for i, commands in texts {
    label = Label { number: i + 1, count: files.size, split_id }
    expect files[i] == packet.with_label(codec.pack(commands, stack_depth), label)
    if i == 0 { continue }
    expect begins_with_one_of(commands, words)
    expect size_as_part(texts[i - 1] + commands, stack_depth) > window
  }

  texts
}

// Commands that have nothing in common. With n of them, a part takes 14 + 7n bytes.
fn unlike_commands(count: Size) -> Text {
  List.filled_by(count, n => "C{n.zero_pad(3)}\n").join("")
}

test "a plan that fits whole has no label, and one byte less cuts it" {
  expect checked_split(unlike_commands(5), 43).size == 1
  expect checked_split(unlike_commands(5), 42).map(part => part.lines().size) == [4, 1]
  expect checked_split(unlike_commands(5), 41).map(part => part.lines().size) == [3, 2]
}

test "there can be 255 parts, and no more" {
  expect checked_split(unlike_commands(510), 28).size == 255
  expect pack(unlike_commands(511), 4, 28, []) fails cuts.TooManyParts {}
}

test "a later part begins only with a whole word that was named" {
  text = "A\nGO\t1\nGOTO 2\ngo 3\nGO=4\nGO\nB GO\nEND 5\n"
  expect checked_split(text, 55, ["GO"])
    == ["A\n", "GO\t1\nGOTO 2\ngo 3\nGO=4\n", "GO\nB GO\nEND 5\n"]
  expect checked_split(text, 55, ["GOTO", "END"]).size == 3
  expect pack(text, 4, 55, [[], copy "G".bytes]) fails Stuck { line_number: 1 }
}

test "a stuck split gives the line where the commands that don't fit begin" {
  text = "# sol 13\r\nGO 1\r\n\r\nGO 2\r\nNOTE check the left front wheel\r\nGO 3\r\n"
  expect pack(text, 4, 40, []) fails Stuck { line_number: 5 }
  expect pack(text, 4, 40, [copy "GO".bytes]) fails Stuck { line_number: 4 }
  expect pack(text, 4, 0, []) fails Stuck { line_number: 2 }
}

test "a plan with no commands is one file, if that fits" {
  expect checked_split("", 8) == [""]
  expect pack("# sol 13", 4, 7, []) fails codec.TooLarge { size: 8, window: 7 }
}

test "a part may begin with a named word that follows a byte order mark" {
  files = pack("FIRST COMMAND\n\u{feff}# GO\n\u{feff}GO SECOND\n", 4, 31, [copy "GO".bytes])
  expect files.map(commands_of) == ["FIRST COMMAND\n", "GO SECOND\n"]
}

test "a part doesn't belong once another has been edited, or cut elsewhere" {
  text = unlike_commands(8)
  files = pack(text, 4, 35, [])
  expect pack("# sol 12\n{text}", 4, 35, []) == files

  words = ["C003", "C005"].map(word => copy word.bytes)
  others = each(pack(text.replace("C007", "C008"), 4, 35, []), pack(text, 4, 35, words))
  expect others.size == 3 and commands_of(others[0]) == commands_of(files[0])
  expect parts.expand(
    [files[0], others[1], others[2]],
    4,
    none,
    _ => {},
  ) fails parts.Mismatch.strangers
}

// Sweeps, some with an exception, among commands that follow no rule.
fn random_plan(edit rng: random.Rng) -> List<Text> {
  var lines = List<Text>()
  for _ in 0..rng.between(1, 6) {
    for _ in 0..rng.below(4) {
      lines.push("{["DRIVE", "SET", "PAUSE"][rng.below(3)]} {rng.below(999)}\n")
    }

    (frames, step) = (rng.between(1, 5), rng.between(1, 9))
    for row in 0..rng.between(1, 3) {
      for frame in 0..frames {
        lines.push("TURN {frame * step} {row}\n")
        lines.push("SHOT {if rng.chance(0.1) { rng.below(99) } else { 7 }}\n")
      }
    }
  }

  lines
}

test "any plan is split by the rules, or is stuck where it says" (seed: u64) {
  var rng = random.new(seed)
  lines = random_plan(edit rng)
  words: List<Text> = ["DRIVE", "TURN", "SHOT"].filter(_ => rng.chance(0.3)).map(word => Text(word))
  (window, stack_depth) = (rng.between(25, 90), rng.below(4))
  _ = checked_split(lines.join(""), window, words, stack_depth) catch Stuck(stuck) {
    rest = lines[stuck.line_number - 1..]
    count = rest[1..].find_where(line => begins_with_one_of(line, words)) else rest.size - 1
    expect stuck.line_number == 1 or begins_with_one_of(rest[0], words)
    expect size_as_part(rest[..count + 1].join(""), stack_depth) > window
    return
  }
}

// What a planner writes for each of a day's panoramas, besides its frames.
data Routine { has_tilts: Bool = false, before: Text = "", after: Text = "" }

const stow = "POINT az=0 el=0\nPAUSE 2\n"

fn Routine.texts(self, day: [Mosaic]) -> List<Text> {
  numbered(day).map(each => "{@before}{each.text(@has_tilts, has_pauses: true)}{@after}")
}

// The yardstick is to fill each part in turn with whole panoramas.
fn expect_no_more_parts(panoramas: [Text], window: Size, words: [Text], stack_depth: Depth) {
  var count = 1, part = ""
  for panorama in panoramas {
    if size_as_part(part + panorama, stack_depth) > window { (count, part) = (count + 1, "") }
    part.add(panorama)
  }

  expect checked_split(panoramas.join(""), window, words, stack_depth).size <= count
}

// How a plan's panoramas are related. Those that are alike can share a loop.
type Day = unrelated | alike | stepping

test "panoramas take no more parts than filling each with whole ones" (seed: u64, day: Day) {
  set_time_limit(120s)
  var rng = random.new(seed), drawn = List<Mosaic>(), next = mosaic(0, 0, 0, 0, 0, 0)
  (before, after) = [("", ""), ("DRIVE 5\n", ""), ("", stow)][rng.below(3)]
  routine = Routine { has_tilts: rng.chance(0.25), before, after }
  for p in 0..rng.between(3, 6) {
    if p == 0 or day is :unrelated {
      next = Mosaic {
        ..next,
        rows: rng.between(1, 3),
        frames: rng.between(3, 6),
        step: rng.between(1, 12),
      }
    }

    (azimuth, elevation, exposure) = (rng.below(180), rng.between(-30, 50), rng.between(20, 400))
    next = if p > 0 and day is :stepping {
      Mosaic { ..next, azimuth: next.azimuth + 100 }
    } else {
      Mosaic { ..next, azimuth, elevation, exposure }
    }

    drawn.push(next)
  }

  panoramas = routine.texts(drawn)

  // The window is just large enough for some of them, so there's no byte to spare.
  first = rng.below(panoramas.size)
  some_of_them = panoramas[first..].first_items(rng.between(1, 3)).join("")
  window = (panoramas + [some_of_them]).map(text => size_as_part(text, 4)).max() else 0
  words: List<Text> = if rng.chance(0.5) { [] } else { [panoramas[0].cut(' ').0] }
  expect_no_more_parts(panoramas, window, words, 4)
}

test "panoramas take no more parts than whole ones, even if their loops hide where they begin" {
  (routine, window, stack_depth, day): (Routine, Size, Depth, List<Mosaic>) = each(
    // The loop that they share begins partway through a frame.
    (Routine {}, 116, 2, List.filled_by(6, p => mosaic(2, 5, 123 + 100 * p, 10, -25, 108))),

    // They pair up only if the cut is between the stow and the tilt.
    (
      Routine { has_tilts: true, after: stow },
      113,
      4,
      [(24, 48, 378), (33, 24, 100), (61, 26, 88), (114, 0, 332), (121, 23, 151)].map(
        ((azimuth, elevation, exposure)) => mosaic(1, 6, azimuth, 3, elevation, exposure)
      ),
    ),

    // Any two could pass for the rows of one.
    (
      Routine {},
      112,
      4,
      [(37, 50, 235), (112, 15, 235), (144, 37, 225), (127, 31, 92), (17, -14, 180)].map(
        ((azimuth, elevation, exposure)) => mosaic(1, 3, azimuth, 11, elevation, exposure)
      ),
    ),
  )

  expect_no_more_parts(routine.texts(day), window, [], stack_depth)
}

test "a loop that's too large for any part is cut between its turns" {
  sweep = List.filled_by(200, n => "TURN {3 * n}\nSHOT {if n % 5 == 0 { n * n } else { 7 }}\n")
  texts = checked_split("POWER on\n{sweep.join("")}", 100)
  expect texts.size <= 4 and texts[1..].all(commands => commands.starts_with("TURN"))
}

test "a plan whose two readings have the same forms is cut as the first of them suggests" {
  // These give both readings the same three forms. Only the second lets 100.0 share one with 090.0.
  lead = "TURN 005\nTURN 012.0\nTURN 5.0\n"
  sweeps = [(1, 6, 80, 10, ".0"), (2, 6, 95, 5, ""), (1, 4, 90, 10, ".0")]
  lines = sweeps.flat_map(((rows, frames, azimuth, step, tenths)) => {
    grid(rows, frames, :bare, (row, column) => {
      "TURN {(azimuth + step * column).zero_pad(3)}{tenths}\nEXPOSE {100 + row}\n"
    })
  })

  expect checked_split(lead + lines.join(""), 69).map(part => part.lines().size) == [5, 22, 20]
}
