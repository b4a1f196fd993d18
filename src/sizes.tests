// Bounds the packed size of ordinary panoramas, so that the search can't get worse unnoticed.
// The search is a heuristic, and isn't promised to do well on every input, so the seeds are fixed.
import leb128
import random
import ./codec
import ./listing { Form }
import ./outline
import ./packet { Depth }
import ./samples { panorama }

// An argument is its base, and then its step in each loop around it.
fn command(form: Int, arguments: [List<Int>]) -> List<u8> {
  has_steps = arguments.any(terms => terms[1..].any(step => step != 0))
  var out: List<u8> = [u8(2 + 2 * form + Int(has_steps))]
  for terms in arguments {
    leb128.put_zigzag(edit out, terms[0])
    if not has_steps { continue }
    steps = terms[1..]
    var mask = u8(0)
    for level, step in steps { mask |= u8(step != 0) << level }
    out.push(mask)
    for step in steps.filter(step => step != 0) { leb128.put_zigzag(edit out, step) }
  }

  out
}

fn repeated(count: Int, body: [u8]) -> List<u8> {
  var out: List<u8> = [0, u8(count)]
  leb128.put(edit out, u64(body.size))
  out + body
}

// A panorama as someone would fold it by hand, with at least four turns in each loop.
fn folded_by_hand(edit rng: random.Rng) -> List<u8> {
  forms = listing.parse(
    listing.command_lines("HOME\nTILT 1\nPOINT 1 1\nFILTER 1\nEXPOSE 1\nSAVE 1")
  ).forms
  (rows, columns, filters) = (rng.between(4, 8), rng.between(4, 24), rng.between(4, 5))
  (tilt, tilt_step) = (rng.between(-60, 0), rng.between(1, 12))
  (turn, turn_step) = (rng.between(-180, 180), rng.between(1, 15))
  shot = if rng.chance(0.5) {
    command(4, [[rng.between(20, 500)]])
  } else {
    exposure = command(4, [[rng.between(20, 500), 0, 0, 10 * rng.below(3)]])
    repeated(filters, command(3, [[1, 0, 0, 1]]) + exposure)
  }

  point = command(2, [[turn, rng.below(3), turn_step], [tilt, tilt_step, 0]])
  save = command(5, [[rng.below(1000), columns, 1]])
  row = command(1, [[tilt, tilt_step]]) + repeated(columns, point + shot + save)
  packet.seal(3, forms, command(0, []) + repeated(rows, row) + command(0, []))
}

fn program_size(file: [u8]) -> Int { packet.open(file).program.size }

fn lines_of(file: [u8]) -> List<Text> {
  codec.expansion(file, 3).utf8_lossy().lines().map(line => copy line)
}

fn packed_size(lines: [Text]) -> Int { program_size(codec.pack(lines.join("\n"), 4)) }

// The size is the most that the patch for one takes in these panoramas.
table Exception | patch_size: Int {
  changed       | 5
  extra         | 3
  missing       | 2
}

fn add_exception(edit lines: List<Text>, edit rng: random.Rng, kind: Exception) {
  at = rng.between(1, lines.size - 2)
  match kind {
    :changed => lines[at] = "EXPOSE {rng.between(600, 900)}"
    :extra => lines.insert(at, "HOME")
    :missing => _ = lines.remove(at)
  }
}

test "a panorama packs as small as it can be folded by hand" {
  var rng = random.new(u64(each(0..40)))
  file = folded_by_hand(edit rng)
  expect codec.pack(codec.expansion(file, 3), 3).size <= file.size
}

test "one exception costs no more than its patch" {
  set_time_limit(120s)
  var rng = random.new(u64(each(40..60)))
  kind = each(Exception.all)
  file = folded_by_hand(edit rng)
  var lines = lines_of(file)
  add_exception(edit lines, edit rng, kind)

  // The loop's patches begin with their size, which takes a byte.
  expect packed_size(lines) <= program_size(file) + 1 + kind.patch_size
}

// Returns the total size of twenty panoramas' programs, which each have this many exceptions.
fn total_size(kind: Exception, exceptions: Int) -> Int {
  var total = 0
  for seed in 60..80 {
    var rng = random.new(u64(seed))
    var lines = lines_of(folded_by_hand(edit rng))
    for _ in 0..exceptions { add_exception(edit lines, edit rng, kind) }
    total += packed_size(lines)
  }

  total
}

// The limits from here on are the sizes that the search reaches today. Lower one when it improves.
test "several exceptions cost no more than they did" {
  set_time_limit(120s)
  expect total_size(:changed, 4) <= 1_071 and total_size(:changed, 12) <= 1_758
  expect total_size(:extra, 2) <= 981 and total_size(:extra, 4) <= 1_723
  expect total_size(:missing, 2) <= 909 and total_size(:missing, 4) <= 1_742
}

fn grid(rows: Int, columns: Int, frame: fn(Int, Int) -> Text) -> List<Text> {
  var lines = List<Text>()
  for row in 0..rows {
    lines.push("TILT {5 * row - 30}")
    for column in 0..columns { lines.push(frame(row, column)) }
  }

  lines
}

table Plan           | max_size: Int {
  in_the_readme      | 72
  back_and_forth     | 81
  narrowing          | 144
  measured_exposures | 699
  regular_checks     | 70
  two_panoramas      | 135
  numbered_files     | 67
  lost_frames        | 75
  blocked_view       | 86
}

fn written_out(plan: Plan) -> List<Text> {
  var rng = random.new(1)
  match plan {
    :in_the_readme => grid(12, 60, (row, column) => {
      "TURN {6 * column}\nEXPOSE {if (row, column) == (3, 17) { 450 } else { 120 }}\nPAUSE 2.5"
    })
    :back_and_forth => grid(9, 40, (row, column) => {
      "TURN {9 * if row % 2 == 0 { column } else { 39 - column }}\nEXPOSE 120"
    })
    :narrowing => List.filled_by(8, row => {
      points = List.filled_by(48 - 5 * row, column => "POINT {(7 + row) * column} {10 * row}\n")
      "FOCUS\n" + points.join("EXPOSE 120\n") + "EXPOSE 120"
    })
    :measured_exposures => {
      exposures = List.filled_by(6 * 30, _ => rng.between(80, 400))
      grid(6, 30, (row, column) => {
        "TURN {12 * column}\nEXPOSE {exposures[30 * row + column]}\nPAUSE 2"
      })
    }
    :regular_checks => grid(8, 48, (_, column) => {
      "TURN {F64(column) * 7.5}\nEXPOSE 120{if column % 12 == 11 { "\nFOCUS" } else { "" }}"
    })
    :two_panoramas => panorama(6, 20, 4) + panorama(10, 36, 1)
    :numbered_files => grid(10, 36, (row, column) => {
      "TURN az={(F64(column) * 9.75).to_fixed(2)}\nSAVE img_{(36 * row + column).zero_pad(4)}.raw"
    })
    :lost_frames => grid(16, 30, (row, column) => {
      if row % 6 == 4 and column == row { "" } else { "TURN {12 * column}\nEXPOSE 120\nPAUSE 2" }
    })
    :blocked_view => grid(10, 30, (row, column) => {
      if row == 3 and 10 <= column < 16 { "" } else { "TURN {12 * column}\nEXPOSE 120\nPAUSE 2" }
    })
  }
}

test "ordinary plans take no more of the window than they did" {
  plan = each(Plan.all)
  expect codec.pack(written_out(plan).join("\n"), 4).size <= plan.max_size
}

// Returns how many TURN commands the packed program holds.
fn stored_turns(lines: [Text]) -> Int {
  outline.describe(codec.pack(lines.join("\n"), 4)).count("TURN ")
}

test "a panorama that follows a long noisy stretch is still folded" {
  set_time_limit(120s)
  var rng = random.new(1)
  noise = List.filled_by(4_000, _ => "HEATER 7 7 {rng.below(3)}")
  expect stored_turns(noise + panorama(12, 60, 0)) == 1
}

// Each of these is nearly regular at every period, and so takes all the work that it's allowed.
type Noise = switches | levels | readings

fn noise_of(kind: Noise, size: Size) -> List<Text> {
  var rng = random.new(2)
  List.filled_by(size, i => match kind {
    :switches => "SET {rng.below(2)}"
    :levels => "HEATER 7 {rng.below(4)}"
    :readings => "LOG {i} 5 {rng.below(1000)}"
  })
}

test "noise doesn't stop a panorama from being folded, wherever each of them is" {
  set_time_limit(120s)
  noise = noise_of(each(Noise.all), 6_000)
  at = each(0, 4_000, 6_000)
  expect stored_turns(noise[..at] + panorama(12, 60, 0) + noise[at..]) == 1
}

// Expects that one TURN with this angle costs no more than an unrelated command would in its place.
fn expect_one_patch(take lines: List<Text>, at: Int, angle: Str) {
  lines[at] = "SLEW {angle}"
  unrelated = codec.pack(lines.join("\n"), 4)
  lines[at] = "TURN {angle}"
  expect codec.pack(lines.join("\n"), 4).size <= unrelated.size
}

test "an angle that's typed with a leading zero costs one patch" {
  expect_one_patch(panorama(6, 40, 0), 14, "045")
}

type Notation = shortest | three_places | three_digits

test "one number's spelling costs no more than a patch, however the others are spelled" {
  notation = each(Notation.all)
  lines = grid(6, 40, (_, column) => match notation {
    :shortest => "TURN {F64(column) * 5.625}"
    :three_places => "TURN {(F64(column) * 7.5).to_fixed(3)}"
    :three_digits => "TURN {(6 * column).zero_pad(3)}"
  })

  whole = each("5", "05", "0045", "-120")
  fraction = each("", ".0", ".5", ".25000", ".30000000000004")
  expect_one_patch(lines, each(9, 100), "{whole}{fraction}")
}

// One panorama of a day's plan. Its elevation rises by 5 with each row.
data Mosaic { rows: Int, frames: Int, azimuth: Int, step: Int, elevation: Int, exposure: Int }

fn mosaic(
  rows: Int,
  frames: Int,
  azimuth: Int,
  step: Int,
  elevation: Int,
  exposure: Int,
) -> Mosaic {
  Mosaic { rows, frames, azimuth, step, elevation, exposure }
}

const frame_forms = "POINT az=1 el=1\nEXPOSE 1\nSAVE img_00001\nPAUSE 1"

fn Mosaic.frame(self, first_image: Int) -> List<List<u8>> {
  [
    command(0, [[@azimuth, 0, @step], [@elevation, 5, 0]]),
    command(1, [[@exposure]]),
    command(2, [[first_image, @frames, 1]]),
    command(3, [[2]]),
  ]
}

// A panorama of one row needs only one loop.
fn Mosaic.nest(self, first_image: Int) -> List<u8> {
  if @rows > 1 {
    return repeated(@rows, repeated(@frames, @frame(first_image).join([])))
  }

  point = command(0, [[@azimuth, @step], [@elevation, 0]])
  save = command(2, [[first_image, 1]])
  repeated(@frames, point + command(1, [[@exposure]]) + save + command(3, [[2]]))
}

// Returns the file that has one nest for each panorama, and the same other commands after each.
fn one_nest_each(mosaics: [Mosaic], interlude: [u8] = []) -> List<u8> {
  var program = List<u8>(), images = 0
  for each in mosaics {
    program.extend(each.nest(images))
    program.extend(interlude)
    images += each.rows * each.frames
  }

  lines = if interlude.is_empty() { "{frame_forms}" } else { "{frame_forms}\nDRIVE 1" }
  packet.seal(2, listing.parse(listing.command_lines(lines)).forms, program)
}

test "three panoramas in one plan become three nests, with no exceptions" {
  (size, mosaics) = each(
    (
      133,
      [mosaic(6, 8, 109, 9, 6, 53), mosaic(3, 35, 125, 6, -20, 58), mosaic(6, 37, 83, 3, -15, 293)],
    ),
    (
      132,
      [mosaic(4, 8, 0, 10, -10, 120), mosaic(2, 6, 100, 5, 0, 200), mosaic(5, 10, 40, 3, -20, 90)],
    ),
  )

  nests = one_nest_each(mosaics)
  packed = codec.pack(codec.expansion(nests, 2), each(4, 2))
  expect packed.size == size
  expect outline.describe(packed) == outline.describe(nests)
}

test "sixteen panoramas take no more than sixteen nests" {
  set_time_limit(120s)
  nests =
    one_nest_each(List.filled_by(16, p => mosaic(2 + 3 * p % 7, 10 + p, 10 * p, 5, -p, 100 + p)))
  expect nests.size == 453
  expect codec.pack(codec.expansion(nests, 2), 4).size <= 453
}

test "a panorama of one row doesn't hide where the next begins" {
  mosaics = [
    mosaic(1, 15, 0, 10, -24, 106),
    mosaic(1, 19, 150, 10, 8, 106),
    mosaic(3, 26, 127, 10, -24, 106),
  ]

  stow = command(0, [[0], [0]])
  nests = one_nest_each(mosaics, stow + command(1, [[106]]) + command(3, [[30]]) + stow)
  expect packed_size(lines_of(nests)) <= program_size(nests)
}

test "nor does one that lines up with the next two by chance" {
  var program = List<u8>(), images = 0
  (lead, pause) = (command(0, []) + command(1, [[2]]), command(1, [[2]]))
  for (rows, frames) in [(1, 33), (7, 37), (5, 28), (8, 19)] {
    save = command(2, [if rows == 1 { [images, 1] } else { [images, frames, 1] }])
    row = lead + repeated(frames, pause + save)
    program.extend(if rows == 1 { row } else { repeated(rows, row) })
    images += rows * frames
  }

  forms = listing.parse(listing.command_lines("HOME\nPAUSE 1\nSAVE img_00001")).forms
  expect packed_size(lines_of(packet.seal(2, forms, program))) <= program.size
}

// How a plan's panoramas are related. The more they share, the harder it is to see where one ends.
type Day = unrelated | one_shape | stepping | adjoining | tiny

fn random_day(edit rng: random.Rng, day: Day, count: Size) -> List<Mosaic> {
  var mosaics = List<Mosaic>()
  for _ in 0..count {
    drawn = Mosaic {
      rows: rng.between(2, if day is :unrelated { 8 } else { 4 }),
      frames: match day {
        :unrelated => rng.between(6, 40)
        :one_shape | :stepping | :adjoining => rng.between(6, 10)
        :tiny => rng.between(2, 5)
      },
      azimuth: rng.below(180),
      step: rng.between(1, 12),
      elevation: rng.between(-30, 50),
      exposure: rng.between(20, 400),
    }

    last = mosaics.last() else drawn
    next = match day {
      :unrelated | :tiny => drawn
      :one_shape => Mosaic { ..drawn, rows: last.rows, frames: last.frames }
      :stepping => Mosaic { ..last, rows: drawn.rows, azimuth: last.azimuth + 10 }

      // It lines up with either side of the last one, or carries on from that one's last frame.
      :adjoining => Mosaic {
        ..last,
        rows: drawn.rows,
        frames: drawn.frames,
        azimuth: last.azimuth
          + last.step * [0, last.frames - drawn.frames, last.frames][rng.below(3)],
        elevation: last.elevation + 5 * (last.rows - rng.below(2)),
      }
    }

    mosaics.push(next)
  }

  mosaics
}

// A few commands for between two panoramas. Most of them could pass for part of a frame.
fn random_interlude(edit rng: random.Rng) -> List<u8> {
  choices = [
    command(0, [[0], [0]]),
    command(1, [[100]]),
    command(3, [[2]]),
    command(3, [[30]]),
    command(4, [[rng.below(200)]]),
  ]

  List.filled_by(rng.below(5), _ => choices[rng.below(choices.size)]).join([])
}

test "any panoramas in one plan take no more than one nest for each" (seed: u64, day: Day) {
  set_time_limit(120s)
  var rng = random.new(seed), program = List<u8>(), images = 0, order = [0, 1, 2, 3]
  (has_interludes, has_tilts) = (rng.chance(0.5), rng.chance(0.25))
  if rng.chance(0.25) { rng.shuffle(edit order) }
  count = rng.between(2, 6)
  for each in random_day(edit rng, day, count) {
    frame = each.frame(images)
    var row = List<u8>()
    if has_tilts { row.extend(command(5, [[each.elevation, 5]])) }
    row.extend(repeated(each.frames, order.flat_map(i => frame[i])))
    program.extend(repeated(each.rows, row))
    if has_interludes { program.extend(random_interlude(edit rng)) }
    images += each.rows * each.frames
  }

  forms = listing.parse(listing.command_lines("{frame_forms}\nDRIVE 1\nTILT 1")).forms
  text = codec.expansion(packet.seal(2, forms, program), 2)
  expect program_size(codec.pack(text, rng.between(2, 4))) <= program.size
}

// With the same step and the same commands after each, a loop can run from one into the next.
test "so do panoramas of any number of rows that are all taken alike" (seed: u64) {
  set_time_limit(120s)
  var rng = random.new(seed)
  (step, exposure) = (rng.between(1, 12), rng.between(20, 400))
  mosaics = List.filled_by(rng.between(2, 6), _ => Mosaic {
    rows: if rng.chance(0.5) { 1 } else { rng.between(2, 3) },
    frames: rng.between(3, 12),
    azimuth: rng.below(180),
    step,
    elevation: rng.between(-30, 50),
    exposure,
  })

  nests = one_nest_each(mosaics, random_interlude(edit rng) + random_interlude(edit rng))
  expect packed_size(lines_of(nests)) <= program_size(nests)
}

test "so do panoramas whose frames each hold a loop of filters" (seed: u64) {
  set_time_limit(120s)
  var rng = random.new(seed), program = List<u8>()
  for _ in 0..rng.between(2, 4) {
    shot = command(2, [[1, 0, 0, 1]]) + command(3, [[rng.between(20, 400)]])
    turn = command(1, [[rng.below(180), 0, rng.between(1, 12)]])
    frames = repeated(rng.between(3, 8), turn + repeated(rng.between(2, 20), shot))
    program.extend(repeated(rng.between(2, 3), command(0, [[rng.between(-30, 50), 5]]) + frames))
  }

  forms = listing.parse(listing.command_lines("TILT 1\nTURN 1\nFILTER 1\nEXPOSE 1")).forms
  expect packed_size(lines_of(packet.seal(3, forms, program))) <= program.size
}

// Returns the outline of a plan that has to fit the window.
fn outline_within(window: Size, lines: [Text], stack_depth: Depth = 4) -> Text {
  outline.describe(codec.pack(lines.join("\n"), stack_depth, window))
}

fn frames_of(rows: Int, columns: Int, frame: fn(Int, Int) -> Text) -> List<Text> {
  List.filled_by(rows * columns, n => frame(n / columns, n % columns))
}

test "a panorama in whole degrees and one in tenths become two nests" {
  whole = frames_of(8, 60, (row, column) => "POINT az={6 * column} el={5 * row}\nEXPOSE 120")
  tenths = frames_of(8, 40, (row, column) => {
    "POINT az={(1.3 * F64(column)).to_fixed(1)} el={(0.7 * F64(row)).to_fixed(1)}\nEXPOSE 120"
  })

  expect outline_within(89, whole + tenths) == """
    # 1,600 commands in 89 bytes, with loops 2 deep
    for i = 0 to 7:
      for j = 0 to 59:
        POINT az=\{0 + 6j} el=\{0 + 5i}
        EXPOSE 120
    for i = 0 to 7:
      for j = 0 to 39:
        POINT az=\{0.0 + 1.3j} el=\{0.0 + 0.7i}
        EXPOSE 120

    """
}

// The forms of a file that's made by hand. It lists only those that it uses.
type Dictionary { forms: List<Form> = [] }

// Returns a command that's spelled like the example.
fn Dictionary.command(edit self, example: Str, arguments: [List<Int>]) -> List<u8> {
  form = listing.parse([example.bytes]).forms[0]
  @forms.push_unique(form)
  command(@forms.find(form) else panic("it was just added"), arguments)
}

fn expect_no_larger(dictionary: Dictionary, program: [u8], stack_depth: Depth) {
  by_hand = packet.seal(2, dictionary.forms, program)
  expect codec.pack(codec.expansion(by_hand, 2), stack_depth).size <= by_hand.size
}

test "panoramas take no more than their nests, whatever decimal places each has" {
  set_time_limit(120s)
  var rng = random.new(u64(each(0..15))), dictionary = Dictionary {}, program = List<u8>()
  day = each(Day.all)
  (count, has_tilts) = (rng.between(2, 6), rng.chance(0.5))

  // If each angle is odd, none ends in a zero, and whole degrees could be stored in tenths.
  (unit, offset) = if rng.chance(0.3) { (2, 1) } else { (1, 0) }
  for each in random_day(edit rng, day, count) {
    [az, el] = List.filled_by(2, _ => ["1", "1", "1.0", "1.00"][rng.below(4)]) else panic("two")
    azimuth: List<Int> = [unit * each.azimuth + offset, 0, unit * each.step]
    elevation: List<Int> = [unit * each.elevation + offset, unit * 5]
    point = dictionary.command("POINT az={az} el={el}", [azimuth, elevation])
    var row = repeated(each.frames, point + dictionary.command("EXPOSE 1", [[each.exposure]]))
    if has_tilts { row = dictionary.command("TILT {el}", [elevation]) + row }
    program.extend(repeated(each.rows, row))
  }

  expect_no_larger(dictionary, program, rng.between(2, 4))
}

test "a panorama with 11 filters in each frame becomes one nest" {
  set_time_limit(120s)
  lines = frames_of(5, 13, (row, column) => {
    shots = List.filled_by(11, k => {
      image = 11 * (13 * row + column) + k
      "FILTER {Char(u8(65 + k))}\nEXPOSE {20 + k * k * k % 97}\nSAVE img_{image.zero_pad(5)}"
    })

    "POINT az={6 * column} el={5 * row}\n" + shots.join("\n")
  })

  shown = outline_within(278, lines, 2).lines()
  expect shown.size == 3 + 34
    and shown[..7] == [
      "# 2,210 commands in 278 bytes, with loops 2 deep",
      "for i = 0 to 4:",
      "  for j = 0 to 12:",
      "    POINT az=\{0 + 6j} el=\{0 + 5i}",
      "    FILTER A",
      "    EXPOSE 20",
      "    SAVE img_\{00000 + 143i + 11j}",
    ]
}

// Numbered filters are the harder kind, since any two of them make a loop.
type FilterNames = letters | numbers

test "so do panoramas whose frames have up to 64 commands" {
  set_time_limit(120s)
  (filters, names) = (each(6, 11, 16, 21), each(FilterNames.all))
  var rng = random.new(u64(filters + each(0..2))), dictionary = Dictionary {}
  var program = List<u8>(), images = 0
  for _ in 0..3 {
    (rows, frames) = (rng.between(2, 4), rng.between(3, 9))
    aim: List<List<Int>> = [[rng.below(180), 0, rng.between(1, 12)], [rng.between(-30, 50), 5]]
    var frame = dictionary.command("POINT az=1 el=1", aim)
    for k in 0..filters {
      frame.extend(match names {
        :letters => dictionary.command("FILTER {Char(u8(65 + k))}", [])
        :numbers => dictionary.command("FILTER 1", [[k]])
      })

      frame.extend(dictionary.command("EXPOSE 1", [[rng.between(20, 400)]]))
      frame.extend(dictionary.command("SAVE img_00001", [[images + k, frames * filters, filters]]))
    }

    program.extend(repeated(rows, repeated(frames, frame)))
    images += rows * frames * filters
  }

  expect_no_larger(dictionary, program, rng.between(2, 4))
}

fn back_and_forth(columns: Int, step: Int, exposure: Int, first_image: Int) -> List<Text> {
  frames_of(6, columns, (row, column) => {
    azimuth = step * if row % 2 == 0 { column } else { columns - 1 - column }
    image = first_image + columns * row + column
    "POINT az={azimuth} el={5 * row}\nEXPOSE {exposure}\nSAVE img_{image.zero_pad(5)}"
  })
}

test "two panoramas whose rows go back and forth become two loops over pairs of rows" {
  expect outline_within(133, back_and_forth(12, 3, 100, 0) + back_and_forth(30, 4, 150, 72)) == """
    # 756 commands in 133 bytes, with loops 2 deep
    for i = 0 to 2:
      for j = 0 to 11:
        POINT az=\{0 + 3j} el=\{0 + 10i}
        EXPOSE 100
        SAVE img_\{00000 + 24i + j}
      for j = 0 to 11:
        POINT az=\{33 - 3j} el=\{5 + 10i}
        EXPOSE 100
        SAVE img_\{00012 + 24i + j}
    for i = 0 to 2:
      for j = 0 to 29:
        POINT az=\{0 + 4j} el=\{0 + 10i}
        EXPOSE 150
        SAVE img_\{00072 + 60i + j}
      for j = 0 to 29:
        POINT az=\{116 - 4j} el=\{5 + 10i}
        EXPOSE 150
        SAVE img_\{00102 + 60i + j}

    """
}

// A frame either points at an angle, or turns from the last by a step.
type Aiming = absolute | relative

// Returns the loop for one row, which goes back if its number is odd. If it `is_paired`, it also
// stands for every second row after that.
fn Mosaic.snaking_row(
  self,
  edit dictionary: Dictionary,
  number: Int,
  is_paired: Bool,
  aiming: Aiming,
) -> List<u8> {
  (azimuth, step) = if number % 2 == 0 {
    (@azimuth, @step)
  } else {
    (@azimuth + (@frames - 1) * @step, -@step)
  }

  (pair, elevation) = (Int(is_paired), @elevation + 5 * number)

  // Each step in the loop over pairs is left out if there's no such loop.
  level: List<Int> = [elevation] + List.filled(pair, 10)
  sweep: List<Int> = [azimuth] + List.filled(pair, 0) + [step]
  image: List<Int> = [number * @frames] + List.filled(pair, 2 * @frames) + [1]
  (lead, aim): (List<u8>, List<u8>) = match aiming {
    :absolute => ([], dictionary.command("POINT az=1 el=1", [sweep, level]))
    :relative => (dictionary.command("TILT 1", [level]), dictionary.command("TURN 1", [[step]]))
  }

  shot = dictionary.command("EXPOSE 1", [[@exposure]]) + dictionary.command("SAVE 1", [image])
  lead + repeated(@frames, aim + shot)
}

test "any such panoramas take no more than a loop over pairs for each, and one for an odd row" {
  set_time_limit(120s)
  var rng = random.new(u64(each(0..4))), dictionary = Dictionary {}, program = List<u8>()
  (day, aiming) = (each(Day.all), each(Aiming.all))
  count = rng.between(2, 6)
  for drawn in random_day(edit rng, day, count) {
    (rows, frames) = (rng.between(2, 8), if day is :tiny { drawn.frames } else { drawn.frames + 6 })
    each = Mosaic { ..drawn, rows, frames }
    paired = if rows >= 4 { rows - rows % 2 } else { 0 }
    if paired > 0 {
      there = each.snaking_row(edit dictionary, 0, is_paired: true, aiming)
      back = each.snaking_row(edit dictionary, 1, is_paired: true, aiming)
      program.extend(repeated(paired / 2, there + back))
    }

    for row in paired..rows {
      program.extend(each.snaking_row(edit dictionary, row, is_paired: false, aiming))
    }
  }

  expect_no_larger(dictionary, program, rng.between(2, 4))
}

test "three rows become one nest, though the first begins as its frames end" {
  columns = each(30, 40)  // A row of 30 is short enough to be found as if it were one frame.
  rows = List.filled_by(3, row => {
    frames = List.filled_by(columns, column => "TURN {6 * column}\nEXPOSE {120 + 10 * row}")
    "TILT {5 * row - 30}\nEXPOSE 120\n" + frames.join("\n")
  })

  expect outline_within(59, rows) == """
    # {6 + 6 * columns} commands in 59 bytes, with loops 2 deep
    for i = 0 to 2:
      TILT \{-30 + 5i}
      EXPOSE 120
      for j = 0 to {columns - 1}:
        TURN \{0 + 6j}
        EXPOSE \{120 + 10i}

    """
}

// Each row has commands of its own before and after its frames. In one row they happen to be just
// what more frames would be, so that row's loop could begin sooner or end later than the others'.
fn Mosaic.padded_nest(self, edit dictionary: Dictionary, edit rng: random.Rng) -> List<u8> {
  exposure = @exposure + 10 * (if rng.chance(0.7) { 0 } else { rng.below(@rows) })
  shot = dictionary.command("EXPOSE 1", [[exposure]])
  (before, after) = (
    dictionary.command("TURN 1", [[@azimuth - @step]]),
    dictionary.command("TURN 1", [[@azimuth + @frames * @step]]),
  )

  (leads, trails): (List<List<u8>>, List<List<u8>>) =
    ([[], shot, shot, before + shot], [[], [], after, after + shot])
  frame = dictionary.command("TURN 1", [[@azimuth, 0, @step]])
    + dictionary.command("EXPOSE 1", [[@exposure, 10]])
  tilt = dictionary.command("TILT 1", [[@elevation, 5]])
  repeated(@rows, tilt + leads[rng.below(4)] + repeated(@frames, frame) + trails[rng.below(4)])
}

test "any panoramas take no more than their nests, whatever leads up to a row or follows it" {
  set_time_limit(120s)
  var rng = random.new(u64(each(0..15))), dictionary = Dictionary {}, program = List<u8>()
  (day, count) = (each(Day.all), rng.between(1, 5))
  for drawn in random_day(edit rng, day, count) {
    each = Mosaic { ..drawn, frames: drawn.frames + [1, 30][rng.below(2)] }
    program.extend(each.padded_nest(edit dictionary, edit rng))
  }

  expect_no_larger(dictionary, program, rng.between(2, 4))
}

test "panoramas with only two frames in each row take no more than their nests" {
  var rng = random.new(u64(each(0..40))), dictionary = Dictionary {}, program = List<u8>()
  for each in random_day(edit rng, :tiny, 3) {
    frame = dictionary.command("TURN 1", [[each.azimuth, 0, each.step]])
      + dictionary.command("EXPOSE 1", [[each.exposure]])
      + dictionary.command("SAVE 1", [[rng.below(1000), 2, 1]])
    tilt = dictionary.command("TILT 1", [[each.elevation, 5]])
    program.extend(repeated(each.rows, tilt + repeated(2, frame)))
  }

  expect_no_larger(dictionary, program, rng.between(2, 4))
}
