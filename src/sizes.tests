// Bounds the packed size of ordinary panoramas, so that the search can't get worse unnoticed.
// The search is a heuristic, and isn't promised to do well on every input, so the seeds are fixed.
import random
import ./by_hand { Item, command, expect_no_larger, file_of, plan_of, repeated }
import ./codec
import ./mosaics { Day, Mosaic, mosaic, numbered, random_day }
import ./outline
import ./packet { Depth }
import ./samples { grid, panorama }

// A panorama as someone would fold it by hand, with at least four turns in each loop.
fn random_panorama(edit rng: random.Rng) -> List<Item> {
  (rows, columns, filters) = (rng.between(4, 8), rng.between(4, 24), rng.between(4, 5))
  (tilt, tilt_step) = (rng.between(-60, 0), rng.between(1, 12))
  (turn, turn_step) = (rng.between(-180, 180), rng.between(1, 15))
  shot = if rng.chance(0.5) {
    command("EXPOSE 1", [[rng.between(20, 500)]])
  } else {
    exposure = command("EXPOSE 1", [[rng.between(20, 500), 0, 0, 10 * rng.below(3)]])
    repeated(filters, command("FILTER 1", [[1, 0, 0, 1]]) + exposure)
  }

  point = command("POINT 1 1", [[turn, rng.below(3), turn_step], [tilt, tilt_step]])
  save = command("SAVE 1", [[rng.below(1000), columns, 1]])
  row = command("TILT 1", [[tilt, tilt_step]]) + repeated(columns, point + shot + save)
  command("HOME") + repeated(rows, row) + command("HOME")
}

fn packed(lines: [Text]) -> List<u8> { codec.pack(lines.join("\n"), 4) }

// The size is the most that the patch for one takes in these panoramas.
table Exception | patch_size: Int {
  changed       | 5
  extra         | 3
  missing       | 2
}

// Returns the lines that the items give, with this many exceptions.
fn with_exceptions(items: [Item], edit rng: random.Rng, kind: Exception, count: Int) -> List<Text> {
  var lines = plan_of(items).lines().map(line => copy line)
  for _ in 0..count {
    at = rng.between(1, lines.size - 2)
    match kind {
      :changed => lines[at] = "EXPOSE {rng.between(600, 900)}"
      :extra => lines.insert(at, "HOME")
      :missing => _ = lines.remove(at)
    }
  }

  lines
}

test "a panorama packs as small as it can be folded by hand" {
  var rng = random.new(u64(each(0..40)))
  expect_no_larger(random_panorama(edit rng), 3)
}

test "one exception costs no more than its patch" {
  set_time_limit(120s)
  var rng = random.new(u64(each(40..60)))
  (kind, nest) = (each(Exception.all), random_panorama(edit rng))
  lines = with_exceptions(nest, edit rng, kind, 1)

  // The loop's patches begin with their size, which takes a byte.
  expect packed(lines).size <= file_of(nest).size + 1 + kind.patch_size
}

// Returns the total size of twenty panoramas' programs, which each have this many exceptions.
fn total_size(kind: Exception, exceptions: Int) -> Int {
  var total = 0
  for seed in 60..80 {
    var rng = random.new(u64(seed))
    nest = random_panorama(edit rng)
    total += packet.open(packed(with_exceptions(nest, edit rng, kind, exceptions))).program.size
  }

  total
}

// The limits from here on are the sizes that the search reaches today. Lower one when it improves.
test "several exceptions cost no more than they did" {
  set_time_limit(120s)
  expect total_size(:changed, 4) <= 1_071 and total_size(:changed, 12) <= 1_758
  expect total_size(:extra, 2) <= 981 and total_size(:extra, 4) <= 1_723
  expect total_size(:missing, 2) <= 909 and total_size(:missing, 4) <= 1_742
}

table Plan           | max_size: Int {
  in_the_readme      | 72
  back_and_forth     | 81
  narrowing          | 144
  measured_exposures | 699
  regular_checks     | 70
  two_panoramas      | 135
  numbered_files     | 67
  lost_frames        | 75
  blocked_view       | 86
}

fn written_out(plan: Plan) -> List<Text> {
  var rng = random.new(1)
  match plan {
    :in_the_readme => grid(12, 60, :tilted, (row, column) => {
      "TURN {6 * column}\nEXPOSE {if (row, column) == (3, 17) { 450 } else { 120 }}\nPAUSE 2.5"
    })
    :back_and_forth => grid(9, 40, :tilted, (row, column) => {
      "TURN {9 * if row % 2 == 0 { column } else { 39 - column }}\nEXPOSE 120"
    })
    :narrowing => List.filled_by(8, row => {
      points = List.filled_by(48 - 5 * row, column => "POINT {(7 + row) * column} {10 * row}\n")
      "FOCUS\n" + points.join("EXPOSE 120\n") + "EXPOSE 120"
    })
    :measured_exposures => {
      exposures = List.filled_by(6 * 30, _ => rng.between(80, 400))
      grid(6, 30, :tilted, (row, column) => {
        "TURN {12 * column}\nEXPOSE {exposures[30 * row + column]}\nPAUSE 2"
      })
    }
    :regular_checks => grid(8, 48, :tilted, (_, column) => {
      "TURN {F64(column) * 7.5}\nEXPOSE 120{if column % 12 == 11 { "\nFOCUS" } else { "" }}"
    })
    :two_panoramas => panorama(6, 20, 4) + panorama(10, 36, 1)
    :numbered_files => grid(10, 36, :tilted, (row, column) => {
      "TURN az={(F64(column) * 9.75).to_fixed(2)}\nSAVE img_{(36 * row + column).zero_pad(4)}.raw"
    })
    :lost_frames => grid(16, 30, :tilted, (row, column) => {
      if row % 6 == 4 and column == row { "" } else { "TURN {12 * column}\nEXPOSE 120\nPAUSE 2" }
    })
    :blocked_view => grid(10, 30, :tilted, (row, column) => {
      if row == 3 and 10 <= column < 16 { "" } else { "TURN {12 * column}\nEXPOSE 120\nPAUSE 2" }
    })
  }
}

test "ordinary plans take no more of the window than they did" {
  plan = each(Plan.all)
  expect packed(written_out(plan)).size <= plan.max_size
}

// Returns how many TURN commands the packed program holds.
fn stored_turns(lines: [Text]) -> Int { outline.describe(packed(lines)).count("TURN ") }

test "a panorama that follows a long noisy stretch is still folded" {
  set_time_limit(120s)
  var rng = random.new(1)
  noise = List.filled_by(4_000, _ => "HEATER 7 7 {rng.below(3)}")
  expect stored_turns(noise + panorama(12, 60, 0)) == 1
}

// Each of these is nearly regular at every period, and so takes all the work that it's allowed.
type Noise = switches | levels | readings

fn noise_of(kind: Noise, size: Size) -> List<Text> {
  var rng = random.new(2)
  List.filled_by(size, i => match kind {
    :switches => "SET {rng.below(2)}"
    :levels => "HEATER 7 {rng.below(4)}"
    :readings => "LOG {i} 5 {rng.below(1000)}"
  })
}

test "noise doesn't stop a panorama from being folded, wherever each of them is" {
  set_time_limit(120s)
  noise = noise_of(each(Noise.all), 6_000)
  at = each(0, 4_000, 6_000)
  expect stored_turns(noise[..at] + panorama(12, 60, 0) + noise[at..]) == 1
}

// Expects that one TURN with this angle costs no more than an unrelated command would in its place.
fn expect_one_patch(take lines: List<Text>, at: Int, angle: Str) {
  lines[at] = "SLEW {angle}"
  unrelated = packed(lines)
  lines[at] = "TURN {angle}"
  expect packed(lines).size <= unrelated.size
}

test "an angle that's typed with a leading zero costs one patch" {
  expect_one_patch(panorama(6, 40, 0), 14, "045")
}

type Notation = shortest | three_places | three_digits

test "one number's spelling costs no more than a patch, however the others are spelled" {
  notation = each(Notation.all)
  lines = grid(6, 40, :tilted, (_, column) => match notation {
    :shortest => "TURN {F64(column) * 5.625}"
    :three_places => "TURN {(F64(column) * 7.5).to_fixed(3)}"
    :three_digits => "TURN {(6 * column).zero_pad(3)}"
  })

  whole = each("5", "05", "0045", "-120")
  fraction = each("", ".0", ".5", ".25000", ".30000000000004")
  expect_one_patch(lines, each(9, 100), "{whole}{fraction}")
}

// One nest for each panorama, with the same other commands after each.
fn one_nest_each(panoramas: [Mosaic], interlude: [Item] = []) -> List<Item> {
  numbered(panoramas).flat_map(each => each.nest(each.frame()) + interlude)
}

test "three panoramas in one plan become three nests, with no exceptions" {
  (size, panoramas) = each(
    (
      133,
      [mosaic(6, 8, 109, 9, 6, 53), mosaic(3, 35, 125, 6, -20, 58), mosaic(6, 37, 83, 3, -15, 293)],
    ),
    (
      132,
      [mosaic(4, 8, 0, 10, -10, 120), mosaic(2, 6, 100, 5, 0, 200), mosaic(5, 10, 40, 3, -20, 90)],
    ),
  )

  nests = one_nest_each(panoramas)
  file = codec.pack(plan_of(nests), each(4, 2))
  expect file.size == size
  expect outline.describe(file) == outline.describe(file_of(nests))
}

test "sixteen panoramas take no more than sixteen nests" {
  set_time_limit(120s)
  nests =
    one_nest_each(List.filled_by(16, p => mosaic(2 + 3 * p % 7, 10 + p, 10 * p, 5, -p, 100 + p)))
  expect file_of(nests).size == 453
  expect_no_larger(nests)
}

test "a panorama of one row doesn't hide where the next begins" {
  panoramas = [
    mosaic(1, 15, 0, 10, -24, 106),
    mosaic(1, 19, 150, 10, 8, 106),
    mosaic(3, 26, 127, 10, -24, 106),
  ]

  stow = command("POINT az=1 el=1", [[0], [0]])
  interlude = stow + command("EXPOSE 1", [[106]]) + command("PAUSE 1", [[30]]) + stow
  expect_no_larger(one_nest_each(panoramas, interlude))
}

test "nor does one that lines up with the next two by chance" {
  sizes = [(1, 33), (7, 37), (5, 28), (8, 19)]
  day = numbered(sizes.map(((rows, frames)) => mosaic(rows, frames, 0, 0, 0, 0)))
  pause = command("PAUSE 1", [[2]])
  expect_no_larger(day.flat_map(each => each.nest(pause + each.save(), command("HOME") + pause)))
}

// A few commands for between two panoramas. Most of them could pass for part of a frame.
fn random_interlude(edit rng: random.Rng) -> List<Item> {
  choices = [
    command("POINT az=1 el=1", [[0], [0]]),
    command("EXPOSE 1", [[100]]),
    command("PAUSE 1", [[2]]),
    command("PAUSE 1", [[30]]),
    command("DRIVE 1", [[rng.below(200)]]),
  ]

  List.filled_by(rng.below(5), _ => choices[rng.below(choices.size)]).join([])
}

test "any panoramas in one plan take no more than one nest for each" (seed: u64, day: Day) {
  set_time_limit(120s)
  var rng = random.new(seed), nests = List<Item>(), order = [0, 1, 2, 3]
  (has_interludes, has_tilts) = (rng.chance(0.5), rng.chance(0.25))
  if rng.chance(0.25) { rng.shuffle(edit order) }
  count = rng.between(2, 6)
  for each in numbered(random_day(edit rng, day, count)) {
    frame = each.frame()
    lead: List<Item> = if has_tilts { each.tilt() } else { [] }
    nests.extend(each.nest(order.map(i => frame[i]), lead))
    if has_interludes { nests.extend(random_interlude(edit rng)) }
  }

  expect_no_larger(nests, rng.between(2, 4))
}

// With the same step and the same commands after each, a loop can run from one into the next.
test "so do panoramas of any number of rows that are all taken alike" (seed: u64) {
  set_time_limit(120s)
  var rng = random.new(seed)
  (step, exposure) = (rng.between(1, 12), rng.between(20, 400))
  panoramas = List.filled_by(rng.between(2, 6), _ => Mosaic {
    rows: if rng.chance(0.5) { 1 } else { rng.between(2, 3) },
    frames: rng.between(3, 12),
    azimuth: rng.below(180),
    step,
    elevation: rng.between(-30, 50),
    exposure,
  })

  expect_no_larger(
    one_nest_each(panoramas, random_interlude(edit rng) + random_interlude(edit rng))
  )
}

test "so do panoramas whose frames each hold a loop of filters" (seed: u64) {
  set_time_limit(120s)
  var rng = random.new(seed), nests = List<Item>()
  for _ in 0..rng.between(2, 4) {
    shot = command("FILTER 1", [[1, 0, 0, 1]]) + command("EXPOSE 1", [[rng.between(20, 400)]])
    turn = command("TURN 1", [[rng.below(180), 0, rng.between(1, 12)]])
    row = repeated(rng.between(3, 8), turn + repeated(rng.between(2, 20), shot))
    nests.extend(repeated(rng.between(2, 3), command("TILT 1", [[rng.between(-30, 50), 5]]) + row))
  }

  expect_no_larger(nests)
}

// Returns the outline of a plan that has to fit the window.
fn outline_within(window: Size, lines: [Text], stack_depth: Depth = 4) -> Text {
  outline.describe(codec.pack(lines.join("\n"), stack_depth, window))
}

test "a panorama in whole degrees and one in tenths become two nests" {
  whole = grid(8, 60, :bare, (row, column) => "POINT az={6 * column} el={5 * row}\nEXPOSE 120")
  tenths = grid(8, 40, :bare, (row, column) => {
    "POINT az={(1.3 * F64(column)).to_fixed(1)} el={(0.7 * F64(row)).to_fixed(1)}\nEXPOSE 120"
  })

  expect outline_within(89, whole + tenths) == """
    # 1,600 commands in 89 bytes, with loops 2 deep
    for i = 0 to 7:
      for j = 0 to 59:
        POINT az=\{0 + 6j} el=\{0 + 5i}
        EXPOSE 120
    for i = 0 to 7:
      for j = 0 to 39:
        POINT az=\{0.0 + 1.3j} el=\{0.0 + 0.7i}
        EXPOSE 120

    """
}

test "panoramas take no more than their nests, whatever decimal places each has" {
  set_time_limit(120s)
  var rng = random.new(u64(each(0..15))), nests = List<Item>()
  day = each(Day.all)
  (count, has_tilts) = (rng.between(2, 6), rng.chance(0.5))

  // If each angle is odd, none ends in a zero, and whole degrees could be stored in tenths.
  (unit, offset) = if rng.chance(0.3) { (2, 1) } else { (1, 0) }
  for each in random_day(edit rng, day, count) {
    [az, el] = List.filled_by(2, _ => ["1", "1", "1.0", "1.00"][rng.below(4)]) else panic("two")
    azimuth: List<Int> = [unit * each.azimuth + offset, 0, unit * each.step]
    elevation: List<Int> = [unit * each.elevation + offset, unit * 5]
    point = command("POINT az={az} el={el}", [azimuth, elevation])
    tilt = command("TILT {el}", [elevation])
    nests.extend(each.nest(point + each.expose(), lead: if has_tilts { tilt } else { [] }))
  }

  expect_no_larger(nests, rng.between(2, 4))
}

test "a panorama with 11 filters in each frame becomes one nest" {
  set_time_limit(120s)
  lines = grid(5, 13, :bare, (row, column) => {
    shots = List.filled_by(11, k => {
      image = 11 * (13 * row + column) + k
      "FILTER {Char(u8(65 + k))}\nEXPOSE {20 + k * k * k % 97}\nSAVE img_{image.zero_pad(5)}"
    })

    "POINT az={6 * column} el={5 * row}\n" + shots.join("\n")
  })

  shown = outline_within(278, lines, 2).lines()
  expect shown.size == 3 + 34
    and shown[..7] == [
      "# 2,210 commands in 278 bytes, with loops 2 deep",
      "for i = 0 to 4:",
      "  for j = 0 to 12:",
      "    POINT az=\{0 + 6j} el=\{0 + 5i}",
      "    FILTER A",
      "    EXPOSE 20",
      "    SAVE img_\{00000 + 143i + 11j}",
    ]
}

// Numbered filters are the harder kind, since any two of them make a loop.
type FilterNames = letters | numbers

test "so do panoramas whose frames have up to 64 commands" {
  set_time_limit(120s)
  (filters, names) = (each(6, 11, 16, 21), each(FilterNames.all))
  var rng = random.new(u64(filters + each(0..2))), nests = List<Item>(), images = 0
  for _ in 0..3 {
    (rows, frames) = (rng.between(2, 4), rng.between(3, 9))
    aim: List<List<Int>> = [[rng.below(180), 0, rng.between(1, 12)], [rng.between(-30, 50), 5]]
    var frame = command("POINT az=1 el=1", aim)
    for k in 0..filters {
      frame.extend(match names {
        :letters => command("FILTER {Char(u8(65 + k))}")
        :numbers => command("FILTER 1", [[k]])
      })

      frame.extend(command("EXPOSE 1", [[rng.between(20, 400)]]))
      frame.extend(command("SAVE img_00001", [[images + k, frames * filters, filters]]))
    }

    nests.extend(repeated(rows, repeated(frames, frame)))
    images += rows * frames * filters
  }

  expect_no_larger(nests, rng.between(2, 4))
}

test "two panoramas whose rows go back and forth become two loops over pairs of rows" {
  day = numbered([mosaic(6, 12, 0, 3, 0, 100), mosaic(6, 30, 0, 4, 0, 150)])
  expect outline_within(133, day.map(each => each.text(goes_back: true))) == """
    # 756 commands in 133 bytes, with loops 2 deep
    for i = 0 to 2:
      for j = 0 to 11:
        POINT az=\{0 + 3j} el=\{0 + 10i}
        EXPOSE 100
        SAVE img_\{00000 + 24i + j}
      for j = 0 to 11:
        POINT az=\{33 - 3j} el=\{5 + 10i}
        EXPOSE 100
        SAVE img_\{00012 + 24i + j}
    for i = 0 to 2:
      for j = 0 to 29:
        POINT az=\{0 + 4j} el=\{0 + 10i}
        EXPOSE 150
        SAVE img_\{00072 + 60i + j}
      for j = 0 to 29:
        POINT az=\{116 - 4j} el=\{5 + 10i}
        EXPOSE 150
        SAVE img_\{00102 + 60i + j}

    """
}

// A frame either points at an angle, or turns from the last by a step.
type Aiming = absolute | relative

// One row, which goes back if its number is odd. It's for a loop over pairs of rows.
fn snaking_row(of: Mosaic, number: Int, aiming: Aiming) -> List<Item> {
  (azimuth, step) = if number % 2 == 0 {
    (of.azimuth, of.step)
  } else {
    (of.azimuth + (of.frames - 1) * of.step, -of.step)
  }

  elevation: List<Int> = [of.elevation + 5 * number, 10]
  (lead, aim): (List<Item>, List<Item>) = match aiming {
    :absolute => ([], command("POINT az=1 el=1", [[azimuth, 0, step], elevation]))
    :relative => (command("TILT 1", [elevation]), command("TURN 1", [[step]]))
  }

  save = command("SAVE 1", [[number * of.frames, 2 * of.frames, 1]])
  lead + repeated(of.frames, aim + of.expose() + save)
}

test "any such panoramas take no more than a loop over pairs for each, and one for an odd row" {
  set_time_limit(120s)
  var rng = random.new(u64(each(0..4))), nests = List<Item>()
  (day, aiming) = (each(Day.all), each(Aiming.all))
  count = rng.between(2, 6)
  for drawn in random_day(edit rng, day, count) {
    (rows, frames) = (rng.between(2, 8), if day is :tiny { drawn.frames } else { drawn.frames + 6 })
    each = Mosaic { ..drawn, rows, frames }
    pair = snaking_row(each, 0, aiming) + snaking_row(each, 1, aiming)
    nests.extend(repeated(rows / 2, pair))
    if rows % 2 == 1 {
      nests.extend(repeated(1, snaking_row(each, rows - 1, aiming)))
    }
  }

  expect_no_larger(nests, rng.between(2, 4))
}

test "three rows become one nest, though the first begins as its frames end" {
  columns = each(30, 40)  // A row of 30 is short enough to be found as if it were one frame.
  rows = List.filled_by(3, row => {
    frames = List.filled_by(columns, column => "TURN {6 * column}\nEXPOSE {120 + 10 * row}")
    "TILT {5 * row - 30}\nEXPOSE 120\n" + frames.join("\n")
  })

  expect outline_within(59, rows) == """
    # {6 + 6 * columns} commands in 59 bytes, with loops 2 deep
    for i = 0 to 2:
      TILT \{-30 + 5i}
      EXPOSE 120
      for j = 0 to {columns - 1}:
        TURN \{0 + 6j}
        EXPOSE \{120 + 10i}

    """
}

// Each row has commands of its own before and after its frames. In one row they happen to be just
// what more frames would be, so that row's loop could begin sooner or end later than the others'.
fn padded_nest(of: Mosaic, edit rng: random.Rng) -> List<Item> {
  exposure = of.exposure + 10 * (if rng.chance(0.7) { 0 } else { rng.below(of.rows) })
  shot = command("EXPOSE 1", [[exposure]])
  before = command("TURN 1", [[of.azimuth - of.step]])
  after = command("TURN 1", [[of.azimuth + of.frames * of.step]])
  leads: List<List<Item>> = [[], shot, shot, before + shot]
  trails: List<List<Item>> = [[], [], after, after + shot]
  frame = of.turn() + command("EXPOSE 1", [[of.exposure, 10]])
  of.nest(frame, lead: of.tilt() + leads[rng.below(4)], trail: trails[rng.below(4)])
}

test "any panoramas take no more than their nests, whatever leads up to a row or follows it" {
  set_time_limit(120s)
  var rng = random.new(u64(each(0..15))), nests = List<Item>()
  (day, count) = (each(Day.all), rng.between(1, 5))
  for drawn in random_day(edit rng, day, count) {
    each = Mosaic { ..drawn, frames: drawn.frames + [1, 30][rng.below(2)] }
    nests.extend(padded_nest(each, edit rng))
  }

  expect_no_larger(nests, rng.between(2, 4))
}

test "panoramas with only two frames in each row take no more than their nests" {
  var rng = random.new(u64(each(0..40))), nests = List<Item>()
  for drawn in random_day(edit rng, :tiny, 3) {
    each = Mosaic { ..drawn, frames: 2 }
    save = command("SAVE 1", [[rng.below(1000), 2, 1]])
    nests.extend(each.nest(each.turn() + each.expose() + save, lead: each.tilt()))
  }

  expect_no_larger(nests, rng.between(2, 4))
}
