// Panoramas with no exceptions, put in one plan, pack no larger than one nest for each. These tests
// try each kind of panorama that has been hard for that rule.
import random
import ./by_hand { Item, command, expect_no_larger, file_of, plan_of, repeated }
import ./codec
import ./mosaics { Day, Mosaic, mosaic, numbered, random_day }
import ./outline
import ./packet { Depth }
import ./samples { grid }

// One nest for each panorama, with the same other commands after each.
fn one_nest_each(panoramas: [Mosaic], interlude: [Item] = []) -> List<Item> {
  numbered(panoramas).flat_map(each => each.nest(each.frame()) + interlude)
}

// Returns the outline of a plan that has to fit the window.
fn outline_within(window: Size, lines: [Text], stack_depth: Depth = 4) -> Text {
  outline.describe(codec.pack(lines.join("\n"), stack_depth, window))
}

test "three panoramas in one plan become three nests, with no exceptions" {
  (size, panoramas) = each(
    (
      133,
      [mosaic(6, 8, 109, 9, 6, 53), mosaic(3, 35, 125, 6, -20, 58), mosaic(6, 37, 83, 3, -15, 293)],
    ),
    (
      132,
      [mosaic(4, 8, 0, 10, -10, 120), mosaic(2, 6, 100, 5, 0, 200), mosaic(5, 10, 40, 3, -20, 90)],
    ),
  )

  nests = one_nest_each(panoramas)
  file = codec.pack(plan_of(nests), each(4, 2))
  expect file.size == size
  expect outline.describe(file) == outline.describe(file_of(nests))
}

test "sixteen panoramas take no more than sixteen nests" {
  set_time_limit(120s)
  nests =
    one_nest_each(List.filled_by(16, p => mosaic(2 + 3 * p % 7, 10 + p, 10 * p, 5, -p, 100 + p)))
  expect file_of(nests).size == 453
  expect_no_larger(nests)
}

test "a panorama of one row doesn't hide where the next begins" {
  panoramas = [
    mosaic(1, 15, 0, 10, -24, 106),
    mosaic(1, 19, 150, 10, 8, 106),
    mosaic(3, 26, 127, 10, -24, 106),
  ]

  stow = command("POINT az=1 el=1", [[0], [0]])
  interlude = stow + command("EXPOSE 1", [[106]]) + command("PAUSE 1", [[30]]) + stow
  expect_no_larger(one_nest_each(panoramas, interlude))
}

test "a single row that lines up with the next panorama by chance doesn't hide where it begins" {
  sizes = [(1, 33), (7, 37), (5, 28), (8, 19)]
  day = numbered(sizes.map(((rows, frames)) => mosaic(rows, frames, 0, 0, 0, 0)))
  pause = command("PAUSE 1", [[2]])
  expect_no_larger(day.flat_map(each => each.nest(pause + each.save(), command("HOME") + pause)))
}

// A few commands for between two panoramas. Most of them could pass for part of a frame.
fn random_interlude(edit rng: random.Rng) -> List<Item> {
  choices = [
    command("POINT az=1 el=1", [[0], [0]]),
    command("EXPOSE 1", [[100]]),
    command("PAUSE 1", [[2]]),
    command("PAUSE 1", [[30]]),
    command("DRIVE 1", [[rng.below(200)]]),
  ]

  List.filled_by(rng.below(5), _ => choices[rng.below(choices.size)]).join([])
}

test "any panoramas in one plan take no more than one nest for each" (seed: u64, day: Day) {
  set_time_limit(120s)
  var rng = random.new(seed), nests = List<Item>(), order = [0, 1, 2, 3]
  (has_interludes, has_tilts) = (rng.chance(0.5), rng.chance(0.25))
  if rng.chance(0.25) { rng.shuffle(edit order) }
  count = rng.between(2, 6)
  for each in numbered(random_day(edit rng, day, count)) {
    frame = each.frame()
    lead: List<Item> = if has_tilts { each.tilt() } else { [] }
    nests.extend(each.nest(order.map(i => frame[i]), lead))
    if has_interludes { nests.extend(random_interlude(edit rng)) }
  }

  expect_no_larger(nests, rng.between(2, 4))
}

// With the same step and the same commands after each, a loop can run from one into the next.
test "panoramas that are all taken alike take no more than their nests" (seed: u64) {
  set_time_limit(120s)
  var rng = random.new(seed)
  (step, exposure) = (rng.between(1, 12), rng.between(20, 400))
  panoramas = List.filled_by(rng.between(2, 6), _ => Mosaic {
    rows: if rng.chance(0.5) { 1 } else { rng.between(2, 3) },
    frames: rng.between(3, 12),
    azimuth: rng.below(180),
    step,
    elevation: rng.between(-30, 50),
    exposure,
  })

  expect_no_larger(
    one_nest_each(panoramas, random_interlude(edit rng) + random_interlude(edit rng))
  )
}

test "panoramas with a loop of filters in each frame take no more than their nests" (seed: u64) {
  set_time_limit(120s)
  var rng = random.new(seed), nests = List<Item>()
  for _ in 0..rng.between(2, 4) {
    shot = command("FILTER 1", [[1, 0, 0, 1]]) + command("EXPOSE 1", [[rng.between(20, 400)]])
    turn = command("TURN 1", [[rng.below(180), 0, rng.between(1, 12)]])
    row = repeated(rng.between(3, 8), turn + repeated(rng.between(2, 20), shot))
    nests.extend(repeated(rng.between(2, 3), command("TILT 1", [[rng.between(-30, 50), 5]]) + row))
  }

  expect_no_larger(nests)
}

test "a panorama in whole degrees and one in tenths become two nests" {
  whole = grid(8, 60, :bare, (row, column) => "POINT az={6 * column} el={5 * row}\nEXPOSE 120")
  tenths = grid(8, 40, :bare, (row, column) => {
    "POINT az={(1.3 * F64(column)).to_fixed(1)} el={(0.7 * F64(row)).to_fixed(1)}\nEXPOSE 120"
  })

  expect outline_within(89, whole + tenths) == """
    # 1,600 commands in 89 bytes, with loops 2 deep
    for i = 0 to 7:
      for j = 0 to 59:
        POINT az=\{0 + 6j} el=\{0 + 5i}
        EXPOSE 120
    for i = 0 to 7:
      for j = 0 to 39:
        POINT az=\{0.0 + 1.3j} el=\{0.0 + 0.7i}
        EXPOSE 120

    """
}

test "panoramas take no more than their nests, whatever decimal places each has" {
  set_time_limit(120s)
  var rng = random.new(u64(each(0..15))), nests = List<Item>()
  day = each(Day.all)
  (count, has_tilts) = (rng.between(2, 6), rng.chance(0.5))

  // If each angle is odd, none ends in a zero, and whole degrees could be stored in tenths.
  (unit, offset) = if rng.chance(0.3) { (2, 1) } else { (1, 0) }
  for each in random_day(edit rng, day, count) {
    [az, el] = List.filled_by(2, _ => ["1", "1", "1.0", "1.00"][rng.below(4)]) else panic("two")
    azimuth: List<Int> = [unit * each.azimuth + offset, 0, unit * each.step]
    elevation: List<Int> = [unit * each.elevation + offset, unit * 5]
    point = command("POINT az={az} el={el}", [azimuth, elevation])
    tilt = command("TILT {el}", [elevation])
    nests.extend(each.nest(point + each.expose(), lead: if has_tilts { tilt } else { [] }))
  }

  expect_no_larger(nests, rng.between(2, 4))
}

test "a panorama with 11 filters in each frame becomes one nest" {
  set_time_limit(120s)
  lines = grid(5, 13, :bare, (row, column) => {
    shots = List.filled_by(11, k => {
      image = 11 * (13 * row + column) + k
      "FILTER {Char(u8(65 + k))}\nEXPOSE {20 + k * k * k % 97}\nSAVE img_{image.zero_pad(5)}"
    })

    "POINT az={6 * column} el={5 * row}\n" + shots.join("\n")
  })

  shown = outline_within(278, lines, 2).lines()
  expect shown.size == 3 + 34
    and shown[..7] == [
      "# 2,210 commands in 278 bytes, with loops 2 deep",
      "for i = 0 to 4:",
      "  for j = 0 to 12:",
      "    POINT az=\{0 + 6j} el=\{0 + 5i}",
      "    FILTER A",
      "    EXPOSE 20",
      "    SAVE img_\{00000 + 143i + 11j}",
    ]
}

// Numbered filters are the harder kind, since any two of them make a loop.
type FilterNames = letters | numbers

test "panoramas whose frames have up to 64 commands take no more than their nests" {
  set_time_limit(120s)
  (filters, names) = (each(6, 11, 16, 21), each(FilterNames.all))
  var rng = random.new(u64(filters + each(0..2))), nests = List<Item>(), images = 0
  for _ in 0..3 {
    (rows, frames) = (rng.between(2, 4), rng.between(3, 9))
    aim: List<List<Int>> = [[rng.below(180), 0, rng.between(1, 12)], [rng.between(-30, 50), 5]]
    var frame = command("POINT az=1 el=1", aim)
    for k in 0..filters {
      frame.extend(match names {
        :letters => command("FILTER {Char(u8(65 + k))}")
        :numbers => command("FILTER 1", [[k]])
      })

      frame.extend(command("EXPOSE 1", [[rng.between(20, 400)]]))
      frame.extend(command("SAVE img_00001", [[images + k, frames * filters, filters]]))
    }

    nests.extend(repeated(rows, repeated(frames, frame)))
    images += rows * frames * filters
  }

  expect_no_larger(nests, rng.between(2, 4))
}

test "two panoramas whose rows go back and forth become two loops over pairs of rows" {
  day = numbered([mosaic(6, 12, 0, 3, 0, 100), mosaic(6, 30, 0, 4, 0, 150)])
  expect outline_within(133, day.map(each => each.text(goes_back: true))) == """
    # 756 commands in 133 bytes, with loops 2 deep
    for i = 0 to 2:
      for j = 0 to 11:
        POINT az=\{0 + 3j} el=\{0 + 10i}
        EXPOSE 100
        SAVE img_\{00000 + 24i + j}
      for j = 0 to 11:
        POINT az=\{33 - 3j} el=\{5 + 10i}
        EXPOSE 100
        SAVE img_\{00012 + 24i + j}
    for i = 0 to 2:
      for j = 0 to 29:
        POINT az=\{0 + 4j} el=\{0 + 10i}
        EXPOSE 150
        SAVE img_\{00072 + 60i + j}
      for j = 0 to 29:
        POINT az=\{116 - 4j} el=\{5 + 10i}
        EXPOSE 150
        SAVE img_\{00102 + 60i + j}

    """
}

// A frame either points at an angle, or turns from the last by a step.
type Aiming = absolute | relative

// One row, which goes back if its number is odd. It's for a loop over pairs of rows.
fn snaking_row(of: Mosaic, number: Int, aiming: Aiming) -> List<Item> {
  (azimuth, step) = if number % 2 == 0 {
    (of.azimuth, of.step)
  } else {
    (of.azimuth + (of.frames - 1) * of.step, -of.step)
  }

  elevation: List<Int> = [of.elevation + 5 * number, 10]
  (lead, aim): (List<Item>, List<Item>) = match aiming {
    :absolute => ([], command("POINT az=1 el=1", [[azimuth, 0, step], elevation]))
    :relative => (command("TILT 1", [elevation]), command("TURN 1", [[step]]))
  }

  save = command("SAVE 1", [[number * of.frames, 2 * of.frames, 1]])
  lead + repeated(of.frames, aim + of.expose() + save)
}

test "rows that go back and forth take no more than a loop over pairs, and one for an odd row" {
  set_time_limit(120s)
  var rng = random.new(u64(each(0..4))), nests = List<Item>()
  (day, aiming) = (each(Day.all), each(Aiming.all))
  count = rng.between(2, 6)
  for drawn in random_day(edit rng, day, count) {
    (rows, frames) = (rng.between(2, 8), if day is :tiny { drawn.frames } else { drawn.frames + 6 })
    each = Mosaic { ..drawn, rows, frames }
    pair = snaking_row(each, 0, aiming) + snaking_row(each, 1, aiming)
    nests.extend(repeated(rows / 2, pair))
    if rows % 2 == 1 {
      nests.extend(repeated(1, snaking_row(each, rows - 1, aiming)))
    }
  }

  expect_no_larger(nests, rng.between(2, 4))
}

test "three rows become one nest, though the first begins as its frames end" {
  columns = each(30, 40)  // A row of 30 is short enough to be found as if it were one frame.
  rows = List.filled_by(3, row => {
    frames = List.filled_by(columns, column => "TURN {6 * column}\nEXPOSE {120 + 10 * row}")
    "TILT {5 * row - 30}\nEXPOSE 120\n" + frames.join("\n")
  })

  expect outline_within(59, rows) == """
    # {6 + 6 * columns} commands in 59 bytes, with loops 2 deep
    for i = 0 to 2:
      TILT \{-30 + 5i}
      EXPOSE 120
      for j = 0 to {columns - 1}:
        TURN \{0 + 6j}
        EXPOSE \{120 + 10i}

    """
}

// Each row has commands of its own before and after its frames. In one row they happen to be just
// what more frames would be, so that row's loop could begin sooner or end later than the others'.
fn padded_nest(of: Mosaic, edit rng: random.Rng) -> List<Item> {
  exposure = of.exposure + 10 * (if rng.chance(0.7) { 0 } else { rng.below(of.rows) })
  shot = command("EXPOSE 1", [[exposure]])
  before = command("TURN 1", [[of.azimuth - of.step]])
  after = command("TURN 1", [[of.azimuth + of.frames * of.step]])
  leads: List<List<Item>> = [[], shot, shot, before + shot]
  trails: List<List<Item>> = [[], [], after, after + shot]
  frame = of.turn() + command("EXPOSE 1", [[of.exposure, 10]])
  of.nest(frame, lead: of.tilt() + leads[rng.below(4)], trail: trails[rng.below(4)])
}

test "any panoramas take no more than their nests, whatever leads up to a row or follows it" {
  set_time_limit(120s)
  var rng = random.new(u64(each(0..15))), nests = List<Item>()
  (day, count) = (each(Day.all), rng.between(1, 5))
  for drawn in random_day(edit rng, day, count) {
    each = Mosaic { ..drawn, frames: drawn.frames + [1, 30][rng.below(2)] }
    nests.extend(padded_nest(each, edit rng))
  }

  expect_no_larger(nests, rng.between(2, 4))
}

test "panoramas with only two frames in each row take no more than their nests" {
  var rng = random.new(u64(each(0..40))), nests = List<Item>()
  for drawn in random_day(edit rng, :tiny, 3) {
    each = Mosaic { ..drawn, frames: 2 }
    save = command("SAVE 1", [[rng.below(1000), 2, 1]])
    nests.extend(each.nest(each.turn() + each.expose() + save, lead: each.tilt()))
  }

  expect_no_larger(nests, rng.between(2, 4))
}
