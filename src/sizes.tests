// Bounds the packed size of ordinary panoramas, so that the search can't get worse unnoticed.
// The search is a heuristic, and isn't promised to do well on every input, so the seeds are fixed.
// nest_sizes.tests has the panoramas with no exceptions, whose size is promised.
import random
import ./by_hand { Item, command, expect_no_larger, file_of, plan_of, repeated }
import ./codec
import ./outline
import ./packet
import ./samples { grid, panorama }

// A panorama as someone would fold it by hand, with at least four turns in each loop.
fn random_panorama(edit rng: random.Rng) -> List<Item> {
  (rows, columns, filters) = (rng.between(4, 8), rng.between(4, 24), rng.between(4, 5))
  (tilt, tilt_step) = (rng.between(-60, 0), rng.between(1, 12))
  (turn, turn_step) = (rng.between(-180, 180), rng.between(1, 15))
  shot = if rng.chance(0.5) {
    command("EXPOSE 1", [[rng.between(20, 500)]])
  } else {
    exposure = command("EXPOSE 1", [[rng.between(20, 500), 0, 0, 10 * rng.below(3)]])
    repeated(filters, command("FILTER 1", [[1, 0, 0, 1]]) + exposure)
  }

  point = command("POINT 1 1", [[turn, rng.below(3), turn_step], [tilt, tilt_step]])
  save = command("SAVE 1", [[rng.below(1000), columns, 1]])
  row = command("TILT 1", [[tilt, tilt_step]]) + repeated(columns, point + shot + save)
  command("HOME") + repeated(rows, row) + command("HOME")
}

fn packed(lines: [Text]) -> List<u8> { codec.pack(lines.join("\n"), 4) }

// The size is the most that the patch for one takes in these panoramas.
table Exception | patch_size: Int {
  changed       | 5
  extra         | 3
  missing       | 2
}

// Returns the lines that the items give, with this many exceptions.
fn with_exceptions(items: [Item], edit rng: random.Rng, kind: Exception, count: Int) -> List<Text> {
  var lines = plan_of(items).lines().map(line => copy line)
  for _ in 0..count {
    at = rng.between(1, lines.size - 2)
    match kind {
      :changed => lines[at] = "EXPOSE {rng.between(600, 900)}"
      :extra => lines.insert(at, "HOME")
      :missing => _ = lines.remove(at)
    }
  }

  lines
}

test "a panorama packs as small as it can be folded by hand" {
  var rng = random.new(u64(each(0..40)))
  expect_no_larger(random_panorama(edit rng), 3)
}

test "one exception costs no more than its patch" {
  set_time_limit(120s)
  var rng = random.new(u64(each(40..60)))
  (kind, nest) = (each(Exception.all), random_panorama(edit rng))
  lines = with_exceptions(nest, edit rng, kind, 1)

  // The loop's patches begin with their size, which takes a byte.
  expect packed(lines).size <= file_of(nest).size + 1 + kind.patch_size
}

// Returns the total size of twenty panoramas' programs, which each have this many exceptions.
fn total_size(kind: Exception, exceptions: Int) -> Int {
  var total = 0
  for seed in 60..80 {
    var rng = random.new(u64(seed))
    nest = random_panorama(edit rng)
    total += packet.open(packed(with_exceptions(nest, edit rng, kind, exceptions))).program.size
  }

  total
}

// The limits from here on are the sizes that the search reaches today. Lower one when it improves.
test "several exceptions cost no more than they did" {
  set_time_limit(120s)
  expect total_size(:changed, 4) <= 1_071 and total_size(:changed, 12) <= 1_758
  expect total_size(:extra, 2) <= 981 and total_size(:extra, 4) <= 1_723
  expect total_size(:missing, 2) <= 909 and total_size(:missing, 4) <= 1_742
}

table Plan           | max_size: Int {
  in_the_readme      | 72
  back_and_forth     | 81
  narrowing          | 144
  measured_exposures | 699
  regular_checks     | 70
  two_panoramas      | 135
  numbered_files     | 67
  lost_frames        | 75
  blocked_view       | 86
}

fn written_out(plan: Plan) -> List<Text> {
  var rng = random.new(1)
  match plan {
    :in_the_readme => grid(12, 60, :tilted, (row, column) => {
      "TURN {6 * column}\nEXPOSE {if (row, column) == (3, 17) { 450 } else { 120 }}\nPAUSE 2.5"
    })
    :back_and_forth => grid(9, 40, :tilted, (row, column) => {
      "TURN {9 * if row % 2 == 0 { column } else { 39 - column }}\nEXPOSE 120"
    })
    :narrowing => List.filled_by(8, row => {
      points = List.filled_by(48 - 5 * row, column => "POINT {(7 + row) * column} {10 * row}\n")
      "FOCUS\n" + points.join("EXPOSE 120\n") + "EXPOSE 120"
    })
    :measured_exposures => {
      exposures = List.filled_by(6 * 30, _ => rng.between(80, 400))
      grid(6, 30, :tilted, (row, column) => {
        "TURN {12 * column}\nEXPOSE {exposures[30 * row + column]}\nPAUSE 2"
      })
    }
    :regular_checks => grid(8, 48, :tilted, (_, column) => {
      "TURN {F64(column) * 7.5}\nEXPOSE 120{if column % 12 == 11 { "\nFOCUS" } else { "" }}"
    })
    :two_panoramas => panorama(6, 20, 4) + panorama(10, 36, 1)
    :numbered_files => grid(10, 36, :tilted, (row, column) => {
      "TURN az={(F64(column) * 9.75).to_fixed(2)}\nSAVE img_{(36 * row + column).zero_pad(4)}.raw"
    })
    :lost_frames => grid(16, 30, :tilted, (row, column) => {
      if row % 6 == 4 and column == row { "" } else { "TURN {12 * column}\nEXPOSE 120\nPAUSE 2" }
    })
    :blocked_view => grid(10, 30, :tilted, (row, column) => {
      if row == 3 and 10 <= column < 16 { "" } else { "TURN {12 * column}\nEXPOSE 120\nPAUSE 2" }
    })
  }
}

test "ordinary plans take no more of the window than they did" {
  plan = each(Plan.all)
  expect packed(written_out(plan)).size <= plan.max_size
}

// Returns how many TURN commands the packed program holds.
fn stored_turns(lines: [Text]) -> Int { outline.describe(packed(lines)).count("TURN ") }

test "a panorama that follows a long noisy stretch is still folded" {
  set_time_limit(120s)
  var rng = random.new(1)
  noise = List.filled_by(4_000, _ => "HEATER 7 7 {rng.below(3)}")
  expect stored_turns(noise + panorama(12, 60, 0)) == 1
}

// Each of these is nearly regular at every period, and so takes all the work that it's allowed.
type Noise = switches | levels | readings

fn noise_of(kind: Noise, size: Size) -> List<Text> {
  var rng = random.new(2)
  List.filled_by(size, i => match kind {
    :switches => "SET {rng.below(2)}"
    :levels => "HEATER 7 {rng.below(4)}"
    :readings => "LOG {i} 5 {rng.below(1000)}"
  })
}

test "noise doesn't stop a panorama from being folded, wherever each of them is" {
  set_time_limit(120s)
  noise = noise_of(each(Noise.all), 6_000)
  at = each(0, 4_000, 6_000)
  expect stored_turns(noise[..at] + panorama(12, 60, 0) + noise[at..]) == 1
}

// Expects that one TURN with this angle costs no more than an unrelated command would in its place.
fn expect_one_patch(take lines: List<Text>, at: Int, angle: Str) {
  lines[at] = "SLEW {angle}"
  unrelated = packed(lines)
  lines[at] = "TURN {angle}"
  expect packed(lines).size <= unrelated.size
}

test "an angle that's typed with a leading zero costs one patch" {
  expect_one_patch(panorama(6, 40, 0), 14, "045")
}

type Notation = shortest | three_places | three_digits

test "one number's spelling costs no more than a patch, however the others are spelled" {
  notation = each(Notation.all)
  lines = grid(6, 40, :tilted, (_, column) => match notation {
    :shortest => "TURN {F64(column) * 5.625}"
    :three_places => "TURN {(F64(column) * 7.5).to_fixed(3)}"
    :three_digits => "TURN {(6 * column).zero_pad(3)}"
  })

  whole = each("5", "05", "0045", "-120")
  fraction = each("", ".0", ".5", ".25000", ".30000000000004")
  expect_one_patch(lines, each(9, 100), "{whole}{fraction}")
}
