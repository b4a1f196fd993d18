import random
import ./listing
import ./model
import ./outline
import ./samples { counting, panorama }

// Folds the lines, checks the spec's three rules by a plain reading of the bytes, and returns the
// outline without its heading.
fn folded(lines: [Text], levels: Depth = 4) -> Text {
  parsed = listing.readings(lines.map(line => line.bytes))[0]
  program = fold(parsed.commands, levels)
  reading = model.unroll(program.bytes, parsed.forms.map(form => u8(form.styles.size)))

  expect reading.lines == List.filled_by(lines.size, at => {
    command = parsed.commands.at(at)
    model.Line { form: command.form, arguments: command.terms.map(term => List.filled(1, term)) }
  })

  expect reading.savings.all(saving => saving > 0)
  expect reading.depth == program.depth and reading.depth <= levels

  outline.describe(packet.seal(program.depth, parsed.forms, program.bytes)).lines()[1..].join("\n")
}

fn split(text: Str) -> List<Text> { text.split(';').map(line => copy line) }

test "a panorama becomes one nest of loops" {
  expect folded(panorama(6, 20, 4)) == """
    POWER on
    for i = 0 to 5:
      TILT \{-30 + 5i}
      for j = 0 to 19:
        TURN \{0 + 7.5j}
        for k = 0 to 3:
          FILTER L\{1 + k}
          EXPOSE \{100 + 20k}
        PAUSE 2
    POWER off
    """
}

test "a shallow stack is spent on the loops that save the most" {
  expect folded(panorama(6, 20, 4), levels: 2).count("for ") == 2
  expect folded(panorama(6, 20, 4), levels: 1).count("for i = 0 to 19:") == 6
  expect folded(panorama(2, 3, 1), levels: 0) == panorama(2, 3, 1).join("\n")
}

test "a loop is used from the first size at which it's smaller" {
  expect folded(split("A;A;A;A")) == "A\nA\nA\nA"
  expect folded(split("A;A;A;A;A")) == "for i = 0 to 4:\n  A"
  expect folded(split("A 1;A 2;A 3")) == "A 1\nA 2\nA 3"
  expect folded(split("A 1;A 2;A 3;A 4")) == "for i = 0 to 3:\n  A \{1 + i}"
}

test "one exception, wherever it is, costs one patch and leaves the nest alone" {
  clean = panorama(4, 6, 1)
  var lines = copy clean
  lines[each(1..lines.size - 1)] = "EXPOSE 450"
  shown = folded(lines).lines()
  expect shown.count(line => line.contains("except")) == 1
  expect shown.filter(line => not line.contains("except")).join("\n") == folded(clean)
}

test "an extra command and a missing frame are patches too" {
  var lines = panorama(8, 20, 1)
  lines.remove_range(520, 524)
  lines.insert(100, "CALIBRATE")
  shown = folded(lines).lines()
  expect shown.count(line => line.contains("for ")) == 2
  expect shown.filter(line => line.contains("except")) == [
    "except at i = 1, command 19: first run CALIBRATE",
    "except at i = 6, command 34: skip 4 commands",
  ]
}

test "an exception that comes in every row is stored once" {
  lines: List<Text> =
    panorama(6, 12, 1).map(line => if line == "TURN 30" { "TURN 31" } else { line })
  expect folded(lines).lines().filter(line => line.contains("except"))
    == ["  except at j = 4, command 1: use TURN 31"]
}

test "an exception that comes at even intervals becomes part of the loop" {
  lines = List.filled_by(500, i => "SHOT {i} {if i % 25 == 3 { 400 } else { 120 }}")
  expect folded(lines) == """
    for i = 0 to 19:
      for j = 0 to 24:
        SHOT \{0 + 25i + j} 120
      except at j = 3: use SHOT * 400
    """
}

test "rows of relative turns, which only their tilts set apart, still nest" {
  expect folded(split(("TILT 5;" + "TURN 6;EXPOSE 120;".repeat(30)).repeat(9) + "STOW")) == """
    for i = 0 to 8:
      TILT 5
      for j = 0 to 29:
        TURN 6
        EXPOSE 120
    STOW
    """
}

test "rows that sweep back and forth are folded in pairs" {
  var lines = List<Text>()
  for row in 0..8 {
    for step in 0..10 {
      lines.push("POINT {if row % 2 == 0 { step } else { 9 - step }} {row}")
    }
  }

  expect folded(lines) == """
    for i = 0 to 3:
      for j = 0 to 9:
        POINT \{0 + j} \{0 + 2i}
      for j = 0 to 9:
        POINT \{9 - j} \{1 + 2i}
    """
}

test "a long irregular group is found" {
  var rng = random.new(1)
  targets = List.filled_by(150, _ => rng.below(100_000))
  lines = List.filled_by(600, i => "POINT {targets[i % 150] + i / 150}")
  shown = folded(lines).lines()
  expect shown[0] == "for i = 0 to 3:" and shown.size == 151
}

test "a list of scattered targets that's shot twice is stored once" {
  var rng = random.new(2)
  targets = List.filled_by(120, _ => "POINT {rng.below(360)} {rng.below(90)};EXPOSE 120;").join("")
  shown = folded(split("FILTER 1;{targets}FILTER 2;{targets}STOW")).lines()
  expect shown[..2] == ["for i = 0 to 1:", "  FILTER \{1 + i}"]
  expect shown[2..shown.size - 1].all(line => line.starts_with("  "))
}

test "the deepest stack can be filled, and no more" {
  set_time_limit(480s)
  var lines: List<Text> = ["GO 1000000 1000000"]
  for level in 0..9 { lines = ["LEVEL{level} 1000000"] + lines + lines }
  _ = folded(lines, levels: 8)

  // Counting in base 3, with an argument for each digit, takes a loop for each digit.
  expect folded(counting(base: 3, digits: 8), levels: 8).contains("for q = 0 to 2:")
}

test "false leads at short lags don't hide a grid of short loops" {
  expect folded(counting(base: 4, digits: 5), levels: 5).lines().size == 6
}

test "steps between the largest numbers are exact" {
  // With one decimal place, these are near the ends of 64 bits, and their differences overflow.
  huge = "922337203685477580"
  _ = folded(split("A 0.5;" + "A {huge};B 1;A -{huge};B 2;".repeat(9) + "A 0"))
}

// A random nest of loops, whose arguments step with each loop around them.
fn random_nest(edit rng: random.Rng, levels: Int) -> List<(Int, [Int; 2])> {
  var commands = List<(Int, [Int; 2])>()
  for _ in 0..rng.between(1, 3) {
    if levels == 0 or rng.chance(0.4) {
      commands.push((rng.below(3), [rng.between(-70, 70), rng.below(3)]))
      continue
    }

    body = random_nest(edit rng, levels - 1)
    steps = List.filled_by(3, _ => if rng.chance(0.5) { 0 } else { rng.between(-40, 40) })
    for turn in 0..rng.between(2, 6) {
      for (form, [a, b]) in body { commands.push((form, [a + turn * steps[form], b])) }
    }
  }

  commands
}

test "the rules hold for nests with exceptions of every kind" (seed: u64, levels: Depth) {
  var rng = random.new(seed)
  var lines = random_nest(edit rng, 3).map(((form, [a, b])) => "C{form} {a} {b}")
  for _ in 0..rng.below(6) {
    at = rng.below(lines.size)
    odd = "C{rng.below(4)} {rng.between(-70, 70)} {rng.below(3)}"
    match rng.below(3) {
      0 => lines[at] = odd
      1 => lines.insert(at, odd)
      else => if lines.size > 1 { _ = lines.remove(at) }
    }
  }

  _ = folded(lines, levels)
}

// With so few values, loops overlap and barely pay.
type Tiny = Int where 0 <= it <= 2

test "the rules hold for noise" (commands: List<(Tiny, Tiny)>, levels: Depth) {
  _ = folded(commands.map(((form, value)) => "C{form} {63 + value}"), levels)
}

// Expects that both passes together look at no more than twice the commands that the first does.
fn expect_cheap_second_pass(lines: [Text]) {
  commands = listing.readings(lines.map(line => line.bytes))[0].commands
  var first_pass = Search.new(commands, 4)
  _ = first_pass.find_loops()
  expect fold(commands, 4).work <= 2 * first_pass.work
}

test "a panorama with many exceptions isn't searched all over again for nests with none" {
  var rng = random.new(1)
  expect_cheap_second_pass(panorama(60, 60, 1).map(line => {
    if line == "PAUSE 2" and rng.chance(0.05) { "PAUSE 7" } else { line }
  }))
}

// Each of these suits the first pass. The angles are many, so that what the second pass spends on
// its first few loops is small beside what it spends on each command.
type Flaw = changed_commands | lost_commands | rounded_angles | wrapped_angles

test "a plan that the first pass folds well isn't searched all over again by the second" {
  set_time_limit(120s)
  var rng = random.new(u64(each(0..3)))
  (rate, step) = (F64(rng.between(2, 50)) / 1000.0, rng.between(3, 17))
  expect_cheap_second_pass(match each(Flaw.all) {
    :changed_commands =>
      panorama(40, 60, 1).map(line => if rng.chance(rate) { "PAUSE 7" } else { line })
    :lost_commands => panorama(40, 60, 1).filter(_ => not rng.chance(rate))
    :rounded_angles => List.filled_by(60_000, i => "TURN {i * step / 37}")
    :wrapped_angles => List.filled_by(60_000, i => "TURN {i * step % 360}")
  })
}
