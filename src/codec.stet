// Packs a planner's text, and expands it again.
import crc
import parallel
import ./audit
import ./expander { Expander }
import ./fold
import ./listing
import ./packet { BlockSize, Depth }
import ./sequence { Sequence }

// A packed file, and the commands that its lines were read as.
pub data Encoding { file: List<u8>, commands: Sequence }

pub data TooLarge { size: Size, window: Size }

// A file of this size fits the window, but wouldn't with its filler.
pub data NoRoomForFiller { size: Size, filled: Size, window: Size }

// A plan with a zero byte is probably UTF-16, whose comments would be taken for commands.
pub data ZeroByte {}

// The text's commands in order, each on a line of its own.
pub spec fn script_of(text: [u8]) -> [u8] {
  listing.commands_in(text).flat_map(line => line + ['\n'])
}

// The window is the most bytes that the uplink can carry.
pub fn pack(text: [u8], stack_depth: Depth, window: Size? = none) -> List<u8> {
  // No file is returned until an expander with the stated depth has given back the planner's
  // commands from it.
  claim if succeeds {
    expansion(result, stack_depth) returns given and given == script_of(text)
  }

  // No file is returned unless each of its loops is smaller than the commands that it gives.
  claim if succeeds {
    every saving in audit.savings(result) { saving > 0 }
  }

  // A text is refused for a zero byte exactly when it has one, even in a comment.
  claim (fails ZeroByte) == text.has(0)

  // No file is returned that wouldn't fit, and without a window no other text is refused.
  claim if window is some(limit) {
    if succeeds { result.size <= limit }
  } else {
    succeeds or text.has(0)
  }

  file = checked_encoding(text, stack_depth).file
  if window is some(limit) and file.size > limit {
    fail TooLarge { size: file.size, window: limit }
  }

  file
}

// Does all of `pack` but for the window, and also says how the commands were read.
pub fn checked_encoding(text: [u8], stack_depth: Depth) -> Encoding {
  if text.has(0) { fail ZeroByte {} }

  lines = listing.command_lines(text)
  encoding = encode(lines, stack_depth)
  check(encoding.file, stack_depth, lines)
  encoding
}

// `filled` is `file` in whole blocks, with less than one block of filler. It has the same label and
// the same program, so it gives the same commands, and its loops save as much.
pub spec fn is_filled(filled: [u8], file: [u8], block: BlockSize) -> Bool {
  filled.size % block == 0
    and file.size <= filled.size < file.size + block
    and if file.size % block == 0 { filled == file }
    and if packet.open(file) returns fields {
      packet.open(filled) returns same and identical(same, fields)
    }
    and if audit.savings(file) returns savings {
      audit.savings(filled) returns same and same == savings
    }
    and every depth: Depth {
      if expansion(file, depth) returns given {
        expansion(filled, depth) returns same and same == given
      }
    }
}

// Fills a file or a part out to whole blocks. The window has to hold the filler too.
pub fn fill(file: [u8], block: BlockSize, window: Size?) -> List<u8> {
  claim if succeeds { is_filled(result, file, block) }

  // It refuses exactly when the next multiple of the block is too large for the window.
  claim fails == (window is some(limit) and file.size.round_up(block) > limit)

  filled = packet.with_filler(file, block)
  if window is some(limit) and filled.size > limit {
    fail NoRoomForFiller { size: file.size, filled: filled.size, window: limit }
  }

  filled
}

// Packs each reading of some commands, and keeps the smallest. Its file has to go through `check`
// before it's given to anyone.
pub fn encode(lines: [[u8]], stack_depth: Depth) -> Encoding {
  var readings = listing.readings(lines)
  files = parallel.map(readings, reading => {
    program = fold.fold(reading.commands, stack_depth)
    packet.seal(program.depth, reading.forms, program.bytes)
  })

  best = files.find_min_by(file => file.size) else panic("there's always a reading")

  // Beside a padded 090.0, the readings may give 100.0 different forms, and yet list the same ones.
  // The first reading stands for both then, and where a split is cut can depend on that.
  reading = if readings[best].forms == readings[0].forms { 0 } else { best }
  Encoding { file: files[best], commands: readings.remove(reading).commands }
}

// The file gives exactly these commands, and each of its loops saves bytes.
pub spec fn is_sound(file: [u8], stack_depth: Depth, lines: [[u8]]) -> Bool {
  expansion(file, stack_depth) returns given
    and given == lines.flat_map(line => line + ['\n'])
    and audit.savings(file) returns savings
    and every saving in savings { saving > 0 }
}

// Panics unless the file is sound.
pub fn check(file: [u8], stack_depth: Depth, lines: [[u8]]) {
  claim is_sound(file, stack_depth, lines)

  if not expands_to(file, stack_depth, lines) {
    panic("the packed sequence doesn't expand to its input")
  }

  if not every_loop_pays(file) { panic("a loop is no smaller than what it replaces") }
}

// Loops never cost the uplink anything: no depth gives a larger file than having no loops does.
pub proof fn loops_never_cost_bytes(text: [u8], stack_depth: Depth) {
  claim if pack(text, stack_depth) returns folded and pack(text, 0) returns flat {
    folded.size <= flat.size
  }
}

// Calls `visit` with each command's line, which ends with a newline.
pub fn expand<E>(file: [u8], stack_depth: Depth, visit: fn([u8]) fails E) {
  // The expander takes no step through a damaged file, or one that says it needs a deeper stack.
  claim before Expander.step(machine) {
    packet.after_filler(file).size >= 6
      and file.le32(file.size - 4) == crc.crc32(0, file[..file.size - 4])
      and Int(packet.after_filler(file)[1]) <= stack_depth
      and machine.stack_depth == stack_depth
  }

  opened = packet.open(file)
  forms = opened.forms()
  var machine = Expander.new(opened, stack_depth), line = List<u8>()
  loop {
    match machine.step() {
      :finished => return
      :working => {}
      :command => {
        line.clear()
        forms[machine.form].write(machine.arguments, edit line)
        line.push('\n')
        visit(line)
      }
    }
  }
}

// Returns all that `expand` gives.
pub fn expansion(file: [u8], stack_depth: Depth) -> List<u8> {
  // This runs all of `expand`, so no file can crash the printing of its commands either.
  claim never panics

  var lines = List<u8>()
  expand(file, stack_depth, line => lines.extend(line))
  lines
}

// Whether the file expands to all of these commands, in order, and to nothing else.
fn expands_to(file: [u8], stack_depth: Depth, lines: [[u8]]) -> Bool {
  claim result
    == (expansion(file, stack_depth) returns given
      and given == lines.flat_map(line => line + ['\n']))

  given = expansion(file, stack_depth) catch _ { return false }
  given == script(lines)
}

fn every_loop_pays(file: [u8]) -> Bool {
  savings = audit.savings(file) catch _ { return false }
  savings.all(saving => saving > 0)
}

fn script(commands: [[u8]]) -> List<u8> {
  claim result == commands.flat_map(line => line + ['\n'])

  var lines = List<u8>()
  for command in commands {
    lines.extend(command)
    lines.push('\n')
  }

  lines
}
