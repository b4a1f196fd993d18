// The roverloop command. This is the only module that touches files.
import cli
import file_changes
import io
import system
import ./audit
import ./codec
import ./cuts
import ./outline
import ./packet { BlockSize, Depth, max_parts }
import ./parts { PartNumber }
import ./split

const default_depth = 4

// Folds a list of rover commands into nested loops, and expands it again.
data Options { action: Action }

type Action =
  | pack(file: cli.FileOrDash, Pack)  // pack a list of commands, and print its outline
  | expand(files: Files, Expand)      // print the commands in a packed sequence, or in its parts
  | outline(file: cli.FileOrDash)     // print a packed sequence's outline

type Files = List<cli.FileOrDash> where it.size > 0

data Pack {
  out: cli.File,  // write the packed sequence here
  depth: Depth = default_depth,  // how many loops the expander's stack holds
  window: Size?,  // fail if the packed sequence is larger than this
  split: Bool,  // write parts that each fit the window, to FILE.1, FILE.2 and so on
  cut_before: List<Text>,  // begin a later part only with a command whose first word is this
  block: BlockSize = 1,  // fill each file out to a multiple of this size
}
  where not split or window is not none, "--split needs --window",
    split or cut_before.is_empty(), "--cut-before needs --split"

data Expand {
  out: cli.File?,  // write the commands here, and not to standard output
  depth: Depth = default_depth,  // how many loops the expander's stack holds
  part: PartNumber?,  // print only this part's commands, which needs the earlier parts too
}

Options is cli.Cli { action as "COMMAND" }

Pack is cli.Cli {
  out as "-o --out FILE",
  window as "--window BYTES",
  cut_before as "--cut-before WORD",
  block as "--block BYTES"
}

Expand is cli.Cli { out as "-o --out FILE", part as "--part K" }

type OutputIsInput {}
type PartsToStandardOutput {}

// A packed file goes only where the command line says. At the depth that it states, the file
// expands to the commands that were read. It fits the stated window, and each loop saves bytes.
claim before write_packed(out, packed) {
  any cli.read<Options>(_, _, _, _, _) returned options {
    options.action is :pack(_, stated)
      and not stated.split
      and identical(out, stated.out.path())
      and not (stated.window is some(window) and packed.size > window)
      and audit.savings(packed).all(saving => saving > 0)
      and any read_input(_, _) returned text {
        codec.expansion(packed, stated.depth) == codec.script_of(text)
      }
  }
}

// It's the file that packing gave, filled out to the stated block size.
claim before write_packed(_, packed) {
  any cli.read<Options>(_, _, _, _, _) returned options {
    options.action is :pack(_, stated) and any codec.pack(_, depth, _) returned file {
      depth == stated.depth and codec.is_filled(packed, file, stated.block)
    }
  }
}

// Parts go only where the command line says, and each fits the stated window. They're what
// splitting gave for the plan that was read, with the stated depth and cuts, and then filled out to
// the stated block size.
claim before write_parts(out, packed) {
  any cli.read<Options>(_, _, _, _, _) returned options {
    options.action is :pack(_, stated)
      and stated.split
      and identical(out, stated.out.path())
      and stated.window is some(limit)
      and packed.all(part => part.size <= limit)
      and any split.pack(plan, depth, window, words) returned files {
        files.size == packed.size
          and every i in 0..files.size { codec.is_filled(packed[i], files[i], stated.block) }
          and depth == stated.depth
          and window == limit
          and words == stated.cut_before.map(word => system.raw_name_bytes(word))
          and any read_input(_, _) returned text { text == plan and not text.has(0) }
      }
  }
}

// Nothing is written for a plan that has a zero byte anywhere.
claim before write_packed(_, _) {
  any read_input(_, _) returned text { not text.has(0) }
}

// The bytes that were read are expanded with the stack, the part and the output that the command
// line states.
claim before write_expanded(out, packed, depth, part) {
  any cli.read<Options>(_, _, _, _, _) returned options {
    options.action is :expand(_, stated)
      and identical(out, stated.out?.path())
      and depth == stated.depth
      and part == stated.part
      and any read_inputs(_, _) returned files { packed == files }
  }
}

// The outline is that of a file that was written, or else of the one that was read.
claim before print_outline(packed) {
  if write_packed called {
    any write_packed(_, written) returned _ { packed == written }
  } else if write_parts called {
    any write_parts(_, written) returned _ { written.has(packed) }
  } else {
    any read_input(_, _) returned file { packed == file }
  }
}

// The inputs are those that the command line names. Only `expand` has more than one.
claim before read_input(file, _) {
  any cli.read<Options>(_, _, _, _, _) returned options {
    match options.action {
      :pack(named, _) | :outline(named) => identical(file, named) and not read_input called
      :expand(named, _) => any each in named { identical(file, each) }
    }
  }
}

claim before read_inputs(files, _) {
  not read_inputs called and any cli.read<Options>(_, _, _, _, _) returned options {
    options.action is :expand(named, _) and identical(files, named)
  }
}

// There's no other way to write a file or to print.
claim never uses files except [files.read, write_packed, write_parts, write_expanded]
claim never uses Stdout except [cli.read, cli.report, write_packed, write_expanded, print_outline]

fn read_input(file: cli.FileOrDash, out: Path?) -> List<u8> {
  claim before io.reader_or_stdin(path) { identical(path, file.path()) }
  claim if succeeds {
    any io.Reader.read_all(_, _) returned bytes { result == bytes }
  }

  if out is some(to) and would_overwrite(to, file) { fail OutputIsInput {} }

  io.reader_or_stdin(file.path()).read_all()
}

fn read_inputs(files: [cli.FileOrDash], out: Path?) -> List<List<u8>> {
  claim if succeeds {
    result.size == files.size and every i in 0..files.size {
      any read_input(file, _) returned bytes { identical(file, files[i]) and bytes == result[i] }
    }
  }

  var contents = List<List<u8>>()
  for file in files { contents.push(read_input(file, out)) }
  contents
}

// A terminal or a socket can be both the input and the output, with no harm.
fn would_overwrite(out: Path, input: cli.FileOrDash) -> Bool {
  io.is_same_file(input.path() else "/dev/stdin", out) and io.stat(out)?.kind is :file
}

fn pack(file: cli.FileOrDash, options: Pack) {
  // Nothing is written when packing fails.
  claim before io.save_or_print(_, _) { codec.pack returned _ }
  claim if succeeds { write_packed returned _ }

  text = read_input(file, options.out.path())
  unfilled = codec.pack(text, options.depth, options.window)
  packed = codec.fill(unfilled, options.block, options.window)

  // Filling keeps what was checked of the file.
  prove codec.expansion(unfilled, options.depth) returns given and given == codec.script_of(text)
  prove codec.expansion(packed, options.depth) returns same and same == codec.script_of(text)
  prove audit.savings(packed).all(saving => saving > 0)

  shares_stream = is_standard_output(options.out)
  write_packed(options.out.path(), packed)

  // An outline in the same stream would spoil the packed sequence.
  if not shares_stream { print_outline(packed) }
}

fn write_packed(out: Path, packed: [u8]) {
  claim before io.save_or_print(path, _) { identical(path, some(out)) }
  claim if succeeds { io.save_or_print returned _ }

  io.save_or_print(out, add => add(packed))
}

fn pack_in_parts(file: cli.FileOrDash, options: Pack, window: Size) {
  claim if succeeds { write_parts returned _ }

  if is_standard_output(options.out) { fail PartsToStandardOutput {} }

  words = options.cut_before.map(word => system.raw_name_bytes(word))
  unfilled = split.pack(read_input(file, none), options.depth, window, words)
  packed = unfilled.map(part => codec.fill(part, options.block, window))
  for number in 1..=packed.size {
    path = part_path(options.out.path(), number)
    if would_overwrite(path, file) { fail OutputIsInput {} }
    if io.is_same_file(path, "/dev/stdout") { fail PartsToStandardOutput {} }
  }

  write_parts(options.out.path(), packed)
  for part in packed { print_outline(part) }
}

fn part_path(out: Path, number: Int) -> Path { "{out}.{number}" }

fn write_parts(out: Path, packed: [List<u8>]) {
  claim before file_changes.save_by_writer(path, _, _) {
    any number in 1..=packed.size { identical(path, part_path(out, number)) }
  }

  claim never uses files except [write_parts_from]

  write_parts_from(out, packed, 0)
}

// A save only takes its name once those inside it have succeeded. So every part is on the disk
// before any file is replaced, and one that can't be written leaves them all as they were.
fn write_parts_from(out: Path, packed: [List<u8>], first: Size) {
  // Only the parts' own names are written.
  claim before file_changes.save_by_writer(path, _, _) {
    any number in 1..=packed.size { identical(path, part_path(out, number)) }
  }

  claim never uses files except [
    file_changes.save_by_writer,
    file_changes.Writer.add,
    file_changes.Writer.sync,
  ]

  if first >= packed.size { return }
  file_changes.save_by_writer(part_path(out, first + 1), (edit writer) => {
    writer.add(packed[first])
    writer.sync()
    write_parts_from(out, packed, first + 1)
  })
}

// These two names mean standard output even on a system that has no such files.
fn is_standard_output(out: cli.File) -> Bool {
  out.text() is "/dev/stdout" | "/dev/fd/1" or io.is_same_file(out.path(), "/dev/stdout")
}

fn print_outline(packed: [u8]) {
  claim before outline.describe(file) { file == packed }
  claim if succeeds { outline.describe returned _ and io.with_stdout returned _ }

  text = outline.describe(packed)
  io.with_stdout(add => add(text))
}

fn expand(files: Files, options: Expand) {
  packed = read_inputs(files, options.out?.path())
  write_expanded(options.out?.path(), packed, options.depth, options.part)
}

fn write_expanded(out: Path?, packed: [List<u8>], depth: Depth, part: PartNumber?) {
  claim before parts.expand(files, stack_depth, only, _) {
    files == packed and stack_depth == depth and only == part
  }

  claim before io.save_or_print(path, _) { identical(path, out) }

  io.save_or_print(out, add => parts.expand(packed, depth, part, add))
}

fn run(action: Action) {
  match action {
    :pack(file, options) if options.split and options.window is some(window) =>
      pack_in_parts(file, options, window)
    :pack(file, options) => pack(file, options)
    :expand(files, options) => expand(files, options)
    :outline(file) => print_outline(read_input(file, none))
  }
}

fn main() -> u8 {
  options = cli.read<Options>("roverloop") catch e { return cli.report(e) }
  run(options.action) catch e {
    return match e {
      packet.Damage(damage) => io.report(1, "roverloop: {damage.message}")
      parts.Mismatch(:strangers) =>
        io.report(1, "roverloop: the files don't all belong to one split")
      parts.Mismatch(:twice(number)) => io.report(1, "roverloop: part {number} is given twice")
      parts.Mismatch(:missing(number)) => io.report(1, "roverloop: part {number} is missing")
      codec.TooLarge(over) => io.report(
        1,
        "roverloop: it packs into {over.size} bytes, but the window holds {over.window}",
      )
      codec.NoRoomForFiller(over) => io.report(
        1,
        "roverloop: {over.size} bytes fill out to {over.filled}, but the window holds {over.window}",
      )
      cuts.TooManyParts(_) => io.report(1, "roverloop: the plan needs more than {max_parts} parts")
      split.Stuck(stuck) => io.report(
        1,
        "roverloop: the commands from line {stuck.line_number} up to the next cut don't fit a part",
      )
      codec.ZeroByte(_) =>
        io.report(2, "roverloop: the plan has a zero byte, so it may be UTF-16: save it as UTF-8")
      OutputIsInput(_) => io.report(2, "roverloop: the output would overwrite the input")
      PartsToStandardOutput(_) => io.report(2, "roverloop: parts can't go to standard output")
      io.Error(reason) => io.report(2, "roverloop: {reason}")
    }
  }

  0
}
