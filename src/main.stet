// The roverloop command. This is the only module that touches files.
import cli
import io
import ./codec
import ./outline
import ./packet { Depth }

const default_depth = 4

// Folds a list of rover commands into nested loops, and expands it again.
data Options { action: Action }

type Action =
  | pack(file: cli.FileOrDash, Pack)      // pack a list of commands, and print its outline
  | expand(file: cli.FileOrDash, Expand)  // print the commands in a packed sequence
  | outline(file: cli.FileOrDash)         // print a packed sequence's outline

data Pack {
  out: cli.File,                 // write the packed sequence here
  depth: Depth = default_depth,  // how many loops the expander's stack holds
  window: Size?,                 // fail if the packed sequence is larger than this
}

data Expand {
  out: cli.File?,                // write the commands here, and not to standard output
  depth: Depth = default_depth,  // how many loops the expander's stack holds
}

Options is cli.Cli { action as "COMMAND" }
Pack is cli.Cli { out as "-o --out FILE", window as "--window BYTES" }
Expand is cli.Cli { out as "-o --out FILE" }

type OutputIsInput {}

fn read_input(file: cli.FileOrDash, out: Path?) -> List<u8> {
  if out is some(to) and would_overwrite(to, file.path() else "/dev/stdin") {
    fail OutputIsInput {}
  }

  io.reader_or_stdin(file.path()).read_all()
}

// A terminal or a socket can be both the input and the output, with no harm.
fn would_overwrite(out: Path, input: Path) -> Bool {
  io.is_same_file(input, out) and io.stat(out)?.kind is :file
}

fn pack(file: cli.FileOrDash, options: Pack) {
  // Nothing is written when packing fails.
  claim before io.save_or_print(_, _) { codec.pack returned _ }

  packed = codec.pack(read_input(file, options.out.path()), options.depth, options.window)
  shares_stream = is_standard_output(options.out)
  io.save_or_print(options.out.path(), add => add(packed))

  // An outline in the same stream would spoil the packed sequence.
  if not shares_stream { print_outline(packed) }
}

// These two names mean standard output even on a system that has no such files.
fn is_standard_output(out: cli.File) -> Bool {
  out.text() is "/dev/stdout" | "/dev/fd/1" or io.is_same_file(out.path(), "/dev/stdout")
}

fn print_outline(packed: [u8]) {
  text = outline.describe(packed)
  io.with_stdout(add => add(text))
}

fn expand(file: cli.FileOrDash, options: Expand) {
  packed = read_input(file, options.out?.path())
  io.save_or_print(options.out?.path(), add => codec.expand(packed, options.depth, add))
}

fn run(action: Action) {
  match action {
    :pack(file, options) => pack(file, options)
    :expand(file, options) => expand(file, options)
    :outline(file) => print_outline(read_input(file, none))
  }
}

fn main() -> u8 {
  options = cli.read<Options>("roverloop") catch e { return cli.report(e) }
  run(options.action) catch e {
    return match e {
      packet.Damage(damage) => io.report(1, "roverloop: {damage.message}")
      codec.TooLarge(over) => io.report(
        1,
        "roverloop: it packs into {over.size} bytes, but the window holds {over.window}",
      )
      OutputIsInput(_) => io.report(2, "roverloop: the output would overwrite the input")
      io.Error(reason) => io.report(2, "roverloop: {reason}")
    }
  }

  0
}
