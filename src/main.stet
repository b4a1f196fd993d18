// The roverloop command. This is the only module that touches files.
import cli
import io
import ./audit
import ./codec
import ./outline
import ./packet { Depth }

const default_depth = 4

// Folds a list of rover commands into nested loops, and expands it again.
data Options { action: Action }

type Action =
  | pack(file: cli.FileOrDash, Pack)      // pack a list of commands, and print its outline
  | expand(file: cli.FileOrDash, Expand)  // print the commands in a packed sequence
  | outline(file: cli.FileOrDash)         // print a packed sequence's outline

data Pack {
  out: cli.File,                 // write the packed sequence here
  depth: Depth = default_depth,  // how many loops the expander's stack holds
  window: Size?,                 // fail if the packed sequence is larger than this
}

data Expand {
  out: cli.File?,                // write the commands here, and not to standard output
  depth: Depth = default_depth,  // how many loops the expander's stack holds
}

Options is cli.Cli { action as "COMMAND" }
Pack is cli.Cli { out as "-o --out FILE", window as "--window BYTES" }
Expand is cli.Cli { out as "-o --out FILE" }

type OutputIsInput {}

// A packed file goes only where the command line says. At the depth that it states, the file
// expands to the commands that were read. It fits the stated window, and each loop saves bytes.
claim before write_packed(out, packed) {
  any cli.read<Options>(_, _, _, _, _) returned options {
    options.action is :pack(_, stated)
      and identical(out, stated.out.path())
      and not (stated.window is some(window) and packed.size > window)
      and audit.savings(packed).all(saving => saving > 0)
      and any read_input(_, _) returned text {
        codec.expansion(packed, stated.depth) == codec.script_of(text)
      }
  }
}

// Nothing is written for a plan that has a zero byte anywhere.
claim before write_packed(_, _) {
  any read_input(_, _) returned text { not text.has(0) }
}

// The bytes that were read are expanded with the stack and the output that the command line states.
claim before write_expanded(out, packed, depth) {
  any cli.read<Options>(_, _, _, _, _) returned options {
    options.action is :expand(_, stated)
      and identical(out, stated.out?.path())
      and depth == stated.depth
      and any read_input(_, _) returned file { packed == file }
  }
}

// The outline is that of the file that was written, or else of the one that was read.
claim before print_outline(packed) {
  if write_packed called {
    any write_packed(_, written) returned _ { packed == written }
  } else {
    any read_input(_, _) returned file { packed == file }
  }
}

// There's one input, and it's the one that the command line names.
claim before read_input(file, _) {
  not read_input called and any cli.read<Options>(_, _, _, _, _) returned options {
    identical(file, match options.action {
      :pack(named, _) | :expand(named, _) | :outline(named) => named
    })
  }
}

// There's no other way to write a file or to print.
claim never uses files except [files.read, write_packed, write_expanded]
claim never uses Stdout except [cli.read, cli.report, write_packed, write_expanded, print_outline]

fn read_input(file: cli.FileOrDash, out: Path?) -> List<u8> {
  claim before io.reader_or_stdin(path) { identical(path, file.path()) }
  claim if succeeds {
    any io.Reader.read_all(_, _) returned bytes { result == bytes }
  }

  if out is some(to) and would_overwrite(to, file.path() else "/dev/stdin") {
    fail OutputIsInput {}
  }

  io.reader_or_stdin(file.path()).read_all()
}

// A terminal or a socket can be both the input and the output, with no harm.
fn would_overwrite(out: Path, input: Path) -> Bool {
  io.is_same_file(input, out) and io.stat(out)?.kind is :file
}

fn pack(file: cli.FileOrDash, options: Pack) {
  // Nothing is written when packing fails.
  claim before io.save_or_print(_, _) { codec.pack returned _ }
  claim if succeeds { write_packed returned _ }

  packed = codec.pack(read_input(file, options.out.path()), options.depth, options.window)
  shares_stream = is_standard_output(options.out)
  write_packed(options.out.path(), packed)

  // An outline in the same stream would spoil the packed sequence.
  if not shares_stream { print_outline(packed) }
}

fn write_packed(out: Path, packed: [u8]) {
  claim before io.save_or_print(path, _) { identical(path, some(out)) }
  claim if succeeds { io.save_or_print returned _ }

  io.save_or_print(out, add => add(packed))
}

// These two names mean standard output even on a system that has no such files.
fn is_standard_output(out: cli.File) -> Bool {
  out.text() is "/dev/stdout" | "/dev/fd/1" or io.is_same_file(out.path(), "/dev/stdout")
}

fn print_outline(packed: [u8]) {
  claim before outline.describe(file) { file == packed }
  claim if succeeds { outline.describe returned _ and io.with_stdout returned _ }

  text = outline.describe(packed)
  io.with_stdout(add => add(text))
}

fn expand(file: cli.FileOrDash, options: Expand) {
  packed = read_input(file, options.out?.path())
  write_expanded(options.out?.path(), packed, options.depth)
}

fn write_expanded(out: Path?, packed: [u8], depth: Depth) {
  claim before codec.expand(file, stack_depth, _) { file == packed and stack_depth == depth }
  claim before io.save_or_print(path, _) { identical(path, out) }

  io.save_or_print(out, add => codec.expand(packed, depth, add))
}

fn run(action: Action) {
  match action {
    :pack(file, options) => pack(file, options)
    :expand(file, options) => expand(file, options)
    :outline(file) => print_outline(read_input(file, none))
  }
}

fn main() -> u8 {
  options = cli.read<Options>("roverloop") catch e { return cli.report(e) }
  run(options.action) catch e {
    return match e {
      packet.Damage(damage) => io.report(1, "roverloop: {damage.message}")
      codec.TooLarge(over) => io.report(
        1,
        "roverloop: it packs into {over.size} bytes, but the window holds {over.window}",
      )
      codec.ZeroByte(_) =>
        io.report(2, "roverloop: the plan has a zero byte, so it may be UTF-16: save it as UTF-8")
      OutputIsInput(_) => io.report(2, "roverloop: the output would overwrite the input")
      io.Error(reason) => io.report(2, "roverloop: {reason}")
    }
  }

  0
}
