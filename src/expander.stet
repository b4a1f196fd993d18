// The onboard side: gives out a program's commands one at a time. All of its state is in one
// record of a fixed size, and it uses no heap and no recursion.
import ./decoder { Reader }
import ./listing { max_arguments }
import ./packet { Damage, Packet }

pub type Progress = command | finished

pub type Expander {
  opened: Packet,
  code: Reader,

  // The command that the last step gave.
  pub readonly form: Size = 0,
  pub readonly arguments: [Int; max_arguments] = [0; max_arguments],
}

pub fn Expander.new(opened: Packet) -> Expander {
  claim never panics
  claim never allocates

  Expander { opened, code: Reader { rest: opened.program } }
}

// Carries out one item of the program.
pub fn Expander.step(edit self) -> Progress fails Damage {
  claim never panics
  claim never allocates
  claim terminates

  if @code.is_done() { return :finished }
  head = @code.head(@opened)
  @form = head.form
  for i in 0..head.arity { @arguments[i] = @code.argument() }
  :command
}
