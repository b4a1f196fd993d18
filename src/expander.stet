// The onboard side: gives out a program's commands one at a time. All of its state is in one
// record of a fixed size, and it uses no heap and no recursion.
import ./decoder { Argument, Loop, Reader }
import ./listing { max_arguments }
import ./packet { Damage, Depth, Packet, max_depth }

// `working` means that the step had no command to give, but that there's more to do.
pub type Progress = command | working | finished

// A loop that's running.
type Frame {
  running: Loop = Loop { last_turn: 0, body: Reader {} },
  turn: u64 = 0,
  after: Reader = Reader {},  // The items that follow the loop.
}

pub type Expander {
  opened: Packet,
  code: Reader,  // What's left of the innermost loop's body, or else of the program.
  frames: [Frame; max_depth] = [Frame {}; max_depth],
  pub readonly frames_in_use: Depth = 0,
  pub readonly stack_depth: Depth,

  // The command that the last step gave.
  pub readonly form: Size = 0,
  pub readonly arguments: [Int; max_arguments] = [0; max_arguments],
}
  // Whatever the file holds, no more frames are used than the expander was said to have.
  claim @frames_in_use <= @opened.depth <= @stack_depth

pub fn Expander.new(opened: Packet, stack_depth: Depth) -> Expander fails Damage {
  claim never panics
  claim never allocates
  claim if opened.depth > stack_depth {
    fails
  } else {
    succeeds and result.stack_depth == stack_depth
  }

  if opened.depth > stack_depth { fail Damage.too_deep }
  Expander { opened, code: Reader { rest: opened.program }, stack_depth }
}

// Carries out one item of the program, or ends one turn of a loop.
pub fn Expander.step(edit self) -> Progress fails Damage {
  claim never panics
  claim never allocates
  claim terminates
  claim @stack_depth == old @stack_depth

  if @code.is_done() {
    if @frames_in_use == 0 { return :finished }
    @end_turn()
    return :working
  }

  if @code.next_loop() is some(next) {
    @enter(next)
    return :working
  }

  head = @code.head(@opened)
  @form = head.form
  for i in 0..head.arity {
    @arguments[i] = @value_of(@code.argument(head, @frames_in_use))
  }

  :command
}

fn Expander.enter(edit self, next: Loop) {
  from next

  // The header has understated the depth.
  if @frames_in_use == @opened.depth { fail Damage.bad_program }

  @frames[@frames_in_use] = Frame { running: next, after: @code }
  @frames_in_use += 1
  @code = next.body
}

fn Expander.end_turn(edit self) {
  proved require @frames_in_use > 0

  edit frame = @frames[@frames_in_use - 1]
  if frame.turn < frame.running.last_turn {
    frame.turn += 1
    @code = frame.running.body
  } else {
    @code = frame.after
    @frames_in_use -= 1
  }
}

// The format's arithmetic is modulo 2^64.
fn Expander.value_of(self, argument: Argument) -> Int {
  var value = argument.base
  for level in 0..@frames_in_use {
    value = value +% argument.steps[level] *% Int.wrap(@frames[level].turn)
  }

  value
}
