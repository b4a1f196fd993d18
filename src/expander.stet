// The onboard side: gives out a program's commands one at a time. All of its state is in one
// record of a fixed size, and it uses no heap and no recursion.
import ./decoder { Argument, Loop, Patch, Reader }
import ./listing { max_arguments }
import ./packet { Damage, Depth, Packet, max_depth }

// `working` means that the step had no command to give, but that there's more to do.
pub type Progress = command | working | finished

// A loop that's running.
type Frame {
  turn: u64 = 0,
  last_turn: u64 = 0,
  body: Reader = Reader {},
  after: Reader = Reader {},    // The items that follow the loop.
  next_patch: Patch? = none,    // Its gap counts down as commands go by.
  patches: Reader = Reader {},  // The rest of that patch, and the later ones.
}

// Moves on to the patch at the start of `rest`.
fn Frame.resume(edit self, rest: Reader) {
  from rest

  @patches = rest
  @next_patch = @patches.next_patch()
}

fn Frame.is_due_to_insert(self) -> Bool { @next_patch == Patch { gap: 0, kind: :insert } }

pub type Expander {
  pub readonly opened: Packet,
  code: Reader,  // What's left of the innermost loop's body, or else of the program.
  frames: [Frame; max_depth] = [Frame {}; max_depth],
  pub readonly frames_in_use: Depth = 0,
  pub readonly stack_depth: Depth,

  // The command that the last step gave.
  pub readonly form: Size = 0,
  pub readonly arguments: [Int; max_arguments] = [0; max_arguments],
}
  // Whatever the file holds, no more frames are used than the expander was said to have.
  claim @frames_in_use <= @opened.depth <= @stack_depth

pub fn Expander.new(opened: Packet, stack_depth: Depth) -> Expander fails Damage {
  claim never panics
  claim never allocates
  claim if opened.depth > stack_depth {
    fails
  } else {
    succeeds and result.stack_depth == stack_depth
  }

  if opened.depth > stack_depth { fail Damage.too_deep }
  Expander { opened, code: Reader { rest: opened.program }, stack_depth }
}

// Carries out one item of the program, or ends one turn of a loop.
pub fn Expander.step(edit self) -> Progress fails Damage {
  claim never panics
  claim never allocates
  claim terminates
  claim @stack_depth == old @stack_depth and identical(@opened, old @opened)
  claim if succeeds and result is :command { @form < @opened.arities.size }

  if @code.is_done() {
    if @frames_in_use == 0 { return :finished }
    @end_turn()
    return :working
  }

  if @code.next_loop() is some(next) {
    @enter(next)
    return :working
  }

  // The outermost insertion that's due goes first. Then each loop around it may patch it.
  inserter = @frames[..@frames_in_use].find_where(frame => frame.is_due_to_insert())
  if inserter is some(level) {
    @frames[level].resume(@load_command(@frames[level].patches, level))
  } else {
    @code = @load_command(@code, @frames_in_use)
  }

  for level in reverse 0..(inserter else @frames_in_use) {
    if not @apply_patch(level) { return :working }
  }

  :command
}

// Passes the current command through one loop's patches. Returns false if it's skipped.
fn Expander.apply_patch(edit self, level: Size) -> Bool {
  proved require level < @frames_in_use and not @frames[level].is_due_to_insert()

  patch = @frames[level].next_patch else return true
  if patch.gap > 0 {
    @frames[level].next_patch = Patch { ..patch, gap: patch.gap - 1 }
    return true
  }

  source = @frames[level].patches
  rest = match patch.kind {
    :skip => source
    :replace => @load_command(source, level)
    :amend => @amend_command(source, level)
    :insert => never
  }

  @frames[level].resume(rest)
  patch.kind != :skip
}

// Reads a command that's inside `level` loops, and returns the bytes after it.
fn Expander.load_command(edit self, source: Reader, level: Depth) -> Reader {
  from source

  var rest = source
  head = rest.head(@opened)
  @form = head.form
  for i in 0..head.arity { @arguments[i] = @value_of(rest.argument(head, level), level) }
  rest
}

// Reads new values for some of the current command's arguments, and returns the bytes after them.
fn Expander.amend_command(edit self, source: Reader, level: Depth) -> Reader {
  from source

  var rest = source
  head = rest.head(@opened)
  if head.form != @form { fail Damage.bad_program }
  amended = rest.amended_arguments(head)
  for i in 0..head.arity {
    if (amended >> i) & 1 == 1 { @arguments[i] = @value_of(rest.argument(head, level), level) }
  }

  rest
}

fn Expander.enter(edit self, next: Loop) {
  from next

  // The header has understated the depth.
  if @frames_in_use == @opened.depth { fail Damage.bad_program }

  @frames[@frames_in_use] = Frame { last_turn: next.last_turn, body: next.body, after: @code }
  @frames[@frames_in_use].resume(next.patches)
  @frames_in_use += 1
  @code = next.body
}

fn Expander.end_turn(edit self) {
  proved require @frames_in_use > 0

  edit frame = @frames[@frames_in_use - 1]
  if frame.turn < frame.last_turn {
    frame.turn += 1
    @code = frame.body
  } else {
    if frame.next_patch is not none { fail Damage.bad_program }
    @code = frame.after
    @frames_in_use -= 1
  }
}

// The format's arithmetic is modulo 2^64.
fn Expander.value_of(self, argument: Argument, level: Depth) -> Int {
  var value = argument.base
  for outer in 0..level {
    value = value +% argument.steps[outer] *% Int.wrap(@frames[outer].turn)
  }

  value
}
