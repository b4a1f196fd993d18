// A list of commands, stored flat so that a search can compare them quickly.
//
// The body of a loop is a sequence too, one level further in. At level n, each argument has n + 1
// terms: its base, and then its step in each loop around it, from the outermost. Only this module
// relies on that layout, apart from audit.stet, which is a separate check.

// The form is an index into a listing's forms, and the command is inside `level` loops.
pub data Command { form: Int, terms: [Int], level: Size }

inline fn terms_per_argument(level: Size) -> Int { level + 1 }

pub inline fn Command.has_several_arguments(self) -> Bool {
  @terms.size > terms_per_argument(@level)
}

// Calls `visit` with each argument's base and its steps.
pub inline fn Command.each_argument(self, visit: fn(Int, [Int])) {
  width = terms_per_argument(@level)
  var rest = @terms
  while not rest.is_empty() {
    visit(rest[0], rest[1..width])
    rest = rest[width..]
  }
}

// Calls `visit` with the index of each term that's an argument's base.
pub inline fn Command.each_base(self, visit: fn(Int)) {
  for term in 0..@terms.size by terms_per_argument(@level) { visit(term) }
}

// Returns the index of the argument that a term belongs to.
pub inline fn Command.argument_of(self, term: Int) -> Int { term / terms_per_argument(@level) }

// Only an argument's base can step. Its steps in the outer loops have to stay the same.
pub inline fn Command.may_step(self, term: Int) -> Bool { term % terms_per_argument(@level) == 0 }

pub type Sequence {
  pub readonly level: Size,
  forms: List<Int> = [],
  offsets: List<Int> = [0],  // Command i has the terms from offsets[i] to offsets[i + 1].
  terms: List<Int> = [],
}

pub fn Sequence.new(level: Size = 0) -> Sequence { Sequence { level } }

pub fn Sequence.size(self) -> Size { @forms.size }

// Whether it holds all the commands that are being packed, and not the body of a loop.
pub fn Sequence.is_whole_plan(self) -> Bool { @level == 0 }

pub inline fn Sequence.at(self, index: Int) -> Command {
  Command {
    form: @forms[index],
    terms: @terms[@offsets[index]..@offsets[index + 1]],
    level: @level,
  }
}

pub fn Sequence.push(edit self, form: Int, terms: [Int]) {
  @forms.push(form)
  @terms.extend(terms)
  @offsets.push(@terms.size)
}

// Adds a command to the body of a loop. It gives `first` on the loop's first turn, and `step_of`
// says how far a term of that moves with each turn.
pub fn Sequence.push_stepping(edit self, first: Command, step_of: fn(Int) -> Int) {
  require first.level + 1 == @level

  first.each_base(base => {
    for term in first.terms[base..base + terms_per_argument(first.level)] { @terms.push(term) }
    @terms.push(step_of(base))
  })

  @forms.push(first.form)
  @offsets.push(@terms.size)
}
