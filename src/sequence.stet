// A list of commands, stored flat so that a search can compare them quickly.
//
// The body of a loop is a sequence too, one level further in. At level n, each argument has n + 1
// terms: its base, and then its step in each loop around it, from the outermost.

// The form is an index into a listing's forms.
pub data Command { form: Int, terms: [Int] }

pub type Sequence {
  pub readonly level: Size,
  forms: List<Int> = [],
  offsets: List<Int> = [0],  // Command i has the terms from offsets[i] to offsets[i + 1].
  terms: List<Int> = [],
}

pub fn Sequence.new(level: Size = 0) -> Sequence { Sequence { level } }

pub fn Sequence.size(self) -> Size { @forms.size }

pub inline fn Sequence.at(self, index: Int) -> Command {
  Command { form: @forms[index], terms: @terms[@offsets[index]..@offsets[index + 1]] }
}

pub fn Sequence.push(edit self, form: Int, terms: [Int]) {
  @forms.push(form)
  @terms.extend(terms)
  @offsets.push(@terms.size)
}
