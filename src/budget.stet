// The work that a search may still do. It goes to whoever asks first, but each stretch of the
// commands is sure of its own share, so that noise in one place can't starve a panorama in another.

const max_stretches = 64
const min_stretch_size = 256

// It may be spent until `left` is down to `held_back`. The last charge may overdraw it.
type Account { left: Int, held_back: Int = 0 }

fn Account.is_open(self) -> Bool { @left > @held_back }

fn Account.ration(edit self, shares: Int) { @held_back = max(@left - @left.ceil_div(shares), 0) }

// Work is charged both to the whole and to the stretches where it was done.
pub type Budget { whole: Account, stretches: List<Account>, stretch_size: Int }

pub fn Budget.new(work: Int, commands: Size) -> Budget {
  count = (commands / min_stretch_size).clamp(1, max_stretches)
  Budget {
    whole: Account { left: work },
    stretches: List.filled(count, Account { left: work / count }),
    stretch_size: commands.ceil_div(count),
  }
}

// Allows just one of this many equal shares of what's left, until the next call.
pub fn Budget.ration(edit self, shares: Int) {
  @whole.ration(shares)
  for edit stretch in @stretches { stretch.ration(shares) }
}

// Whether more work may begin at this command.
pub fn Budget.allows(self, at: Size) -> Bool {
  @whole.is_open() or @stretches[at / @stretch_size].is_open()
}

pub fn Budget.is_spent(self) -> Bool { @stretches.all(stretch => stretch.left <= 0) }

// Charges for work on the commands from `start` up to `end`.
pub fn Budget.charge(edit self, work: Int, start: Size, end: Size) {
  require start < end

  @whole.left -= work
  (first, last) = (start / @stretch_size, (end - 1) / @stretch_size)
  for i in first..=last { @stretches[i].left -= work.ceil_div(last + 1 - first) }
}
