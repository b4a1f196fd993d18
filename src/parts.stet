// Expands the parts of a split, once it's sure that they're the right ones.
import ./codec
import ./expander { Expander }
import ./packet { Depth, Label }

pub type PartNumber = Int where it >= 1, "parts count from 1"

pub type Mismatch = strangers | twice(PartNumber) | missing(PartNumber)

// Calls `visit` with each command's line, for the whole plan or for only one part of it. The files
// may be in any order.
pub fn expand<E>(
  files: [List<u8>],
  stack_depth: Depth,
  only: PartNumber?,
  visit: fn([u8]) fails E,
) {
  require not files.is_empty()

  var labels = List<Label>()
  for file in files { labels.push(checked_label(file, stack_depth)) }
  for at in running_order(labels, only) { codec.expand(files[at], stack_depth, visit) }
}

// Fails if the file is damaged or too deep. A labeled part also has a dry run, so that a fault in
// it can't come to light after another part's commands.
fn checked_label(file: [u8], stack_depth: Depth) -> Label {
  opened = packet.open(file)
  _ = opened.forms()
  var machine = Expander.new(opened, stack_depth)
  if opened.label.count > 1 {
    while machine.step() is not :finished {}
  }

  opened.label
}

// Returns the positions of the parts that are to run, in order.
fn running_order(labels: [Label], only: PartNumber?) -> List<Size> fails Mismatch {
  require not labels.is_empty()

  Label { count, split_id, .. } = labels[0]
  if labels.any(label => label.count != count or label.split_id != split_id) {
    fail Mismatch.strangers
  }

  numbers = labels.map(label => label.number)
  for at, number in numbers {
    if numbers[..at].has(number) { fail Mismatch.twice(number) }
  }

  var order = List<Size>()
  for number in 1..=(only else count) {
    at = numbers.find(number) else fail Mismatch.missing(number)
    if only is none or only == number { order.push(at) }
  }

  order
}
