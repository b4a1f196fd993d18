// Expands the parts of a split, once it's sure that they're the right ones.
import ./codec
import ./expander { Expander }
import ./packet { Depth, Label }

pub type PartNumber = Int where it >= 1, "parts count from 1"

pub type Mismatch = strangers | twice(PartNumber) | missing(PartNumber)

// Calls `visit` with each command's line, for the whole plan or for only one part of it. The files
// may be in any order.
pub fn expand<E>(
  files: [List<u8>],
  stack_depth: Depth,
  only: PartNumber?,
  visit: fn([u8]) fails E,
) {
  require not files.is_empty()

  // Nothing runs until every file has been checked, and the labels have been found in order.
  claim before checked_label(_, depth) { depth == stack_depth and not codec.expand called }
  claim before running_order(labels, wanted) {
    wanted == only and labels.size == files.size and every i in 0..files.size {
      packet.open(files[i]) returns opened
        and opened.label == labels[i]
        and opened.depth <= stack_depth
    }
  }

  // Then the parts run in that order, and none is left out.
  claim before codec.expand(file, depth, _) {
    depth == stack_depth and any running_order(_, _) returned order {
      codec.expand.calls.size < order.size and file == files[order[codec.expand.calls.size]]
    }
  }

  claim if succeeds {
    any running_order(_, _) returned order { codec.expand.calls.size == order.size }
  }

  var labels = List<Label>()
  for file in files { labels.push(checked_label(file, stack_depth)) }
  for at in running_order(labels, only) { codec.expand(files[at], stack_depth, visit) }
}

// Fails if the file is damaged or too deep. A labeled part also has a dry run, so that a fault in
// it can't come to light after another part's commands.
fn checked_label(file: [u8], stack_depth: Depth) -> Label {
  claim if succeeds {
    packet.open(file) returns opened and opened.label == result and opened.depth <= stack_depth
  }

  opened = packet.open(file)
  _ = opened.forms()
  var machine = Expander.new(opened, stack_depth)
  if opened.label.count > 1 {
    while machine.step() is not :finished {}
  }

  opened.label
}

spec fn are_one_split(labels: [Label]) -> Bool {
  every a in labels {
    every b in labels { a.count == b.count and a.split_id == b.split_id }
  }
}

spec fn has_no_repeats(labels: [Label]) -> Bool {
  every j in 0..labels.size {
    every i in 0..j { labels[i].number != labels[j].number }
  }
}

spec fn has_all_up_to(labels: [Label], last: Int) -> Bool {
  every number in 1..=last {
    any label in labels { label.number == number }
  }
}

// Returns the positions of the parts that are to run, in order.
fn running_order(labels: [Label], only: PartNumber?) -> List<Size> fails Mismatch {
  require not labels.is_empty()

  // It refuses exactly when there's a stranger, a repeat or a gap.
  claim succeeds
    == (are_one_split(labels)
      and has_no_repeats(labels)
      and has_all_up_to(labels, only else labels[0].count))

  // What runs is the one part that was asked for, or else each of them from the first to the last.
  claim if succeeds {
    result.size == (if only is none { labels[0].count } else { 1 }) and every i in 0..result.size {
      result[i] < labels.size and labels[result[i]].number == (only else i + 1)
    }
  }

  Label { count, split_id, .. } = labels[0]
  if labels.any(label => label.count != count or label.split_id != split_id) {
    fail Mismatch.strangers
  }

  numbers = labels.map(label => label.number)
  for at, number in numbers {
    if numbers[..at].has(number) { fail Mismatch.twice(number) }
  }

  var order = List<Size>()
  while order.size < (only else count) {
    invariant order.size <= (only else count)

    // The parts so far are 1, 2, 3 and so on.
    invariant every i in 0..order.size {
      order[i] < labels.size and labels[order[i]].number == i + 1
    }

    number = order.size + 1
    order.push(numbers.find(number) else fail Mismatch.missing(number))
  }

  if only is some(number) { [order[number - 1]] } else { order }
}
