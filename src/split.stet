// Packs a plan into labeled parts, one for each uplink pass.
import crc
import parallel
import ./codec
import ./cuts { Plan }
import ./listing
import ./packet { Depth, Label }
import ./seams

// The commands from this line up to the next allowed cut don't fit a part.
pub data Stuck { line_number: Int }

// If there are any `words`, a later part can only begin with one of them.
pub fn pack(text: [u8], stack_depth: Depth, window: Size, words: [List<u8>]) -> List<List<u8>> {
  whole = codec.pack(text, stack_depth)
  if whole.size <= window { return [whole] }

  lines = listing.command_lines(text)
  if lines.is_empty() { fail codec.TooLarge { size: whole.size, window } }

  plan = Plan { lines, stack_depth, window, whole_size: whole.size }
  rankings = seams.rankings(whole, listing.parse(lines).commands)
  edges = cuts.choose(plan, allowed_ends(lines, words), rankings) catch cuts.Stuck(stuck) {
    fail Stuck { line_number: listing.line_number(text, stuck.command) }
  }

  labeled_parts(plan, edges)
}

// Returns the places where a part may end, in order.
fn allowed_ends(lines: [[u8]], words: [List<u8>]) -> List<Size> {
  var ends = List<Size>()
  for at in 1..lines.size {
    if words.is_empty() or words.any(word => word == first_word(lines[at])) { ends.push(at) }
  }

  ends.push(lines.size)
  ends
}

fn first_word(line: [u8]) -> [u8] {
  line[..line.find_where(byte => byte is ' ' | '\t') else line.size]
}

fn labeled_parts(plan: Plan, edges: [Size]) -> List<List<u8>> {
  count = edges.size - 1
  files = parallel.filled_by(
    count,
    i => codec.encode(plan.lines[edges[i]..edges[i + 1]], plan.stack_depth),
  )
  split_id = id_of(files)
  var parts = List<List<u8>>()
  for i, file in files {
    part = packet.with_label(file, Label { number: i + 1, count, split_id })
    codec.check(part, plan.stack_depth, plan.lines[edges[i]..edges[i + 1]])
    parts.push(part)
  }

  parts
}

// The id covers every part, so it changes with any command and any cut. It can't be the CRC-32 that
// ends each file, since that comes to the same number for all files that end with their own.
fn id_of(files: [List<u8>]) -> u32 {
  var id = u32(0)
  for file in files { id = crc.crc32c(id, file) }
  id
}
