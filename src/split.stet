// Packs a plan into labeled parts, one for each uplink pass.
import crc
import parallel
import ./audit
import ./codec
import ./cuts { Splitter }
import ./listing
import ./packet { Depth, Label, max_parts }
import ./seams

// The commands from this line up to the next allowed cut don't fit a part.
pub data Stuck { line_number: Int }

spec fn may_begin(line: [u8], words: [List<u8>]) -> Bool {
  words.is_empty() or any word in words {
    line.starts_with(word) and (line.size == word.size or line[word.size] is ' ' | '\t')
  }
}

// If there are any `words`, a later part can only begin with one of them.
pub fn pack(text: [u8], stack_depth: Depth, window: Size, words: [List<u8>]) -> List<List<u8>> {
  claim (fails codec.ZeroByte) == text.has(0)

  // There's no part that's too large for the window, and none with a loop that doesn't pay.
  claim if succeeds {
    1 <= result.size <= max_parts and every file in result {
      file.size <= window and every saving in audit.savings(file) { saving > 0 }
    }
  }

  // A plan that fits whole is the same file as it would be unsplit.
  claim if codec.pack(text, stack_depth) returns whole and whole.size <= window {
    succeeds and result == [whole]
  }

  // Any other is cut only where that's allowed, and its parts give all of its commands in order.
  claim if succeeds and codec.pack(text, stack_depth).size > window {
    lines = listing.commands_in(text)
    any cuts.choose(_, _) returned edges {
      edges.size == result.size + 1
        and edges[0] == 0
        and edges[result.size] == lines.size
        and every i in 0..result.size {
          edges[i] < edges[i + 1] <= lines.size
            and (i == 0 or may_begin(lines[edges[i]], words))
            and codec.expansion(result[i], stack_depth)
              == lines[edges[i]..edges[i + 1]].flat_map(line => line + ['\n'])
        }
    }
  }

  // So what's claimed of the cuts is about these commands, this depth and this window.
  claim before cuts.choose(splitter, _) {
    splitter.lines == listing.commands_in(text)
      and splitter.stack_depth == stack_depth
      and splitter.window == window
  }

  whole = codec.checked_encoding(text, stack_depth)
  if whole.file.size <= window { return [whole.file] }

  lines = listing.command_lines(text)
  if lines.is_empty() { fail codec.TooLarge { size: whole.file.size, window } }

  allowed = allowed_ends(lines, words)
  splitter = Splitter { lines, allowed, stack_depth, window, whole_size: whole.file.size }
  rankings = seams.rankings(whole.file, whole.commands)
  edges = cuts.choose(splitter, rankings) catch cuts.Stuck(stuck) {
    fail Stuck { line_number: listing.line_number(text, stuck.command) }
  }

  labeled_parts(splitter, edges)
}

// Returns the places where a part may end, in order.
fn allowed_ends(lines: [[u8]], words: [List<u8>]) -> List<Size> {
  claim every at in result {
    at == lines.size or (at < lines.size and may_begin(lines[at], words))
  }

  var ends = List<Size>()
  for at in 1..lines.size {
    if words.is_empty() or words.any(word => word == first_word(lines[at])) { ends.push(at) }
  }

  ends.push(lines.size)
  ends
}

fn first_word(line: [u8]) -> [u8] {
  line[..line.find_where(byte => byte is ' ' | '\t') else line.size]
}

fn labeled_parts(splitter: Splitter, edges: [Size]) -> List<List<u8>> {
  proved require splitter.can_cut_at(edges)

  claim result.size == edges.size - 1 and every i in 0..result.size {
    result[i].size <= splitter.window
      and codec.is_sound(result[i], splitter.stack_depth, splitter.lines[edges[i]..edges[i + 1]])
  }

  count = edges.size - 1
  files = parallel.filled_by(
    count,
    i => codec.encode(splitter.lines[edges[i]..edges[i + 1]], splitter.stack_depth).file,
  )
  split_id = id_of(files)
  var parts = List<List<u8>>()
  for i, file in files {
    part = packet.with_label(file, Label { number: i + 1, count, split_id })
    codec.check(part, splitter.stack_depth, splitter.lines[edges[i]..edges[i + 1]])
    parts.push(part)
  }

  parts
}

// The id covers every part, so it changes with any command and any cut. It can't be the CRC-32 that
// ends each file, since that comes to the same number for all files that end with their own.
fn id_of(files: [List<u8>]) -> u32 {
  var id = u32(0)
  for file in files { id = crc.crc32c(id, file) }
  id
}
