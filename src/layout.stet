// Writes a program from its loops, with the commands between them written plainly.
import ./choose { Boundary, Offer }
import ./encoder
import ./packet { Depth }
import ./plain { Plain }

pub data Program {
  bytes: List<u8>,
  depth: Depth,  // How deep its loops nest.
  work: Int,     // Roughly how many commands were looked at to find it.
}

// A loop that's ready to be written in place of the commands from `start` up to `end`.
pub data Piece { start: Size, end: Size, count: Size, patches: List<u8> = [], body: Program }

// The pieces have to be in order. Each is judged here by its real bytes, and left out unless it's
// smaller than its commands.
pub fn write(plain: Plain, pieces: [Piece], work: Int) -> Program {
  claim result.depth == 0 or any piece in pieces { result.depth == piece.body.depth + 1 }
  claim result.bytes.size + min(result.depth, 1) <= plain.bytes.size
  claim if pieces.is_empty() { result.bytes == plain.bytes }

  var program = Program { bytes: [], depth: 0, work }, written = 0
  for piece in pieces {
    // What's written is never more than the plain bytes of the commands that it stands for.
    invariant program.bytes.size + min(program.depth, 1) <= plain.offsets[written]

    Piece { start, end, count, patches, body } = piece
    program.bytes.extend(plain.between(written, start))
    written = start

    replaced = plain.between(start, end)
    if encoder.put_loop_if_smaller(edit program.bytes, count, patches, body.bytes, replaced) {
      program.depth = max(program.depth, body.depth + 1)
      written = end
    }
  }

  program.bytes.extend(plain.between(written, plain.offsets.size - 1))
  program
}

// How many bytes it takes once it's written.
pub fn Piece.size(self) -> Int { encoder.loop_size(@count, @body.bytes.size, @patches.size) }

// Returns those of the pieces that make the smallest program, in order. The others may overlap
// them.
pub fn cheapest(plain: Plain, pieces: [Piece]) -> List<Piece> {
  claim every piece in result { pieces.has(piece) }

  offers = pieces.map(piece => {
    // An offer of just two turns is taken whole or not at all.
    boundaries = [piece.start, piece.end, piece.end].map(at => Boundary { at, patch_bytes: 0 })
    Offer { fixed_bytes: piece.size(), boundaries }
  })

  choose.cheapest(plain.offsets, offers).loops.map(choice => pieces[choice.offer])
}

// Returns the best mix of two ways to write the same commands. If sizes tie, the one with the least
// in patches wins, since a planner has to sign those off.
pub fn best_of(plain: Plain, take first: List<Piece>, take second: List<Piece>) -> List<Piece> {
  claim every piece in result { (old first).has(piece) or (old second).has(piece) }

  mixed = cheapest(plain, first + second)
  var best = first
  for other in [second, mixed] {
    if cost(plain, other) < cost(plain, best) { best = other }
  }

  best
}

// Returns the size of the program, and of its outermost loops' patches.
fn cost(plain: Plain, pieces: [Piece]) -> (Int, Int) {
  saved = pieces.sum(piece => max(plain.between(piece.start, piece.end).size - piece.size(), 0))
  (plain.bytes.size - saved, pieces.sum(piece => piece.patches.size))
}
