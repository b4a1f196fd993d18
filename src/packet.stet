// The file that goes up to the rover: a dictionary of forms, a program, and a checksum. FORMAT.md
// describes its bytes.
import crc
import leb128
import ./listing { Form, max_arguments }
import ./numeral { DigitCount, Style }

const marker: u8 = 0xb1
const part_marker: u8 = 0xb2
const filler: u8 = 0xb0
const checksum_size = 4

pub const label_size = 6

// A label has one byte to say how many parts there are.
pub const max_parts = 255

// An argument has one byte to say which loops step it.
pub const max_depth = 8

pub type Depth = Int where 0 <= it <= max_depth

// How many bytes a ground station's radio block holds.
pub type BlockSize = Int where 1 <= it <= 4096

pub table Damage | message: LogLine {
  not_packed     | "this isn't a packed sequence"
  bad_checksum   | "the checksum doesn't match, so the file is damaged"
  bad_header     | "the header is malformed"
  too_deep       | "the loops nest deeper than the expander's stack"
  bad_program    | "the program is malformed"
}

// Says that a file is part `number` of `count`. All the parts of one split have the same
// `split_id`.
pub data Label { number: Int, count: Int, split_id: u32 } where 1 <= number <= count <= max_parts

// The fields of a file whose checksum is right. They're borrowed, so opening one takes no memory.
pub type Packet {
  pub readonly label: Label,   // An unsplit file is part 1 of 1, whose id is its unfilled checksum.
  pub readonly depth: Depth,   // How deep the program's loops nest.
  pub readonly arities: [u8],  // How many arguments each form has.
  pub readonly program: [u8],
  spellings: [u8],
}
  claim every arity in @arities { arity <= max_arguments }

pub fn seal(depth: Depth, forms: [Form], program: [u8]) -> List<u8> {
  claim result.size == 2 + dictionary(forms).size + program.size + checksum_size

  var out: List<u8> = [marker, u8(depth)]
  out.extend(dictionary(forms))
  out.extend(program)
  out.put_le32(crc.crc32(0, out))
  out
}

// Turns a file that `seal` made into one part of a split.
pub fn with_label(file: [u8], label: Label) -> List<u8> {
  require file.size >= 2 + checksum_size, label.count > 1

  claim result.size == file.size + label_size

  var out: List<u8> = [part_marker, file[1], u8(label.number), u8(label.count)]
  out.put_le32(label.split_id)
  out.extend(file[2..file.size - checksum_size])
  out.put_le32(crc.crc32(0, out))
  out
}

// Fills a finished file out to a whole number of blocks. The new checksum covers the filler too.
pub fn with_filler(file: [u8], block: BlockSize) -> List<u8> {
  require file.size >= checksum_size

  claim result.size % block == 0 and file.size <= result.size < file.size + block
  claim if file.size % block == 0 { result == file }

  // The label, the depth, the forms and the program are all as they were.
  claim if open(file) returns unfilled {
    open(result) returns filled and identical(filled, unfilled)
  }

  if file.size % block == 0 { return file }

  var out = List.filled(file.size.round_up(block) - file.size, filler)
  out.extend(file[..file.size - checksum_size])
  out.put_le32(crc.crc32(0, out))
  out
}

// Returns what follows the filler that a file may begin with.
pub fn after_filler(file: [u8]) -> [u8] {
  claim file.ends_with(result) and result.first() != 0xb0
  claim every i in 0..file.size - result.size { file[i] == 0xb0 }

  file[file.find_where(byte => byte != filler) else file.size..]
}

// The bytes of a file that describe its forms.
fn dictionary(forms: [Form]) -> List<u8> {
  var spellings = List<u8>()
  for form in forms {
    for i, piece in form.pieces {
      if i > 0 { leb128.put(edit spellings, style_code(form.styles[i - 1])) }
      spellings.extend(piece)
      spellings.push('\n')
    }
  }

  var out = List<u8>()
  leb128.put(edit out, u64(forms.size))
  for form in forms { out.push(u8(form.styles.size)) }
  leb128.put(edit out, u64(spellings.size))
  out.extend(spellings)
  out
}

pub fn open(file: [u8]) -> Packet fails Damage {
  claim never panics
  claim never allocates

  // Nothing is read from a file unless its last four bytes are the CRC-32 of all the others.
  claim if succeeds {
    file.size >= 4 and file.le32(file.size - 4) == crc.crc32(0, file[..file.size - 4])
  }

  // The depth and the program come from the bytes that the checksum covers.
  claim if succeeds {
    after_filler(file).size >= 6
      and result.depth == after_filler(file)[1]
      and file[..file.size - 4].ends_with(result.program)
  }

  // So does the label, and a file with none is part 1 of 1.
  claim if succeeds {
    rest = after_filler(file)
    if rest[0] == 0xb2 {
      rest.size >= 12
        and result.label.number == rest[2]
        and result.label.count == rest[3]
        and rest.le32(4) == result.label.split_id
    } else {
      result.label.count == 1 and crc.crc32(0, rest[..rest.size - 4]) == result.label.split_id
    }
  }

  rest = after_filler(file)
  if rest.size < 2 + checksum_size or (rest[0] != marker and rest[0] != part_marker) {
    fail Damage.not_packed
  }

  covered = file[..file.size - checksum_size]
  if file.load_le32(covered.size) != crc.crc32(0, covered) { fail Damage.bad_checksum }

  read_fields(rest[..rest.size - checksum_size])
}

// Reads what lies between a file's filler and its checksum.
fn read_fields(contents: [u8]) -> Packet fails Damage {
  require contents.size >= 2

  depth = Depth.of(Int(contents[1])) else fail Damage.bad_header
  (label, after_label) = if contents[0] == part_marker {
    split_label(contents[2..])
  } else {
    (Label { number: 1, count: 1, split_id: crc.crc32(0, contents) }, contents[2..])
  }

  (arities, after_arities) = split_sized(after_label)
  (spellings, program) = split_sized(after_arities)
  if arities.any(arity => arity > max_arguments) { fail Damage.bad_header }
  Packet { label, depth, arities, program, spellings }
}

// Reads a label, and returns it and then the rest.
fn split_label(bytes: [u8]) -> (Label, [u8]) {
  if bytes.size < label_size { fail Damage.bad_header }
  (number, count) = (Int(bytes[0]), Int(bytes[1]))
  if count < 2 or number < 1 or number > count { fail Damage.bad_header }
  (Label { number, count, split_id: bytes.load_le32(2) }, bytes[label_size..])
}

// Reads a size, and returns that many of the following bytes, and then the rest.
fn split_sized(bytes: [u8]) -> ([u8], [u8]) {
  var at = 0
  size = leb128.read(bytes, edit at) else fail Damage.bad_header
  if size > u64(bytes.size - at) { fail Damage.bad_header }
  (bytes[at..at + Int(size)], bytes[at + Int(size)..])
}

// Reads the text of the forms, which is only needed to print commands.
pub fn Packet.forms(self) -> List<Form> {
  claim if succeeds {
    result.size == @arities.size and every form in result { form.styles.size <= max_arguments }
  }

  var forms = List<Form>(), at = 0
  for arity in @arities {
    var pieces = List<List<u8>>(), styles = List<Style>()
    for i in 0..=Int(arity) {
      if i > 0 {
        code = leb128.read(@spellings, edit at) else fail Damage.bad_header
        styles.push(style_of(code) else fail Damage.bad_header)
      }

      size = @spellings[at..].find('\n') else fail Damage.bad_header
      pieces.push(@spellings[at..at + size])
      at += size + 1
    }

    forms.push(Form { pieces, styles })
  }

  if at != @spellings.size { fail Damage.bad_header }
  forms
}

// The usual styles take one byte.
fn style_code(style: Style) -> u64 {
  claim style_of(result) == style

  u64(style.places + 32 * (style.places - style.min_places) + 1024 * style.width)
}

fn style_of(code: u64) -> Style? {
  places = try DigitCount.of(Int(code % 32))
  min_places = try DigitCount.of(places - Int(code / 32 % 32))
  Style { places, min_places, width: try DigitCount.of(Int(code / 1024)) }
}
