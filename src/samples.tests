// Inputs that several modules' tests use.
import ./listing { Form }
import ./sequence { Sequence }

// Rows of frames, each taken through some filters.
pub fn panorama(rows: Int, columns: Int, filters: Int) -> List<Text> {
  var lines: List<Text> = ["POWER on"]
  for row in 0..rows {
    lines.push("TILT {5 * row - 30}")
    for column in 0..columns {
      lines.push("TURN {F64(column) * 7.5}")
      for filter in 1..=filters {
        lines.extend(["FILTER L{filter}", "EXPOSE {80 + 20 * filter}"])
      }

      lines.push("PAUSE 2")
    }
  }

  lines.push("POWER off")
  lines
}

// Whether each row of a grid begins with a TILT.
pub type Rows = tilted | bare

// Rows of frames, where `frame` gives the text for a row and a column.
pub fn grid(rows: Int, columns: Int, kind: Rows, frame: fn(Int, Int) -> Text) -> List<Text> {
  var lines = List<Text>()
  for row in 0..rows {
    if kind is :tilted { lines.push("TILT {5 * row - 30}") }
    for column in 0..columns { lines.push(frame(row, column)) }
  }

  lines
}

// Counts through every number of this many digits, with an argument for each digit.
pub fn counting(base: Int, digits: Int) -> List<Text> {
  List.filled_by(base.pow(digits), n => {
    "COUNT" + List.filled_by(digits, digit => " {n / base.pow(digit) % base}").join("")
  })
}

// Reads commands that are separated by semicolons.
pub fn commands(text: Str) -> Sequence {
  listing.readings(listing.command_lines(text.replace(";", "\n")))[0].commands
}

// Returns the forms of some lines, in the order that they first come.
pub fn forms_of(text: Str) -> List<Form> { listing.readings(listing.command_lines(text))[0].forms }
