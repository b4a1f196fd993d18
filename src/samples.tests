// Inputs that several modules' tests use.
import ./listing
import ./sequence { Sequence }

// Reads commands that are separated by semicolons.
pub fn commands(text: Str) -> Sequence {
  listing.parse(listing.command_lines(text.replace(";", "\n"))).commands
}
