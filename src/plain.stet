// A sequence written with no loops, which is what a loop has to beat.
import ./encoder
import ./sequence { Sequence }

pub type Plain {
  pub readonly bytes: List<u8>,
  pub readonly offsets: List<Int>,  // Where each command begins, and then the end.
}
  claim @offsets.size > 0 and @offsets[0] == 0 and @offsets[@offsets.size - 1] == @bytes.size

pub fn Plain.new(commands: Sequence) -> Plain {
  claim result.offsets.size == commands.size() + 1

  var bytes = List<u8>(), offsets: List<Int> = [0]
  for at in 0..commands.size() {
    encoder.put_command(edit bytes, commands.at(at))
    offsets.push(bytes.size)
  }

  Plain { bytes, offsets }
}

// Returns the bytes of the commands from `start` up to `end`.
pub fn Plain.between(self, start: Int, end: Int) -> [u8] { @bytes[@offsets[start]..@offsets[end]] }
