// Reads a program's bytes from hex, so that it can be written and commented in a text editor.
import codec

pub type NotHex { line_number: Int }

pub NotHex is Shown {
  fn text(self) -> LogLine {
    "line {@line_number}: expected pairs of hex digits, or a # comment"
  }
}

// Whitespace may come between bytes, and # begins a comment.
pub fn parse(text: [u8]) -> List<u8> {
  var bytes = List<u8>(), line_number = 0
  for line in text.split('\n') {
    line_number += 1
    for word in line.cut('#').0.words() {
      bytes.append(codec.from_hex(word) else fail NotHex { line_number })
    }
  }

  bytes
}
