// Reads a program's bytes from hex, so that it can be written and commented in a text editor.
import ./program { LoadError, max_bytes }

pub type NotHex { line_number: Int, is_ascii: Bool = true }

pub NotHex is Shown {
  fn text(self) -> LogLine {
    found: LogLine = if @is_ascii { "" } else { ", but found a byte that is not ASCII" }
    "line {@line_number}: expected pairs of hex digits, or a # comment{found}"
  }
}

// Takes the characters that source.scan finds.
pub type Parser { pub readonly bytes: List<u8> = [], high_digit: Digit? = none }
  // However long the text is, no more than a program's worth is kept.
  claim @bytes.size <= max_bytes

type Digit = u8 where it < 16

pub fn Parser.new() -> Parser { Parser {} }

// Whitespace may come between bytes.
pub fn Parser.add(edit self, character: u8, line_number: Int) {
  if character.is_space() {
    if @high_digit is not none { fail NotHex { line_number } }
    return
  }

  number = character.to_digit(16) else fail NotHex { line_number, is_ascii: character < 128 }
  digit = Digit(u8(number))
  if @high_digit.take() is some(high) {
    if @bytes.size == max_bytes { fail LoadError.too_long }
    @bytes.push(16 * high + digit)
  } else {
    @high_digit = digit
  }
}
