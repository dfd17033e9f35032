// Reads a program's bytes from hex, so that it can be written and commented in a text editor.
import ./program { LoadError, max_bytes }

const byte_order_mark: [u8; 3] = [0xEF, 0xBB, 0xBF]

pub type NotHex { line_number: Int }

pub NotHex is Shown {
  fn text(self) -> LogLine {
    "line {@line_number}: expected pairs of hex digits, or a # comment"
  }
}

// Takes the text a piece at a time and keeps none of it, so comments can be of any length.
pub type Parser {
  bytes: List<u8> = [],
  high_digit: Digit? = none,
  mark_position: MarkPosition? = 0,  // This is none once the text is past where a mark could be.
  is_in_comment: Bool = false,
  is_after_cr: Bool = false,
  line_number: Int = 1,
}
  // However long the text is, no more than a program's worth is kept.
  claim @bytes.size <= max_bytes

type Digit = u8 where it < 16
type MarkPosition = Int where 0 <= it < byte_order_mark.size

pub fn Parser.new() -> Parser { Parser {} }

// The text may begin with a byte-order mark. Whitespace may come between bytes, and # begins a
// comment. A piece may end anywhere.
pub fn Parser.add(edit self, piece: [u8]) {
  // No comment outlasts its line: after a line end, it takes a new # to be in one.
  claim if succeeds and @is_in_comment {
    every at in 0..piece.size {
      if piece[at] is '\n' | '\r' { piece[at..].has('#') }
    }
  }

  for character in piece {
    if not @is_in_comment { @add_code(character) }
    if character is '\n' | '\r' {
      @is_in_comment = false

      // CR LF is one line end, which was counted at its CR.
      if not (@is_after_cr and character == '\n') { @line_number += 1 }
    }

    @is_after_cr = character == '\r'
  }
}

fn Parser.add_code(edit self, character: u8) {
  if @mark_position is some(at) {
    if character == byte_order_mark[at] {
      @mark_position = MarkPosition.of(at + 1)
      return
    }

    @check_nothing_partial()
    @mark_position = none
  }

  if character.is_space() or character == '#' {
    @check_nothing_partial()
    @is_in_comment = character == '#'
    return
  }

  digit = Digit(u8(character.to_digit(16) else fail NotHex { line_number: @line_number }))
  if @high_digit.take() is some(high) {
    if @bytes.size == max_bytes { fail LoadError.too_long }
    @bytes.push(16 * high + digit)
  } else {
    @high_digit = digit
  }
}

pub fn Parser.finish(self) -> List<u8> {
  @check_nothing_partial()
  @bytes
}

fn Parser.check_nothing_partial(self) {
  is_in_mark = @mark_position is some(at) and at > 0
  if is_in_mark or @high_digit is not none { fail NotHex { line_number: @line_number } }
}
