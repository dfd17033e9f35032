// What hex and assembly share: comments, line ends and a leading byte-order mark.

const byte_order_mark: [u8; 3] = [0xEF, 0xBB, 0xBF]

// Calls `emit` with each character of code and its line's number, and with an LF wherever a # or a
// line end stops the code. A piece of the text may end anywhere.
pub fn scan<Pieces: Iterator of List<u8>, E>(take text: Pieces, emit: fn(u8, Int) fails E) {
  var scanner = Scanner {}
  for piece in take text { scanner.add(piece, emit) }
  scanner.finish(emit)
}

// Takes the text a piece at a time and keeps none of it, so comments can be of any length.
type Scanner {
  mark_position: MarkPosition? = 0,  // This is none once the text is past where a mark could be.
  is_in_comment: Bool = false,
  is_after_cr: Bool = false,
  line_number: Int = 1,
}

type MarkPosition = Int where 0 <= it < byte_order_mark.size

fn Scanner.add<E>(edit self, piece: [u8], emit: fn(u8, Int) fails E) {
  // No comment outlasts its line: after a line end, it takes a new # to be in one.
  claim if succeeds and @is_in_comment {
    every at in 0..piece.size {
      if piece[at] is '\n' | '\r' { piece[at..].has('#') }
    }
  }

  for character in piece {
    if @mark_position is some(at) {
      if character == byte_order_mark[at] {
        @mark_position = MarkPosition.of(at + 1)
        continue
      }

      @end_mark(emit)
    }

    if character is '\n' | '\r' {
      emit('\n', @line_number)
      @is_in_comment = false

      // CR LF is one line end, which was counted at its CR.
      if not (@is_after_cr and character == '\n') { @line_number += 1 }
    } else if not @is_in_comment {
      @is_in_comment = character == '#'
      emit(if @is_in_comment { '\n' } else { character }, @line_number)
    }

    @is_after_cr = character == '\r'
  }
}

// Ends the last line, which needn't have a line end.
fn Scanner.finish<E>(edit self, emit: fn(u8, Int) fails E) {
  @end_mark(emit)
  emit('\n', @line_number)
}

// What only began like a mark is code after all.
fn Scanner.end_mark<E>(edit self, emit: fn(u8, Int) fails E) {
  matched = @mark_position.take() else return
  for character in byte_order_mark[..matched] { emit(character, @line_number) }
}
