// What the tests of hex, assembly and options make their texts from.

pub const mark = "\u{FEFF}"

pub type NotAscii = Char where Int(it) > 127

pub type PieceSize = Int where 1 <= it <= 9

// A text that arrives a piece at a time, as it does from a file or a pipe.
pub data Pieces { rest: [u8], piece_size: Size }

pub Pieces is Iterator {
  fn next(edit self) -> List<u8>? {
    if @rest.is_empty() { return none }
    piece = copy @rest.first_items(@piece_size)
    @rest = @rest[piece.size..]
    piece
  }
}
