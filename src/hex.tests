import codec
import ./formats { read_hex }
import ./sample_texts { PieceSize, Pieces, mark }

fn parse(text: [u8], piece_size: Size = 4096) -> List<u8> {
  read_hex(Pieces { rest: text, piece_size })
}

expect parse("110a 42 21\r\n\n\tF101# jnz 00\n# 1234\n0000")
  == [0x11, 0x0A, 0x42, 0x21, 0xF1, 0x01, 0, 0]

expect parse("") == []
expect parse("1100\n110\n") fails NotHex { line_number: 2, is_ascii: true }
expect parse("1100 set r1 0") fails NotHex { line_number: 1, is_ascii: true }

test "the first byte that a program has no room for is refused" {
  expect parse("00 ".repeat(512) + "# 00").size == 512
  expect parse(mark + "00 ".repeat(512)).size == 512
  expect parse("00 ".repeat(513) + "not hex") fails LoadError.too_long
}

type Wrong { line_number: Int, is_over_127: Bool }

// Reads the whole text at once, by lines and then by words.
fn parse_plainly(text: [u8]) -> List<u8> {
  var bytes = List<u8>()
  unmarked = text.strip_prefix(mark) else text
  with_line_feeds = unmarked.replace("\r\n", "\n").replace("\r", "\n")
  for index, line in with_line_feeds.split('\n').list() {
    for word in line.cut('#').0.words() {
      stray = word.first_where(byte => not "0123456789abcdefABCDEF".bytes.has(byte))
      is_over_127 = stray is some(byte) and byte > 127
      bytes.append(codec.from_hex(word) else fail Wrong { line_number: index + 1, is_over_127 })
    }
  }

  bytes
}

fn expect_plain_answer(text: [u8], piece_size: Size) {
  expected = parse_plainly(text) catch e {
    expect parse(text, piece_size) fails NotHex(actual)
      and actual.line_number == e.line_number
      and "{actual}".contains("not ASCII") == e.is_over_127
    return
  }

  expect parse(text, piece_size) == expected
}

test "every character is read as the plain parser reads it, wherever it stands" {
  (before, after) = each(("", ""), ("1", ""), ("", "1"), ("12", "34"), ("1", "2"), ("#", "zz"))
  for character in 0..256 {
    expect_plain_answer(concat([before, [u8(character)], after]), 1)
  }
}

test "no other byte can stand in for one of the mark's" {
  at = each(0..3)
  for character in 0..256 {
    var text = concat([mark, "12"])
    text[at] = u8(character)
    expect_plain_answer(text, 1)
  }
}

table Token | spelling: Str {
  byte      | "0f"
  word      | "A9c3"
  digit     | "7"
  space     | " "
  lf        | "\n"
  cr        | "\r"
  comment   | "#"
  other     | "g"
}

type Tokens = List<Token> where it.size <= 40

test "it doesn't matter where the pieces end" (tokens: Tokens, piece_size: PieceSize) {
  expect_plain_answer(tokens.map(token => token.spelling).join(""), piece_size)
}

test "every short text is read as the plain parser reads it" {
  piece_size = each(1, 2, 3, 4096)
  var texts: List<Text> = [""]
  for _ in 0..4 {
    texts = texts.flat_map(text => Token.all.map(token => text + token.spelling))
    for text in texts { expect_plain_answer(text, piece_size) }
  }
}

test "marks and parts of them are read as the plain parser reads them, wherever they stand" {
  piece_size = each(1, 2, 4096)
  var texts: List<List<u8>> = [[]]
  for _ in 0..6 {
    texts = texts.flat_map(text => "{mark}0#\r".bytes.map(byte => concat([text, [byte]])))
    for text in texts { expect_plain_answer(text, piece_size) }
  }
}

// What an editor shows on one line.
type Line = blank | remark | code(u8) | code_and_remark(u8)
type Lines = List<Line> where it.size <= 20

table Line.spelling(self) -> Text {
  :blank                 => ""
  :remark                => "# 00 zz"
  :code(byte)            => byte.hex(2)
  :code_and_remark(byte) => "{byte.hex(2)} # 00 zz"
}

test "a program and its mistakes are the same however it's saved" (
  lines: Lines,
  piece_size: PieceSize,
) {
  bytes = lines.filter_map(line => if line is :code(byte) | :code_and_remark(byte) {
    some(byte)
  } else {
    none
  })

  start = each("", mark)
  line_end = each("\n", "\r\n", "\r")
  saved = start + lines.map(line => line.spelling() + line_end).join("")
  expect parse(saved, piece_size) == bytes
  expect parse(saved.trim_suffix(line_end), piece_size) == bytes
  for mistake in ["zz", "7", "7{line_end}7"] {
    expect parse(saved + mistake, piece_size) fails NotHex(e) and e.line_number == lines.size + 1
  }
}
