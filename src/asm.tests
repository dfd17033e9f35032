import codec
import ./source { Scanner }

const mark = "\u{FEFF}"

fn assemble(text: [u8], piece_size: Size = 4096) -> List<u8> {
  var scanner = Scanner.new(), parser = Parser.new()
  for piece in text.chunks(piece_size) {
    scanner.add(piece, (character, line_number) => parser.add(character, line_number))
  }

  scanner.finish((character, line_number) => parser.add(character, line_number))
  parser.finish()
}

// Returns the program in hex, or the message for its mistake.
fn outcome(text: [u8]) -> Text {
  bytes = assemble(text) catch e { return "{e}" }
  bytes.chunks(2).map(word => codec.hex(word)).join(" ")
}

test "what the table prints for any word assembles back to that word" {
  high = u8(each(0..256))
  bytes = List.filled_by(512, at => if at % 2 == 0 { high } else { u8(at / 2) })
  lines = bytes.chunks(2).map(word => instruction.decode(word.load_be16(0)).assembly())
  expect assemble(lines.join("\n")) == bytes
}

test "words are separated by spaces, tabs or commas" {
  expect outcome("\t,add\tr1,r2 ,, r3,\n\n , \n  halt#set r1 1") == "4123 0000"
  expect outcome("set r1 0xfF\naddi r1 0x7f\nappend r1 010\njz r1 Ab\nillegal C121")
    == "11ff 317f 210a e1ab c121"
}

test outcome {
  "Halt"             => "line 1: expected an instruction, but found Halt"
  "halt r1"          => "line 1: expected nothing more, but found r1"
  "add r1 r2"        => "line 1: after \"add r1 r2\", expected a register from r0 to r15"
  "add r1 r16 R3 r4" => "line 1: expected a register from r0 to r15, but found r16"
  "set r1 256"       => "line 1: expected a number from 0 to 255 (for others, use const), but found 256"
  "set r1 -1"        => "line 1: expected a number from 0 to 255 (for others, use const), but found -1"
  "append r1 256"    => "line 1: expected a number from 0 to 255, but found 256"
  "addi r1 128"      => "line 1: expected a number from -128 to 127, but found 128"
  "addi r1 -129"     => "line 1: expected a number from -128 to 127, but found -129"
  "addi r1 0xff"     => "line 1: expected a number from -128 to 127, but found 0xff"
  "load r1 r2"       => "line 1: expected a register in brackets, from [r0] to [r15], but found r2"
  "store r1 [2]"     => "line 1: expected a register in brackets, from [r0] to [r15], but found \"[2]\""
}

test "illegal takes only the four digits of an illegal word" {
  word = each("0000", "1101", "c120", "123", "00123", "0x12", "-001")
  expect outcome("illegal {word}")
    == "line 1: expected four hex digits that are an illegal word, but found {word}"
}

test "no other byte is skipped, and none reaches the terminal raw" {
  for character in 0..256 {
    if " \t,#\r\n".bytes.has(u8(character)) { continue }
    message = outcome(concat(["halt\nhalt ", [u8(character)]]))
    expect message.starts_with("line 2: expected nothing more, but found ")
    expect not message.char_list().any(shown => shown.is_unsafe_to_print())
  }
}

test "only a whole mark at the very start is skipped" {
  expect outcome("{mark}halt # {mark}") == "0000"
  expect outcome("halt\r{mark}halt").starts_with("line 2: ")
  expect outcome("{mark}{mark}halt").starts_with("line 1: ")
  expect outcome([0xEF, 0xBB]).starts_with("line 1: ")

  // This letter's first byte is the mark's.
  expect outcome("\u{FF48}alt") == "line 1: expected an instruction, but found \"\u{FF48}alt\""
}

test "a long word is named by how it begins, unless there's a mistake before it" {
  (long, shown) = ("0".repeat(1000), "\"{"0".repeat(80)}...\"")
  expect outcome(long) == "line 1: the word {shown} is too long"
  expect outcome("append r1 {long}") == "line 1: expected a number from 0 to 255, but found {shown}"
  expect outcome("apend r1 {long}") == "line 1: expected an instruction, but found apend"
  expect outcome("halt 1{" 2".repeat(1000)}") == "line 1: expected nothing more, but found 1"
}

test "a 257th instruction is refused where it arises" {
  expect outcome("halt\n".repeat(256) + "\nadd r1 r1 r1\nbogus")
    == "line 258: with this add, the program has more than 256 instructions"
}
