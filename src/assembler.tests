import codec
import ./assembly_model { modeled_assembly }
import ./formats { read_assembly }
import ./sample_texts { NotAscii, PieceSize, Pieces, mark }
import ./samples { Few }

fn assemble(text: [u8], piece_size: Size = 4096) -> Image {
  read_assembly(Pieces { rest: text, piece_size })
}

// Returns the program in hex, or the message for its mistake.
fn outcome(text: [u8]) -> Text {
  image = assemble(text) catch e { return "{e}" }
  image.bytes.chunks(2).map(word => codec.hex(word)).join(" ")
}

test "what the table prints for any word assembles back to that word" {
  high = u8(each(0..256))
  bytes = List.filled_by(512, at => if at % 2 == 0 { high } else { u8(at / 2) })
  lines = bytes.chunks(2).map(word => instruction.decode(word.load_be16(0)).assembly())
  expect assemble(lines.join("\n")).bytes == bytes
}

test "words are separated by spaces, tabs or commas" {
  expect outcome("\t,add\tr1,r2 ,, r3,\n\n , \n  halt#set r1 1") == "4123 0000"
  expect outcome("set r1 0xfF\naddi r1 0x7f\nappend r1 010\njz r1 Ab\nillegal C121")
    == "11ff 317f 210a e1ab c121"
}

test outcome {
  "Halt"             => "line 1: expected an instruction, but found Halt"
  "halt r1"          => "line 1: expected nothing more, but found r1"
  "add r1 r2"        => "line 1: after \"add r1 r2\", expected a register from r0 to r15"
  "add r1 r16 R3 r4" => "line 1: expected a register from r0 to r15, but found r16"
  "set r1 256"       => "line 1: expected a number from 0 to 255 (for others, use const), but found 256"
  "set r1 -1"        => "line 1: expected a number from 0 to 255 (for others, use const), but found -1"
  "append r1 256"    => "line 1: expected a number from 0 to 255, but found 256"
  "addi r1 128"      => "line 1: expected a number from -128 to 127, but found 128"
  "addi r1 -129"     => "line 1: expected a number from -128 to 127, but found -129"
  "addi r1 0xff"     => "line 1: expected a number from -128 to 127, but found 0xff"
  "load r1 r2"       => "line 1: expected a register in brackets, from [r0] to [r15], but found r2"
  "store r1 [2]"     => "line 1: expected a register in brackets, from [r0] to [r15], but found \"[2]\""
}

test "illegal takes only the four digits of an illegal word" {
  word = each("0000", "1101", "c120", "123", "00123", "0x12", "-001")
  expect outcome("illegal {word}")
    == "line 1: expected four hex digits that are an illegal word, but found {word}"
}

test "no other byte is skipped, and none reaches the terminal raw" {
  for character in 0..256 {
    if " \t,#\r\n".bytes.has(u8(character)) { continue }
    message = outcome(concat(["halt\nhalt ", [u8(character)]]))
    expect message.starts_with("line 2: expected nothing more, but found ")
    expect not message.char_list().any(shown => shown.is_unsafe_to_print())
  }
}

test "only a whole mark at the very start is skipped" {
  expect outcome("{mark}halt # {mark}") == "0000"
  expect outcome("halt\r{mark}halt").starts_with("line 2: ")
  expect outcome("{mark}{mark}halt").starts_with("line 1: ")
  expect outcome([0xEF, 0xBB]).starts_with("line 1: ")

  // This letter's first byte is the mark's.
  expect outcome("\u{FF48}alt")
    == "line 1: expected an instruction, but found \"\u{FF48}alt\"; U+FF48 is not ASCII"
}

test "a long word is named by how it begins, unless there's a mistake before it" {
  (long, shown) = ("0".repeat(1000), "\"{"0".repeat(80)}...\"")
  expect outcome(long) == "line 1: the word {shown} is too long"
  expect outcome("append r1 {long}") == "line 1: expected a number from 0 to 255, but found {shown}"
  expect outcome("apend r1 {long}") == "line 1: expected an instruction, but found apend"
  expect outcome("halt 1{" 2".repeat(1000)}") == "line 1: expected nothing more, but found 1"
}

// Between them, these lead to every message that can quote a character outside ASCII.
const lines_to_spoil: List<Text> = [
  "top: add r1 r2 r3 ",
  "load r1 [r2]",
  "jz r0 top",
  "const r1 -5",
  "init [254] 1 2 ",
  "illegal 0123",
]

fn expect_code_wherever_it_stands(stray: [u8], code: Str) {
  for line in lines_to_spoil {
    for at in 0..=line.size {
      message = outcome(concat(["halt\n", line[..at], stray, line[at..]]))
      expect message.starts_with("line 2: ") and message.ends_with("; U+{code} is not ASCII")
    }
  }
}

test "a message gives the code of its word's first character outside ASCII" (
  first: NotAscii,
  second: NotAscii,
) {
  code = Int(first).to_radix(16, 4).upper_ascii()
  for rest in ["", "{second}", "x".repeat(100)] {
    expect_code_wherever_it_stands("{first}{rest}", code)
  }
}

test "the lowest and highest codes are given, and so are those that a message escapes" {
  (stray, code) = each(
    ("\u{80}", "0080"),
    ("\u{202E}", "202E"),
    ("\u{10FEFF}", "10FEFF"),
    ("\u{10FFFF}", "10FFFF"),
  )
  expect_code_wherever_it_stands(stray, code)
}

test "bytes that aren't UTF-8 count as U+FFFD" {
  for byte in 128..256 { expect_code_wherever_it_stands([u8(byte)], "FFFD") }
  expect_code_wherever_it_stands([0xEF, 0xBB, 0xC3, 0xA9], "FFFD")
}

test "a character that a message doesn't quote isn't named" {
  expect outcome("bogus café") == "line 1: expected an instruction, but found bogus"
  for size in [79, 80] {
    shown = "x".repeat(size)
    expect outcome("{shown}é") == "line 1: the word \"{shown}...\" is too long"
  }
}

test "a 257th instruction is refused where it arises" {
  expect outcome("halt\n".repeat(256) + "\nadd r1 r1 r1\nbogus")
    == "line 258: with this add, the program has more than 256 instructions"
}

test "a label names the next instruction's address, even if none follows" {
  expect outcome("halt\n  a:jz r1 A\nb:\n\nA: jnz r2 a\njz r3 b\njz r4 end\nend:")
    == "0000 e102 f201 e302 e405"
  for (halts, jump) in [(254, "e0ff"), (255, "e000")] {
    expect outcome("jz r0 end\n{"halt\n".repeat(halts)}end:").starts_with(jump)
  }
}

test "a name may look like anything but an address" {
  name = each("a", "_", "_1", "ag", "add", "dead", "r1", "const", "init", "x".repeat(32))
  expect outcome("halt\n{name}: jz r0 {name}") == "0000 e001"
}

test "a bad name is refused where it's defined or used" {
  for name in ["ad", "F0", "00"] {
    expect outcome("{name}: halt").starts_with("line 1: the label {name} must be 1 to 32 ")
  }

  for name in ["5", "1st", "100", "0x05", "-1", "a-b", "x".repeat(33)] {
    expect outcome("{name}: halt").starts_with("line 1: the label {name} must be 1 to 32 ")
    expect outcome("jz r0 {name}\nbogus")
      == "line 1: expected a label or two hex digits, but found {name}"
  }

  expect outcome("café:").starts_with("line 1: the label \"café\" must be 1 to 32 ")
}

test "only a line's first word can be a label" {
  expect outcome("a: b: halt") == "line 1: expected an instruction, but found b:"
  expect outcome("a:: halt") == "line 1: expected an instruction, but found :"
  expect outcome("a : halt") == "line 1: expected an instruction, but found a"
  expect outcome(": halt") == "line 1: expected an instruction, but found :"
  expect outcome("halt a:") == "line 1: expected nothing more, but found a:"
}

test "there may be 1,000 labels, all different" {
  labels = List.filled_by(1000, number => "label{number}:\n").join("")
  expect outcome("halt\n{labels}jz r0 label999") == "0000 e001"
  expect outcome("{labels}extra:")
    == "line 1001: with extra, the program has more than 1,000 labels"
  expect outcome("{labels}label7:") == "line 1001: the label label7 is defined twice"
}

test "the first use of an undefined label is reported, if nothing else is wrong" {
  text = "Loop: addi r1 1\njnz r1 loop\njz r1 gone\njz r1 loop\n"
  expect outcome(text) == "line 2: the label loop isn't defined"
  expect outcome(text + "Loop:") == "line 5: the label Loop is defined twice"
  expect outcome(text + "bogus") == "line 5: expected an instruction, but found bogus"
}

fn constant(value: Str) -> Text { outcome("const r1 {value}") }

test constant {
  "0"           => "1100"
  "255"         => "11ff"
  "256"         => "1101 2100"
  "1071"        => "1104 212f"
  "65535"       => "11ff 21ff"
  "0x10000"     => "1101 2100 2100"
  "0xffffff"    => "11ff 21ff 21ff"
  "0x1000000"   => "1101 2100 2100 2100"
  "-1"          => "11ff 21ff 21ff 21ff"
  "-2147483648" => "1180 2100 2100 2100"
  "4294967296"  => "line 1: expected a value from -2147483648 to 4294967295, but found 4294967296"
  "1 2"         => "line 1: expected nothing more, but found 2"
}

test "each instruction of a const has its own address" {
  expect outcome("a: const r1 256\nb: jz r0 a\njz r0 b") == "1101 2100 e000 e002"
  expect assemble("const r1 -1\n".repeat(64)).bytes.size == 512
  expect outcome("halt\n" + "const r1 -1\n".repeat(64))
    == "line 65: with this const, the program has more than 256 instructions"
}

fn init(words: Str) -> Text {
  outcome("init [4] 0 0\ninit r4 0\nhere: init {words}\njz r0 here")
}

test init {
  "r1 1"        => "e000"
  "[254] 1 2"   => "e000"
  "[254] 1 2 3" => "line 3: the value 3 would go past memory word 255"
  "r1 1 2"      => "line 3: expected nothing more, but found 2"
  "r4 0"        => "line 3: r4 is given a starting value twice"
  "[5] 0"       => "line 3: [5] is given a starting value twice"
  "[2] 1 2 3 x" => "line 3: [4] is given a starting value twice"
  "[1]"         => "line 3: after \"init [1]\", expected a value from -2147483648 to 4294967295"
}

test "one line can fill memory with the longest numbers, even after 256 instructions" {
  values = List.filled_by(256, address => (1000 + address).zero_pad(32)).join(" ")
  text = "{"halt\n".repeat(256)}end: init [{"0".repeat(32)}] {values}"
  inits = assemble(text).inits
  for address in 0..256 {
    expect inits.get(:memory(u8(address))) == u32(1000 + address)
  }

  expect outcome("{text} 7 8") == "line 257: the value 7 would go past memory word 255"
}

// The rest of this file compares the assembler with a plain one.

fn expect_modeled_answer(text: Str, piece_size: Size) {
  model = modeled_assembly(text) catch wrong {
    expect assemble(text, piece_size) fails BadLine(bad) and bad.line_number == wrong.number
    return
  }

  image = assemble(text, piece_size)
  expect image.bytes.chunks(2).map(word => Int(word.load_be16(0))) == model.words
  expect image.labels.size == model.labels.size
  for name, address in model.labels { expect image.address_of(:label(name)) == address }
  for at in 0..16 + 256 {
    given = image.inits.get(if at < 16 { :register(u8(at)) } else { :memory(u8(at - 16)) })
    expect given.map(value => Int(value)) == model.places.get(at)
  }
}

test "every short line is read as the plain assembler reads it" {
  first = each("b: halt set append addi shr load store jz jnz illegal const init".words().list())
  words = ["r1", "r15", "[r2]", "[254]", "-128", "10", "0xC8", "0300", "a", "a:", "halt", "#"]
  var lines: List<Text> = [first]
  for _ in 0..3 {
    lines += lines.flat_map(line => words.map(word => "{line} {word}"))
  }

  for line in Set.of(lines) { expect_modeled_answer("a: halt\n{line}\n", 4096) }
}

test "every short number is read as the plain assembler reads it, wherever it is in a list" {
  before = each("init r1 ", "init r1 1,", "init [0] ", "init [0] 1,", "init [0] 1 2\t")
  var words: List<Text> = [""]
  for _ in 0..4 {
    words = words.flat_map(word => ["0", "1", "9", "x", "-"].map(next => "{word}{next}"))
    for word in words { expect_modeled_answer("halt\n{before}{word}\n", 4096) }
  }
}

type Statement =
  | blank
  | printed(u16)
  | jump(label: Few)
  | constant(register: Few, i32)
  | init_register(Few, u32)
  | init_memory(from_end: Few, i32, u32)
  | filler  // Two of these nearly fill the program.

data Line { label: Few?, statement: Statement, has_comment: Bool, end: LineEnd }
type Lines = List<Line> where it.size <= 10

table LineEnd | spelling: Str {
  lf          | "\n"
  cr          | "\r"
  cr_lf       | "\r\n"
}

table Statement.spelling(self) -> Text {
  :blank                                => ""
  :printed(word)                        => instruction.decode(word).assembly()
  :jump(label)                          => "jnz,r1,_{label}"
  :constant(register, value)            => "\tconst\tr{register}, {value}"
  :init_register(register, value)       => "init r{register} 0x{value.hex(1)} "
  :init_memory(from_end, first, second) => " init [{255 - from_end}] {first},{second}"
  :filler                               => "const r9 -1\n".repeat(31) + "halt"
}

fn Line.spelling(self) -> Text {
  label = @label.map(number => "_{number}:") else ""
  comment = if @has_comment { "# x: halt" } else { "" }
  "{label}{@statement.spelling()}{comment}{@end.spelling}"
}

test "any file is read as the plain assembler reads it" (lines: Lines, piece_size: PieceSize) {
  start = each("", mark)
  expect_modeled_answer(start + lines.map(line => line.spelling()).join(""), piece_size)

  // With each label defined once, far more of the files are right.
  var mended = "{start}"
  for at, line in lines { mended.add(Line { ..line, label: Few.of(at) }.spelling()) }
  for at in lines.size..8 { mended.add("\n _{at}:") }
  expect_modeled_answer(mended, piece_size)
}
