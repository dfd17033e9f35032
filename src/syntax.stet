// Reads the words of a line of assembly, or of an option, and says what's wrong with them.
import system
import ./instruction { Address, Register }

const max_number_size = 32
const max_name_size = 32

pub table Kind | description: LogLine {
  mnemonic     | "an instruction"
  register     | "a register from r0 to r15"
  pointer      | "a register in brackets, from [r0] to [r15]"
  byte         | "a number from 0 to 255"
  set_byte     | "a number from 0 to 255 (for others, use const)"
  signed_byte  | "a number from -128 to 127"
  target       | "a label or two hex digits"
  illegal_word | "four hex digits that are an illegal word"
  place        | "a register from r0 to r15, or a memory word from [0] to [255]"
  value        | "a value from -2147483648 to 4294967295"
}

pub type Mistake =
  | wrong_word(expected: Kind, word: Text)
  | missing_word(expected: Kind, so_far: Text)
  | extra_word(Text)
  | long_word(Text)
  | too_many_instructions(mnemonic: Text)
  | bad_label(Text)
  | repeated_label(Text)
  | undefined_label(Text)
  | label_without_asm(Text)
  | too_many_labels(Text)
  | given_twice(Place)
  | past_memory(word: Text)
  | split_value(word: Text)

pub Mistake is Shown {
  fn text(self) -> LogLine { "{@complaint()}{note_on_ascii(@quoted())}" }
}

// An argument's bytes that aren't UTF-8 arrive as stand-in characters, whose codes would mislead.
pub fn Mistake.text_for_option(self) -> LogLine {
  "{@complaint()}{note_on_ascii(system.raw_name_bytes(@quoted()))}"
}

fn Mistake.complaint(self) -> LogLine {
  match self {
    :wrong_word(expected, word) => "expected {expected.description}, but found {word}"
    :missing_word(expected, so_far) => "after {so_far}, expected {expected.description}"
    :extra_word(word) => "expected nothing more, but found {word}"
    :long_word(word) => "the word {word} is too long"
    :too_many_instructions(mnemonic) =>
      "with this {mnemonic}, the program has more than 256 instructions"
    :bad_label(name) => "the label {name} must be 1 to {max_name_size} ASCII letters, digits or underscores, and can't begin with a digit or be two hex digits"
    :repeated_label(name) => "the label {name} is defined twice"
    :undefined_label(name) => "the label {name} isn't defined"
    :label_without_asm(name) => "the label {name} can only be used with --asm"
    :too_many_labels(name) => "with {name}, the program has more than 1,000 labels"
    :given_twice(:register(register)) => "r{register} is given a starting value twice"
    :given_twice(:memory(address)) => "[{address}] is given a starting value twice"
    :past_memory(word) => "the value {word} would go past memory word 255"
    :split_value(word) => "the value {word} looks like part of the one before it, but numbers have no thousands separators"
  }
}

fn Mistake.quoted(self) -> Str {
  match self {
    :wrong_word(_, word) | :missing_word(_, word) | :extra_word(word) | :long_word(word) => word
    :too_many_instructions(word) | :past_memory(word) | :split_value(word) => word
    :bad_label(name) | :repeated_label(name) | :undefined_label(name) => name
    :label_without_asm(name) | :too_many_labels(name) => name
    :given_twice(_) => ""
  }
}

// Names the first character outside ASCII, since it may be invisible or look like another.
fn note_on_ascii(quoted: [u8]) -> LogLine {
  first =
    quoted.utf8_lossy().char_list().first_where(character => Int(character) > 127) else return ""
  "; U+{Int(first).hex(4).upper_ascii()} is not ASCII"
}

pub data BadLine { line_number: Int, mistake: Mistake }

pub BadLine is Shown {
  fn text(self) -> LogLine { "line {@line_number}: {@mistake}" }
}

// Something that can be given a starting value.
pub type Place = register(Register) | memory(Address)

pub type Target = address(Address) | label(Text)

// The words of one line, which are read from left to right.
pub type Words { items: [Text], position: Size = 0 }

pub fn Words.new(items: [Text]) -> Words { Words { items } }

pub fn Words.peek(self) -> read Text? { @items.get(@position) }

// Returns what `parse` makes of the next word, which has to be of the expected kind.
pub fn Words.next<T>(edit self, expected: Kind, parse: fn(Str) -> T?) -> T {
  word = @peek() else fail Mistake.missing_word(expected, @items.join(" "))
  parsed = parse(word) else fail Mistake.wrong_word(expected, word)
  @position += 1
  parsed
}

pub fn Words.finish(self) {
  if @peek() is some(word) { fail Mistake.extra_word(word) }
}

// A number that doesn't fit an Int is none too, since it's outside every range.
pub fn number(word: Str) -> Int? {
  if word.size > max_number_size { return none }
  if word.strip_prefix("0x") is some(digits) { return digits.parse_digits(16) }
  if word.strip_prefix("-") is some(digits) { return -(try digits.parse_digits(10)) }
  word.parse_digits(10)
}

pub fn byte(word: Str) -> u8? { u8.of(try number(word)) }

pub fn signed_byte(word: Str) -> i8? { i8.of(try number(word)) }

pub fn value(word: Str) -> u32? {
  claim match number(word) {
    some(exact) if 0 <= exact <= 4_294_967_295 => result is some(kept) and kept == exact
    some(exact) if -2_147_483_648 <= exact < 0 =>
      result is some(kept) and kept == exact + 4_294_967_296
    else => result is none
  }

  written = try number(word)
  if written < 0 { u32.wrap(try i32.of(written)) } else { u32.of(written) }
}

// Whether the word is like the 071 of 1,071, which is seldom meant as a value of its own.
pub fn looks_split_off(word: Str) -> Bool {
  word.size == 3 and word.starts_with("0") and word.bytes.all(character => character.is_digit())
}

pub fn register(word: Str) -> Register? {
  digits = try word.strip_prefix("r")
  if digits.size > 1 and digits.starts_with("0") { return none }
  Register.of(try u8.of(try digits.parse_digits(10)))
}

pub fn pointer(word: Str) -> Register? { register(try inside_brackets(word)) }

pub fn place(word: Str) -> Place? {
  if register(word) is some(named) { return :register(named) }
  :memory(try byte(try inside_brackets(word)))
}

fn inside_brackets(word: Str) -> Str? { (try word.strip_prefix("[")).strip_suffix("]") }

pub fn target(word: Str) -> Target? {
  if is_name(word) { return :label(word) }
  :address(try u8.of(try hex_digits(word, 2)))
}

pub fn is_name(word: Str) -> Bool {
  1 <= word.size <= max_name_size
    and word.bytes.all(
      character => character.is_letter() or character.is_digit() or character == '_'
    )
    and not word[0].is_digit()
    and hex_digits(word, 2) is none
}

pub fn illegal_word(word: Str) -> u16? {
  bits = try u16.of(try hex_digits(word, 4))
  if instruction.decode(bits) is :illegal(_) { bits } else { none }
}

fn hex_digits(word: Str, count: Size) -> Int? {
  if word.size == count { word.parse_digits(16) } else { none }
}
