// How each kind of word is written, in assembly and in options.
import ./instruction { Address, Register }

const max_number_size = 32
pub const max_name_size = 32
pub const max_labels = 1000

// Something that can be given a starting value.
pub type Place = register(Register) | memory(Address)

pub type Target = address(Address) | label(Text)

// A number that doesn't fit an Int is none too, since it's outside every range.
pub fn number(word: Str) -> Int? {
  if word.size > max_number_size { return none }
  if word.strip_prefix("0x") is some(digits) { return digits.parse_digits(16) }
  if word.strip_prefix("-") is some(digits) { return -(try digits.parse_digits(10)) }
  word.parse_digits(10)
}

pub fn byte(word: Str) -> u8? { u8.of(try number(word)) }

pub fn signed_byte(word: Str) -> i8? { i8.of(try number(word)) }

pub fn value(word: Str) -> u32? {
  claim match number(word) {
    some(exact) if 0 <= exact <= 4_294_967_295 => result is some(kept) and kept == exact
    some(exact) if -2_147_483_648 <= exact < 0 =>
      result is some(kept) and kept == exact + 4_294_967_296
    else => result is none
  }

  written = try number(word)
  if written < 0 { u32.wrap(try i32.of(written)) } else { u32.of(written) }
}

// Whether the word is like the 071 of 1,071, which is seldom meant as a value of its own.
pub fn looks_split_off(word: Str) -> Bool {
  word.size == 3 and word.starts_with("0") and word.bytes.all(character => character.is_digit())
}

pub fn register(word: Str) -> Register? {
  digits = try word.strip_prefix("r")
  if digits.size > 1 and digits.starts_with("0") { return none }
  Register.of(try u8.of(try digits.parse_digits(10)))
}

pub fn pointer(word: Str) -> Register? { register(try inside_brackets(word)) }

pub fn place(word: Str) -> Place? {
  if register(word) is some(named) { return :register(named) }
  :memory(try byte(try inside_brackets(word)))
}

fn inside_brackets(word: Str) -> Str? { (try word.strip_prefix("[")).strip_suffix("]") }

pub fn target(word: Str) -> Target? {
  if is_name(word) { return :label(word) }
  :address(try u8.of(try hex_digits(word, 2)))
}

pub fn is_name(word: Str) -> Bool {
  1 <= word.size <= max_name_size
    and word.bytes.all(
      character => character.is_letter() or character.is_digit() or character == '_'
    )
    and not word[0].is_digit()
    and hex_digits(word, 2) is none
}

pub fn illegal_word(word: Str) -> u16? {
  bits = try u16.of(try hex_digits(word, 4))
  if instruction.decode(bits) is :illegal(_) { bits } else { none }
}

fn hex_digits(word: Str, count: Size) -> Int? {
  if word.size == count { word.parse_digits(16) } else { none }
}
