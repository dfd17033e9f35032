// A plain assembler, written from README.md. It reads the whole text at once, and looks most words
// up in lists of their spellings. It shares no code with the real one.

// The places are numbered with the registers first, and then memory.
pub data ModeledProgram {
  words: List<Int> = [],
  places: Map<Int, Int> = Map(),
  labels: Map<Text, Int> = Map(),
}

pub data WrongLine { number: Int }

pub fn modeled_assembly(text: Str) -> ModeledProgram {
  var model = ModeledProgram {}, labels = Map<Text, Int>(), jumps = List<(Int, Int, Text)>()
  lines = text.trim_prefix("\u{FEFF}").replace("\r\n", "\n").replace("\r", "\n")
  for index, line in lines.lines() {
    wrong = WrongLine { number: index + 1 }
    spaced = line.cut('#').0.replace(",", " ")
    (before, after) = spaced.trim().cut(':')
    if after is not none {
      if not is_name(before) or labels.has(before) or labels.size == 1000 { fail wrong }
      labels[before] = model.words.size % 256
    }

    words = (after else before).words().list()
    if words is ["jz" | "jnz", _, name] and is_name(name) {
      jumps.push((index + 1, model.words.size, "{name}"))
    }

    if words is ["init", ..] {
      for (place, value) in (inits_of(words[1..]) else fail wrong) {
        if model.places.has(place) { fail wrong }
        model.places[place] = value
      }
    } else {
      model.words.append(code_of(words) else fail wrong)
      if model.words.size > 256 { fail wrong }
    }
  }

  for (number, address, name) in jumps {
    model.words[address] += labels.get(name) else fail WrongLine { number }
  }

  ModeledProgram { ..model, labels }
}

fn code_of(words: [Str]) -> List<Int>? {
  match words {
    [] => []
    ["halt"] => [0]
    ["illegal", digits] => {
      word = try digits.parse_digits(16)
      is_illegal = 0 < word < 0x1000 or (0xC000 <= word < 0xE000 and word % 16 != 0)
      if digits.size == 4 and is_illegal { [word] } else { none }
    }
    ["const", d, k] => {
      var rest = try value_of(k), appends = List<Int>()
      while rest > 255 {
        appends.insert(0, try word_of(2, d, rest % 256))
        rest /= 256
      }

      [try word_of(1, d, rest)] + appends
    }
    ["set", d, k] => [try word_of(1, d, try number_in(k, 0, 255))]
    ["append", d, k] => [try word_of(2, d, try number_in(k, 0, 255))]
    ["addi", d, k] => [try word_of(3, d, (try number_in(k, -128, 127)).floor_mod(256))]
    ["load", d, a] => [try word_of(12, d, 16 * (try register_of(a, "[", "]")))]
    ["store", d, a] => [try word_of(13, d, 16 * (try register_of(a, "[", "]")))]
    ["jz", d, t] => [try word_of(14, d, try target_of(t))]
    ["jnz", d, t] => [try word_of(15, d, try target_of(t))]
    [name, d, a, b] => {
      opcode = 4 + (try "add sub less and or xor shl shr".words().list().find(name))
      [try word_of(opcode, d, 16 * (try register_of(a)) + (try register_of(b)))]
    }
    else => none
  }
}

fn word_of(opcode: Int, d: Str, byte: Int) -> Int? {
  4096 * opcode + 256 * (try register_of(d)) + byte
}

fn inits_of(words: [Str]) -> List<(Int, Int)>? {
  [place, first, ..] = words else return none
  if words.size == 2 and register_of(place) is some(register) {
    return [(register, try value_of(first))]
  }

  if not (place.starts_with("[") and place.ends_with("]")) { return none }
  values = words[1..]
  if values[1..].any(value => is_group(value)) { return none }
  address = try number_in(place[1..place.size - 1], 0, 256 - values.size)
  var inits = List<(Int, Int)>()
  for offset, value in values { inits.push((16 + address + offset, try value_of(value))) }
  inits
}

fn is_group(word: Str) -> Bool {
  word.to_int() is some(number) and 0 <= number < 100 and word == number.zero_pad(3)
}

fn register_of(word: Str, open: Str = "", close: Str = "") -> Int? {
  List.filled_by(16, register => "{open}r{register}{close}").find_where(known => known == word)
}

fn number_in(word: Str, low: Int, high: Int) -> Int? {
  number = try if word.starts_with("0x") { word[2..].parse_digits(16) } else { word.to_int() }
  if word.size <= 32 and not word.has('+') and low <= number <= high { number } else { none }
}

fn value_of(word: Str) -> Int? {
  (try number_in(word, -2_147_483_648, 4_294_967_295)).floor_mod(4_294_967_296)
}

fn address_of(word: Str) -> Int? {
  List.filled_by(256, address => address.hex(2)).find(word.lower_ascii())
}

fn target_of(word: Str) -> Int? {
  if is_name(word) { 0 } else { address_of(word) }
}

fn is_name(word: Str) -> Bool {
  letters = "abcdefghijklmnopqrstuvwxyz_"
  lower = word.lower_ascii()
  1 <= word.size <= 32
    and letters.bytes.has(lower[0])
    and lower.bytes.all(character => "{letters}0123456789".bytes.has(character))
    and address_of(word) is none
}
