// A program, and the values that it starts from. Its instructions are apart from the data memory
// and can't be written, so each is the same however early it's fetched.
import ./instruction { Address, Instruction, address_count, register_count }

pub const max_bytes = 2 * address_count

pub type Program { instructions: [Instruction; address_count], pub readonly start: StartingValues }

// What the registers and the data memory hold before the first instruction.
pub data StartingValues {
  registers: [u32; register_count] = [0; register_count],
  memory: [u32; address_count] = [0; address_count],
}

pub type LoadError = empty | half_an_instruction | too_long

pub LoadError is Shown {
  fn text(self) -> LogLine {
    match self {
      :empty => "the program is empty"
      :half_an_instruction => "the program has an odd number of bytes, but an instruction takes two"
      :too_long => "the program has more than {address_count} instructions"
    }
  }
}

// Reads instructions of two bytes each, with the high byte first.
pub fn Program.load(bytes: [u8], start: StartingValues = StartingValues {}) -> Program {
  claim succeeds == (0 < bytes.size <= max_bytes and bytes.size % 2 == 0)
  claim if succeeds { result.start == start }
  claim if succeeds {
    every address: Address {
      result.at(address)
        == if bytes.be16(2 * Int(address)) is some(word) {
          instruction.decode(word)
        } else {
          Instruction.missing
        }
    }
  }

  if bytes.is_empty() { fail LoadError.empty }
  if bytes.size > max_bytes { fail LoadError.too_long }
  if bytes.size % 2 != 0 { fail LoadError.half_an_instruction }

  var instructions = [Instruction.missing; address_count]
  for at in 0..bytes.size / 2 {
    instructions[at] = instruction.decode(bytes.load_be16(2 * at))
  }

  Program { instructions, start }
}

pub fn Program.at(self, address: Address) -> Instruction { @instructions[address] }

// Whether raw bytes may really be hex or assembly.
pub fn looks_like_text(bytes: [u8]) -> Bool {
  not bytes.is_empty()
    and bytes.first_items(max_bytes).all(byte => byte >= ' ' or byte is '\t' | '\n' | '\r')
}
