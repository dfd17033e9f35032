// The instruction set. An instruction is 16 bits, and each of its four hex digits is a field, so
// that a program can be assembled by hand. README.md has the table.

pub const register_count = 16

pub type Register = u8 where it < register_count

// The position of an instruction in the program, or of a word in the data memory.
pub type Address = u8
pub const address_count = 256

pub type Operation = add | sub | bit_and | bit_or | bit_xor | shift_left | shift_right | less

pub type Instruction =
  | halt
  | set(target: Register, byte: u8)
  | append(target: Register, byte: u8)
  | add_constant(target: Register, constant: i8)
  | compute(operation: Operation, target: Register, left: Register, right: Register)
  | load(target: Register, pointer: Register)
  | store(source: Register, pointer: Register)
  | jump_if_zero(tested: Register, destination: Address)
  | jump_unless_zero(tested: Register, destination: Address)
  | illegal(word: u16)
  | missing  // What's fetched from past the end of the program.

pub fn decode(word: u16) -> Instruction {
  first = Register(u8((word >> 8) & 0xF))
  second = Register(u8((word >> 4) & 0xF))
  third = Register(u8(word & 0xF))
  byte = u8.wrap(word)
  match word >> 12 {
    0x0 if word == 0 => :halt
    0x1 => :set(first, byte)
    0x2 => :append(first, byte)
    0x3 => :add_constant(first, i8.wrap(byte))
    0x4 => :compute(:add, first, second, third)
    0x5 => :compute(:sub, first, second, third)
    0x6 => :compute(:less, first, second, third)
    0x7 => :compute(:bit_and, first, second, third)
    0x8 => :compute(:bit_or, first, second, third)
    0x9 => :compute(:bit_xor, first, second, third)
    0xA => :compute(:shift_left, first, second, third)
    0xB => :compute(:shift_right, first, second, third)
    0xC if third == 0 => :load(first, second)
    0xD if third == 0 => :store(first, second)
    0xE => :jump_if_zero(first, byte)
    0xF => :jump_unless_zero(first, byte)
    else => :illegal(word)
  }
}

pub fn Instruction.encode(self) -> u16 {
  match self {
    :halt => 0
    :set(target, byte) => pack(0x1, target, byte)
    :append(target, byte) => pack(0x2, target, byte)
    :add_constant(target, constant) => pack(0x3, target, u8.wrap(constant))
    :compute(operation, target, left, right) =>
      pack(opcode_of(operation), target, 16 * left + right)
    :load(target, pointer) => pack(0xC, target, 16 * pointer)
    :store(source, pointer) => pack(0xD, source, 16 * pointer)
    :jump_if_zero(tested, destination) => pack(0xE, tested, destination)
    :jump_unless_zero(tested, destination) => pack(0xF, tested, destination)
    :illegal(word) => word
    :missing => panic("a missing instruction has no word")
  }
}

fn pack(opcode: u8, first: Register, low_byte: u8) -> u16 { 4096 * opcode + 256 * first + low_byte }

table opcode_of(operation: Operation) -> u8 {
  :add         => 0x4
  :sub         => 0x5
  :less        => 0x6
  :bit_and     => 0x7
  :bit_or      => 0x8
  :bit_xor     => 0x9
  :shift_left  => 0xA
  :shift_right => 0xB
}

pub proof fn encoding_loses_nothing(word: u16, given: Instruction) {
  claim decode(word) != :missing and decode(word).encode() == word
  claim if given is not :illegal(_) | :missing { decode(given.encode()) == given }
}

// Returns the registers that the instruction reads. If there's only one, it's given twice.
pub fn Instruction.operands(self) -> (Register, Register)? {
  match self {
    :halt | :set(_, _) | :illegal(_) | :missing => none
    :append(only, _) | :add_constant(only, _) | :load(_, only) => (only, only)
    :jump_if_zero(only, _) | :jump_unless_zero(only, _) => (only, only)
    :compute(_, _, one, other) | :store(one, other) => (one, other)
  }
}

pub fn Instruction.reads(self, register: Register) -> Bool {
  @operands() is some((one, other)) and (register == one or register == other)
}

pub table mnemonic(operation: Operation) -> Str {
  :add         => "add"
  :sub         => "sub"
  :less        => "less"
  :bit_and     => "and"
  :bit_or      => "or"
  :bit_xor     => "xor"
  :shift_left  => "shl"
  :shift_right => "shr"
}

pub fn Instruction.assembly(self) -> Text {
  match self {
    :halt => "halt"
    :set(target, byte) => "set r{target} {byte}"
    :append(target, byte) => "append r{target} {byte}"
    :add_constant(target, constant) => "addi r{target} {constant}"
    :compute(operation, target, left, right) => "{mnemonic(operation)} r{target} r{left} r{right}"
    :load(target, pointer) => "load r{target} [r{pointer}]"
    :store(source, pointer) => "store r{source} [r{pointer}]"
    :jump_if_zero(tested, destination) => "jz r{tested} {destination.hex(2)}"
    :jump_unless_zero(tested, destination) => "jnz r{tested} {destination.hex(2)}"
    :illegal(word) => "illegal {word.hex(4)}"
    :missing => "(past the end)"
  }
}
