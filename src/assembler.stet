// Turns lines of assembly into a program's bytes.
import ./instruction { Instruction, Operation, Register, address_count }
import ./syntax { Mistake, Words }

pub type Assembler { code: List<u16> = [] }
  // However long the text is, no more than a program's worth is kept.
  claim @code.size <= address_count

pub fn Assembler.new() -> Assembler { Assembler {} }

pub fn Assembler.add_line(edit self, line: [Text]) {
  var words = Words.new(line)
  mnemonic = words.next(:mnemonic, word => some("{word}"))
  parsed = read_instruction(mnemonic, edit words)
  words.finish()
  @push(mnemonic, parsed)
}

fn Assembler.push(edit self, mnemonic: Str, given: Instruction) {
  if @code.size == address_count { fail Mistake.too_many_instructions(mnemonic) }
  @code.push(given.encode())
}

fn read_instruction(mnemonic: Str, edit words: Words) -> Instruction {
  match mnemonic {
    "halt" => :halt
    "set" => :set(read_register(edit words), words.next(:set_byte, syntax.byte))
    "append" => :append(read_register(edit words), words.next(:byte, syntax.byte))
    "addi" => :add_constant(read_register(edit words), words.next(:signed_byte, syntax.signed_byte))
    "load" => :load(read_register(edit words), words.next(:pointer, syntax.pointer))
    "store" => :store(read_register(edit words), words.next(:pointer, syntax.pointer))
    "jz" => :jump_if_zero(read_register(edit words), words.next(:target, syntax.address))
    "jnz" => :jump_unless_zero(read_register(edit words), words.next(:target, syntax.address))
    "illegal" => :illegal(words.next(:illegal_word, syntax.illegal_word))
    else => {
      operation = Operation.all.first_where(known => instruction.mnemonic(known) == mnemonic)
        else fail Mistake.wrong_word(:mnemonic, mnemonic)
      target = read_register(edit words)
      :compute(operation, target, read_register(edit words), read_register(edit words))
    }
  }
}

fn read_register(edit words: Words) -> Register { words.next(:register, syntax.register) }

pub fn Assembler.finish(self) -> List<u8> {
  var bytes = List<u8>()
  for word in @code { bytes.put_be16(word) }
  bytes
}
