// Turns lines of assembly into a program's bytes and starting values.
import ./image { Image }
import ./inits { Inits }
import ./instruction { Address, Instruction, Operation, Register, address_count }
import ./mistake { BadLine, Mistake }
import ./state { Registers, evaluate }
import ./syntax { max_labels }
import ./words { Words }

pub type Assembler {
  code: List<u16> = [],
  labels: Map<Text, Address> = Map(),
  label_uses: List<LabelUse> = [],
  inits: Inits = Inits.new(),
}
  // However long the text is, no more than a program's worth is kept.
  claim @label_uses.size <= @code.size <= address_count and @labels.size <= max_labels

// A jump whose destination is left as 00 until all the labels are known.
type LabelUse { name: Text, jump: Address, line_number: Int }

pub fn Assembler.new() -> Assembler { Assembler {} }

pub fn Assembler.add_label(edit self, name: Str) {
  if not syntax.is_name(name) { fail Mistake(:bad_label, name) }
  if @labels.has(name) { fail Mistake(:repeated_label, name) }
  if @labels.size == max_labels { fail Mistake(:too_many_labels, name) }
  @labels[name] = @next_address()
}

// The address after ff is 00.
fn Assembler.next_address(self) -> Address { u8.wrap(@code.size) }

pub fn Assembler.add_line(edit self, edit words: Words, line_number: Int) {
  claim if old words.cut_off_at is not none { fails }

  mnemonic = words.next(:mnemonic, word => some("{word}"))
  match mnemonic {
    "init" => @inits.add(edit words)
    "const" => {
      target = read_register(edit words)
      for part in expand_const(target, words.next(:value, syntax.value)) { @push(mnemonic, part) }
    }
    "jz" | "jnz" => @add_jump(mnemonic, edit words, line_number)
    else => @push(mnemonic, read_instruction(mnemonic, edit words))
  }

  words.finish()
}

fn Assembler.add_jump(edit self, mnemonic: Str, edit words: Words, line_number: Int) {
  tested = read_register(edit words)
  target = words.next(:target, syntax.target)
  destination = if target is :address(address) { address } else { 0 }
  jump = @next_address()
  if mnemonic == "jz" {
    @push(mnemonic, :jump_if_zero(tested, destination))
  } else {
    @push(mnemonic, :jump_unless_zero(tested, destination))
  }

  if target is :label(name) { @label_uses.push(LabelUse { name, jump, line_number }) }
}

fn Assembler.push(edit self, mnemonic: Str, given: Instruction) {
  if @code.size == address_count { fail Mistake(:too_many_instructions, mnemonic) }
  @code.push(given.encode())
}

// Returns one set and the fewest appends that make the value.
fn expand_const(target: Register, value: u32) -> List<Instruction> {
  claim 1 <= result.size <= 4 and result[0] is :set(_, _)
  claim every at in 1..result.size { result[at] is :append(_, _) }

  // Whatever the registers held, the target gets the value, and no other changes.
  claim every before: Registers {
    every register: Register {
      registers_after(result, before)[register]
        == if register == target { value } else { before[register] }
    }
  }

  // The value wouldn't fit in one byte fewer.
  claim result.size == 1 or value >> (8 * (result.size - 1)) != 0

  bytes = value.be_bytes()
  first = bytes.find_where(byte => byte != 0) else (bytes.size - 1)
  [Instruction.set(target, bytes[first])]
    + bytes[first + 1..].map(byte => Instruction.append(target, byte))
}

spec fn registers_after(code: [Instruction], before: Registers) -> Registers {
  last = code.last() else return before
  var registers = registers_after(code[..code.size - 1], before)
  if evaluate(last, registers).effect is :assign(target, value) { registers[target] = value }
  registers
}

fn read_instruction(mnemonic: Str, edit words: Words) -> Instruction {
  match mnemonic {
    "halt" => :halt
    "set" => :set(read_register(edit words), words.next(:set_byte, syntax.byte))
    "append" => :append(read_register(edit words), words.next(:byte, syntax.byte))
    "addi" => :add_constant(read_register(edit words), words.next(:signed_byte, syntax.signed_byte))
    "load" => :load(read_register(edit words), words.next(:pointer, syntax.pointer))
    "store" => :store(read_register(edit words), words.next(:pointer, syntax.pointer))
    "illegal" => :illegal(words.next(:illegal_word, syntax.illegal_word))
    else => {
      operation = Operation.all.first_where(known => instruction.mnemonic(known) == mnemonic)
        else fail Mistake(:wrong_word(:mnemonic), mnemonic)
      target = read_register(edit words)
      :compute(operation, target, read_register(edit words), read_register(edit words))
    }
  }
}

fn read_register(edit words: Words) -> Register { words.next(:register, syntax.register) }

pub fn Assembler.finish(self) -> Image {
  var bytes = List<u8>()
  for word in @code { bytes.put_be16(word) }
  for use in @label_uses {
    bytes[2 * Int(use.jump) + 1] = @labels.get(use.name) else fail BadLine {
      line_number: use.line_number,
      mistake: Mistake(:undefined_label, use.name),
    }
  }

  Image { bytes, inits: @inits, labels: @labels }
}
