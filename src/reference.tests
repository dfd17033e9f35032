// A plain interpreter, written from README.md's table. It shares no code with the emulator.
import ./program { StartingValues }
import ./state { State }

const word_values = 1 << 32

pub fn reference_step(words: [u16], edit machine: State) {
  if machine.stop is not none { return }
  word = Int(words.get(machine.next_address) else {
    machine.stop = :past_the_end
    return
  })

  (opcode, d, byte) = (word / 4096, word / 256 % 16, word % 256)
  own = Int(machine.registers[d])
  a = Int(machine.registers[byte / 16])
  b = Int(machine.registers[byte % 16])
  var next = (Int(machine.next_address) + 1) % 256

  if opcode == 0 {
    machine.stop = if word == 0 { :halted } else { :illegal_instruction }
  } else if opcode == 12 or opcode == 13 {
    if byte % 16 != 0 {
      machine.stop = :illegal_instruction
    } else if a > 255 {
      machine.stop = :bad_address(u32(a))
    } else if opcode == 12 {
      machine.registers[d] = machine.memory[a]
    } else {
      machine.memory[a] = u32(own)
    }
  } else if opcode == 14 or opcode == 15 {
    if (own == 0) == (opcode == 14) { next = byte }
  } else {
    value = match opcode {
      1 => byte
      2 => own * 256 + byte
      3 => own + if byte < 128 { byte } else { byte - 256 }
      4 => a + b
      5 => a - b
      6 => Int(a < b)
      7 => a & b
      8 => a | b
      9 => a ^ b
      10 => if b < 32 { a * Int(2).pow(b) } else { 0 }
      else => if b < 32 { a / Int(2).pow(b) } else { 0 }
    }

    machine.registers[d] = u32(value.floor_mod(word_values))
  }

  if machine.stop is none { machine.next_address = u8(next) }
}

pub fn reference_answer(
  words: [u16],
  limit: Int,
  start: StartingValues = StartingValues {},
) -> State {
  var machine = State { registers: start.registers, memory: start.memory }
  for _ in 0..limit { reference_step(words, edit machine) }
  machine
}

// Returns how many instructions are run before the program first comes to the target, or none if it
// stops or reaches the limit sooner.
pub fn reference_arrival(words: [u16], limit: Int, target: u8, start: StartingValues) -> Int? {
  var machine = State { registers: start.registers, memory: start.memory }
  for count in 1..=limit {
    reference_step(words, edit machine)
    if machine.stop is not none { return none }
    if machine.next_address == target { return count }
  }

  none
}
