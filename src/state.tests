import ./reference { reference_answer, reference_step }
import ./samples { ProgramSketch, program_of, words_of }

fn answer(words: [u16], limit: Int = 100) -> State {
  code = program_of(words)
  var machine = State {}
  for _ in 0..limit { machine = step(code, machine) }
  machine
}

test "a loop adds up the numbers to ten" {
  machine = answer([0x110A, 0x4221, 0x31FF, 0xF101, 0xD200, 0xC300, 0x0000])
  expect machine.registers[3] == 55 and machine.memory[0] == 55
  expect machine.stop == :halted and machine.next_address == 6
}

test "a fault stops the machine at the instruction that caused it" {
  expect answer([0x0001]) == State { stop: :illegal_instruction }
  expect answer([0x1100]) == State { next_address: 1, stop: :past_the_end }
  expect answer([0x1101, 0x2100, each(0xC210, 0xD210)]).stop == :bad_address(256)
}

test "the address after ff is 00" {
  machine = answer(List.filled(256, u16(0x3101)), limit: 257)
  expect machine.registers[1] == 257 and machine.next_address == 1
}

test "every word does what the reference does" {
  var before = State {}
  before.registers = [
    0, 1, 2, 31, 32, 33, 255, 256, 0x7FFF_FFFF, 0x8000_0000, 0xFFFF_FFFF, 0xFFFF_FFFE,
    0x1234_5678, 0xDEAD_BEEF, 7, 128,
  ]
  for address in 0..address_count { before.memory[address] = u32(1000 + address) }
  for number in 0..=0xFFFF {
    var expected = copy before, actual = copy before
    reference_step([u16(number)], edit expected)
    actual.apply(evaluate(instruction.decode(u16(number)), before.registers).effect)
    expect actual == expected
  }
}

test "programs do what the reference does" (sketch: ProgramSketch) {
  words = words_of(sketch)
  expect answer(words) == reference_answer(words, 100)
}
