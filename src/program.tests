test "instructions are read with the high byte first, and the rest are missing" {
  program = Program.load([0x11, 0x05, 0x00, 0x00])
  expect program.at(0) == :set(1, 5)
  expect program.at(1) == :halt
  expect program.at(2) == :missing and program.at(255) == :missing
}

test "a program has from 1 to 256 whole instructions" {
  expect Program.load([]) fails :empty
  expect Program.load([0, 0, 0]) fails :half_an_instruction
  expect Program.load(List.filled(512, u8(0))).at(255) == :halt
  expect Program.load(List.filled(514, u8(0))) fails :too_long
}
