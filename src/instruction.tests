fn disassemble(word: u16) -> Text { decode(word).assembly() }

test disassemble {
  0x0000 => "halt"
  0x11FF => "set r1 255"
  0x2F10 => "append r15 16"
  0x327F => "addi r2 127"
  0x3280 => "addi r2 -128"
  0x4123 => "add r1 r2 r3"
  0x5123 => "sub r1 r2 r3"
  0x6DEF => "less r13 r14 r15"
  0x7123 => "and r1 r2 r3"
  0x8123 => "or r1 r2 r3"
  0x9123 => "xor r1 r2 r3"
  0xA123 => "shl r1 r2 r3"
  0xB123 => "shr r1 r2 r3"
  0xC120 => "load r1 [r2]"
  0xD120 => "store r1 [r2]"
  0xE10A => "jz r1 0a"
  0xF1FF => "jnz r1 ff"
  0x0001 => "illegal 0001"
  0xC121 => "illegal c121"
  0xD12F => "illegal d12f"
}

fn registers_read(word: u16) -> List<Int> {
  List.filled_by(register_count, n => n).filter(n => decode(word).reads(Register(u8(n))))
}

test registers_read {
  0x0000 => []
  0x1123 => []
  0x2123 => [1]
  0x3123 => [1]
  0x4123 => [2, 3]
  0xC120 => [2]
  0xD120 => [1, 2]
  0xE123 => [1]
  0xF123 => [1]
}
