expect parse("110a 42 21\r\n\n\tF101# jnz 00\n# 1234\n0000")
  == [0x11, 0x0A, 0x42, 0x21, 0xF1, 0x01, 0, 0]

expect parse("") == []
expect parse("1100\n110\n") fails NotHex { line_number: 2 }
expect parse("1100 set r1 0") fails NotHex { line_number: 1 }
