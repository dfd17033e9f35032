test value {
  "0"                    => 0
  "-0"                   => 0
  "010"                  => 10
  "0x1Ce"                => 462
  "4294967295"           => 0xFFFF_FFFF
  "0xffffffff"           => 0xFFFF_FFFF
  "-1"                   => 0xFFFF_FFFF
  "-2147483648"          => 0x8000_0000
  "4294967296"           => none
  "0x100000000"          => none
  "-2147483649"          => none
  "18446744073709551617" => none
  "0xffffffffffffffff"   => none
}

test "a number is decimal, perhaps with a minus, or hex after 0x" {
  expect number(each("", "-", "0x", "+1", "--1", "1-", "-0x1", "0x-1", "0X1", "ff", "1_0", " 1"))
    is none
}

test "a number has at most 32 characters" {
  (prefix, expected) = each(("", 7), ("-", -7), ("0x", 7))
  expect number(prefix.pad_end(31, '0') + "7") == expected
  expect number(prefix.pad_end(32, '0') + "7") is none
}

test place {
  "r0"     => :register(0)
  "r10"    => :register(10)
  "r15"    => :register(15)
  "[0]"    => :memory(0)
  "[0x10]" => :memory(16)
  "[255]"  => :memory(255)
}

test "nothing else is a place" {
  expect place(each("", "r", "r16", "r256", "r01", "r00", "R1", "r-0", "r0x1", "1")) is none
  expect place(each("[", "[]", "[1", "1]", "[[1]]", "[256]", "[-1]", "[r1]")) is none
}
