test longest_chain {
  0, 0, false                     => 0
  0xFFFF_FFFF, 0, false           => 0  // Every position could pass a carry on, but none gets one.
  1, 1, false                     => 1
  0xFFFF_FFFF, 0xFFFF_FFFF, false => 1  // Each position makes its own carry, without waiting.
  0x0F, 1, false                  => 4
  0xFF_0007, 0x01_0001, false     => 8  // Two chains run side by side.
  0x8000_0000, 0x8000_0000, false => 1
  0xFFFF_FFFF, 1, false           => 32
  0, 0, true                      => 0
  0x07, 0, true                   => 3
  0xFFFF_FFFF, 0, true            => 32
}

test "a chain of every length is measured, wherever it starts" {
  for start in 0..word_bits {
    for length in 1..=word_bits - start {
      ones = u32(((1 << length) - 1) << start)
      expect add(ones, u32(1) << start, false).longest_chain == length
    }
  }
}

test "the adder agrees with arithmetic, and with a ripple" (a: u32, b: u32, carry_in: Bool) {
  sum = add(a, b, carry_in)
  expect sum.value == u32.wrap(Int(a) + b + Int(carry_in))
  expect sum.longest_chain == rippled_chain(a, b, carry_in)
}

expect subtract(5, 5) == Sum { value: 0, carry_out: true, longest_chain: 32 }
expect subtract(0, 1) == Sum { value: 0xFFFF_FFFF, carry_out: false, longest_chain: 0 }
