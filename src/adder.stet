// A 32-bit ripple-carry adder that knows how far its carries had to travel.

pub const word_bits = 32

// The number of bit positions that one carry comes out of: the position that makes it, and each
// position above that passes it on.
pub type ChainLength = Int where 0 <= it <= word_bits

pub data Sum { value: u32, carry_out: Bool, longest_chain: ChainLength }

pub fn add(a: u32, b: u32, carry_in: Bool) -> Sum {
  claim Int(result.value) + (Int(result.carry_out) << word_bits) == Int(a) + b + Int(carry_in)
  claim result.longest_chain == rippled_chain(a, b, carry_in)

  total = u64(a) + u64(b) + u64(Int(carry_in))
  Sum {
    value: u32.wrap(total),
    carry_out: (total >> word_bits) != 0,
    longest_chain: longest_chain(a, b, carry_in),
  }
}

// Subtracts as hardware does, by adding the complement. There's a carry out unless a < b.
pub fn subtract(a: u32, b: u32) -> Sum {
  claim result.value == a -% b and result.carry_out == (a >= b)

  add(a, ~b, carry_in: true)
}

// Moves all the carries upward at once, by 16 positions, then 8, 4, 2 and 1, and keeps each move
// that at least one carry survives.
fn longest_chain(a: u32, b: u32, carry_in: Bool) -> ChainLength {
  claim result == rippled_chain(a, b, carry_in) by bits

  // A bit of passes_n is set if the n positions that end there would all pass a carry on.
  passes_1 = a ^ b
  passes_2 = passes_1 & (passes_1 <<% 1)
  passes_4 = passes_2 & (passes_2 <<% 2)
  passes_8 = passes_4 & (passes_4 <<% 4)
  passes_16 = passes_8 & (passes_8 <<% 8)

  starts = (a & b) | (passes_1 & u32(Int(carry_in)))
  if starts == 0 { return 0 }
  Carries { positions: starts, length: 1 }
    .advanced(16, passes_16)
    .advanced(8, passes_8)
    .advanced(4, passes_4)
    .advanced(2, passes_2)
    .advanced(1, passes_1).length
}

// The positions that the carries have reached whose chains are at least this long.
data Carries { positions: u32, length: Int }

inline fn Carries.advanced(self, distance: Int, passes: u32) -> Carries {
  positions = (@positions <<% distance) & passes
  if positions == 0 { self } else { Carries { positions, length: @length + distance } }
}

// What a carry chain is, one full adder at a time. Only claims and tests call this.
pub fn rippled_chain(a: u32, b: u32, carry_in: Bool) -> Int {
  claim 0 <= result <= word_bits

  var has_carry = carry_in, length = 0, longest = 0
  for position in 0..word_bits {
    ones = ((a >> position) & 1) + ((b >> position) & 1)
    length = if ones == 2 { 1 } else if ones == 1 and has_carry { length + 1 } else { 0 }
    has_carry = length > 0
    longest = max(longest, length)
  }

  longest
}
