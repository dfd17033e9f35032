// Programs, starting values and delays for the other modules' tests.
import ./delays { Delays }
import ./program { Program, StartingValues }

pub fn program_of(words: [u16], start: StartingValues = StartingValues {}) -> Program {
  var bytes = List<u8>()
  for word in words { bytes.put_be16(word) }
  Program.load(bytes, start) catch _ { panic("a test's program has from 1 to 256 instructions") }
}

// With so few names or places to choose from, generated ones are often repeated.
pub type Few = Int where 0 <= it < 8

// A generated instruction. With few registers and addresses, instructions often depend on each
// other, and jumps often land in the program.
pub data Sketch {
  opcode: Digit,
  first: LowRegister,
  second: LowRegister,
  third: LowRegister,
  byte: u8,
}

pub data ProgramSketch { body: Sketches, ending: Ending }

pub type Sketches = List<Sketch> where it.size <= 24
pub type Digit = u16 where it < 16
pub type LowRegister = u16 where it < 4
pub type Ending = halt | fall_off | wrap_around

// These give the registers something to work on.
const usual_opening: List<u16> = [0x1103, 0x12C9, 0x33F7]

// `or r0 r0 r0` leaves the starting values alone, and keeps a program from being empty.
pub const idle_opening: List<u16> = [0x8000]

pub fn words_of(sketch: ProgramSketch, opening: [u16] = usual_opening) -> List<u16> {
  var words = copy opening

  // A jump may land on the ending, or just past it.
  destinations = words.size + sketch.body.size + 2
  for each_sketch in sketch.body { words.push(word_of(each_sketch, destinations)) }
  match sketch.ending {
    :halt => words.push(0x0000)
    :fall_off => {}
    :wrap_around => {
      words.push(0xEFFE)  // jz r15 fe, which is always taken
      words.grow_to(256, 0x3001)
    }
  }

  words
}

fn word_of(sketch: Sketch, destinations: Int) -> u16 {
  // One load or store in four is illegal, as is any word below 1000 but 0000.
  stray_digit = if sketch.byte % 4 == 3 { u16(sketch.byte % 16) } else { 0 }
  low_byte = match sketch.opcode {
    0x0 => stray_digit
    0x1..=0x3 => u16(sketch.byte)
    0xC | 0xD => (sketch.second << 4) | stray_digit
    0xE | 0xF => u16(Int(sketch.byte) % destinations)
    else => (sketch.second << 4) | sketch.third
  }

  (sketch.opcode << 12) | (sketch.first << 8) | low_byte
}

// Generated starting values. A register often holds an address, so that loads and stores work, and
// every memory word is different.
pub data StartSketch { registers: [Content; 4], memory_seed: u32 }
pub type Content = address(u8) | number(u32)

pub fn start_of(sketch: StartSketch) -> StartingValues {
  var start = StartingValues {}
  for register, content in sketch.registers {
    start.registers[register] = match content {
      :address(address) => address
      :number(number) => number
    }
  }

  for address in 0..256 {
    start.memory[address] = sketch.memory_seed ^ u32(255 - address)
  }

  start
}

// Each way to stop, right after each kind of instruction that it might wrongly wait for or be
// abandoned by. Generated programs meet these only by chance.
pub fn stopping_programs() -> List<List<u16>> {
  // r2 is too large for an address. The jumps land on the stop, on what follows it, and nowhere.
  leads: List<u16> = [0x1105, 0x32FF, 0x5100, 0xC100, 0xD200, 0xE002, 0xE003, 0xE080, 0xF000]
  stops: List<List<u16>> = [
    [],
    [0x0000],
    [0x0111],
    [0xC011],
    [0xD10F],
    [0xC120],
    [0xD120],
    [0xC121, 0x3101],
  ]
  leads.flat_map(lead => stops.map(stop => [u16(0x32F7), lead] + stop))
}

// Generated delays. They're mostly small, so that events often tie, but a few are far longer.
pub type Short = Int where 0 <= it <= 7
pub data DelaySketch { lengths: [Short; 8] }

pub fn delays_of(sketch: DelaySketch) -> Delays {
  lengths = sketch.lengths.map(length => if length == 7 { 60 } else { length })
  Delays {
    fetch: lengths[0] + 1,
    decode: lengths[1] + 1,
    execute: lengths[2] + 1,
    write: lengths[3] + 1,
    carry: lengths[4],
    memory: lengths[5],
    handshake: lengths[6],
    branch: lengths[7],
  }
}

// Generated delays of every size, up to the longest that's allowed.
pub type Exponent = Int where 0 <= it <= 6
pub data DelayScales { exponents: [Exponent; 8], is_just_under: Bool }

pub fn delays_at(scales: DelayScales) -> Delays {
  lengths = scales.exponents.map(exponent => Int(10).pow(exponent) - Int(scales.is_just_under))
  Delays {
    fetch: max(lengths[0], 1),
    decode: max(lengths[1], 1),
    execute: max(lengths[2], 1),
    write: max(lengths[3], 1),
    carry: lengths[4],
    memory: lengths[5],
    handshake: lengths[6],
    branch: lengths[7],
  }
}

// The usual delays, the shortest, and then each one in turn far longer than the rest.
pub fn uneven_delays() -> List<Delays> {
  [Delays {}] + List.filled_by(9, long => {
    var lengths: [Short; 8] = [0; 8]
    if long > 0 { lengths[long - 1] = 7 }
    delays_of(DelaySketch { lengths })
  })
}
