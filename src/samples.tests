// Programs and delays for the other modules' tests.
import ./delays { Delays }
import ./program { Program }

pub fn program_of(words: [u16]) -> Program {
  var bytes = List<u8>()
  for word in words { bytes.put_be16(word) }
  Program.load(bytes) catch _ { panic("a test's program has from 1 to 256 instructions") }
}

// A generated instruction. With few registers and addresses, instructions often depend on each
// other, and jumps often land in the program.
pub data Sketch { opcode: Digit, first: Few, second: Few, third: Few, byte: u8 }

pub type Sketches = List<Sketch> where it.size <= 24
pub type Digit = u16 where it < 16
pub type Few = u16 where it < 4

pub fn words_of(sketches: Sketches) -> List<u16> {
  // These give the registers something to work on.
  var words: List<u16> = [0x1103, 0x12C9, 0x33F7]
  size = words.size + sketches.size + 1
  for sketch in sketches {
    low_byte = match sketch.opcode {
      0x0 => u16(0)
      0x1..=0x3 => u16(sketch.byte)
      0xC | 0xD => sketch.second << 4
      0xE | 0xF => u16(Int(sketch.byte) % size)
      else => (sketch.second << 4) | sketch.third
    }

    words.push((sketch.opcode << 12) | (sketch.first << 8) | low_byte)
  }

  words + [0x0000]
}

// Generated delays. They're mostly small, so that events often tie, but a few are far longer.
pub type Short = Int where 0 <= it <= 7
pub data DelaySketch { lengths: [Short; 8] }

pub fn delays_of(sketch: DelaySketch) -> Delays {
  lengths = sketch.lengths.map(length => if length == 7 { 60 } else { length })
  Delays {
    fetch: lengths[0] + 1,
    decode: lengths[1] + 1,
    execute: lengths[2] + 1,
    write: lengths[3] + 1,
    carry: lengths[4],
    memory: lengths[5],
    handshake: lengths[6],
    branch: lengths[7],
  }
}
