import ./emulator
import ./samples { ProgramSketch, program_of, words_of }
import ./timing_model { modeled_run }

test period {
  Delays {}                => 38
  Delays { carry: 0 }      => 18
  Delays { fetch: 50 }     => 50
  Delays { decode: 51 }    => 51
  Delays { memory: 100 }   => 106
  Delays { branch: 100 }   => 106
  Delays { handshake: 99 } => 38
}

// With these delays the self-timed machine moves in lockstep, as if on a clock of 1 ns.
const lockstep = Delays {
  fetch: 1,
  decode: 1,
  execute: 1,
  write: 1,
  carry: 0,
  memory: 0,
  handshake: 0,
  branch: 0,
}

fn cycles_for(words: [u16]) -> Int {
  var clock = Clocked.new()
  _ = emulator.run(program_of(words), Delays {}, 100, none, (running, move) => {
    if move == :finish(:write) { _ = clock.add(running.stages.latch(:write).work) }
  })

  clock.cycles
}

test cycles_for {
  [0x0000]                 => 4
  [0x1101, 0x1202, 0x0000] => 6
  [0x1101, 0x4211, 0x0000] => 7  // Waiting for a register costs a cycle.
  [0xF001, 0x0000]         => 5
  [0xE001, 0x0000]         => 7  // A taken branch costs two.
}

test "the clocked times are the self-timed machine's when it's in lockstep" (
  sketch: ProgramSketch,
) {
  var clock = Clocked.new(), times = [[0; 4]; 4]
  _ = emulator.run(program_of(words_of(sketch)), lockstep, 60, none, (running, move) => match move {
    :start(stage) => if stage.previous() is some(sender) { times[Int(stage)] = times[Int(sender)] }
    :finish(stage) => {
      times[Int(stage)][Int(stage)] = running.now()
      if stage == :write {
        expect clock.add(running.stages.latch(:write).work) == times[3]
      }
    }
    else => {}
  })
}

test "the clocked times are the model's" (sketch: ProgramSketch) {
  words = words_of(sketch)
  var clock = Clocked.new(), cycles = List<List<Int>>()
  _ = emulator.run(program_of(words), Delays {}, 60, none, (running, move) => {
    if move == :finish(:write) {
      cycles.push(copy clock.add(running.stages.latch(:write).work)[..])
    }
  })

  completed = modeled_run(words, Delays {}, 60).passages.filter(passage => not passage.is_stale())
  expect cycles == completed.map(passage => passage.clocked_cycles)
}
