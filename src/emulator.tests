import ./reference { reference_answer, reference_step }
import ./samples {
  DelaySketch, ProgramSketch, delays_of, program_of, stopping_programs, uneven_delays, words_of,
}
import ./state { State }

// The times at which each stage finished, from fetch to write.
type Finishes = List<List<Int>>

fn finishes(words: [u16], timing: Delays, limit: Limit = 100) -> Finishes {
  var times = List.filled(4, List<Int>())
  _ = run(program_of(words), timing, limit, (running, move) => {
    if move is :finish(stage) { times[Int(stage)].push(running.now()) }
  })

  times
}

test "three instructions take the times that were worked out by hand" {
  // The add waits for r1 until 30, and 3 + 3 has chains of one bit. The halt reaches execute once
  // the add's acknowledgment is back, at 39.
  times = finishes([0x1103, 0x4211, 0x0000], Delays {})
  expect times.map(stage => copy stage[..3])
    == [[10, 22, 34], [18, 30, 42], [24, 37, 48], [30, 43, 54]]
}

test "each further bit of carry costs one carry delay" {
  ones = each(0..=8)
  words = [0x1100 + u16((1 << ones) - 1), 0x3101, 0x0000]
  expect finishes(words, Delays { carry: 100 })[2][1] == 36 + 100 * ones
}

test "a run that never halts ends at its limit" {
  ended = run(program_of([0x3101, 0xE000]), Delays {}, 7, (_, _) => {})
  expect ended.stages.completed == 7 and ended.stages.machine.registers[1] == 4
  expect ended.stages.machine.stop is none
}

test "any delays give the reference's answer" (sketch: ProgramSketch, delay_sketch: DelaySketch) {
  words = words_of(sketch)
  ended = run(program_of(words), delays_of(delay_sketch), 60, (_, _) => {})
  expect ended.stages.machine == reference_answer(words, 60)
}

// Works out the times one instruction after another, with no events: each start is the latest of
// the things that it waits for.
fn modeled_finishes(words: [u16], timing: Delays, limit: Int) -> Finishes {
  var times = List.filled(4, List<Int>()), machine = State {}, written_at = [0; 16]
  var fetch_free = 0, decode_free = 0, execute_free = 0, write_free = 0
  var branch_arrives = 0
  while machine.stop is none and times[3].size < limit {
    is_stale = fetch_free < branch_arrives
    fetched = fetch_free + timing.fetch
    decode_start = max(fetched, decode_free)
    decoded = decode_start + timing.decode
    var execute_start = max(decoded, execute_free)
    times[0].push(fetched)
    times[1].push(decoded)
    fetch_free = decode_start + timing.handshake
    if is_stale {
      decode_free = execute_start + timing.handshake
      execute_free = execute_start + timing.execute
      times[2].push(execute_free)
      continue
    }

    word = words.get(machine.next_address) else 0
    (opcode, d, a, b) = (word >> 12, (word >> 8) & 15, (word >> 4) & 15, word & 15)
    sources: List<u16> = match opcode {
      0 | 1 => []
      2 | 3 | 14 | 15 => [d]
      12 | 13 if b != 0 => []
      12 => [a]
      13 => [d, a]
      else => [a, b]
    }

    for source in sources { execute_start = max(execute_start, written_at[source]) }
    values = machine.registers
    chain = match opcode {
      3 => rippled_chain(values[d], u32.wrap(i8.wrap(word)), false)
      4 => rippled_chain(values[a], values[b], false)
      5 | 6 => rippled_chain(values[a], ~values[b], true)
      else => 0
    }

    reference_step(words, edit machine)
    executed = execute_start + timing.execute + timing.carry * chain
    write_start = max(executed, write_free)
    uses_memory = (opcode == 12 or opcode == 13) and machine.stop is none
    write_free = write_start + timing.write + if uses_memory { timing.memory } else { 0 }
    decode_free = execute_start + timing.handshake
    execute_free = write_start + timing.handshake
    times[2].push(executed)
    times[3].push(write_free)
    if 1 <= opcode <= 12 { written_at[d] = write_free }
    if opcode >= 14 and (values[d] == 0) == (opcode == 14) {
      branch_arrives = executed + timing.branch
    }
  }

  times
}

fn expect_modeled_finishes(words: [u16], timing: Delays) {
  actual = finishes(words, timing, 40)
  expected = modeled_finishes(words, timing, 40)

  // Fetch and decode run on past the last instruction, where the model stops.
  for stage in 0..3 {
    expect actual[stage].first_items(expected[stage].size) == expected[stage]
  }

  expect actual[3] == expected[3]
}

test "every stage finishes when the model says" (sketch: ProgramSketch, delay_sketch: DelaySketch) {
  expect_modeled_finishes(words_of(sketch), delays_of(delay_sketch))
}

test "each way to stop takes the time that the model says" {
  for words in stopping_programs() {
    for timing in uneven_delays() { expect_modeled_finishes(words, timing) }
  }
}
