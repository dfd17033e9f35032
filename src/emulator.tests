import ./reference { reference_answer }
import ./samples {
  DelaySketch, ProgramSketch, StartSketch, delays_of, idle_opening, program_of, start_of,
  stopping_programs, uneven_delays, words_of,
}
import ./state { State }
import ./timing_model { modeled_run }

// The times at which each stage finished, from fetch to write.
type Finishes = List<List<Int>>

fn finishes(words: [u16], timing: Delays, limit: Limit = 100) -> Finishes {
  var times = List.filled(4, List<Int>())
  _ = run(program_of(words), timing, limit, none, (running, move) => {
    if move is :finish(stage) { times[Int(stage)].push(running.now()) }
  })

  times
}

test "three instructions take the times that were worked out by hand" {
  // The add waits for r1 until 30, and 3 + 3 has chains of one bit. The halt reaches execute once
  // the add's acknowledgment is back, at 39.
  times = finishes([0x1103, 0x4211, 0x0000], Delays {})
  expect times.map(stage => copy stage[..3])
    == [[10, 22, 34], [18, 30, 42], [24, 37, 48], [30, 43, 54]]
}

test "each further bit of carry costs one carry delay" {
  ones = each(0..=8)
  words = [0x1100 + u16((1 << ones) - 1), 0x3101, 0x0000]
  expect finishes(words, Delays { carry: 100 })[2][1] == 36 + 100 * ones
}

test "a run that never halts ends at its limit" {
  ended = run_unobserved(program_of([0x3101, 0xE000]), Delays {}, 7)
  expect ended.stages.completed == 7 and ended.stages.machine.registers[1] == 4
  expect ended.stages.machine.stop is none
}

test "a target that's fetched from an abandoned path doesn't end the run" {
  timing = each(uneven_delays())

  // The halt at 03 is fetched each time round the loop, but only follows the last.
  counted = run_unobserved(program_of([0x1105, 0x31FF, 0xF101, 0x0000]), timing, 100, 0x03).stages
  expect counted.completed == 11 and counted.machine == State { next_address: 3 }

  skipped = run_unobserved(program_of([0xE002, 0x1101, 0x0000]), timing, 100, 0x01).stages
  expect skipped.machine == State { next_address: 2, stop: :halted }
}

test "any delays give the reference's answer" (sketch: ProgramSketch, delay_sketch: DelaySketch) {
  words = words_of(sketch)
  ended = run_unobserved(program_of(words), delays_of(delay_sketch), 60)
  expect ended.stages.machine == reference_answer(words, 60)
}

test "any starting values give the reference's answer" (
  sketch: ProgramSketch,
  start_sketch: StartSketch,
  delay_sketch: DelaySketch,
) {
  (words, start) = (words_of(sketch, opening: idle_opening), start_of(start_sketch))
  ended = run_unobserved(program_of(words, start), delays_of(delay_sketch), 60)
  expect ended.stages.machine == reference_answer(words, 60, start)
}

fn expect_modeled_finishes(words: [u16], timing: Delays) {
  actual = finishes(words, timing, 40)
  passages = modeled_run(words, timing, 40).passages
  expected = List.filled_by(4, stage => passages.filter_map(passage => passage.finishes.get(stage)))

  // Fetch and decode run on past the last instruction, where the model stops.
  for stage in 0..3 {
    expect actual[stage].first_items(expected[stage].size) == expected[stage]
  }

  expect actual[3] == expected[3]
}

test "every stage finishes when the model says" (sketch: ProgramSketch, delay_sketch: DelaySketch) {
  expect_modeled_finishes(words_of(sketch), delays_of(delay_sketch))
}

test "each way to stop takes the time that the model says" {
  for words in stopping_programs() {
    for timing in uneven_delays() { expect_modeled_finishes(words, timing) }
  }
}
