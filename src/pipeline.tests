import random
import ./reference { reference_step }
import ./samples { ProgramSketch, program_of, words_of }

fn Pipeline.allowed_moves(self) -> List<Move> {
  var moves: List<Move> = [:redirect]
  for stage in Stage.all {
    moves.extend([:start(stage), :finish(stage), :acknowledge(stage)])
  }

  moves.filter(move => @allows(move))
}

// Makes every move that it can, apart from `held`, until none is left.
fn Pipeline.run_without(edit self, held: Move) {
  while @allowed_moves().filter(move => move != held).first() is some(move) { @make(move) }
}

test "a slow write backs the pipeline up, and every stage keeps its work" {
  var pipeline = Pipeline.new(program_of([0x1101, 0x1202, 0x1303, 0x1404, 0x1505]))
  pipeline.run_without(:finish(:write))
  expect Stage.all.map(stage => pipeline.latch(stage).work.address) == [3, 2, 1, 0]
  expect Stage.all.map(stage => pipeline.latch(stage).phase)
    == [:offering, :offering, :offering, :working]
  expect pipeline.machine == State {}
}

test "an instruction waits in decode until its register has been written" {
  var pipeline = Pipeline.new(program_of([0x1101, 0x4211, 0x0000]))
  pipeline.run_without(:finish(:write))
  expect pipeline.execute.phase == :empty and pipeline.decode.work.address == 1
  pipeline.run_without(:redirect)
  expect pipeline.machine.registers[2] == 2
}

test "whatever is fetched while a branch's news is late does nothing" {
  // The jump skips a register write, a store, a halt, a jump and an illegal word.
  var pipeline =
    Pipeline.new(program_of([0x1107, 0xE007, 0x1209, 0xD100, 0x0000, 0xE000, 0x0BAD, 0x0000]))

  // This is long enough for fetch to go past the end, and all the way round.
  for _ in 0..5000 {
    moves = pipeline.allowed_moves().filter(move => move != :redirect)
    pipeline.make(moves[moves.size - 1])  // Later stages go first, so that write gets its turn.
  }

  expect pipeline.completed == 2 and pipeline.live_color == :blue
  pipeline.run_without(:acknowledge(:write))
  var expected = State { next_address: 7, stop: :halted }
  expected.registers[1] = 7
  expect pipeline.machine == expected
}

test "moves in any order keep in step with the reference" (sketch: ProgramSketch, seed: u32) {
  words = words_of(sketch)
  var pipeline = Pipeline.new(program_of(words)), expected = State {}, rng = random.new(seed)
  for _ in 0..600 {
    if expected.stop is not none { break }
    moves = pipeline.allowed_moves()
    move = moves[rng.below(moves.size)]
    pipeline.make(move)
    if move == :finish(:write) { reference_step(words, edit expected) }
    expect pipeline.machine == expected
  }
}
