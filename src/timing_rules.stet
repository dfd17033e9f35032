// What README.md and NOTES.md say about time, for the emulator's claims. None of this runs.
part of emulator

// `after` is `before` with this one move made, at the right time, and with no other change.
spec fn is_one_move(before: Emulator, move: Move, after: Emulator) -> Bool {
  before.stages.allows(move)
    and after.stages == before.stages.after(move)
    and after.delays == before.delays
    and is_on_time(before, move, after.now())
    and every source: Source { is_rescheduled(before, move, after, source) }
}

// A start takes no time. Any other move comes exactly when it was due, and once nothing can start.
spec fn is_on_time(before: Emulator, move: Move, now: Int) -> Bool {
  source = wait_ended(move) else return now == before.now()
  before.queue.due(source) is some(due)
    and due == now
    and every stage: Stage { not before.stages.allows(:start(stage)) }
}

// A move begins and ends its own waits, and leaves the others alone.
spec fn is_rescheduled(before: Emulator, move: Move, after: Emulator, source: Source) -> Bool {
  due = after.queue.due(source)
  if wait_begun(move, after, source) is some(delay) {
    due is some(time) and time == after.now() + delay
  } else if wait_ended(move) == some(source) {
    due is none
  } else {
    due == before.queue.due(source)
  }
}

spec fn wait_ended(move: Move) -> Source? {
  match move {
    :start(_) => none
    :finish(stage) | :acknowledge(stage) => source_of(stage)
    :redirect => :branch
  }
}

// Returns the length of the wait that the move begins for this source, if it begins one.
spec fn wait_begun(move: Move, after: Emulator, source: Source) -> Int? {
  is_taken = after.stages.latch(:execute).work.effect() is :jump(_)
  match move {
    :start(stage) if source == source_of(stage) => working_time(after, stage)
    :start(stage) if stage.previous() is some(sender) and source == source_of(sender) =>
      after.delays.handshake
    :finish(:execute) if source == :branch and is_taken => after.delays.branch
    else => none
  }
}

// How long a stage takes over the instruction that it has just accepted.
spec fn working_time(running: Emulator, stage: Stage) -> Int {
  timing = running.delays
  work = running.stages.latch(stage).work
  match stage {
    :fetch => timing.fetch
    :decode => timing.decode
    :execute => time_in_execute(running.stages, timing)
    :write if work.effect() is :load(_, _) | :store(_, _) => timing.write + timing.memory
    :write => timing.write
  }
}

// An addition's time follows its longest carry chain. A stale instruction adds nothing.
spec fn time_in_execute(stages: Pipeline, timing: Delays) -> Int {
  claim 1 <= result <= 33 * max_delay

  work = stages.latch(:execute).work
  if work.color != stages.live_color { return timing.execute }
  timing.execute + timing.carry * actual_chain(work.instruction, stages.machine.registers)
}

spec fn actual_chain(given: Instruction, registers: Registers) -> Int {
  match given {
    :add_constant(target, constant) => rippled_chain(registers[target], u32.wrap(constant), false)
    :compute(:add, _, left, right) => rippled_chain(registers[left], registers[right], false)
    :compute(:sub | :less, _, left, right) =>
      rippled_chain(registers[left], ~registers[right], true)
    else => 0
  }
}
