// Runs the pipeline in time. A stage starts as soon as it's allowed to, and every other move waits
// in the event queue for its delay.
part progress, timing_rules

import ./adder { rippled_chain }
import ./delays { Delays, max_delay }
import ./event_queue { EventQueue, Source, Time }
import ./instruction { Address, Instruction }
import ./pipeline { Move, Pipeline, Stage }
import ./program { Program }
import ./state { Registers, allowed_count, later_limits_agree, state_after, stays_stopped }

// A run can't be longer than this, or its times might not fit in 64 bits.
pub const max_instructions = 10_000_000_000

pub type Limit = Int where 1 <= it <= max_instructions

pub type Emulator { delays: Delays, pub readonly stages: Pipeline, queue: EventQueue }
  // The queue has an event for everything that's under way, and for nothing else.
  claim every stage: Stage {
    (@queue.due(source_of(stage)) is not none)
      == (@stages.latch(stage).phase is :working | :accepted)
  }
  claim (@queue.due(:branch) is none) == (@stages.redirection is none)

table source_of(stage: Stage) -> Source {
  :fetch   => :fetch
  :decode  => :decode
  :execute => :execute
  :write   => :write
}

// Runs the program until it stops, reaches the target or has completed `limit` instructions, and
// calls `observe` after each move.
pub fn run<E>(
  code: Program,
  timing: Delays,
  limit: Limit,
  target: Address?,
  observe: fn(Emulator, Move) fails E,
) -> Emulator {
  // The answer doesn't depend on the delays.
  claim if succeeds {
    result.stages.machine == state_after(code, allowed_count(code, limit, target))
  }

  // A program that doesn't stop is run for exactly `limit` instructions, or as far as its target.
  claim if succeeds and result.stages.machine.stop is none {
    result.stages.completed == allowed_count(code, limit, target)
  }

  // No run ever completes more than its limit, even one that stops or whose observer fails.
  claim before tell(running, _, _) { running.stages.completed <= limit }

  // The instruction at the target is never carried out, unless it opens the run.
  claim before tell(running, move, _) {
    if move == :finish(:write) and running.stages.completed > 1 {
      target != some(running.stages.latch(:write).work.address)
    }
  }

  // The run ends just as its last instruction is completed, whatever ends it.
  claim if succeeds { last tell(_, move, _) returned _ and move == :finish(:write) }

  // The observer sees the whole run: one move at a time from the start, and on to the result.
  claim before tell(running, move, _) {
    if tell called {
      last tell(previous, _, _) returned _ and is_one_move(previous, move, running)
    } else {
      is_one_move(Emulator.new(code, timing), move, running)
    }
  }

  claim if succeeds { last tell(ended, _, _) returned _ and ended == result }

  // The delays are the ones that were given.
  claim before tell(running, _, _) { running.delays == timing }

  // Time doesn't run on without instructions being completed.
  claim before tell(running, _, _) {
    running.now() <= (running.stages.completed + 1) * longest_gap
  }

  // From when execute accepts an instruction to when it finishes, however many moves come between.
  claim before tell(running, move, _) {
    if move == :finish(:execute) {
      last tell(accepted, Move.start(:execute), _) returned _
        and running.now() == accepted.now() + time_in_execute(accepted.stages, timing)
    }
  }

  var running = Emulator.new(code, timing)
  while running.stages.machine.stop is none and running.stages.completed < limit {
    invariant running.stages.code == code and running.stages.completed <= limit
    invariant running.delays == timing
    invariant allowed_count(code, running.stages.completed, target) == running.stages.completed
    invariant not running.stages.has_reached(target)
    invariant if running.stages.machine.stop is not none or running.stages.completed == limit {
      last tell(_, move, _) returned _ and move == :finish(:write)
    }

    invariant if tell called {
      last tell(previous, _, _) returned _ and previous == running
    } else {
      running == Emulator.new(code, timing)
    }

    invariant if running.stages.latch(:execute).phase == :working {
      last tell(accepted, Move.start(:execute), _) returned _
        and running.due(:execute) is some(due)
        and due == accepted.now() + time_in_execute(accepted.stages, timing)
    }

    invariant is_on_schedule(running)
    decreases (limit * longest_gap - running.now(), moves_left_now(running))

    spec before = running
    move = running.step()
    proof stays_on_schedule(before, move, running)
    tell(running, move, observe)

    // Only a completion can reach the target, and it would slow the run down to ask after each
    // move.
    if move == :finish(:write) and running.stages.has_reached(target) { break }
  }

  proof stays_stopped(code, running.stages.completed, limit)
  proof later_limits_agree(code, running.stages.completed, limit, target)
  running
}

// Every run gets to its end, so stale instructions aren't dropped forever and no time overflows.
// These claims can't go on `run`, whose observer may wait or fail. Only tests call this.
pub fn run_unobserved(
  code: Program,
  timing: Delays,
  limit: Limit,
  target: Address? = none,
) -> Emulator {
  claim terminates
  claim never panics
  claim result.stages.machine == state_after(code, allowed_count(code, limit, target))

  run(code, timing, limit, target, (_, _) => {})
}

// A claim can't name the calls of a parameter, so `observe` is only ever called through this. That
// this passes every move on is only tested.
fn tell<E>(running: Emulator, move: Move, observe: fn(Emulator, Move) fails E) {
  observe(running, move)
}

fn Emulator.new(code: Program, timing: Delays) -> Emulator {
  claim result.now() == 0 and result.stages.completed == 0
  claim every source: Source { result.queue.due(source) is none }
  claim every stage: Stage { result.stages.latch(stage).phase == :empty }

  Emulator { delays: timing, stages: Pipeline.new(code), queue: EventQueue.new() }
}

// Until the machine stops, some stage can start or some event is due.
pub proof fn never_jams(running: Emulator) {
  require running.stages.machine.stop is none
  claim (any stage: Stage { running.stages.allows(:start(stage)) })
    or (any source: Source { running.queue.due(source) is not none })
}

pub fn Emulator.now(self) -> Time { @queue.now }

// Returns when the stage will finish its work, or hear that it was accepted.
pub fn Emulator.due(self, stage: Stage) -> Time? { @queue.due(source_of(stage)) }

fn Emulator.step(edit self) -> Move {
  proved require @stages.machine.stop is none
  claim is_one_move(old self, result, self)
  claim @now() >= (old self).now()
  claim never allocates

  // Each stage is named in a call of its own, so that the pipeline's choice of stage compiles away.
  if @try_start(:write) { return :start(:write) }
  if @try_start(:execute) { return :start(:execute) }
  if @try_start(:decode) { return :start(:decode) }
  if @try_start(:fetch) { return :start(:fetch) }

  source = @queue.advance() else panic("the machine never jams")
  match source {
    :branch => {
      @stages.make(:redirect)
      :redirect
    }
    :write => end_wait(edit @stages, :write)
    :execute => {
      move = end_wait(edit @stages, :execute)
      if move is :finish(_) and @stages.latch(:execute).work.effect() is :jump(_) {
        @queue.schedule(:branch, @delays.branch)
      }

      move
    }
    :decode => end_wait(edit @stages, :decode)
    :fetch => end_wait(edit @stages, :fetch)
  }
}

inline fn Emulator.try_start(edit self, stage: Stage) -> Bool {
  if not @stages.allows(:start(stage)) { return false }
  @stages.make(:start(stage))
  @queue.schedule(source_of(stage), @delays.time_for(stage, @stages.latch(stage).work))
  if stage.previous() is some(previous) { @queue.schedule(source_of(previous), @delays.handshake) }
  true
}

inline fn end_wait(edit stages: Pipeline, stage: Stage) -> Move {
  proved require stages.allows(:finish(stage)) or stages.allows(:acknowledge(stage))

  if stages.latch(stage).phase == :working {
    stages.make(:finish(stage))
    :finish(stage)
  } else {
    stages.make(:acknowledge(stage))
    :acknowledge(stage)
  }
}
