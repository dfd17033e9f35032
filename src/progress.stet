// Why every run ends. The next instruction has a deadline that no move puts off, and only so many
// moves fit in one instant. None of this runs.
part of emulator

// The time that's allowed for each instruction: one delay for a branch's news, five to clear out
// stale work and to fetch and decode, 33 to execute and two to write.
const longest_gap = 41 * max_delay

// The run has kept up so far, and will complete its next instruction in time.
spec fn is_on_schedule(running: Emulator) -> Bool {
  has_bounded_waits(running)
    and running.now() <= deadline(running) <= (running.stages.completed + 1) * longest_gap
}

spec fn has_bounded_waits(running: Emulator) -> Bool {
  now = running.now()
  ready_at(running, :branch) <= now + max_delay
    and ready_at(running, :fetch) <= now + max_delay
    and ready_at(running, :decode) <= now + max_delay
    and ready_at(running, :execute)
      <= now + if running.stages.execute_is_live() { 33 * max_delay } else { max_delay }
    and ready_at(running, :write) <= now + 2 * max_delay
}

spec fn ready_at(running: Emulator, source: Source) -> Int {
  running.queue.due(source) else running.now()
}

// The next instruction will have been completed by this time.
spec fn deadline(running: Emulator) -> Int {
  if running.stages.latch(:write).phase == :working { return ready_at(running, :write) }
  if running.stages.execute_is_live() { return ready_at(running, :execute) + 2 * max_delay }
  if running.stages.redirection is not none { return ready_at(running, :branch) + 40 * max_delay }
  reaches_execute_by(running) + 35 * max_delay
}

// Follows what decode and fetch hold, and then a new fetch, as far as the first that isn't stale.
spec fn reaches_execute_by(running: Emulator) -> Int {
  var fetch_free = ready_at(running, :fetch), decode_free = ready_at(running, :decode)
  var execute_free = ready_at(running, :execute)
  decode = running.stages.latch(:decode)
  if decode.is_holding() {
    accepted = max(decode_free, execute_free)
    if decode.work.color == running.stages.live_color { return accepted }
    decode_free = accepted + max_delay
    execute_free = accepted + max_delay
  }

  fetch = running.stages.latch(:fetch)
  if fetch.is_holding() {
    decoded = max(fetch_free, decode_free) + max_delay
    accepted = max(decoded, execute_free)
    if fetch.work.color == running.stages.live_color { return accepted }
    fetch_free = decoded
    decode_free = accepted + max_delay
    execute_free = accepted + max_delay
  }

  max(max(fetch_free + max_delay, decode_free) + max_delay, execute_free)
}

// At most this many moves can be made before time has to pass.
spec fn moves_left_now(running: Emulator) -> Int {
  Int(running.stages.redirection is not none)
    + stage_moves_left(running, :fetch)
    + stage_moves_left(running, :decode)
    + stage_moves_left(running, :execute)
    + stage_moves_left(running, :write)
}

spec fn stage_moves_left(running: Emulator, stage: Stage) -> Int {
  match running.stages.latch(stage).phase {
    :working => if running.due(stage) == some(running.now()) { 5 } else { 0 }
    :offering => 3
    :accepted => 2
    :empty => 1
  }
}

proof fn stays_on_schedule(before: Emulator, move: Move, after: Emulator) {
  require before.stages.completed < max_instructions
  require is_one_move(before, move, after) and is_on_schedule(before)
  claim is_on_schedule(after)
  claim after.now() > before.now() or moves_left_now(after) < moves_left_now(before)

  waits_stay_bounded(before, move, after)
  deadline_is_kept(before, move, after)

  // Once an instruction is completed, the next one gets a new deadline, at most one gap away.
  deadline_is_near(after)
  if after.now() == before.now() { instants_end(before, move, after) }
}

proof fn waits_stay_bounded(before: Emulator, move: Move, after: Emulator) {
  require before.stages.completed < max_instructions
  require is_one_move(before, move, after) and has_bounded_waits(before)
  claim has_bounded_waits(after)

  prove is_rescheduled(before, move, after, :execute)

  match move {
    :start(stage) => prove has_bounded_waits(after) by { cases stage }
    :finish(stage) => prove has_bounded_waits(after) by { cases stage }
    :acknowledge(stage) => prove has_bounded_waits(after) by { cases stage }
    :redirect => {}
  }
}

proof fn deadline_is_near(running: Emulator) {
  require has_bounded_waits(running)
  claim running.now() <= deadline(running) <= running.now() + longest_gap
}

proof fn deadline_is_kept(before: Emulator, move: Move, after: Emulator) {
  require before.stages.completed < max_instructions
  require is_one_move(before, move, after) and has_bounded_waits(before)
  claim if move == :finish(:write) {
    after.now() == deadline(before)
  } else {
    deadline(after) <= deadline(before)
  }
}

proof fn instants_end(before: Emulator, move: Move, after: Emulator) {
  require before.stages.completed < max_instructions
  require is_one_move(before, move, after) and after.now() == before.now()
  claim moves_left_now(after) < moves_left_now(before)

  prove is_rescheduled(before, move, after, :fetch)
  prove is_rescheduled(before, move, after, :decode)
  prove is_rescheduled(before, move, after, :execute)
  prove is_rescheduled(before, move, after, :write)

  match move {
    :start(stage) => prove moves_left_now(after) < moves_left_now(before) by { cases stage }
    :finish(stage) => prove moves_left_now(after) < moves_left_now(before) by { cases stage }
    :acknowledge(stage) => prove moves_left_now(after) < moves_left_now(before) by { cases stage }
    :redirect => {}
  }
}
