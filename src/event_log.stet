// A line for each move of the self-timed machine, in the order that they happen.
import ./emulator { Emulator }
import ./pipeline { Move, Stage }

const min_time_width = 8

pub type EventLog { time_width: Size }

pub fn EventLog.new(time_digits: Size) -> EventLog {
  EventLog { time_width: max(time_digits, min_time_width) }
}

pub fn EventLog.heading(self) -> Text { "ns".pad_start(@time_width) + "  stage    event\n" }

// `clocked_time` is when the clocked machine finishes the instruction that write last started.
pub fn EventLog.add(self, edit out: Text, running: Emulator, move: Move, clocked_time: Int) {
  out.add("{running.now()}".pad_start(@time_width))
  match move {
    :start(stage) =>
      add_action(edit out, running, stage, if stage == :fetch { "starts" } else { "accepts" })
    :finish(stage) => add_finish(edit out, running, stage, clocked_time)
    :acknowledge(stage) => out.add("  {stage.name.pad_end(8)} is acknowledged, and has room")
    :redirect => out.add(
      "  fetch    turns {running.stages.live_color.name}, and goes to {running.stages.fetch_address.hex(2)}"
    )
  }

  out.push('\n')
}

fn add_finish(edit out: Text, running: Emulator, stage: Stage, clocked_time: Int) {
  work = running.stages.latch(stage).work
  verb = if stage == :write { "completes" } else if work.is_dropped() { "drops" } else { "offers" }
  add_action(edit out, running, stage, verb)
  if stage == :write {
    out.add(", which the clocked machine does at {clocked_time}")
  }

  if stage != :execute { return }
  if work.carry_chain() is some(chain) { out.add(", after a carry chain of {chain}") }
  if work.effect() is :jump(_) { out.add(", and turns {running.stages.live_color.name}") }
}

fn add_action(edit out: Text, running: Emulator, stage: Stage, verb: Str) {
  work = running.stages.latch(stage).work
  out.add("  {stage.name.pad_end(8)} {verb.pad_end(9)} {work.color.name.pad_end(4)} ")
  out.add("{work.address.hex(2)} {work.instruction.assembly()}")
}
