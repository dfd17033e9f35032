// A row for each instruction that reaches execute, with the times at which each stage finished it
// on both machines.
import ./emulator { Emulator }
import ./pipeline { Stage, Work }
import ./state { Effect }

const assembly_width = 16

pub type Timetable {
  period: Size,
  time_width: Size,

  // For each stage, the times of the instruction that it holds, from fetch up to that stage.
  times: [[Int; 4]; 4] = [[0; 4]; 4],
}

pub fn Timetable.new(period: Size, time_digits: Size) -> Timetable {
  Timetable { period, time_width: max(time_digits, "execute".size) + 1 }
}

pub fn Timetable.heading(self) -> Text {
  stages = Stage.all.map(stage => stage.name.pad_start(@time_width)).join("")
  labels = "at  " + "instruction".pad_end(assembly_width) + " color carry"
  indent = " ".repeat(labels.size)
  self_timed = " self-timed: finished at, in ns".pad_end(stages.size)
  "{indent} |{self_timed} | clocked: finished at, in ns\n{labels} |{stages} |{stages} | effect\n"
}

// Notes when the stage will finish the instruction that it has just started.
pub fn Timetable.note_start(edit self, running: Emulator, stage: Stage) {
  if stage.previous() is some(sender) { @times[Int(stage)] = @times[Int(sender)] }
  @times[Int(stage)][Int(stage)] = running.due(stage) else panic("the stage has just started")
}

// Adds the row of the instruction that write has just started. If that waited for write to finish,
// a branch's row could come after those of the instructions that it abandoned.
pub fn Timetable.add_written(self, edit out: Text, work: Work, clocked_cycles: [Int; 4]) {
  add_labels(edit out, work)
  for time in @times[Int(Stage.write)] { add_cell(edit out, time, @time_width) }
  out.add(" |")
  for cycle in clocked_cycles { add_cell(edit out, cycle * @period, @time_width) }
  out.add(" |")
  add_effect(edit out, work.effect())
  out.push('\n')
}

// Adds the row of the instruction that execute has just dropped.
pub fn Timetable.add_dropped(self, edit out: Text, work: Work) {
  add_labels(edit out, work)
  for time in @times[Int(Stage.execute)][..3] { add_cell(edit out, time, @time_width) }
  add_spaces(edit out, @time_width)
  out.add(" |")
  add_spaces(edit out, 4 * @time_width)
  out.add(" | dropped\n")
}

fn add_labels(edit out: Text, work: Work) {
  out.add("{work.address.hex(2)}  {work.instruction.assembly().pad_end(assembly_width)} ")
  out.add(work.color.name)
  add_spaces(edit out, "color".size - work.color.name.size)
  if work.carry_chain() is some(chain) {
    add_cell(edit out, chain, " carry".size)
  } else {
    add_spaces(edit out, " carry".size)
  }

  out.add(" |")
}

fn add_effect(edit out: Text, effect: Effect) {
  match effect {
    :nothing => out.add(" not taken")
    :assign(target, value) => out.add(" r{target} = {value}")
    :load(target, address) => out.add(" r{target} = [{address}]")
    :store(address, value) => out.add(" [{address}] = {value}")
    :jump(_) => out.add(" taken")
    :stop(:halted) => out.add(" halt")
    :stop(_) => out.add(" fault")
  }
}

// A number that's too wide for its column pushes the rest of the row along.
fn add_cell(edit out: Text, number: Int, width: Size) {
  digits = if number == 0 { 1 } else { number.ilog10() + 1 }
  add_spaces(edit out, max(width - digits, 1))
  out.add_int(number)
}

fn add_spaces(edit out: Text, count: Size) {
  for _ in 0..count { out.push(' ') }
}
