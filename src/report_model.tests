// A plain model of what's printed for a run of the timing model, written from README.md and
// NOTES.md. It shares only the spelling of instructions with the code that prints.
import ./delays { Delays }
import ./instruction { Instruction }
import ./pipeline { Stage }
import ./program { StartingValues }
import ./reference { reference_step }
import ./state { State }
import ./timing_model { ModeledRun, Passage }

// Leaves one space between words, since the examples in report.tests cover the layout.
pub fn unpadded(line: Str) -> Text { line.words().list().join(" ") }

fn assembly_at(words: [u16], address: u8) -> Text {
  (words.get(address).map(instruction.decode) else Instruction.missing).assembly()
}

pub fn modeled_rows(words: [u16], start: StartingValues, model: ModeledRun) -> List<Text> {
  var rows = List<Text>(), machine = State { registers: start.registers, memory: start.memory }
  for passage in model.passages {
    effect = if passage.is_stale() { "dropped" } else { step_and_describe(words, edit machine) }
    labels = "{passage.address.hex(2)} {assembly_at(words, passage.address)} {passage.color}"
    chain = passage.chain.map(length => "{length}") else ""
    self_timed = passage.finishes.map(time => "{time}").join(" ")
    clocked_times = passage.clocked_cycles.map(cycle => "{cycle * model.period}").join(" ")
    rows.push(unpadded("{labels} {chain} | {self_timed} | {clocked_times} | {effect}"))
  }

  rows
}

fn step_and_describe(words: [u16], edit machine: State) -> Text {
  word = words.get(machine.next_address) else 0
  (opcode, d) = (word >> 12, (word >> 8) & 15)
  pointer = machine.registers[(word >> 4) & 15]
  reference_step(words, edit machine)
  if machine.stop is some(reason) {
    return if reason == :halted { "halt" } else { "fault" }
  }

  value = machine.registers[d]
  match opcode {
    12 => "r{d} = [{pointer}]"
    13 => "[{pointer}] = {value}"
    14 | 15 => if (value == 0) == (opcode == 14) { "taken" } else { "not taken" }
    else => "r{d} = {value}"
  }
}

pub fn modeled_answer(model: ModeledRun) -> Text {
  machine = model.machine
  ending = match machine.stop {
    none => "reached the limit"
    some(:halted) => "halted"
    some(:illegal_instruction) => "fault: illegal instruction"
    some(:past_the_end) => "fault: ran past the end"
    some(:bad_address(address)) => "fault: no memory word {address}"
  }

  completed = model.passages.count(passage => not passage.is_stale())
  count = completed.with_noun("instruction", "instructions")
  lines = ["{ending} at {machine.next_address.hex(2)}, after {count}"]
    + List.filled_by(16, register => "r{register} = {machine.registers[register]}")
    + List.filled_by(256, address => "[{address}] = {machine.memory[address]}")
  lines.filter(line => not line.ends_with(" = 0")).join("\n")
}

// Works out one digit more than is wanted, and rounds up if that's 5 or more.
fn divided_by_hand(dividend: Int, divisor: Int, places: Size) -> Text {
  scale = Int(10).pow(places)
  digits = Int(i128(dividend) * scale * 10 / divisor)
  rounded = digits / 10 + if digits % 10 >= 5 { 1 } else { 0 }
  "{rounded / scale}.{(rounded % scale).zero_pad(places)}"
}

pub fn modeled_comparison(model: ModeledRun) -> Text {
  stale = model.passages.count(passage => passage.is_stale())
  dropped = stale.with_noun("stale instruction", "stale instructions")
  cycles = model.passages.flat_map(passage => passage.clocked_cycles).max() else 0
  clocked_time = cycles * model.period
  chains = model.passages.filter_map(passage => passage.chain)
  text = """
    self-timed  {model.end.with_commas()} ns, with {dropped} dropped
    clocked     {clocked_time.with_commas()} ns, in {cycles.with_commas()} cycles of {model.period.with_commas()} ns
    speedup     {divided_by_hand(clocked_time, model.end, 2)}

    """
  if chains.is_empty() { return text }
  mean = divided_by_hand(chains.sum(), chains.size, 1)
  additions = chains.size.with_commas()
  "{text}additions   {additions}, with a mean longest carry chain of {mean} bits out of 32\n"
}

// Returns one stage's lines of the event log, with their times.
pub fn modeled_events(
  words: [u16],
  timing: Delays,
  model: ModeledRun,
  stage: Stage,
) -> List<(Int, Text)> {
  var events = List<(Int, Text)>()
  for passage in model.passages + model.stranded {
    started = passage.starts.get(Int(stage)) else continue
    work = "{passage.color} {passage.address.hex(2)} {assembly_at(words, passage.address)}"
    events.push((started, if stage == :fetch { "starts {work}" } else { "accepts {work}" }))
    events.push((passage.finishes[Int(stage)], modeled_finish(passage, stage, work, model.period)))
    if passage.starts.get(Int(stage) + 1) is some(accepted) {
      events.push((accepted + timing.handshake, "is acknowledged, and has room"))
    }
  }

  events
}

fn modeled_finish(passage: Passage, stage: Stage, work: Str, period: Int) -> Text {
  if stage == :write {
    return "completes {work}, which the clocked machine does at {passage.clocked_cycles[3] * period}"
  }

  if stage != :execute { return "offers {work}" }
  if passage.is_stale() { return "drops {work}" }
  if passage.chain is some(chain) { return "offers {work}, after a carry chain of {chain}" }
  if passage.destination is none {
    "offers {work}"
  } else {
    "offers {work}, and turns {other_color(passage)}"
  }
}

fn other_color(passage: Passage) -> Str {
  if passage.color == "red" { "blue" } else { "red" }
}

pub fn modeled_redirections(timing: Delays, passages: [Passage], end: Int) -> List<Text> {
  passages.filter_map(passage => {
    destination = try passage.destination
    arrives = passage.finishes[2] + timing.branch

    // In a tie, the news comes before write's last finish, but execute's finish comes after it.
    if arrives > end or passage.finishes[2] >= end { return none }
    "{arrives} fetch turns {other_color(passage)}, and goes to {destination.hex(2)}"
  })
}
