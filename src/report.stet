// Runs a program on both machines, and prints what happened.
import ./adder
import ./clocked { Clocked }
import ./delays { Delays }
import ./emulator { Emulator, Limit }
import ./event_log { EventLog }
import ./instruction { Address }
import ./pipeline { Move, Pipeline }
import ./program { Program }
import ./state { State, Stop, allowed_count, arrives_after, state_after }
import ./timetable { Timetable }

// What's printed before the summary.
pub type View = table | events | summary

pub type Ending = stopped(Stop) | reached_target | reached_limit

type Speedup = Decimal(2)
type MeanChain = Decimal(1)

type Report {
  view: View,
  period: Size,
  rows: Timetable,
  log: EventLog,
  clock: Clocked = Clocked.new(),

  // When the clocked machine's stages finish the instruction that write last started.
  latest_cycles: [Int; 4] = [0; 4],
  dropped: Int = 0,
  additions: Int = 0,
  chain_total: Int = 0,
}

pub fn run<E>(
  code: Program,
  timing: Delays,
  limit: Limit,
  target: Address?,
  view: View,
  print: fn([u8]) fails E,
) -> Ending {
  // The delays change neither the answer that's reported nor the reason for stopping.
  claim before answer(ending, machine, _) {
    machine == state_after(code, allowed_count(code, limit, target))
      and ending == right_ending(code, limit, target)
  }

  claim if succeeds { result == right_ending(code, limit, target) }

  // The clocked machine's times are worked out with the cycle that these delays need.
  claim before Timetable.new(cycle, _) { cycle == clocked.period(timing) }
  claim before Report.clocked_time(asked) { asked.period == clocked.period(timing) }

  period = clocked.period(timing)

  // Lines are printed as the program runs, so their columns are sized beforehand, for a thousand
  // of the slowest work and its handshake.
  time_digits = "{1000 * (period + timing.handshake)}".size
  rows = Timetable.new(period, time_digits)
  var report = Report { view, period, rows, log: EventLog.new(time_digits) }, line = ""
  match view {
    :table => print(report.rows.heading())
    :events => print(report.log.heading())
    :summary => {}
  }

  ended = emulator.run(code, timing, limit, target, (running, move) => {
    report.count(running.stages, move)
    if view == :summary { return }
    report.add_line(edit line, running, move)
    if not line.is_empty() {
      print(line)
      line.clear()
    }
  })

  ending = ending_of(ended.stages, target)
  if view != :summary { print("\n") }
  print(answer(ending, ended.stages.machine, ended.stages.completed))
  print("\n")
  print(report.comparison(ended))
  ending
}

fn ending_of(stages: Pipeline, target: Address?) -> Ending {
  if stages.machine.stop is some(reason) { return :stopped(reason) }
  if stages.has_reached(target) { :reached_target } else { :reached_limit }
}

// How the run would end if its instructions were run one at a time.
spec fn right_ending(code: Program, limit: Limit, target: Address?) -> Ending {
  count = allowed_count(code, limit, target)
  if arrives_after(code, count, target) { return :reached_target }
  if state_after(code, count).stop is some(reason) { :stopped(reason) } else { :reached_limit }
}

// Keeps the summary's totals. It's given every move, in every view.
inline fn Report.count(edit self, stages: Pipeline, move: Move) {
  if move == :start(:write) {
    work = stages.latch(:write).work
    @latest_cycles = @clock.add(work)
    if work.carry_chain() is some(chain) {
      @additions += 1
      @chain_total += chain
    }
  } else if stages.has_just_dropped(move) {
    @dropped += 1
  }
}

// Adds what the event log or the table shows for a move that has been counted, if anything.
fn Report.add_line(edit self, edit out: Text, running: Emulator, move: Move) {
  if @view == :events { return @log.add(edit out, running, move, @clocked_time()) }
  if move is :start(stage) { @rows.note_start(running, stage) }
  if move == :start(:write) {
    @rows.add_written(edit out, running.stages.latch(:write).work, @latest_cycles)
  } else if running.stages.has_just_dropped(move) {
    @rows.add_dropped(edit out, running.stages.latch(:execute).work)
  }
}

fn Report.clocked_time(self) -> Int { @clock.cycles * @period }

// Says how the run ended, and lists the registers and memory words that aren't zero.
fn answer(ending: Ending, machine: State, completed: Int) -> Text {
  count = completed.with_noun("instruction", "instructions")
  var text = "{describe(ending)} at {machine.next_address.hex(2)}, after {count}\n"
  for register, value in machine.registers {
    if value != 0 { text.add("r{register} = {value}\n") }
  }

  for address, value in machine.memory {
    if value != 0 { text.add("[{address}] = {value}\n") }
  }

  text
}

fn describe(ending: Ending) -> Text {
  match ending {
    :stopped(:halted) => "halted"
    :stopped(:illegal_instruction) => "fault: illegal instruction"
    :stopped(:past_the_end) => "fault: ran past the end"
    :stopped(:bad_address(address)) => "fault: no memory word {address}"
    :reached_target => "reached the target"
    :reached_limit => "reached the limit"
  }
}

fn Report.comparison(self, ended: Emulator) -> Text {
  clocked_time = @clocked_time()
  dropped = @dropped.with_noun("stale instruction", "stale instructions")
  var text = "self-timed  {ended.now().with_commas()} ns, with {dropped} dropped\n"
  text.add("clocked     {clocked_time.with_commas()} ns, ")
  text.add("in {@clock.cycles.with_commas()} cycles of {@period.with_commas()} ns\n")
  text.add("speedup     {speedup(clocked_time, ended.now())}\n")
  if @additions > 0 {
    mean = mean_chain(@chain_total, @additions)
    text.add("additions   {@additions.with_commas()}, ")
    text.add("with a mean longest carry chain of {mean} bits out of {adder.word_bits}\n")
  }

  text
}

fn speedup(clocked_time: Int, self_timed: Int) -> Speedup {
  require clocked_time >= 0 and self_timed > 0
  claim is_rounded_half_up(result.units, 100 * clocked_time, self_timed)

  Speedup.from_ratio(clocked_time, self_timed, :half_up) else panic("no speedup is so large")
}

fn mean_chain(chain_total: Int, additions: Int) -> MeanChain {
  require chain_total >= 0 and additions > 0
  claim is_rounded_half_up(result.units, 10 * chain_total, additions)

  MeanChain.from_ratio(chain_total, additions, :half_up) else panic("no chain is so long")
}

// The exact ratio is at most a half below `rounded`, and less than a half above it.
spec fn is_rounded_half_up(rounded: Int, dividend: Int, divisor: Int) -> Bool {
  (2 * rounded - 1) * divisor <= 2 * dividend < (2 * rounded + 1) * divisor
}
