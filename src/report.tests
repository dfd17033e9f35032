import ./pipeline { Stage }
import ./program { StartingValues }
import ./reference { reference_answer, reference_arrival, reference_step }
import ./report_model {
  modeled_answer, modeled_comparison, modeled_events, modeled_redirections, modeled_rows, unpadded,
}
import ./samples {
  DelayScales, DelaySketch, ProgramSketch, StartSketch, delays_at, delays_of, idle_opening,
  program_of, start_of, stopping_programs, uneven_delays, words_of,
}
import ./timing_model { modeled_run }

fn printed(
  words: [u16],
  timing: Delays,
  view: View,
  limit: Limit,
  start: StartingValues = StartingValues {},
  target: u8? = none,
) -> Text {
  var bytes = List<u8>()
  _ = run(program_of(words, start), timing, limit, target, view, text => bytes.extend(text))
  bytes.utf8_lossy()
}

// Returns the lines that come before the summary.
fn printed_lines(words: [u16], timing: Delays, view: View, limit: Limit = 20) -> List<Text> {
  printed(words, timing, view, limit).cut_text("\n\n").0.lines().map(line => "{line}")
}

fn effects(words: [u16], timing: Delays = Delays {}) -> List<Text> {
  printed_lines(words, timing, :table)[2..].map(row => "{row.cut_last('|').1 else ""}".trim())
}

test "the table shows each kind of effect" {
  expect effects([0x1105, 0xD110, 0xC210, 0xE200, 0x0BAD])
    == ["r1 = 5", "[5] = 5", "r2 = [5]", "not taken", "fault"]
}

test "a branch comes before what it abandons, even if those are dropped before it's written" {
  expect effects([0xE003, 0x1101, 0x1202, 0x0000], Delays { write: 500 })
    == ["taken", "dropped", "dropped", "halt"]
}

test "the table's columns line up with the longest delays" {
  rows =
    printed_lines([0xE001, 0x5100, 0x0000], Delays { fetch: 1_000_000, carry: 1_000_000 }, :table)
  expect rows[1..].all(row => row.find_last('|') == rows[1].find_last('|'))
}

test "the table's columns line up when handshakes are slow" {
  rows = printed_lines([0x3101, 0xE000], Delays { handshake: 1_000_000 }, :table)
  expect rows[1..].all(row => row.find_last('|') == rows[1].find_last('|'))
}

test "the event log's columns line up when carries are slow" {
  lines = printed_lines([0x5100, 0xE000], Delays { carry: 1_000_000 }, :events)
  expect lines[lines.size - 1].find_bytes("write") == lines[0].find_bytes("stage")
}

type Enough {}

// Cuts the run short, since a slow branch can have a million stale instructions after it.
fn first_lines(words: [u16], timing: Delays, view: View, count: Limit) -> List<Text> {
  var lines = List<Text>()
  _ = run(program_of(words), timing, count, none, view, text => {
    for line in text.utf8_lossy().lines() {
      if line.is_empty() or lines.size == count { fail Enough {} }
      lines.push(line)
    }
  }) catch _ {}

  lines
}

fn bar_positions(row: Str) -> List<Int> {
  List.filled_by(row.size, at => at).filter(at => row[at] == '|')
}

test "the table's first 200 lines line up, whatever the delays" (
  sketch: ProgramSketch,
  scales: DelayScales,
) {
  for words in [words_of(sketch), [0x5100, 0xE000]] {
    rows = first_lines(words, delays_at(scales), :table, 200)
    expect rows.size > 2
    bars = bar_positions(rows[1])
    expect bar_positions(rows[0]) == bars[..2]
    for row in rows[2..] { expect bar_positions(row) == bars }
  }
}

test "the event log's first 1,000 lines line up, whatever the delays" (
  sketch: ProgramSketch,
  scales: DelayScales,
) {
  for words in [words_of(sketch), [0x5100, 0xE000]] {
    lines = first_lines(words, delays_at(scales), :events, 1000)
    expect lines.size > 1
    for line in lines {
      stage = line.words().get(1) else panic("a line names its stage")
      expect line.find_bytes(stage) == lines[0].find_bytes("stage")
    }
  }
}

test "the rows that aren't dropped are the program's own path" (
  sketch: ProgramSketch,
  delay_sketch: DelaySketch,
) {
  words = words_of(sketch)
  var machine = State {}, color = "red"
  for row in printed_lines(words, delays_of(delay_sketch), :table)[2..] {
    expect row.contains(" {color} ") != row.ends_with("| dropped")
    if row.ends_with("| dropped") { continue }
    expect row.starts_with(machine.next_address.hex(2))
    reference_step(words, edit machine)
    if row.ends_with("| taken") {
      color = if color == "red" { "blue" } else { "red" }
    }
  }
}

test "the event log follows a branch, a stale instruction and a long carry" {
  lines = printed_lines([0xE002, 0x1101, 0x5100, 0x0000], Delays { fetch: 20 }, :events)
  expect lines[..14].join("\n") == """
          ns  stage    event
           0  fetch    starts    red  00 jz r0 02
          20  fetch    offers    red  00 jz r0 02
          20  decode   accepts   red  00 jz r0 02
          22  fetch    is acknowledged, and has room
          22  fetch    starts    red  01 set r1 1
          28  decode   offers    red  00 jz r0 02
          28  execute  accepts   red  00 jz r0 02
          30  decode   is acknowledged, and has room
          34  execute  offers    red  00 jz r0 02, and turns blue
          34  write    accepts   red  00 jz r0 02
          36  execute  is acknowledged, and has room
          38  fetch    turns blue, and goes to 02
          40  write    completes red  00 jz r0 02, which the clocked machine does at 152
    """
  expect lines.has("      56  execute  drops     red  01 set r1 1")
  expect lines.has("     110  execute  offers    blue 02 sub r1 r0 r0, after a carry chain of 32")
  expect lines[lines.size - 1]
    == "     124  write    completes blue 03 halt, which the clocked machine does at 304"
}

fn time_of(line: Str) -> Int { line.cut(' ').0.to_int() else panic("a line has a time") }

// A start follows whatever allowed it, and so does news that takes no time. The rest have waited.
fn expect_ties_in_order(lines: [Text], timing: Delays) {
  order = ["fetch turns", "write", "execute", "decode", "fetch"]
  var waits = List<(Int, Int)>()
  for line in lines {
    if line.contains(" starts ") or line.contains(" accepts ") { continue }
    if timing.branch == 0 and line.contains("goes to") { continue }
    rank = order.find_where(source => line.contains(source)) else panic("a line names its stage")
    waits.push((time_of(line), rank))
  }

  expect waits.is_sorted()
}

fn expect_modeled_log(words: [u16], timing: Delays, limit: Limit, start: StartingValues, log: Str) {
  model = modeled_run(words, timing, limit, start)
  lines = log.lines()[1..].map(unpadded)
  expect lines.map(line => time_of(line)).is_sorted()
  expect_ties_in_order(lines, timing)

  // While the last instruction within the limit is written, each other stage may have one more.
  ahead = modeled_run(words, timing, limit + 3, start)
  expect lines.filter(line => line.contains("goes to"))
    == modeled_redirections(timing, ahead.passages, model.end)

  for stage in Stage.all {
    expected = if stage == :write {
      modeled_events(words, timing, model, stage)
    } else {
      modeled_events(words, timing, ahead, stage).filter(event => event.0 < model.end)
    }

    expect lines.filter(line => line.words().get(1) == stage.name and not line.contains("goes to"))
      == expected.map(event => "{event.0} {stage.name} {event.1}")
  }
}

fn expect_modeled_report(
  words: [u16],
  timing: Delays,
  limit: Limit,
  start: StartingValues = StartingValues {},
) {
  model = modeled_run(words, timing, limit, start)
  summary = "{modeled_answer(model)}\n\n{modeled_comparison(model)}"
  expect printed(words, timing, :summary, limit, start) == summary

  with_table = printed(words, timing, :table, limit, start)
  (rows, after_rows) = with_table.cut_text("\n\n")
  expect rows.lines()[2..].map(unpadded) == modeled_rows(words, start, model)
  expect after_rows == summary

  with_log = printed(words, timing, :events, limit, start)
  (log, after_log) = with_log.cut_text("\n\n")
  expect_modeled_log(words, timing, limit, start, log)
  expect after_log == summary
}

type ShortLimit = Int where 1 <= it <= 40

test "every view prints what the model says" (
  sketch: ProgramSketch,
  delay_sketch: DelaySketch,
  limit: ShortLimit,
) {
  expect_modeled_report(words_of(sketch), delays_of(delay_sketch), limit)
}

test "every view prints what the model says, from any starting values" (
  sketch: ProgramSketch,
  start_sketch: StartSketch,
  delay_sketch: DelaySketch,
  limit: ShortLimit,
) {
  words = words_of(sketch, opening: idle_opening)
  expect_modeled_report(words, delays_of(delay_sketch), limit, start_of(start_sketch))
}

test "each way to stop is printed as the model says" {
  timing = each(uneven_delays())
  for words in stopping_programs() { expect_modeled_report(words, timing, 10) }
}

test "a limit that falls anywhere in a loop is printed as the model says" {
  timing = each(uneven_delays())
  for limit in 1..=9 {
    expect_modeled_report([0x3101, 0xD110, 0xE000, 0xC210], timing, limit)
  }
}

// Generated runs come to an exact half only by chance.
test "ratios that end in a half are printed as the model says" {
  count = each(0..8)
  for limit in 1..=40 {
    var start = StartingValues {}
    start.registers[1] = u32(count)
    expect_modeled_report([0x3101, 0xE000], Delays {}, limit, start)
  }

  // This halt takes 800 ns, and each ns of memory delay adds 0.005 to its speedup.
  for memory in 100 * count..100 * (count + 1) {
    expect_modeled_report([0x0000], Delays { fetch: 780, memory: 780 + memory }, 1)
  }
}

test "ratios are exact for the largest totals that a run can have" {
  // A hundred times these don't fit in 64 bits, and a float can't tell them apart.
  expect "{speedup(1_270_000_000_000_000_000, 400_000_000_000_000_000)}" == "3.18"
  expect "{speedup(1_269_999_999_999_999_999, 400_000_000_000_000_000)}" == "3.17"
  expect "{speedup(1_320_000_000_000_000_000, 10_000_000_000)}" == "132000000.00"
  expect "{mean_chain(319_500_000_000, 10_000_000_000)}" == "32.0"
  expect "{mean_chain(319_499_999_999, 10_000_000_000)}" == "31.9"
}

test "times that are too wide for their columns stay apart" {
  // Only the second run is long enough to outgrow its columns.
  (handshake, limit) = each((1_000_000, 300), (999_990, 1100))
  timing = Delays { fetch: 1, decode: 1, execute: 1, write: 1, carry: 0, memory: 0, handshake }

  expect_modeled_report(List.filled(256, u16(0x3101)), timing, limit)
}

// A run that reaches its target is printed as if that were its limit, and any other as it would be
// with no target.
fn expect_target_acts_as_limit(
  words: [u16],
  timing: Delays,
  limit: Limit,
  target: u8,
  start: StartingValues = StartingValues {},
) {
  arrival = reference_arrival(words, limit, target, start)
  for view in View.all {
    expected = if arrival is some(count) {
      printed(words, timing, view, count, start).replace("reached the limit", "reached the target")
    } else {
      printed(words, timing, view, limit, start)
    }

    expect printed(words, timing, view, limit, start, target) == expected
  }
}

test "any target is printed as a limit would be, in every view" (
  sketch: ProgramSketch,
  start_sketch: StartSketch,
  delay_sketch: DelaySketch,
  limit: ShortLimit,
  choice: u8,
) {
  (words, start) = (words_of(sketch, opening: idle_opening), start_of(start_sketch))

  // One target is on the program's path. The other is anywhere in it, or just past its end.
  on_path = reference_answer(words, 1 + choice % limit, start).next_address
  for target in [on_path, u8(Int(choice) % (words.size + 2))] {
    expect_target_acts_as_limit(words, delays_of(delay_sketch), limit, target, start)
  }
}

test "a target before, at or after each way to stop is printed as a limit would be" {
  timing = each(uneven_delays())
  for words in stopping_programs() {
    for target in [u8(0x00), 0x01, 0x02, 0x03, 0x80] {
      expect_target_acts_as_limit(words, timing, 10, target)
    }
  }
}

test "a target and a limit may each fall anywhere in a loop" {
  timing = each(uneven_delays())
  for target in 0..=4 {
    for limit in 1..=4 {
      expect_target_acts_as_limit([0x3101, 0xD110, 0xE000, 0xC210], timing, limit, u8(target))
    }
  }
}
