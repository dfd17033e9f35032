import ./reference { reference_step }
import ./samples { DelaySketch, ProgramSketch, delays_of, program_of, words_of }

// Returns the lines that come before the summary.
fn printed_lines(words: [u16], timing: Delays, view: View, limit: Limit = 20) -> List<Text> {
  var bytes = List<u8>()
  _ = run(program_of(words), timing, limit, view, text => bytes.extend(text))
  bytes.utf8_lossy().cut_text("\n\n").0.lines().map(line => "{line}")
}

fn effects(words: [u16], timing: Delays = Delays {}) -> List<Text> {
  printed_lines(words, timing, :table)[2..].map(row => "{row.cut_last('|').1 else ""}".trim())
}

test "the table shows each kind of effect" {
  expect effects([0x1105, 0xD110, 0xC210, 0xE200, 0x0BAD])
    == ["r1 = 5", "[5] = 5", "r2 = [5]", "not taken", "fault"]
}

test "a branch comes before what it abandons, even if those are dropped before it's written" {
  expect effects([0xE003, 0x1101, 0x1202, 0x0000], Delays { write: 500 })
    == ["taken", "dropped", "dropped", "halt"]
}

test "the table's columns line up with the longest delays" {
  rows =
    printed_lines([0xE001, 0x5100, 0x0000], Delays { fetch: 1_000_000, carry: 1_000_000 }, :table)
  expect rows[1..].all(row => row.find_last('|') == rows[1].find_last('|'))
}

test "the rows that aren't dropped are the program's own path" (
  sketch: ProgramSketch,
  delay_sketch: DelaySketch,
) {
  words = words_of(sketch)
  var machine = State {}, color = "red"
  for row in printed_lines(words, delays_of(delay_sketch), :table)[2..] {
    expect row.contains(" {color} ") != row.ends_with("| dropped")
    if row.ends_with("| dropped") { continue }
    expect row.starts_with(machine.next_address.hex(2))
    reference_step(words, edit machine)
    if row.ends_with("| taken") {
      color = if color == "red" { "blue" } else { "red" }
    }
  }
}

test "the event log follows a branch, a stale instruction and a long carry" {
  lines = printed_lines([0xE002, 0x1101, 0x5100, 0x0000], Delays { fetch: 20 }, :events)
  expect lines[..14].join("\n") == """
          ns  stage    event
           0  fetch    starts    red  00 jz r0 02
          20  fetch    offers    red  00 jz r0 02
          20  decode   accepts   red  00 jz r0 02
          22  fetch    is acknowledged, and has room
          22  fetch    starts    red  01 set r1 1
          28  decode   offers    red  00 jz r0 02
          28  execute  accepts   red  00 jz r0 02
          30  decode   is acknowledged, and has room
          34  execute  offers    red  00 jz r0 02, and turns blue
          34  write    accepts   red  00 jz r0 02
          36  execute  is acknowledged, and has room
          38  fetch    turns blue, and goes to 02
          40  write    completes red  00 jz r0 02, which the clocked machine does at 152
    """
  expect lines.has("      56  execute  drops     red  01 set r1 1")
  expect lines.has("     110  execute  offers    blue 02 sub r1 r0 r0, after a carry chain of 32")
  expect lines[lines.size - 1]
    == "     124  write    completes blue 03 halt, which the clocked machine does at 304"
}
