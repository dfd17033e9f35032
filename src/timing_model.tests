// A plain model of both machines' timing, written from README.md and NOTES.md. It takes one
// instruction after another, with no events: each start is the latest of the things that it waits
// for. It shares no code with the emulator.
import ./delays { Delays }
import ./program { StartingValues }
import ./reference { reference_step }
import ./state { State }

// One instruction's way through the stages. The lists go from fetch to write, or for a stale
// instruction, to execute.
pub data Passage {
  address: u8,
  color: Text,
  starts: List<Int>,
  finishes: List<Int>,
  chain: Int? = none,
  destination: u8? = none,  // Only a taken branch has one.
  clocked_cycles: List<Int> = [],
}

pub fn Passage.is_stale(self) -> Bool { @finishes.size == 3 }

// The passages end with the last instruction that's completed, at `end`, and then the stale ones
// that execute dropped before that.
pub data ModeledRun {
  passages: List<Passage>,
  stranded: List<Passage>,  // What follows a halt or a fault, and gets no further than decode.
  machine: State,
  end: Int,
  period: Int,
}

pub fn modeled_run(
  words: [u16],
  timing: Delays,
  limit: Int,
  start: StartingValues = StartingValues {},
) -> ModeledRun {
  var machine = State { registers: start.registers, memory: start.memory }
  var passages = List<Passage>(), completed = 0, taken = 0
  var fetch_free = 0, decode_free = 0, execute_free = 0, write_free = 0, written_at = [0; 16]
  var branch_arrives = 0, stale_address: u8 = 0
  var clock = ClockModel {}
  while machine.stop is none {
    is_stale = fetch_free < branch_arrives
    is_over = completed == limit
    if is_over and not is_stale { break }

    fetch_start = fetch_free
    fetched = fetch_start + timing.fetch
    decode_start = max(fetched, decode_free)
    decoded = decode_start + timing.decode
    var execute_start = max(decoded, execute_free)
    fetch_free = decode_start + timing.handshake
    if is_stale {
      decode_free = execute_start + timing.handshake
      execute_free = execute_start + timing.execute
      if is_over and execute_free >= write_free { break }
      passages.push(Passage {
        address: stale_address,
        color: color_after(taken - 1),
        starts: [fetch_start, decode_start, execute_start],
        finishes: [fetched, decoded, execute_free],
      })

      stale_address = stale_address +% 1
      continue
    }

    address = machine.next_address
    facts = facts_of(words.get(address) else 0, machine)
    reference_step(words, edit machine)
    for source in facts.sources { execute_start = max(execute_start, written_at[source]) }
    executed = execute_start + timing.execute + timing.carry * (facts.chain else 0)
    write_start = max(executed, write_free)
    uses_memory = facts.is_memory_access and machine.stop is none
    write_free = write_start + timing.write + if uses_memory { timing.memory } else { 0 }
    decode_free = execute_start + timing.handshake
    execute_free = write_start + timing.handshake
    passages.push(Passage {
      address,
      color: color_after(taken),
      starts: [fetch_start, decode_start, execute_start, write_start],
      finishes: [fetched, decoded, executed, write_free],
      chain: facts.chain,
      destination: if facts.is_taken { machine.next_address } else { none },
      clocked_cycles: clock.add(facts),
    })

    completed += 1
    if facts.target is some(target) { written_at[target] = write_free }
    if facts.is_taken {
      taken += 1
      branch_arrives = executed + timing.branch
      stale_address = address +% 1
    }
  }

  // Execute accepts nothing after a stop, so one instruction stays in decode and one in fetch.
  var stranded = List<Passage>()
  if machine.stop is not none {
    decode_start = max(fetch_free + timing.fetch, decode_free)
    last_fetch_start = decode_start + timing.handshake
    stranded.push(Passage {
      address: machine.next_address +% 1,
      color: color_after(taken),
      starts: [fetch_free, decode_start],
      finishes: [fetch_free + timing.fetch, decode_start + timing.decode],
    })

    stranded.push(Passage {
      address: machine.next_address +% 2,
      color: color_after(taken),
      starts: [last_fetch_start],
      finishes: [last_fetch_start + timing.fetch],
    })
  }

  ModeledRun { passages, stranded, machine, end: write_free, period: period_of(timing) }
}

fn color_after(taken_branches: Int) -> Text {
  if taken_branches % 2 == 0 { "red" } else { "blue" }
}

// What an instruction's timing depends on.
data Facts { sources: List<u16>, target: u16?, chain: Int?, is_memory_access: Bool, is_taken: Bool }

fn facts_of(word: u16, machine: State) -> Facts {
  (opcode, d, a, b) = (word >> 12, (word >> 8) & 15, (word >> 4) & 15, word & 15)
  values = machine.registers
  Facts {
    sources: match opcode {
      0 | 1 => []
      2 | 3 | 14 | 15 => [d]
      12 | 13 if b != 0 => []
      12 => [a]
      13 => [d, a]
      else => [a, b]
    },
    target: if 1 <= opcode <= 12 { d } else { none },
    chain: match opcode {
      3 => chain_of(values[d], u32.wrap(i8.wrap(word)), false)
      4 => chain_of(values[a], values[b], false)
      5 | 6 => chain_of(values[a], ~values[b], true)
      else => none
    },
    is_memory_access: opcode == 12 or opcode == 13,
    is_taken: opcode >= 14 and (values[d] == 0) == (opcode == 14),
  }
}

// Follows each carry from where it's made for as long as it's passed on.
fn chain_of(a: u32, b: u32, carry_in: Bool) -> Int {
  ones = List.filled_by(32, position => ((a >> position) & 1) + ((b >> position) & 1))
  var longest = if carry_in { passing_run(ones) } else { 0 }
  for position, count in ones {
    if count == 2 {
      longest = max(longest, 1 + passing_run(ones[position + 1..]))
    }
  }

  longest
}

fn passing_run(ones: [u32]) -> Int { ones.find_where(count => count != 1) else ones.size }

fn period_of(timing: Delays) -> Int {
  var period = 0
  for time in [
    Int(timing.fetch),
    timing.decode,
    timing.execute + 32 * timing.carry,
    timing.execute + timing.branch,
    timing.write + timing.memory,
  ] {
    period = max(period, time)
  }

  period
}

// The previous instruction on the clocked machine. Before the first, it's one that has no cost.
data ClockModel { cycles: List<Int> = [0, 1, 2, 3], target: u16? = none, is_taken: Bool = false }

// An instruction finishes a cycle after the one before it, or one more if it waits for a register,
// or two more after a taken branch.
fn ClockModel.add(edit self, facts: Facts) -> List<Int> {
  is_waiting = @target is some(target) and facts.sources.has(target)
  executed = @cycles[2] + if @is_taken { 3 } else if is_waiting { 2 } else { 1 }

  // Fetch and decode each start as the instruction before leaves them.
  @cycles = if @is_taken {
    [executed - 2, executed - 1, executed, executed + 1]
  } else {
    [@cycles[1], @cycles[2], executed, executed + 1]
  }

  @target = facts.target
  @is_taken = facts.is_taken
  @cycles
}
