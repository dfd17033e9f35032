// The same pipeline with a clock in place of the handshakes. It's given the instructions that the
// self-timed machine writes, in order, and works out when each would have passed each stage.
import ./adder
import ./delays { Delays }
import ./instruction { register_count }
import ./pipeline { Stage, Work }
import ./state { Outcome }

// A clock can't know the data, so each cycle has to be long enough for the worst case.
pub fn period(timing: Delays) -> Size {
  claim every stage: Stage {
    every work: Work { timing.time_for(stage, work) <= result }
  }

  claim timing.execute + timing.branch <= result

  // A cycle that was longer than anything needs would flatter the self-timed machine.
  claim result == timing.execute + timing.branch or any stage: Stage {
    any work: Work { timing.time_for(stage, work) == result }
  }

  spec slowest = Work {
    fate: :carried_out(Outcome { effect: :load(0, 0), carry_chain: adder.word_bits }),
  }

  prove timing.time_for(:fetch, slowest) == timing.fetch
  prove timing.time_for(:decode, slowest) == timing.decode
  prove timing.time_for(:execute, slowest) == timing.execute + timing.carry * adder.word_bits
  prove timing.time_for(:write, slowest) == timing.write + timing.memory

  slowest_execute = timing.execute + max(timing.carry * adder.word_bits, timing.branch)
  max(max(timing.fetch, timing.decode), max(slowest_execute, timing.write + timing.memory))
}

// Each field is a number of cycles since the start.
pub type Clocked {
  fetch_free: Int = 0,
  decode_free: Int = 0,
  written_at: [Int; register_count] = [0; register_count],
  pub readonly cycles: Int = 0,
}

pub fn Clocked.new() -> Clocked { Clocked {} }

// Returns the cycle at whose end each stage finishes the instruction, from fetch to write.
pub fn Clocked.add(edit self, work: Work) -> [Int; 4] {
  fetched = @fetch_free + 1
  decode_start = max(fetched, @decode_free)
  var execute_start = decode_start + 1
  if work.instruction.operands() is some((one, other)) {
    execute_start = max(execute_start, max(@written_at[one], @written_at[other]))
  }

  executed = execute_start + 1
  effect = work.effect()
  @cycles = executed + 1
  @fetch_free = if effect is :jump(_) { executed } else { decode_start }
  @decode_free = execute_start
  if effect.written_register() is some(register) { @written_at[register] = @cycles }
  [fetched, decode_start + 1, executed, @cycles]
}
