// What instructions mean, with no thought of stages or time.
import ./adder { ChainLength }
import ./instruction { Address, Instruction, Operation, Register, address_count, register_count }
import ./program { Program }

pub type Registers = [u32; register_count]

// Everything that a program can change. The last State of a run is its answer.
pub data State {
  registers: Registers = [0; register_count],
  memory: [u32; address_count] = [0; address_count],
  next_address: Address = 0,
  stop: Stop? = none,
}

pub type Stop = halted | illegal_instruction | past_the_end | bad_address(u32)

// A change to the State that has been worked out, but not yet made.
pub type Effect =
  | nothing
  | assign(target: Register, value: u32)
  | load(target: Register, address: Address)
  | store(address: Address, value: u32)
  | jump(destination: Address)
  | stop(Stop)

// There's a carry chain only if the instruction uses the adder.
pub data Outcome { effect: Effect, carry_chain: ChainLength? = none }

pub fn Effect.written_register(self) -> Register? {
  match self {
    :assign(target, _) | :load(target, _) => target
    :nothing | :store(_, _) | :jump(_) | :stop(_) => none
  }
}

// Returns the address that follows an instruction at `address` with this effect.
pub fn Effect.address_after(self, address: Address) -> Address {
  match self {
    :jump(destination) => destination
    :stop(_) => address
    :nothing | :assign(_, _) | :load(_, _) | :store(_, _) => address +% 1
  }
}

pub fn evaluate(given: Instruction, registers: Registers) -> Outcome {
  match given {
    :halt => Outcome { effect: :stop(:halted) }
    :set(target, byte) => assignment(target, byte)
    :append(target, byte) => assignment(target, (registers[target] <<% 8) | byte)
    :add_constant(target, constant) => compute(:add, target, registers[target], u32.wrap(constant))
    :compute(operation, target, left, right) =>
      compute(operation, target, registers[left], registers[right])
    :load(target, pointer) => {
      address = u8.of(registers[pointer]) else return bad_address(registers[pointer])
      Outcome { effect: :load(target, address) }
    }
    :store(source, pointer) => {
      address = u8.of(registers[pointer]) else return bad_address(registers[pointer])
      Outcome { effect: :store(address, registers[source]) }
    }
    :jump_if_zero(tested, destination) => branch(registers[tested] == 0, destination)
    :jump_unless_zero(tested, destination) => branch(registers[tested] != 0, destination)
    :illegal(_) => Outcome { effect: :stop(:illegal_instruction) }
    :missing => Outcome { effect: :stop(:past_the_end) }
  }
}

fn compute(operation: Operation, target: Register, left: u32, right: u32) -> Outcome {
  claim result.carry_chain == match operation {
    :add => some(adder.rippled_chain(left, right, false))
    :sub | :less => some(adder.rippled_chain(left, ~right, true))
    :bit_and | :bit_or | :bit_xor | :shift_left | :shift_right => none
  }

  match operation {
    :add => {
      sum = adder.add(left, right, carry_in: false)
      assignment(target, sum.value, sum.longest_chain)
    }
    :sub => {
      difference = adder.subtract(left, right)
      assignment(target, difference.value, difference.longest_chain)
    }
    :less => {
      difference = adder.subtract(left, right)
      assignment(target, if difference.carry_out { 0 } else { 1 }, difference.longest_chain)
    }
    :bit_and => assignment(target, left & right)
    :bit_or => assignment(target, left | right)
    :bit_xor => assignment(target, left ^ right)
    :shift_left => assignment(target, if right < adder.word_bits { left <<% right } else { 0 })
    :shift_right => assignment(target, if right < adder.word_bits { left >> right } else { 0 })
  }
}

fn assignment(target: Register, value: u32, carry_chain: ChainLength? = none) -> Outcome {
  Outcome { effect: :assign(target, value), carry_chain }
}

fn branch(is_taken: Bool, destination: Address) -> Outcome {
  Outcome { effect: if is_taken { :jump(destination) } else { :nothing } }
}

fn bad_address(address: u32) -> Outcome { Outcome { effect: :stop(:bad_address(address)) } }

pub fn State.apply(edit self, effect: Effect) {
  match effect {
    :assign(target, value) => @registers[target] = value
    :load(target, address) => @registers[target] = @memory[address]
    :store(address, value) => @memory[address] = value
    :stop(reason) => @stop = reason
    :nothing | :jump(_) => {}
  }

  @next_address = effect.address_after(@next_address)
}

// Runs one whole instruction, unless the machine has stopped. Only claims and tests call this.
pub fn step(code: Program, before: State) -> State {
  var after = before
  if before.stop is none {
    after.apply(evaluate(code.at(before.next_address), before.registers).effect)
  }

  after
}

// The right answer: the State after `count` instructions have been run one at a time.
pub spec fn state_after(code: Program, count: Int) -> State {
  if count <= 0 {
    return State { registers: code.start.registers, memory: code.start.memory }
  }

  step(code, state_after(code, count - 1))
}

// After `count` instructions, the one at the target is next. The start of the run doesn't count.
pub spec fn arrives_after(code: Program, count: Int, target: Address?) -> Bool {
  machine = state_after(code, count)
  count > 0 and machine.stop is none and target == some(machine.next_address)
}

// How many instructions a run may complete: those before it first arrives at the target, if that's
// within the limit.
pub spec fn allowed_count(code: Program, limit: Int, target: Address?) -> Int {
  if target is none or limit <= 0 { return limit }
  earlier = allowed_count(code, limit - 1, target)
  if arrives_after(code, earlier, target) { earlier } else { limit }
}

pub proof fn stays_stopped(code: Program, count: Int, later: Int) {
  require 0 <= count <= later
  claim if state_after(code, count).stop is not none {
    state_after(code, later) == state_after(code, count)
  }

  if count < later { stays_stopped(code, count, later - 1) }
}

// Once a run has stopped or arrived, a higher limit can't make it arrive anywhere later.
pub proof fn later_limits_agree(code: Program, count: Int, later: Int, target: Address?) {
  require 0 <= count <= later and allowed_count(code, count, target) == count
  claim if arrives_after(code, count, target) { allowed_count(code, later, target) == count }
  claim if state_after(code, count).stop is not none { allowed_count(code, later, target) == later }

  if count < later {
    later_limits_agree(code, count, later - 1, target)
    stays_stopped(code, count, later - 1)
  }
}
