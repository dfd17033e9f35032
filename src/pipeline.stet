// The four stages and their handshakes, with no notion of time. The pipeline says which moves are
// allowed, and gives the right answer whatever order they're made in. So delays, which only choose
// that order, can't change the answer.
import ./adder { ChainLength }
import ./instruction { Address, Instruction }
import ./program { Program }
import ./state { Effect, Outcome, State, evaluate, state_after }

pub type Stage = fetch | decode | execute | write

pub fn Stage.previous(self) -> Stage? {
  match self {
    :fetch => none
    :decode => :fetch
    :execute => :decode
    :write => :execute
  }
}

// A stage goes round these in order. One that has nothing to pass on goes from working to empty.
pub type Phase =
  | empty
  | working
  | offering  // It has raised its request, and holds its work until the next stage accepts it.
  | accepted  // The next stage has the work, and the acknowledgment is on its way back.

pub type Color = red | blue

fn Color.flipped(self) -> Color {
  if self == :red { :blue } else { :red }
}

// What becomes of an instruction. Execute decides as it accepts it.
pub type Fate =
  | undecided
  | dropped  // Its color is stale, so it goes no further than execute.
  | carried_out(Outcome)

// An instruction on its way through.
pub data Work {
  address: Address = 0,
  instruction: Instruction = :missing,
  color: Color = :red,
  fate: Fate = :undecided,
}

pub fn Work.is_dropped(self) -> Bool { @fate is :dropped }

pub fn Work.effect(self) -> Effect {
  if @fate is :carried_out(outcome) { outcome.effect } else { :nothing }
}

pub fn Work.carry_chain(self) -> ChainLength? {
  if @fate is :carried_out(outcome) { outcome.carry_chain } else { none }
}

pub data Latch { phase: Phase = :empty, work: Work = Work {} }

pub fn Latch.is_holding(self) -> Bool { @phase is :working | :offering }

pub type Move =
  | start(Stage)  // The stage accepts the work that it's offered, or fetches some.
  | finish(Stage)
  | acknowledge(Stage)  // The stage learns that its work was accepted.
  | redirect            // Fetch learns of a taken branch.

pub type Pipeline {
  pub readonly code: Program,
  pub readonly machine: State = State {},
  pub readonly completed: Size = 0,
  fetch: Latch = Latch {},
  decode: Latch = Latch {},
  execute: Latch = Latch {},
  write: Latch = Latch {},
  pub readonly fetch_address: Address = 0,
  fetch_color: Color = :red,

  // Execute drops any instruction of the other color. One bit is enough: only an instruction of
  // the new color can flip it again, and by then all the stale ones ahead of it are gone.
  pub readonly live_color: Color = :red,

  // A taken branch's destination, on its way from execute to fetch.
  pub readonly redirection: Address? = none,
}
  // The State is always what running the completed instructions one at a time would give.
  claim @machine == state_after(@code, @completed)
  claim @write_holds_the_next_instruction()
  claim @execute_holds_the_one_after()
  claim @the_right_path_follows()
  claim if @execute.phase == :working {
    match @execute.work.fate {
      :undecided => false
      :dropped => @execute.work.color != @live_color
      :carried_out(_) => @execute.work.color == @live_color
    }
  }

pub fn Pipeline.new(code: Program) -> Pipeline {
  Pipeline { code, machine: State { registers: code.start.registers, memory: code.start.memory } }
}

pub fn Pipeline.latch(self, stage: Stage) -> Latch {
  match stage {
    :fetch => @fetch
    :decode => @decode
    :execute => @execute
    :write => @write
  }
}

// Whether the program has come to the target, with all that's ahead of it completed. Fetch can't
// tell, since what it fetches may yet be abandoned by a branch, or be left behind a halt.
pub fn Pipeline.has_reached(self, target: Address?) -> Bool {
  target == some(@machine.next_address) and @completed > 0 and @machine.stop is none
}

// Whether `move`, which has just been made, was execute dropping a stale instruction.
pub fn Pipeline.has_just_dropped(self, move: Move) -> Bool {
  move == :finish(:execute) and @execute.work.is_dropped()
}

pub inline fn Pipeline.allows(self, move: Move) -> Bool {
  @machine.stop is none and match move {
    :start(:fetch) => @fetch.phase == :empty
    :start(:decode) => @decode.phase == :empty and @fetch.phase == :offering
    :start(:execute) => @execute.phase == :empty and @decode.phase == :offering and not @is_locked()
    :start(:write) => @write.phase == :empty and @execute.phase == :offering
    :finish(stage) => @latch(stage).phase == :working
    :acknowledge(stage) => @latch(stage).phase == :accepted
    :redirect => @redirection is not none
  }
}

// Execute reads its registers as it accepts an instruction, so it has to wait if write is about to
// change one of them, or to stop the machine. A stale instruction reads nothing.
fn Pipeline.is_locked(self) -> Bool {
  if @write.phase != :working { return false }
  pending = @write.work.effect()
  if pending is :stop(_) { return true }
  register = pending.written_register() else return false
  @decode.work.color == @live_color and @decode.work.instruction.reads(register)
}

pub inline fn Pipeline.make(edit self, move: Move) {
  proved require @allows(move)
  claim @code == old @code
  claim @completed == old @completed + Int(move == :finish(:write))

  // No work is overwritten or lost.
  claim every stage: Stage { keeps_or_passes_on(old self, move, self, stage) }

  // Only the instruction that the program runs next ever writes anything.
  claim if move == :finish(:write) {
    (old @write).work.address == (old @machine).next_address
  } else {
    @machine == old @machine
  }

  match move {
    :start(stage) => @start(stage)
    :finish(stage) => @finish(stage)
    :acknowledge(:fetch) => @fetch.phase = :empty
    :acknowledge(:decode) => @decode.phase = :empty
    :acknowledge(:execute) => @execute.phase = :empty
    :acknowledge(:write) => @write.phase = :empty
    :redirect => {
      @fetch_address = @redirection.take() else panic("the move is allowed")
      @fetch_color = @fetch_color.flipped()
    }
  }
}

// Returns what the pipeline would be after the move. Only claims call this.
pub fn Pipeline.after(self, move: Move) -> Pipeline {
  proved require @allows(move)

  var next = self
  next.make(move)
  next
}

inline fn Pipeline.start(edit self, stage: Stage) {
  proved require @allows(:start(stage))

  match stage {
    :fetch => {
      work = Work {
        address: @fetch_address,
        instruction: @code.at(@fetch_address),
        color: @fetch_color,
      }

      @fetch = Latch { phase: :working, work }
      @fetch_address = @fetch_address +% 1
    }
    :decode => hand_over(edit @fetch, edit @decode)
    :execute => {
      hand_over(edit @decode, edit @execute)
      @execute.work.fate = if @execute.work.color == @live_color {
        :carried_out(evaluate(@execute.work.instruction, @machine.registers))
      } else {
        :dropped
      }
    }
    :write => hand_over(edit @execute, edit @write)
  }
}

fn hand_over(edit sender: Latch, edit receiver: Latch) {
  receiver = Latch { phase: :working, work: sender.work }
  sender.phase = :accepted
}

inline fn Pipeline.finish(edit self, stage: Stage) {
  proved require @allows(:finish(stage))

  match stage {
    :fetch => @fetch.phase = :offering
    :decode => @decode.phase = :offering
    :execute => {
      @execute.phase = if @execute.work.is_dropped() { :empty } else { :offering }
      if @execute.work.effect() is :jump(destination) {
        @live_color = @live_color.flipped()
        @redirection = destination
      }
    }
    :write => {
      @machine.apply(@write.work.effect())
      @completed += 1
      @write.phase = :empty
    }
  }
}

// A stage that holds work still has it after the move, unless the next stage has just accepted it,
// it has just been written, or it was stale.
spec fn keeps_or_passes_on(before: Pipeline, move: Move, after: Pipeline, stage: Stage) -> Bool {
  if not before.latch(stage).is_holding() { return true }
  work = before.latch(stage).work
  if after.latch(stage).is_holding() { return after.latch(stage).work == work }
  match stage {
    :fetch => after.decode == Latch { phase: :working, work }
    :decode =>
      after.execute.phase == :working and Work { ..after.execute.work, fate: work.fate } == work
    :execute => after.write == Latch { phase: :working, work }
      or (move == :finish(:execute) and work.color != before.live_color)
    :write => after.completed == before.completed + 1
  }
}

// These claims aren't on `make`, where they would slow the emulator's proofs down.
pub proof fn colors_follow_branches(before: Pipeline, move: Move, after: Pipeline) {
  require before.allows(move) and after == before.after(move)

  // Execute changes color exactly when it finishes a taken branch.
  claim (after.live_color != before.live_color)
    == (move == :finish(:execute) and before.execute.work.effect() is :jump(_))

  // Until the news gets there, fetch goes straight on in its old color.
  claim (after.fetch_color != before.fetch_color) == (move == :redirect)
  claim match move {
    :redirect => some(after.fetch_address) == before.redirection
    :start(:fetch) => after.fetch_address == before.fetch_address +% 1
    else => after.fetch_address == before.fetch_address
  }

  claim if move == :start(:fetch) {
    after.is_fetched_from(after.fetch.work, before.fetch_address)
      and after.fetch.work.color == after.fetch_color
  }
}

// Why the answer is right. From write back to fetch, the instructions that aren't stale are the
// ones that the program runs next, in order.

spec fn Pipeline.is_fetched_from(self, work: Work, address: Address) -> Bool {
  work.address == address and work.instruction == @code.at(address)
}

spec fn Pipeline.write_holds_the_next_instruction(self) -> Bool {
  @write.phase == :empty
    or (@write.phase == :working
      and @machine.stop is none
      and @is_fetched_from(@write.work, @machine.next_address)
      and @write.work.fate == :carried_out(evaluate(@write.work.instruction, @machine.registers)))
}

spec fn Pipeline.address_after_write(self) -> Address {
  if @write.phase == :working {
    @write.work.effect().address_after(@machine.next_address)
  } else {
    @machine.next_address
  }
}

// Execute holds an instruction that isn't stale.
pub spec fn Pipeline.execute_is_live(self) -> Bool {
  @execute.phase == :offering
    or (@execute.phase == :working and @execute.work.fate is :carried_out(_))
}

spec fn Pipeline.execute_holds_the_one_after(self) -> Bool {
  pending = if @write.phase == :working { @write.work.effect() } else { Effect.nothing }
  not @execute_is_live()
    or (@machine.stop is none
      and pending is not :stop(_)
      and @is_fetched_from(@execute.work, @address_after_write())
      and @execute.work.fate
        == :carried_out(evaluate(@execute.work.instruction, @machine.registers))
      and not (pending.written_register() is some(register)
        and @execute.work.instruction.reads(register)))
}

spec fn Pipeline.the_right_path_follows(self) -> Bool {
  if @machine.stop is not none { return true }
  if @write.phase == :working and @write.work.effect() is :stop(_) { return true }
  if not @execute_is_live() { return @front_leads_to(@address_after_write()) }
  effect = @execute.work.effect()
  if effect is :stop(_) { return true }
  if @execute.phase == :offering {
    return @front_leads_to(effect.address_after(@execute.work.address))
  }

  // A branch hasn't been taken until execute finishes it.
  @front_leads_to(@execute.work.address +% 1)
    and @redirection is none
    and not @is_stale(@decode)
    and not @is_stale(@fetch)
}

spec fn Pipeline.is_stale(self, latch: Latch) -> Bool {
  latch.is_holding() and latch.work.color != @live_color
}

spec fn Pipeline.is_live(self, latch: Latch) -> Bool {
  latch.is_holding() and latch.work.color == @live_color
}

// After any stale instructions, decode and fetch will supply the instructions from `address` on.
spec fn Pipeline.front_leads_to(self, address: Address) -> Bool {
  if @redirection is some(destination) {
    return destination == address
      and @fetch_color != @live_color
      and not @is_live(@decode)
      and not @is_live(@fetch)
  }

  after_decode = if @is_live(@decode) { address +% 1 } else { address }
  after_fetch = if @is_live(@fetch) { after_decode +% 1 } else { after_decode }
  @fetch_color == @live_color
    and @fetch_address == after_fetch
    and (not @is_live(@decode)
      or (@is_fetched_from(@decode.work, address) and not @is_stale(@fetch)))
    and (not @is_live(@fetch) or @is_fetched_from(@fetch.work, after_decode))
}
