// How long each part of the machine takes, in nanoseconds.
import ./pipeline { Stage, Work }

// With the limit on a run's length, this keeps every time within 64 bits.
pub const max_delay = 1_000_000

pub type Delay = Int where 0 <= it <= max_delay

// If stages took no time, they could fetch and drop stale instructions forever in one instant.
pub type StageDelay = Int where 1 <= it <= max_delay

pub data Delays {
  fetch: StageDelay = 10,
  decode: StageDelay = 8,
  execute: StageDelay = 6,
  write: StageDelay = 6,
  carry: Delay = 1,      // Execute takes this much more for each bit of the longest carry chain.
  memory: Delay = 12,    // Write takes this much more for a load or a store.
  handshake: Delay = 2,  // An acknowledgment takes this long to get back.
  branch: Delay = 4,     // A taken branch's destination takes this long to get to fetch.
}

pub fn Delays.time_for(self, stage: Stage, work: Work) -> Size {
  match stage {
    :fetch => @fetch
    :decode => @decode
    :execute => @execute + @carry * (work.carry_chain() else 0)
    :write => @write + if work.effect() is :load(_, _) | :store(_, _) { @memory } else { 0 }
  }
}
