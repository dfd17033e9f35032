// The options, and what they ask for.
import cli
import ./delays { Delay, Delays, StageDelay }
import ./emulator { Limit }
import ./formats { Format }
import ./mistake { BadOption, Mistake }
import ./report
import ./syntax { Target }

const standard = Delays {}

// This is low enough that a loop that was left endless by mistake soon ends.
const default_limit = 1_000_000

// Runs a program on a processor without a clock, and on one with a clock. Delays are in ns.
pub data Options {
  file: cli.FileOrDash,                    // the program's bytes, or - for standard input
  hex: Bool,                               // PROGRAM is written in hex, with # comments
  asm: Bool,                               // PROGRAM is written in assembly
  init: List<(Text, Text)>,                // starting values, as in r1=1071 or '[16]=5,3,9'
  show: report.View = :table,              // what to print
  limit: Limit = default_limit,            // stop after this many instructions
  until: cli.AnyText?,                     // stop before this two-digit hex address or --asm label
  fetch: StageDelay = standard.fetch,      // time to fetch an instruction
  decode: StageDelay = standard.decode,    // time to decode one
  execute: StageDelay = standard.execute,  // time to execute one, before any carries
  write: StageDelay = standard.write,      // time to write its result
  carry: Delay = standard.carry,           // time for a carry to cross one bit
  memory: Delay = standard.memory,         // extra time in write for a load or a store
  handshake: Delay = standard.handshake,   // time for an acknowledgment to get back
  branch: Delay = standard.branch,         // time for a taken branch to reach fetch
} where not (asm and hex), "--asm can't be used with --hex"

pub Options is cli.Cli {
  file as "PROGRAM", init as "--init PLACE=VALUES", show as "--show", until as "--until TARGET"
}

pub fn Options.format(self) -> Format {
  if @asm { :assembly } else if @hex { :hex } else { :raw }
}

pub fn Options.timing(self) -> Delays {
  Delays {
    fetch: @fetch,
    decode: @decode,
    execute: @execute,
    write: @write,
    carry: @carry,
    memory: @memory,
    handshake: @handshake,
    branch: @branch,
  }
}

pub fn Options.target(self) -> Target? {
  word = (try @until).text()
  target = syntax.target(word)
    else fail BadOption { option: :until, mistake: Mistake(:wrong_word(:target), word) }
  if target is :label(name) and @format() != :assembly {
    fail BadOption { option: :until, mistake: Mistake(:label_without_asm, name) }
  }

  target
}

pub spec fn Options.asks_for(self, timing: Delays, limit: Limit) -> Bool {
  limit == @limit
    and (timing.fetch, timing.decode) == (@fetch, @decode)
    and (timing.execute, timing.write) == (@execute, @write)
    and (timing.carry, timing.memory) == (@carry, @memory)
    and (timing.handshake, timing.branch) == (@handshake, @branch)
}
