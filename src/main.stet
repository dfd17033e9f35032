// unclocked [OPTIONS] PROGRAM
//
// Runs a program on a self-timed processor, and prints its timings beside a clocked one's.
import cli
import io
import ./delays { Delay, Delays, StageDelay }
import ./emulator { Limit }
import ./formats { Format, read_image }
import ./image { Image }
import ./inits { Inits, value_at }
import ./instruction { Address }
import ./mistake { BadOption, Mistake }
import ./program { Program }
import ./report
import ./syntax { Place, Target }

const standard = Delays {}

// This is low enough that a loop that was left endless by mistake soon ends.
const default_limit = 1_000_000

// Runs a program on a processor without a clock, and on one with a clock. Delays are in ns.
data Options {
  file: cli.FileOrDash,                    // the program's bytes, or - for standard input
  hex: Bool,                               // PROGRAM is written in hex, with # comments
  asm: Bool,                               // PROGRAM is written in assembly
  init: List<(Text, Text)>,                // starting values, as in r1=1071 or '[16]=5,3,9'
  show: report.View = :table,              // what to print
  limit: Limit = default_limit,            // stop after this many instructions
  until: cli.AnyText?,                     // stop before this two-digit hex address or --asm label
  fetch: StageDelay = standard.fetch,      // time to fetch an instruction
  decode: StageDelay = standard.decode,    // time to decode one
  execute: StageDelay = standard.execute,  // time to execute one, before any carries
  write: StageDelay = standard.write,      // time to write its result
  carry: Delay = standard.carry,           // time for a carry to cross one bit
  memory: Delay = standard.memory,         // extra time in write for a load or a store
  handshake: Delay = standard.handshake,   // time for an acknowledgment to get back
  branch: Delay = standard.branch,         // time for a taken branch to reach fetch
} where not (asm and hex), "--asm can't be used with --hex"

Options is cli.Cli {
  file as "PROGRAM", init as "--init PLACE=VALUES", show as "--show", until as "--until TARGET"
}

fn Options.format(self) -> Format {
  if @asm { :assembly } else if @hex { :hex } else { :raw }
}

fn Options.timing(self) -> Delays {
  Delays {
    fetch: @fetch,
    decode: @decode,
    execute: @execute,
    write: @write,
    carry: @carry,
    memory: @memory,
    handshake: @handshake,
    branch: @branch,
  }
}

fn Options.target(self) -> Target? {
  word = (try @until).text()
  target = syntax.target(word)
    else fail BadOption { option: :until, mistake: Mistake(:wrong_word(:target), word) }
  if target is :label(name) and @format() != :assembly {
    fail BadOption { option: :until, mistake: Mistake(:label_without_asm, name) }
  }

  target
}

table Exit       | code: u8 {
  halted         | 0
  fault          | 1
  bad_input      | 2
  reached_limit  | 3
  output_lost    | 4
  reached_target | 5
}

// Returns the program, and the target's address in it. The program's own mistakes come first.
fn load_program(image: Image, overrides: Inits, target: Target?) -> (Program, Address?) {
  code = image.load(overrides)
  (code, target.map(named => image.address_of(named)))
}

spec fn Options.asks_for(self, timing: Delays, limit: Limit) -> Bool {
  limit == @limit
    and (timing.fetch, timing.decode) == (@fetch, @decode)
    and (timing.execute, timing.write) == (@execute, @write)
    and (timing.carry, timing.memory) == (@carry, @memory)
    and (timing.handshake, timing.branch) == (@handshake, @branch)
}

fn refuse_option(bad: BadOption) -> u8 { cli.report(cli.invalid("unclocked", "{bad}")) }

fn hint_about_text() uses Log {
  Log.line("unclocked: this looks like text, so you may have meant --hex or --asm")
}

fn main() -> u8 {
  // The machine is given the delays and the limit that the command line asks for.
  claim before emulator.run(_, timing, limit, _, _) {
    any cli.read<Options>(_, _, _, _, _) returned asked { asked.asks_for(timing, limit) }
  }

  // It runs the program that was loaded.
  claim before emulator.run(given, _, _, _, _) {
    any Program.load(_, _) returned loaded { loaded == given }
  }

  // Its target is the address that was read, or the one that the file gives that label.
  claim before emulator.run(_, _, _, given, _) {
    any Options.target(_) returned asked {
      any read_image(_, _) returned image {
        given == match asked {
          none => none
          some(:address(address)) => some(address)
          some(:label(name)) => image.labels.get(name)
        } and (given is none) == (asked is none)
      }
    }
  }

  // The program is the file's bytes, whatever it was written in. Each register and word starts with
  // its value from --init, or else from the file, or else with zero.
  claim before Program.load(bytes, start) {
    any read_image(_, _) returned image {
      any Inits.from_options(_) returned overriding {
        bytes == image.bytes and every place: Place {
          value_at(start, place) == (overriding.get(place) else image.inits.get(place) else 0)
        }
      }
    }
  }

  // The hint about text comes after all else, and changes neither the output nor the exit code.
  claim before hint_about_text() { load_and_run(_, _, _, _) returned _ }
  claim every load_and_run(_, _, _, _) returned exit_code { result == exit_code }

  options = cli.read<Options>("unclocked") catch e { return cli.report(e) }
  overrides = Inits.from_options(options.init) catch e { return refuse_option(e) }

  target = options.target() catch e { return refuse_option(e) }
  image = read_image(io.reader_or_stdin(options.file.path()), options.format()) catch e {
    return io.report(Exit.bad_input.code, "unclocked: {e}")
  }

  exit_code = load_and_run(options, image, overrides, target)
  if options.format() == :raw and program.looks_like_text(image.bytes) { hint_about_text() }
  exit_code
}

fn load_and_run(options: Options, image: Image, overrides: Inits, target: Target?) -> u8 {
  (code, until) = load_program(image, overrides, target) catch e {
    if e is BadOption(bad) { return refuse_option(bad) }
    return io.report(Exit.bad_input.code, "unclocked: {e}")
  }

  var exit = Exit.halted
  io.with_stdout(print => {
    exit = match report.run(code, options.timing(), options.limit, until, options.show, print) {
      :stopped(:halted) => :halted
      :stopped(_) => :fault
      :reached_target => :reached_target
      :reached_limit => :reached_limit
    }
  }) catch e {
    return io.report(Exit.output_lost.code, "unclocked: output was lost: {e}")
  }

  exit.code
}
