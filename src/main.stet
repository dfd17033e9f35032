// unclocked [OPTIONS] PROGRAM
//
// Runs a program on a self-timed processor, and prints its timings beside a clocked one's.
import cli
import io
import ./command_line { Options }
import ./emulator
import ./formats { read_image }
import ./inits { Inits, value_at }
import ./instruction { Address }
import ./mistake { BadOption }
import ./program { Program }
import ./report
import ./syntax { Place }

table Exit       | code: u8 {
  halted         | 0
  fault          | 1
  bad_input      | 2
  reached_limit  | 3
  output_lost    | 4
  reached_target | 5
}

fn main() -> u8 {
  // The machine is given the delays and the limit that the command line asks for.
  claim before emulator.run(_, timing, limit, _, _) {
    any cli.read<Options>(_, _, _, _, _) returned asked { asked.asks_for(timing, limit) }
  }

  // It runs the program that was loaded.
  claim before emulator.run(given, _, _, _, _) {
    any Program.load(_, _) returned loaded { loaded == given }
  }

  // Its target is the address that was read, or the one that the file gives that label.
  claim before emulator.run(_, _, _, given, _) {
    any Options.target(_) returned asked {
      any read_image(_, _) returned image {
        given == match asked {
          none => none
          some(:address(address)) => some(address)
          some(:label(name)) => image.labels.get(name)
        } and (given is none) == (asked is none)
      }
    }
  }

  // The program is the file's bytes, whatever it was written in. Each register and word starts with
  // its value from --init, or else from the file, or else with zero.
  claim before Program.load(bytes, start) {
    any read_image(_, _) returned image {
      any Inits.from_options(_) returned overriding {
        bytes == image.bytes and every place: Place {
          value_at(start, place) == (overriding.get(place) else image.inits.get(place) else 0)
        }
      }
    }
  }

  // The hint about text comes after all else, and changes neither the output nor the exit code.
  claim before hint_about_text() { run(_, _, _) returned _ or refuse_program(_) returned _ }
  claim every run(_, _, _) returned exit_code { result == exit_code }
  claim every refuse_program(_) returned exit_code { result == exit_code }
  claim every cli.report(_) returned exit_code { result == exit_code }

  var needs_hint = false
  exit_code = {
    options = cli.read<Options>("unclocked")
    overrides = Inits.from_options(options.init)
    target = options.target()
    image = read_image(io.reader_or_stdin(options.file.path()), options.format())
    needs_hint = options.format() == :raw and program.looks_like_text(image.bytes)
    code = image.load(overrides)

    // The program's own mistakes come before a target that it doesn't define.
    until = target.map(named => image.address_of(named))
    run(code, until, options)
  } catch e {
    match e {
      cli.Error(stop) => cli.report(stop)
      BadOption(bad) => cli.report(cli.invalid("unclocked", "{bad}"))
      else => refuse_program("{e}")
    }
  }

  if needs_hint { hint_about_text() }
  exit_code
}

fn run(code: Program, until: Address?, options: Options) -> u8 {
  var exit = Exit.halted
  io.with_stdout(print => {
    exit = match report.run(code, options.timing(), options.limit, until, options.show, print) {
      :stopped(:halted) => :halted
      :stopped(_) => :fault
      :reached_target => :reached_target
      :reached_limit => :reached_limit
    }
  }) catch e {
    return io.report(Exit.output_lost.code, "unclocked: output was lost: {e}")
  }

  exit.code
}

fn refuse_program(reason: LogLine) -> u8 { io.report(Exit.bad_input.code, "unclocked: {reason}") }

fn hint_about_text() uses Log {
  Log.line("unclocked: this looks like text, so you may have meant --hex or --asm")
}
