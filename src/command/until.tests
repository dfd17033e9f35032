// Runs that end at the target of --until, and targets that are refused.
import system
import server/scenarios { CommandResult }
import ../main {
  ending, expect_code_in_options, refusal, run_program, run_without_program, with_tool,
}
import ../report
import ../sample_texts { NotAscii }

fn bad_target(message: Str) -> CommandResult { refusal("--until: {message} (see --help)") }

test "--until ends the run at a label, in every view just as at its address" with scenarios {
  text = """
    # sums four words, stores the sum and doubles it
    init [0] 5 3 9 200
    init r2 4
    sum:    load r3 [r1]
            add r4 r4 r3
            addi r1 1
            addi r2 -1
            jnz r2 sum
            const r5 0x10000
            store r4 [r1]
    double: add r4 r4 r4
            halt

    """
  stdout = """
    reached the target at 09, after 24 instructions
    r1 = 4
    r3 = 200
    r4 = 244
    r5 = 65536
    [0] = 5
    [1] = 30
    [2] = 9
    [3] = 200
    [4] = 244

    self-timed  546 ns, with 6 stale instructions dropped
    clocked     1,634 ns, in 43 cycles of 38 ns
    speedup     2.99
    additions   12, with a mean longest carry chain of 11.1 bits out of 32

    """
  with_tool(() => {
    expect run_program(text, "--asm --show summary --until double --init [1]=30")
      == CommandResult { exit_code: 5, stdout }
    for view in report.View.all {
      for (label, address) in [("double", "09"), ("sum", "00")] {
        expect run_program(text, "--asm --show {view.name} --until {label}")
          == run_program(text, "--asm --show {view.name} --until {address}")
      }
    }
  })
}

test "a halt at the target isn't carried out, in hex or in raw bytes" with scenarios {
  stdout = """
                                     | self-timed: finished at, in ns  | clocked: finished at, in ns
    at  instruction      color carry |   fetch  decode execute   write |   fetch  decode execute   write | effect
    00  set r1 255       red         |      10      18      24      30 |      38      76     114     152 | r1 = 255
    01  set r2 1         red         |      22      30      36      42 |      76     114     152     190 | r2 = 1
    02  add r3 r1 r2     red       8 |      34      42      56      62 |     114     152     228     266 | r3 = 256

    reached the target at 03, after 3 instructions
    r1 = 255
    r2 = 1
    r3 = 256

    self-timed  62 ns, with 0 stale instructions dropped
    clocked     266 ns, in 7 cycles of 38 ns
    speedup     4.29
    additions   1, with a mean longest carry chain of 8.0 bits out of 32

    """
  with_tool(() => {
    expect run_program("11ff 1201 4312 0000\n", "--hex --until 03")
      == CommandResult { exit_code: 5, stdout }
    expect run_program([0x11, 0xFF, 0x12, 0x01, 0x43, 0x12, 0, 0], "--until 03")
      == CommandResult { exit_code: 5, stdout }
  })
}

test "an illegal word or the program's end can be the target" with scenarios {
  with_tool(() => {
    expect ending([0x11, 0x01, 0x0B, 0xAD], "--until 01")
      == (5, "reached the target at 01, after 1 instruction")
    expect ending([0xE0, 0xFF], "--until fF")
      == (5, "reached the target at ff, after 1 instruction")
  })
}

test "--until 00 waits for the program to come back" with scenarios {
  stdout = """
    reached the target at 00, after 2 instructions
    r1 = 1

    self-timed  84 ns, with 2 stale instructions dropped
    clocked     210 ns, in 5 cycles of 42 ns
    speedup     2.50
    additions   1, with a mean longest carry chain of 0.0 bits out of 32

    """
  with_tool(() => {
    expect run_program("top: addi r1 1\njz r0 top\n", "--asm --show summary --until 00 --write 30")
      == CommandResult { exit_code: 5, stdout }
    expect ending("{"addi r1 1\n".repeat(256)}end:", "--asm --until end")
      == (5, "reached the target at 00, after 256 instructions")
    expect ending([0, 0], "--until 00") == (0, "halted at 00, after 1 instruction")
  })
}

test "the target wins a tie with the limit, but a lower limit comes first" with scenarios {
  text = "const r1 0x1020304\nconst r2 0x5060708\nadd r3 r1 r2\nxor r4 r1 r2\nend:\n"
  at_target = """
    reached the target at 0a, after 10 instructions
    r1 = 16909060
    r2 = 84281096
    r3 = 101190156
    r4 = 67372044

    self-timed  138 ns, with 0 stale instructions dropped
    clocked     760 ns, in 20 cycles of 38 ns
    speedup     5.51
    additions   1, with a mean longest carry chain of 2.0 bits out of 32

    """
  at_limit = """
    reached the limit at 02, after 2 instructions
    r1 = 258

    self-timed  42 ns, with 0 stale instructions dropped
    clocked     228 ns, in 6 cycles of 38 ns
    speedup     5.43

    """
  with_tool(() => {
    expect run_program(text, "--asm --show summary --until 0A --limit 10")
      == CommandResult { exit_code: 5, stdout: at_target }
    expect run_program(text, "--asm --show summary --until end --limit 2")
      == CommandResult { exit_code: 3, stdout: at_limit }
  })
}

test "a halt or a fault before the target ends the run as usual" with scenarios {
  stdout = """
    halted at 01, after 2 instructions
    r1 = 42

    self-timed  42 ns, with 0 stale instructions dropped
    clocked     190 ns, in 5 cycles of 38 ns
    speedup     4.52

    """
  with_tool(() => {
    expect run_program("112a 0000\n", "--hex --show summary --until f0") == CommandResult { stdout }

    // Each of these targets has been fetched by the time that the machine stops.
    expect ending([0, 0, 0x11, 0x01], "--until 01") == (0, "halted at 00, after 1 instruction")
    expect ending([0x0B, 0xAD, 0, 0], "--until 01")
      == (1, "fault: illegal instruction at 00, after 1 instruction")
  })
}

test "a target that's only fetched to be dropped is never reached" with scenarios {
  text = """
    init r1 7
            store r1 [r1]
            load r2 [r1]
            jz r2 skip
            jnz r2 end
    skip:   store r1 [r0]
    end:    halt

    """
  stdout = """
                                     | self-timed: finished at, in ns  | clocked: finished at, in ns
    at  instruction      color carry |   fetch  decode execute   write |   fetch  decode execute   write | effect
    00  store r1 [r1]    red         |      10      18      24      42 |      38      76     114     152 | [7] = 7
    01  load r2 [r1]     red         |      22      30      36      60 |      76     114     152     190 | r2 = [7]
    02  jz r2 04         red         |      34      42      66      72 |     114     152     228     266 | not taken
    03  jnz r2 05        red         |      46      70      76      82 |     152     228     266     304 | taken
    04  store r1 [r0]    red         |      74      82      88         |                                 | dropped
    05  halt             red         |      86      94     100         |                                 | dropped
    06  (past the end)   red         |      98     106     112         |                                 | dropped
    05  halt             blue        |     110     118     124     130 |     304     342     380     418 | halt

    halted at 05, after 5 instructions
    r1 = 7
    r2 = 7
    [7] = 7

    self-timed  130 ns, with 3 stale instructions dropped
    clocked     418 ns, in 11 cycles of 38 ns
    speedup     3.22

    """
  with_tool(() => {
    expect run_program(text, "--asm --branch 20 --until skip") == CommandResult { stdout }
  })
}

test "a badly written target is refused by name, before the program is read" with scenarios {
  word = each("1", "100", "0x05", "1g", "-1", "+1", "-x", "a-b", "x".repeat(33))
  shown = if word == "+1" { "\"+1\"" } else { word }  // Only a plain word goes without quotes.
  with_tool(() => {
    for format in ["", "--hex ", "--asm "] {
      expect run_without_program("{format}--until {word}")
        == bad_target("expected a label or two hex digits, but found {shown}")
    }
  })
}

test "a short or empty address is refused, and so is a label without --asm" with scenarios {
  with_tool(() => {
    expect run_program("112a 0000\n", "--hex --until 1")
      == bad_target("expected a label or two hex digits, but found 1")
    expect run_without_program("--until=")
      == bad_target("expected a label or two hex digits, but found \"\"")
    for format in ["", "--hex "] {
      expect run_without_program("{format}--until a")
        == bad_target("the label a can only be used with --asm")
    }
  })
}

test "a label without --asm is refused before a mistake in the program" with scenarios {
  with_tool(() => {
    expect run_program("zz\n", "--hex --until done")
      == bad_target("the label done can only be used with --asm")
  })
}

test "an undefined target is refused only if the program has no mistake" with scenarios {
  with_tool(() => {
    expect run_program("set r1 1\ndone: halt\n", "--asm --until Done")
      == bad_target("the label Done isn't defined")
    expect run_program("halt\nbogus", "--asm --until done")
      == refusal("line 2: expected an instruction, but found bogus")
    expect run_program("jz r0 done", "--asm --until done")
      == refusal("line 1: the label done isn't defined")
    expect run_program("start:", "--asm --until done") == refusal("the program is empty")
  })
}

test "--until gives the code of a character that can't be seen" with scenarios {
  with_tool(() => {
    expect run_program("done: halt\n", "--asm --until 'done\u{A0}'") == bad_target(
      "expected a label or two hex digits, but found \"done\u{A0}\"; U+00A0 is not ASCII"
    )
  })
}

test "--until gives the code of any character outside ASCII" (stray: NotAscii) with scenarios {
  with_tool(() => expect_code_in_options(stray, word => ["--until '{word}'"]))
}

test "a byte of an argument that isn't UTF-8 counts as U+FFFD" with scenarios {
  with_tool(() => {
    expect run_without_program("--until '{system.decode_file_name(['a', 0xA0])}'") == bad_target(
      "expected a label or two hex digits, but found \"a\\x\{a0}\"; U+FFFD is not ASCII"
    )
  })
}
