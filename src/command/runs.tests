// How a run ends, and what its summary says.
import server/scenarios { CommandResult, start_command, write_file }
import ../main { ending, run_program, sum_to_ten, with_tool }

test "the summary has the answer and both machines' times" with scenarios {
  stdout = """
    halted at 05, after 33 instructions
    r2 = 55
    [0] = 55

    self-timed  917 ns, with 18 stale instructions dropped
    clocked     2,470 ns, in 65 cycles of 38 ns
    speedup     2.69
    additions   20, with a mean longest carry chain of 15.6 bits out of 32

    """
  with_tool(() => {
    expect run_program(sum_to_ten, "--show summary") == CommandResult { stdout }
  })
}

test "a mean chain of exactly 0.95 is printed as 1.0" with scenarios {
  stdout = """
    reached the limit at 00, after 40 instructions
    r1 = 24

    self-timed  954 ns, with 38 stale instructions dropped
    clocked     3,078 ns, in 81 cycles of 38 ns
    speedup     3.23
    additions   20, with a mean longest carry chain of 1.0 bits out of 32

    """
  with_tool(() => {
    expect run_program("3101 e000\n", "--hex --show summary --limit 40 --init r1=4")
      == CommandResult { exit_code: 3, stdout }
  })
}

test "a speedup of exactly 3.175 is printed as 3.18" with scenarios {
  stdout = """
    reached the limit at 01, after 253 instructions
    r1 = 130

    self-timed  6,080 ns, with 252 stale instructions dropped
    clocked     19,304 ns, in 508 cycles of 38 ns
    speedup     3.18
    additions   127, with a mean longest carry chain of 1.0 bits out of 32

    """
  with_tool(() => {
    expect run_program("3101 e000\n", "--hex --show summary --limit 253 --init r1=3")
      == CommandResult { exit_code: 3, stdout }
  })
}

test "a run that doesn't halt says why, in its output and its exit code" with scenarios {
  with_tool(() => {
    expect ending([0x0B, 0xAD]) == (1, "fault: illegal instruction at 00, after 1 instruction")
    expect ending([0x11, 0x01]) == (1, "fault: ran past the end at 01, after 2 instructions")
    expect ending([0x31, 0xFF, 0xC2, 0x10])
      == (1, "fault: no memory word 4294967295 at 01, after 2 instructions")
    expect ending([0xE0, 0x00], "--limit 5") == (3, "reached the limit at 00, after 5 instructions")
    expect ending([0x00, 0x00], "--limit 1") == (0, "halted at 00, after 1 instruction")
  })
}

test "a reader that goes away ends a program that would never halt" with scenarios {
  with_tool(() => {
    write_file("program", [0xE0, 0x00])
    process = start_command("program --limit 10000000000")
    process.close_output()
    expect process.wait_for_exit(1m) == 141
  })
}
