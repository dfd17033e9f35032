// What a run prints, and how it ends.
import server/scenarios { CommandResult, start_command, write_file }
import ../main { ending, run_program, sum_to_ten, with_tool }

test "the summary has the answer and both machines' times" with scenarios {
  stdout = """
    halted at 05, after 33 instructions
    r2 = 55
    [0] = 55

    self-timed  917 ns, with 18 stale instructions dropped
    clocked     2,470 ns, in 65 cycles of 38 ns
    speedup     2.69
    additions   20, with a mean longest carry chain of 15.6 bits out of 32

    """
  with_tool(() => {
    expect run_program(sum_to_ten, "--show summary") == CommandResult { stdout }
  })
}

test "the event log shows each stale instruction being dropped" with scenarios {
  stdout = """
          ns  stage    event
           0  fetch    starts    red  00 jz r0 02
          10  fetch    offers    red  00 jz r0 02
          10  decode   accepts   red  00 jz r0 02
          12  fetch    is acknowledged, and has room
          12  fetch    starts    red  01 set r1 1
          18  decode   offers    red  00 jz r0 02
          18  execute  accepts   red  00 jz r0 02
          20  decode   is acknowledged, and has room
          22  fetch    offers    red  01 set r1 1
          22  decode   accepts   red  01 set r1 1
          24  execute  offers    red  00 jz r0 02, and turns blue
          24  write    accepts   red  00 jz r0 02
          24  fetch    is acknowledged, and has room
          24  fetch    starts    red  02 halt
          26  execute  is acknowledged, and has room
          28  fetch    turns blue, and goes to 02
          30  write    completes red  00 jz r0 02, which the clocked machine does at 152
          30  decode   offers    red  01 set r1 1
          30  execute  accepts   red  01 set r1 1
          32  decode   is acknowledged, and has room
          34  fetch    offers    red  02 halt
          34  decode   accepts   red  02 halt
          36  execute  drops     red  01 set r1 1
          36  fetch    is acknowledged, and has room
          36  fetch    starts    blue 02 halt
          42  decode   offers    red  02 halt
          42  execute  accepts   red  02 halt
          44  decode   is acknowledged, and has room
          46  fetch    offers    blue 02 halt
          46  decode   accepts   blue 02 halt
          48  execute  drops     red  02 halt
          48  fetch    is acknowledged, and has room
          48  fetch    starts    blue 03 (past the end)
          54  decode   offers    blue 02 halt
          54  execute  accepts   blue 02 halt
          56  decode   is acknowledged, and has room
          58  fetch    offers    blue 03 (past the end)
          58  decode   accepts   blue 03 (past the end)
          60  execute  offers    blue 02 halt
          60  write    accepts   blue 02 halt
          60  fetch    is acknowledged, and has room
          60  fetch    starts    blue 04 (past the end)
          62  execute  is acknowledged, and has room
          66  write    completes blue 02 halt, which the clocked machine does at 266

    halted at 02, after 2 instructions

    self-timed  66 ns, with 2 stale instructions dropped
    clocked     266 ns, in 7 cycles of 38 ns
    speedup     4.03

    """
  with_tool(() => {
    expect run_program("e002 1101 0000\n", "--hex --show events") == CommandResult { stdout }
  })
}

test "the clock wins when handshakes are slow and carries are free" with scenarios {
  options = "--show summary --carry 0 --handshake 40 --memory 0"
  stdout = """
    fault: illegal instruction at 02, after 3 instructions
    r1 = 43

    self-timed  130 ns, with 0 stale instructions dropped
    clocked     70 ns, in 7 cycles of 10 ns
    speedup     0.54
    additions   1, with a mean longest carry chain of 0.0 bits out of 32

    """
  with_tool(() => {
    expect run_program([0x11, 0x2A, 0x31, 0x01, 0x01, 0x23], options)
      == CommandResult { exit_code: 1, stdout }
  })
}

test "a mean chain of exactly 0.95 is printed as 1.0" with scenarios {
  stdout = """
    reached the limit at 00, after 40 instructions
    r1 = 24

    self-timed  954 ns, with 38 stale instructions dropped
    clocked     3,078 ns, in 81 cycles of 38 ns
    speedup     3.23
    additions   20, with a mean longest carry chain of 1.0 bits out of 32

    """
  with_tool(() => {
    expect run_program("3101 e000\n", "--hex --show summary --limit 40 --init r1=4")
      == CommandResult { exit_code: 3, stdout }
  })
}

test "a speedup of exactly 3.175 is printed as 3.18" with scenarios {
  stdout = """
    reached the limit at 01, after 253 instructions
    r1 = 130

    self-timed  6,080 ns, with 252 stale instructions dropped
    clocked     19,304 ns, in 508 cycles of 38 ns
    speedup     3.18
    additions   127, with a mean longest carry chain of 1.0 bits out of 32

    """
  with_tool(() => {
    expect run_program("3101 e000\n", "--hex --show summary --limit 253 --init r1=3")
      == CommandResult { exit_code: 3, stdout }
  })
}

test "a run that doesn't halt says why, in its output and its exit code" with scenarios {
  with_tool(() => {
    expect ending([0x0B, 0xAD]) == (1, "fault: illegal instruction at 00, after 1 instruction")
    expect ending([0x11, 0x01]) == (1, "fault: ran past the end at 01, after 2 instructions")
    expect ending([0x31, 0xFF, 0xC2, 0x10])
      == (1, "fault: no memory word 4294967295 at 01, after 2 instructions")
    expect ending([0xE0, 0x00], "--limit 5") == (3, "reached the limit at 00, after 5 instructions")
    expect ending([0x00, 0x00], "--limit 1") == (0, "halted at 00, after 1 instruction")
  })
}

test "a fault is followed by the usual summary" with scenarios {
  text = """
    set r1 1
    set r2 8
    shl r3 r1 r2
    shr r4 r3 r1
    shl r5 r1 r4
    and r6 r3 r3
    load r7 [r3]
    halt

    """
  stdout = """
    fault: no memory word 256 at 06, after 7 instructions
    r1 = 1
    r2 = 8
    r3 = 256
    r4 = 128
    r6 = 256

    self-timed  102 ns, with 0 stale instructions dropped
    clocked     494 ns, in 13 cycles of 38 ns
    speedup     4.84

    """
  with_tool(() => {
    expect run_program(text, "--asm --show summary") == CommandResult { exit_code: 1, stdout }
  })
}

test "a reader that goes away ends a program that would never halt" with scenarios {
  with_tool(() => {
    write_file("program", [0xE0, 0x00])
    process = start_command("program --limit 10000000000")
    process.close_output()
    expect process.wait_for_exit(1m) == 141
  })
}
