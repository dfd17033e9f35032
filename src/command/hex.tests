// Programs that are given with --hex, and their mistakes.
import server/scenarios { CommandResult }
import ../main { ending, refusal, run_program, sum_to_ten, with_tool }
import ../sample_texts { mark }

fn not_hex(line_number: Int) -> CommandResult {
  refusal("line {line_number}: expected pairs of hex digits, or a # comment")
}

fn not_ascii_hex(line_number: Int) -> CommandResult {
  refusal(
    "line {line_number}: expected pairs of hex digits, or a # comment, but found a byte that is not ASCII"
  )
}

test "hex is run, and a mistake in it is refused" with scenarios {
  with_tool(() => {
    expect run_program("110a4221 31ff f101 d200 0000", "--hex") == run_program(sum_to_ten)
    expect run_program("1101\nhalt\n", "--hex") == not_hex(2)
    expect run_program("# nothing\n", "--hex") == refusal("the program is empty")
  })
}

test "a carriage return ends a comment" with scenarios {
  stdout = """
    halted at 02, after 3 instructions
    r1 = 2

    self-timed  54 ns, with 0 stale instructions dropped
    clocked     266 ns, in 7 cycles of 38 ns
    speedup     4.93
    additions   1, with a mean longest carry chain of 1.0 bits out of 32

    """
  with_tool(() => {
    expect run_program("1101 # set\r3101 # add\n0000", "--hex --show summary")
      == CommandResult { stdout }
  })
}

test "hex may begin with a byte-order mark" with scenarios {
  stdout = """
    halted at 01, after 2 instructions
    r1 = 42

    self-timed  42 ns, with 0 stale instructions dropped
    clocked     190 ns, in 5 cycles of 38 ns
    speedup     4.52

    """
  with_tool(() => {
    expect run_program("{mark}112a 0000", "--hex --show summary") == CommandResult { stdout }
    expect run_program("{mark}# the answer\r\n112a\r\n0000\r\n", "--hex --show summary")
      == CommandResult { stdout }
    expect run_program(mark, "--hex --show summary") == refusal("the program is empty")
  })
}

test "hex may have comments of any length, but no more instructions than raw bytes" with scenarios {
  with_tool(() => {
    expect ending("11 # {"x".repeat(100_000)}\n01 0000", "--hex")
      == (0, "halted at 01, after 2 instructions")
    expect run_program("0000\n".repeat(256), "--hex").exit_code == 0
    expect run_program("0000\n".repeat(257), "--hex")
      == refusal("the program has more than 256 instructions")
  })
}

test "a mistake is reported on the line that an editor shows it on" with scenarios {
  with_tool(() => {
    expect run_program("1101\r3101\rzz\r", "--hex --show summary") == not_hex(3)
    expect run_program("1101 # one\r\n3101 # two\r\r\n3101\n\rzz\r", "--hex --show summary")
      == not_hex(6)
  })
}

test "a mistake in hex says if its byte is not ASCII" with scenarios {
  with_tool(() => {
    expect run_program("112a # café\n1201\u{A0}0000\n", "--hex") == not_ascii_hex(2)
  })
}

test "any other mark outside a comment is a mistake, and so is UTF-16" with scenarios {
  with_tool(() => {
    expect run_program("{mark}112a # {mark} is fine here\n{mark}0000\n", "--hex --show summary")
      == not_ascii_hex(2)
    expect run_program("{mark}{mark}0000", "--hex --show summary") == not_ascii_hex(1)
    expect run_program(" {mark}0000", "--hex --show summary") == not_ascii_hex(1)
    expect run_program([0xEF, 0xBB], "--hex") == not_ascii_hex(1)
    expect run_program([0xEF, 0xBB, '0', '0', '0', '0'], "--hex") == not_ascii_hex(1)
    expect run_program([0xFF, 0xFE, '0', 0, '0', 0, '0', 0, '0', 0], "--hex") == not_ascii_hex(1)
    expect run_program([0xFE, 0xFF, 0, '0', 0, '0', 0, '0', 0, '0'], "--hex") == not_ascii_hex(1)
  })
}
