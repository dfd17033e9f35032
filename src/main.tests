// These tests run the real main on a simulated machine.
import codec
import system
import server/scenarios { CommandResult, run_command, start_command, write_file }

fn with_tool(scene: fn()) { scenarios.run(main, autostart: false, scene) }

// Gives the program as a file, and again on standard input, which has to make no difference.
fn run_program(bytes: [u8], options: Str = "") -> CommandResult {
  write_file("program", bytes)
  ran = run_command("program {options}".trim())
  expect run_command("{options} -".trim(), input: bytes) == ran
  ran
}

// Names a file that isn't there, so any other refusal came before the program was read.
fn run_without_program(options: Str = "") -> CommandResult {
  run_command("nothing {options}".trim())
}

fn help() -> Text { run_command("--help").stdout }

// Returns the exit code, and the line that says how the run ended.
fn ending(bytes: [u8], options: Str = "") -> (Int, Text) {
  ran = run_program(bytes, "--show summary {options}")
  (ran.exit_code, ran.stdout.cut('\n').0)
}

fn refusal(message: Str) -> CommandResult {
  CommandResult { exit_code: 2, stderr: "unclocked: {message}\n" }
}

fn not_hex(line_number: Int) -> CommandResult {
  refusal("line {line_number}: expected pairs of hex digits, or a # comment")
}

fn not_ascii_hex(line_number: Int) -> CommandResult {
  refusal(
    "line {line_number}: expected pairs of hex digits, or a # comment, but found a byte that is not ASCII"
  )
}

// Adds up the numbers from ten down to one, and stores the sum.
const sum_to_ten: List<u8> = [
  0x11, 0x0A, 0x42, 0x21, 0x31, 0xFF, 0xF1, 0x01, 0xD2, 0x00, 0x00, 0x00,
]

test "the summary has the answer and both machines' times" with scenarios {
  stdout = """
    halted at 05, after 33 instructions
    r2 = 55
    [0] = 55

    self-timed  917 ns, with 18 stale instructions dropped
    clocked     2,470 ns, in 65 cycles of 38 ns
    speedup     2.69
    additions   20, with a mean longest carry chain of 15.6 bits out of 32

    """
  with_tool(() => {
    expect run_program(sum_to_ten, "--show summary") == CommandResult { stdout }
  })
}

test "each delay's option sets that delay" with scenarios {
  timing = Delays {
    fetch: 3,
    decode: 5,
    execute: 7,
    write: 11,
    carry: 13,
    memory: 17,
    handshake: 19,
    branch: 230,
  }

  options =
    "--fetch 3 --decode 5 --execute 7 --write 11 --carry 13 --memory 17 --handshake 19 --branch 230"
  var expected = List<u8>()
  _ = report.run(Program.load(sum_to_ten), timing, 100, none, :table, text => expected.extend(text))
  with_tool(() => {
    expect run_program(sum_to_ten, options).stdout.bytes == expected
  })
}

test "a run that doesn't halt says why, in its output and its exit code" with scenarios {
  with_tool(() => {
    expect ending([0x0B, 0xAD]) == (1, "fault: illegal instruction at 00, after 1 instruction")
    expect ending([0x11, 0x01]) == (1, "fault: ran past the end at 01, after 2 instructions")
    expect ending([0x31, 0xFF, 0xC2, 0x10])
      == (1, "fault: no memory word 4294967295 at 01, after 2 instructions")
    expect ending([0xE0, 0x00], "--limit 5") == (3, "reached the limit at 00, after 5 instructions")
    expect ending([0x00, 0x00], "--limit 1") == (0, "halted at 00, after 1 instruction")
  })
}

test "the limit is a million by default, and may be from 1 to ten billion" with scenarios {
  with_tool(() => {
    expect help()
      .contains("stop after this many instructions (1 to 10000000000) (1000000 by default)\n")
    expect run_program([0, 0], "--limit 10000000000").exit_code == 0
    for limit in [0, 10_000_000_001] {
      expect run_without_program("--limit {limit}")
        == refusal("--limit must be 1 to 10000000000 (see --help)")
    }
  })
}

test "bad programs and delays are refused" with scenarios {
  with_tool(() => {
    expect run_program("") == refusal("the program is empty")
    expect run_program([0])
      == refusal("the program has an odd number of bytes, but an instruction takes two")
    expect run_program(List.filled(514, u8(0)))
      == refusal("the program has more than 256 instructions")
    expect run_program(List.filled(512, u8(0))).exit_code == 0
    expect run_without_program() == refusal("\"nothing\": no such file or folder")
    expect run_without_program("--fetch 0") == refusal("--fetch must be 1 to 1000000 (see --help)")
    expect run_without_program("--carry -1") == refusal("--carry must be 0 to 1000000 (see --help)")
  })
}

const carries_example: [u8] = embed "../examples/carries.hex"
const fibonacci_example: [u8] = embed "../examples/fibonacci.hex"
const gcd_example: [u8] = embed "../examples/gcd.hex"

test "the examples give their answers, whichever delay is long" with scenarios {
  slow = each("fetch", "decode", "execute", "write", "carry", "memory", "handshake", "branch")
  options = "--hex --{slow} 200"
  with_tool(() => {
    expect run_program(carries_example, options).stdout
      .contains("after 7 instructions\nr1 = 255\nr2 = 1\nr3 = 2\nr4 = 256\n\n")
    expect run_program(fibonacci_example, options).stdout.contains("[10] = 89\n[11] = 144\n\n")
    expect run_program(gcd_example, options).stdout
      .contains("instructions\nr1 = 21\nr2 = 21\nr3 = 1\n\n")
  })
}

test "hex is read from standard input, and a mistake in it is refused" with scenarios {
  with_tool(() => {
    expect run_program("110a4221 31ff f101 d200 0000", "--hex") == run_program(sum_to_ten)
    expect run_program("1101\nhalt\n", "--hex")
      == refusal("line 2: expected pairs of hex digits, or a # comment")
    expect run_program("# nothing\n", "--hex") == refusal("the program is empty")
  })
}

test "a carriage return ends a comment" with scenarios {
  stdout = """
    halted at 02, after 3 instructions
    r1 = 2

    self-timed  54 ns, with 0 stale instructions dropped
    clocked     266 ns, in 7 cycles of 38 ns
    speedup     4.93
    additions   1, with a mean longest carry chain of 1.0 bits out of 32

    """
  with_tool(() => {
    expect run_program("1101 # set\r3101 # add\n0000", "--hex --show summary")
      == CommandResult { stdout }
  })
}

test "a mistake is reported on the line that an editor shows it on" with scenarios {
  with_tool(() => {
    expect run_program("1101\r3101\rzz\r", "--hex --show summary") == not_hex(3)
    expect run_program("1101 # one\r\n3101 # two\r\r\n3101\n\rzz\r", "--hex --show summary")
      == not_hex(6)
  })
}

const mark = "\u{FEFF}"

test "hex may begin with a byte-order mark" with scenarios {
  stdout = """
    halted at 01, after 2 instructions
    r1 = 42

    self-timed  42 ns, with 0 stale instructions dropped
    clocked     190 ns, in 5 cycles of 38 ns
    speedup     4.52

    """
  with_tool(() => {
    expect run_program("{mark}112a 0000", "--hex --show summary") == CommandResult { stdout }
    expect run_program("{mark}# the answer\r\n112a\r\n0000\r\n", "--hex --show summary")
      == CommandResult { stdout }
    expect run_program(mark, "--hex --show summary") == refusal("the program is empty")
  })
}

test "any other mark outside a comment is a mistake, and so is UTF-16" with scenarios {
  with_tool(() => {
    expect run_program("{mark}112a # {mark} is fine here\n{mark}0000\n", "--hex --show summary")
      == not_ascii_hex(2)
    expect run_program("{mark}{mark}0000", "--hex --show summary") == not_ascii_hex(1)
    expect run_program(" {mark}0000", "--hex --show summary") == not_ascii_hex(1)
    expect run_program([0xEF, 0xBB], "--hex") == not_ascii_hex(1)
    expect run_program([0xEF, 0xBB, '0', '0', '0', '0'], "--hex") == not_ascii_hex(1)
    expect run_program([0xFF, 0xFE, '0', 0, '0', 0, '0', 0, '0', 0], "--hex") == not_ascii_hex(1)
    expect run_program([0xFE, 0xFF, 0, '0', 0, '0', 0, '0', 0, '0'], "--hex") == not_ascii_hex(1)
  })
}

test "a raw program keeps bytes that look like a byte-order mark" with scenarios {
  stdout = """
    fault: ran past the end at bb, after 2 instructions

    self-timed  66 ns, with 2 stale instructions dropped
    clocked     266 ns, in 7 cycles of 38 ns
    speedup     4.03

    """
  with_tool(() => {
    expect run_program("{mark}0", "--show summary")
      == CommandResult { exit_code: 1, stdout, stderr: text_hint }
  })
}

test "hex may have comments of any length, but no more instructions than raw bytes" with scenarios {
  with_tool(() => {
    expect ending("11 # {"x".repeat(100_000)}\n01 0000", "--hex")
      == (0, "halted at 01, after 2 instructions")
    expect run_program("0000\n".repeat(256), "--hex").exit_code == 0
    expect run_program("0000\n".repeat(257), "--hex")
      == refusal("the program has more than 256 instructions")
  })
}

const carries_output: [u8] = embed "../examples/carries.out"

test "the table has each stage's times on both machines" with scenarios {
  with_tool(() => {
    expect run_program(carries_example, "--hex").stdout.bytes == carries_output
  })
}

test "a reader that goes away ends a program that would never halt" with scenarios {
  with_tool(() => {
    write_file("program", [0xE0, 0x00])
    process = start_command("program --limit 10000000000")
    process.close_output()
    expect process.wait_for_exit(1m) == 141
  })
}

test "starting values take no time, and don't count toward the limit" with scenarios {
  options = "--show summary --carry 3 --limit 2 --init r1=0x7fffffff --init r2=1"
  stdout = """
    halted at 01, after 2 instructions
    r1 = 2147483647
    r2 = 1
    r3 = 2147483648

    self-timed  131 ns, with 0 stale instructions dropped
    clocked     510 ns, in 5 cycles of 102 ns
    speedup     3.89
    additions   1, with a mean longest carry chain of 31.0 bits out of 32

    """
  with_tool(() => {
    expect run_program("4312 0000\n", "--hex {options}") == CommandResult { stdout }
    expect run_program([0x43, 0x12, 0, 0], options) == CommandResult { stdout }
  })
}

const a_value = "a value from -2147483648 to 4294967295"
const a_place = "a register from r0 to r15, or a memory word from [0] to [255]"

test "a bad --init is refused by name, before the program is read" with scenarios {
  (option, message) = each(
    ("r16=1", "expected {a_place}, but found r16"),
    ("r1=", "expected {a_value}, but found \"\""),
    ("[1]=1,,2", "expected {a_value}, but found \"\""),
    ("[1]=1,", "expected {a_value}, but found \"\""),
    ("r1=1=2", "expected {a_value}, but found \"1=2\""),
    ("r1=1#", "expected {a_value}, but found \"1#\""),
    ("r1=1,2", "expected nothing more, but found 2"),
    ("[254]=1,2,3", "the value 3 would go past memory word 255"),
    ("r1=1 --init r1=1", "r1 is given a starting value twice"),
    ("[5]=1 --init [3]=1,2,3", "[5] is given a starting value twice"),
  )
  with_tool(() => {
    expect run_without_program("--init {option}") == refusal("--init: {message} (see --help)")
  })
}

test "assembly is run, and a mistake in it is refused" with scenarios {
  with_tool(() => {
    expect run_program(
      "set r1 10\nadd r2 r2 r1\naddi r1 -1\njnz r1 01\nstore r2 [r0]\nhalt",
      "--asm",
    ) == run_program(sum_to_ten)
    expect run_program("halt\n0000", "--asm")
      == refusal("line 2: expected an instruction, but found 0000")
    expect run_program("# nothing\n", "--asm") == refusal("the program is empty")
    expect run_program("halt", "--asm --hex")
      == refusal("--asm can't be used with --hex (see --help)")
  })
}

test "the help has --asm, --init and --until" with scenarios {
  with_tool(() => {
    expect help().contains("\n  --asm ") and help().contains("\n  --init ")
    expect help().contains("\n  --until TARGET ")
  })
}

test "an undefined label is reported only if there's no other mistake" with scenarios {
  with_tool(() => {
    expect run_program("jz r0 nowhere\r\n# too big for set\r\nset r1 256\r\nbogus\r\n", "--asm")
      == refusal("line 3: expected a number from 0 to 255 (for others, use const), but found 256")
    expect run_program("Loop: addi r1 1\njnz r1 loop\njz r1 gone\nhalt\n", "--asm")
      == refusal("line 2: the label loop isn't defined")
  })
}

test "assembly with labels and consts runs as its hex does, in every view" with scenarios {
  text = """
    # greatest common divisor
            const r1 1071
            const r2 0x1CE
    again:  less r3 r1 r2
            jnz r3 smaller
            sub r1, r1, r2
            jz r0 again
    smaller:
            jz r1 done
            sub r2 r2 r1
            jnz r2 04
    done:or r1 r1 r2
            halt

    """
  stdout = """
    halted at 0c, after 60 instructions
    r1 = 21
    r2 = 21
    r3 = 1

    self-timed  1,612 ns, with 34 stale instructions dropped
    clocked     4,408 ns, in 116 cycles of 38 ns
    speedup     2.73
    additions   25, with a mean longest carry chain of 22.0 bits out of 32

    """
  with_tool(() => {
    expect run_program(text, "--asm --show summary") == CommandResult { stdout }
    for view in report.View.all {
      expect run_program(text, "--asm --show {view.name}")
        == run_program(gcd_example, "--hex --show {view.name}")
    }
  })
}

test "assembly may have a byte-order mark, any line ends and a label at its end" with scenarios {
  text = "{mark}const r1 0\r\nconst r2 256 # two\rconst\tr3\t0x10000\nconst r4 -1\n"
    + "addi r4 -128\njz r1 end\nillegal c121\nend:"
  stdout = """
    fault: ran past the end at 0d, after 13 instructions
    r2 = 256
    r3 = 65536
    r4 = 4294967167

    self-timed  198 ns, with 2 stale instructions dropped
    clocked     950 ns, in 25 cycles of 38 ns
    speedup     4.80
    additions   1, with a mean longest carry chain of 1.0 bits out of 32

    """
  with_tool(() => {
    expect run_program(text, "--asm --show summary") == CommandResult { exit_code: 1, stdout }
  })
}

test "--init overrides the file for just what it names" with scenarios {
  text = """
    init [16] 5 3 9 -1
    loop: load r3 [r1]
          add r4 r4 r3
          addi r1 1
          addi r2 -1
          jnz r2 loop
          store r4 [r0]
          halt
    init r1 16
    init r2 4

    """
  stdout = """
    halted at 06, after 17 instructions
    r1 = 19
    r3 = 100
    r4 = 105
    [0] = 105
    [16] = 5
    [18] = 100
    [19] = 4294967295
    [255] = 255

    self-timed  394 ns, with 4 stale instructions dropped
    clocked     1,140 ns, in 30 cycles of 38 ns
    speedup     2.89
    additions   9, with a mean longest carry chain of 10.7 bits out of 32

    """
  with_tool(() => {
    expect run_program(text, "--asm --show summary --init [17]=0,100 --init r2=3 --init [255]=0xff")
      == CommandResult { stdout }
  })
}

test "bad inits are refused, and so is a file with nothing else" with scenarios {
  with_tool(() => {
    expect run_program("init [4] 1 2 3\nhalt\n\ninit [6] 3\n", "--asm --init [6]=9")
      == refusal("line 4: [6] is given a starting value twice")
    expect run_program("halt\n", "--asm --init [254]=1,2,3")
      == refusal("--init: the value 3 would go past memory word 255 (see --help)")
    expect run_program("start: init r1 1\n", "--asm") == refusal("the program is empty")
  })
}

const sort_example: [u8] = embed "../examples/sort.asm"

fn sorted_memory(options: Str) -> List<Text> {
  ran = run_program(sort_example, "--asm --show summary {options}")
  expect ran.exit_code == 0
  ran.stdout.lines().filter(line => line.starts_with("[")).map(line => "{line}")
}

type Unsorted = List<u32> where 5 <= it.size <= 20

test "the sorting example sorts its own data, or any other" (values: Unsorted) with scenarios {
  in_order = values.sorted()
  expected = List.filled_by(values.size, at => "[{at}] = {in_order[at]}")
  options = "--init r1={values.size} --init [0]={values.map(value => "{value}").join(",")}"
  with_tool(() => {
    expect sorted_memory("") == ["[0] = 4", "[1] = 9", "[2] = 15", "[3] = 26", "[4] = 31"]
    expect sorted_memory(options) == expected.filter(line => not line.ends_with(" = 0"))
  })
}

test "--until ends the run at a label, in every view just as at its address" with scenarios {
  text = """
    # sums four words, stores the sum and doubles it
    init [0] 5 3 9 200
    init r2 4
    sum:    load r3 [r1]
            add r4 r4 r3
            addi r1 1
            addi r2 -1
            jnz r2 sum
            const r5 0x10000
            store r4 [r1]
    double: add r4 r4 r4
            halt

    """
  stdout = """
    reached the target at 09, after 24 instructions
    r1 = 4
    r3 = 200
    r4 = 244
    r5 = 65536
    [0] = 5
    [1] = 30
    [2] = 9
    [3] = 200
    [4] = 244

    self-timed  546 ns, with 6 stale instructions dropped
    clocked     1,634 ns, in 43 cycles of 38 ns
    speedup     2.99
    additions   12, with a mean longest carry chain of 11.1 bits out of 32

    """
  with_tool(() => {
    expect run_program(text, "--asm --show summary --until double --init [1]=30")
      == CommandResult { exit_code: 5, stdout }
    for view in report.View.all {
      for (label, address) in [("double", "09"), ("sum", "00")] {
        expect run_program(text, "--asm --show {view.name} --until {label}")
          == run_program(text, "--asm --show {view.name} --until {address}")
      }
    }
  })
}

test "a halt at the target isn't carried out, in hex or in raw bytes" with scenarios {
  stdout = """
                                     | self-timed: finished at, in ns  | clocked: finished at, in ns
    at  instruction      color carry |   fetch  decode execute   write |   fetch  decode execute   write | effect
    00  set r1 255       red         |      10      18      24      30 |      38      76     114     152 | r1 = 255
    01  set r2 1         red         |      22      30      36      42 |      76     114     152     190 | r2 = 1
    02  add r3 r1 r2     red       8 |      34      42      56      62 |     114     152     228     266 | r3 = 256

    reached the target at 03, after 3 instructions
    r1 = 255
    r2 = 1
    r3 = 256

    self-timed  62 ns, with 0 stale instructions dropped
    clocked     266 ns, in 7 cycles of 38 ns
    speedup     4.29
    additions   1, with a mean longest carry chain of 8.0 bits out of 32

    """
  with_tool(() => {
    expect run_program("11ff 1201 4312 0000\n", "--hex --until 03")
      == CommandResult { exit_code: 5, stdout }
    expect run_program([0x11, 0xFF, 0x12, 0x01, 0x43, 0x12, 0, 0], "--until 03")
      == CommandResult { exit_code: 5, stdout }
  })
}

test "an illegal word or the program's end can be the target" with scenarios {
  with_tool(() => {
    expect ending([0x11, 0x01, 0x0B, 0xAD], "--until 01")
      == (5, "reached the target at 01, after 1 instruction")
    expect ending([0xE0, 0xFF], "--until fF")
      == (5, "reached the target at ff, after 1 instruction")
  })
}

test "--until 00 waits for the program to come back" with scenarios {
  stdout = """
    reached the target at 00, after 2 instructions
    r1 = 1

    self-timed  84 ns, with 2 stale instructions dropped
    clocked     210 ns, in 5 cycles of 42 ns
    speedup     2.50
    additions   1, with a mean longest carry chain of 0.0 bits out of 32

    """
  with_tool(() => {
    expect run_program("top: addi r1 1\njz r0 top\n", "--asm --show summary --until 00 --write 30")
      == CommandResult { exit_code: 5, stdout }
    expect ending("{"addi r1 1\n".repeat(256)}end:", "--asm --until end")
      == (5, "reached the target at 00, after 256 instructions")
    expect ending([0, 0], "--until 00") == (0, "halted at 00, after 1 instruction")
  })
}

test "the target wins a tie with the limit, but a lower limit comes first" with scenarios {
  text = "const r1 0x1020304\nconst r2 0x5060708\nadd r3 r1 r2\nxor r4 r1 r2\nend:\n"
  at_target = """
    reached the target at 0a, after 10 instructions
    r1 = 16909060
    r2 = 84281096
    r3 = 101190156
    r4 = 67372044

    self-timed  138 ns, with 0 stale instructions dropped
    clocked     760 ns, in 20 cycles of 38 ns
    speedup     5.51
    additions   1, with a mean longest carry chain of 2.0 bits out of 32

    """
  at_limit = """
    reached the limit at 02, after 2 instructions
    r1 = 258

    self-timed  42 ns, with 0 stale instructions dropped
    clocked     228 ns, in 6 cycles of 38 ns
    speedup     5.43

    """
  with_tool(() => {
    expect run_program(text, "--asm --show summary --until 0A --limit 10")
      == CommandResult { exit_code: 5, stdout: at_target }
    expect run_program(text, "--asm --show summary --until end --limit 2")
      == CommandResult { exit_code: 3, stdout: at_limit }
  })
}

test "a halt or a fault before the target ends the run as usual" with scenarios {
  stdout = """
    halted at 01, after 2 instructions
    r1 = 42

    self-timed  42 ns, with 0 stale instructions dropped
    clocked     190 ns, in 5 cycles of 38 ns
    speedup     4.52

    """
  with_tool(() => {
    expect run_program("112a 0000\n", "--hex --show summary --until f0") == CommandResult { stdout }

    // Each of these targets has been fetched by the time that the machine stops.
    expect ending([0, 0, 0x11, 0x01], "--until 01") == (0, "halted at 00, after 1 instruction")
    expect ending([0x0B, 0xAD, 0, 0], "--until 01")
      == (1, "fault: illegal instruction at 00, after 1 instruction")
  })
}

fn bad_target(message: Str) -> CommandResult { refusal("--until: {message} (see --help)") }

test "a badly written target is refused by name, before the program is read" with scenarios {
  word = each("1", "100", "0x05", "1g", "-1", "+1", "-x", "a-b", "x".repeat(33))
  shown = if word == "+1" { "\"+1\"" } else { word }  // Only a plain word goes without quotes.
  with_tool(() => {
    for format in ["", "--hex ", "--asm "] {
      expect run_without_program("{format}--until {word}")
        == bad_target("expected a label or two hex digits, but found {shown}")
    }
  })
}

test "a short or empty address is refused, and so is a label without --asm" with scenarios {
  with_tool(() => {
    expect run_program("112a 0000\n", "--hex --until 1")
      == bad_target("expected a label or two hex digits, but found 1")
    expect run_without_program("--until=")
      == bad_target("expected a label or two hex digits, but found \"\"")
    for format in ["", "--hex "] {
      expect run_without_program("{format}--until a")
        == bad_target("the label a can only be used with --asm")
    }
  })
}

test "an undefined target is refused only if the program has no mistake" with scenarios {
  with_tool(() => {
    expect run_program("set r1 1\ndone: halt\n", "--asm --until Done")
      == bad_target("the label Done isn't defined")
    expect run_program("halt\nbogus", "--asm --until done")
      == refusal("line 2: expected an instruction, but found bogus")
    expect run_program("jz r0 done", "--asm --until done")
      == refusal("line 1: the label done isn't defined")
    expect run_program("start:", "--asm --until done") == refusal("the program is empty")
  })
}

test "the sorting example can be ended where README.md says" with scenarios {
  with_tool(() => {
    expect ending(sort_example, "--asm --until {each("insert", "0d")}")
      == (5, "reached the target at 0d, after 13 instructions")
  })
}

const text_hint = "unclocked: this looks like text, so you may have meant --hex or --asm\n"

test "hex that's run without --hex gets a hint" with scenarios {
  stdout = """
    fault: ran past the end at 05, after 6 instructions
    r0 = 106
    r1 = 49
    r2 = 97

    self-timed  90 ns, with 0 stale instructions dropped
    clocked     418 ns, in 11 cycles of 38 ns
    speedup     4.64
    additions   4, with a mean longest carry chain of 0.3 bits out of 32

    """
  with_tool(() => {
    expect run_program("112a 0000\n", "--show summary")
      == CommandResult { exit_code: 1, stdout, stderr: text_hint }
  })
}

test "assembly that's refused without --asm gets a hint, after its message" with scenarios {
  text = "# Zählt bis sechzig\r\n{"\taddi r1 1\r\n".repeat(60)}\thalt\r\n"
  stderr = "unclocked: the program has more than 256 instructions\n{text_hint}"
  with_tool(() => {
    expect run_program(text, "--show summary") == CommandResult { exit_code: 2, stderr }
    expect run_program(sort_example) == CommandResult { exit_code: 2, stderr }
  })
}

// The same bytes in hex never get the hint, so they show what all else should be.
fn expect_hint_only_for_text(bytes: [u8], options: Str) {
  controls = bytes.first_items(512).filter(byte => byte < 32)
  is_text = bytes.size > 0 and controls.all(byte => "\t\n\r".bytes.has(byte))
  in_hex = run_program(codec.hex(bytes), "--hex {options}")
  expect not in_hex.stderr.contains(text_hint)
  expect run_program(bytes, options)
    == CommandResult { ..in_hex, stderr: in_hex.stderr + if is_text { text_hint } else { "" } }
}

type TextByte = u8 where it >= 32
type Phrase = List<TextByte> where it.size <= 12
type Stray = u8 where it <= 32

test "any raw program gets the hint exactly if it's text, and nothing else changes" (
  phrase: Phrase,
  stray: Stray?,
  position: u16,
  view: report.View,
  target: u8,
) with scenarios {
  with_tool(() => {
    for size in [phrase.size, 511, 512, 513, 600] {
      var bytes: List<u8> = List.filled_by(size, at => u8(phrase.get(at % 12) else '1'))
      if stray is some(byte) and size > 0 { bytes[position % size] = byte }
      expect_hint_only_for_text(
        bytes,
        "--show {view.name} --limit 20 --until {(target % 32).hex(2)}",
      )
    }
  })
}

test "each byte counts for or against text, but only among the first 512" with scenarios {
  (at, size) = each((0, 1), (0, 2), (511, 512), (511, 513), (512, 513))
  with_tool(() => {
    for byte in 0..256 {
      var bytes = List.filled(size, u8('1'))
      bytes[at] = u8(byte)
      expect_hint_only_for_text(bytes, "--show summary --limit 5")
    }
  })
}

fn split_value(word: Str) -> Text {
  "the value {word} looks like part of the one before it, but numbers have no thousands separators"
}

test "a thousands separator in a starting value is refused" with scenarios {
  with_tool(() => {
    expect run_program("0000\n", "--hex --init [0]=1,000,000")
      == refusal("--init: {split_value("000")} (see --help)")
    expect run_program("halt\ninit [0] 1,071\n", "--asm") == refusal("line 2: {split_value("071")}")
  })
}

test "other leading zeros are still allowed, and 1,500 is still two values" with scenarios {
  text = "init [0] 007 1,500 0071 07\ninit r1,071\nhalt\n"
  stdout = """
    halted at 00, after 1 instruction
    r1 = 71
    [0] = 7
    [1] = 1
    [2] = 500
    [3] = 71
    [4] = 7
    [8] = 50
    [10] = 100

    self-timed  30 ns, with 0 stale instructions dropped
    clocked     152 ns, in 4 cycles of 38 ns
    speedup     5.07

    """
  with_tool(() => {
    expect run_program(text, "--asm --show summary --init [8]=050,0,100")
      == CommandResult { stdout }
  })
}

// Half of these are under 100, and so are written with a leading zero.
type Group = Int where 0 <= it < 200
type Groups = List<Group> where 1 <= it.size <= 3

test "a number with separators is refused at its first group that begins with 0" (
  leading: u8,
  groups: Groups,
) with scenarios {
  written = groups.map(group => group.zero_pad(3))
  with_tool(() => {
    in_option = run_program("halt", "--asm --init [7]={leading},{written.join(",")}")
    for separator in [",", " ", "\t", ", "] {
      in_file = run_program("halt\ninit [7] {leading}{separator}{written.join(separator)}", "--asm")
      if written.first_where(group => group.starts_with("0")) is some(group) {
        expect in_option == refusal("--init: {split_value(group)} (see --help)")
        expect in_file == refusal("line 2: {split_value(group)}")
      } else {
        expect in_option.stdout.contains("\n[8] = {groups[0]}\n")
        expect in_file == in_option
      }
    }
  })
}

test "a separator is named as the mistake even where no second value fits" with scenarios {
  place = each("r1", "[255]")
  with_tool(() => {
    expect run_without_program("--init {place}=1,071")
      == refusal("--init: {split_value("071")} (see --help)")
    expect run_program("init {place} 1,071", "--asm") == refusal("line 1: {split_value("071")}")
  })
}

test "a message gives the code of a character that can't be seen" with scenarios {
  with_tool(() => {
    expect run_program("set r1 1\n{mark}halt\n", "--asm")
      == refusal("line 2: expected an instruction, but found \"{mark}halt\"; U+FEFF is not ASCII")
    expect run_without_program("--init 'r1=5\u{A0}'") == refusal(
      "--init: expected {a_value}, but found \"5\u{A0}\"; U+00A0 is not ASCII (see --help)"
    )
  })
}

test "a mistake in hex says if its byte is not ASCII" with scenarios {
  with_tool(() => {
    expect run_program("112a # café\n1201\u{A0}0000\n", "--hex") == not_ascii_hex(2)
  })
}

type NotAscii = Char where Int(it) > 127

test "--init and --until give the code of a character outside ASCII" (stray: NotAscii)
    with scenarios {
  code = Int(stray).to_radix(16, 4).upper_ascii()
  word = system.decode_file_name("1{stray}é")  // This is how the program gets an argument.
  inits = ["r{word}=1", "r1={word}", "r1=1,{word}", "[0]=1,{word}", "[255]=1,{word}"]
  with_tool(() => {
    for option in inits.map(init => "--init '{init}'") + ["--until '{word}'"] {
      ran = run_without_program(option)
      expect ran.exit_code == 2 and ran.stderr.ends_with("; U+{code} is not ASCII (see --help)\n")
    }
  })
}

test "a byte of an argument that isn't UTF-8 counts as U+FFFD" with scenarios {
  with_tool(() => {
    expect run_without_program("--until '{system.decode_file_name(['a', 0xA0])}'") == bad_target(
      "expected a label or two hex digits, but found \"a\\x\{a0}\"; U+FFFD is not ASCII"
    )
  })
}

test "a mean chain of exactly 0.95 is printed as 1.0" with scenarios {
  stdout = """
    reached the limit at 00, after 40 instructions
    r1 = 24

    self-timed  954 ns, with 38 stale instructions dropped
    clocked     3,078 ns, in 81 cycles of 38 ns
    speedup     3.23
    additions   20, with a mean longest carry chain of 1.0 bits out of 32

    """
  with_tool(() => {
    expect run_program("3101 e000\n", "--hex --show summary --limit 40 --init r1=4")
      == CommandResult { exit_code: 3, stdout }
  })
}

test "a speedup of exactly 3.175 is printed as 3.18" with scenarios {
  stdout = """
    reached the limit at 01, after 253 instructions
    r1 = 130

    self-timed  6,080 ns, with 252 stale instructions dropped
    clocked     19,304 ns, in 508 cycles of 38 ns
    speedup     3.18
    additions   127, with a mean longest carry chain of 1.0 bits out of 32

    """
  with_tool(() => {
    expect run_program("3101 e000\n", "--hex --show summary --limit 253 --init r1=3")
      == CommandResult { exit_code: 3, stdout }
  })
}
