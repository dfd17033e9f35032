// Starting values, from --init and from a file's init lines, and their mistakes.
import server/scenarios { CommandResult }
import ../main { expect_code_in_options, refusal, run_program, run_without_program, with_tool }
import ../sample_texts { NotAscii }

const a_value = "a value from -2147483648 to 4294967295"
const a_place = "a register from r0 to r15, or a memory word from [0] to [255]"

// Half of these are under 100, and so are written with a leading zero.
type Group = Int where 0 <= it < 200
type Groups = List<Group> where 1 <= it.size <= 3

fn bad_init(message: Str) -> CommandResult { refusal("--init: {message} (see --help)") }

fn split_value(word: Str) -> Text {
  "the value {word} looks like part of the one before it, but numbers have no thousands separators"
}

test "starting values take no time, and don't count toward the limit" with scenarios {
  options = "--show summary --carry 3 --limit 2 --init r1=0x7fffffff --init r2=1"
  stdout = """
    halted at 01, after 2 instructions
    r1 = 2147483647
    r2 = 1
    r3 = 2147483648

    self-timed  131 ns, with 0 stale instructions dropped
    clocked     510 ns, in 5 cycles of 102 ns
    speedup     3.89
    additions   1, with a mean longest carry chain of 31.0 bits out of 32

    """
  with_tool(() => {
    expect run_program("4312 0000\n", "--hex {options}") == CommandResult { stdout }
    expect run_program([0x43, 0x12, 0, 0], options) == CommandResult { stdout }
  })
}

test "--init overrides the file for just what it names" with scenarios {
  text = """
    init [16] 5 3 9 -1
    loop: load r3 [r1]
          add r4 r4 r3
          addi r1 1
          addi r2 -1
          jnz r2 loop
          store r4 [r0]
          halt
    init r1 16
    init r2 4

    """
  stdout = """
    halted at 06, after 17 instructions
    r1 = 19
    r3 = 100
    r4 = 105
    [0] = 105
    [16] = 5
    [18] = 100
    [19] = 4294967295
    [255] = 255

    self-timed  394 ns, with 4 stale instructions dropped
    clocked     1,140 ns, in 30 cycles of 38 ns
    speedup     2.89
    additions   9, with a mean longest carry chain of 10.7 bits out of 32

    """
  with_tool(() => {
    expect run_program(text, "--asm --show summary --init [17]=0,100 --init r2=3 --init [255]=0xff")
      == CommandResult { stdout }
  })
}

test "a bad --init is refused by name, before the program is read" with scenarios {
  (option, message) = each(
    ("r16=1", "expected {a_place}, but found r16"),
    ("r1=", "expected {a_value}, but found \"\""),
    ("[1]=1,,2", "expected {a_value}, but found \"\""),
    ("[1]=1,", "expected {a_value}, but found \"\""),
    ("r1=1=2", "expected {a_value}, but found \"1=2\""),
    ("r1=1#", "expected {a_value}, but found \"1#\""),
    ("r1=1,2", "expected nothing more, but found 2"),
    ("[254]=1,2,3", "the value 3 would go past memory word 255"),
    ("r1=1 --init r1=1", "r1 is given a starting value twice"),
    ("[5]=1 --init [3]=1,2,3", "[5] is given a starting value twice"),
  )
  with_tool(() => {
    expect run_without_program("--init {option}") == bad_init(message)
  })
}

test "bad inits are refused, and so is a file with nothing else" with scenarios {
  with_tool(() => {
    expect run_program("init [4] 1 2 3\nhalt\n\ninit [6] 3\n", "--asm --init [6]=9")
      == refusal("line 4: [6] is given a starting value twice")
    expect run_program("halt\n", "--asm --init [254]=1,2,3")
      == bad_init("the value 3 would go past memory word 255")
    expect run_program("start: init r1 1\n", "--asm") == refusal("the program is empty")
  })
}

test "--init gives the code of a character that can't be seen" with scenarios {
  with_tool(() => {
    expect run_without_program("--init 'r1=5\u{A0}'")
      == bad_init("expected {a_value}, but found \"5\u{A0}\"; U+00A0 is not ASCII")
  })
}

test "--init gives the code of any character outside ASCII" (stray: NotAscii) with scenarios {
  with_tool(() => expect_code_in_options(stray, word => {
    inits = ["r{word}=1", "r1={word}", "r1=1,{word}", "[0]=1,{word}", "[255]=1,{word}"]
    inits.map(init => "--init '{init}'")
  }))
}

test "a thousands separator in a starting value is refused" with scenarios {
  with_tool(() => {
    expect run_program("0000\n", "--hex --init [0]=1,000,000") == bad_init(split_value("000"))
    expect run_program("halt\ninit [0] 1,071\n", "--asm") == refusal("line 2: {split_value("071")}")
  })
}

test "a number with separators is refused at its first group that begins with 0" (
  leading: u8,
  groups: Groups,
) with scenarios {
  written = groups.map(group => group.zero_pad(3))
  with_tool(() => {
    in_option = run_program("halt", "--asm --init [7]={leading},{written.join(",")}")
    for separator in [",", " ", "\t", ", "] {
      in_file = run_program("halt\ninit [7] {leading}{separator}{written.join(separator)}", "--asm")
      if written.first_where(group => group.starts_with("0")) is some(group) {
        expect in_option == bad_init(split_value(group))
        expect in_file == refusal("line 2: {split_value(group)}")
      } else {
        expect in_option.stdout.contains("\n[8] = {groups[0]}\n")
        expect in_file == in_option
      }
    }
  })
}

test "a separator is named as the mistake even where no second value fits" with scenarios {
  place = each("r1", "[255]")
  with_tool(() => {
    expect run_without_program("--init {place}=1,071") == bad_init(split_value("071"))
    expect run_program("init {place} 1,071", "--asm") == refusal("line 1: {split_value("071")}")
  })
}

test "other leading zeros are still allowed, and 1,500 is still two values" with scenarios {
  text = "init [0] 007 1,500 0071 07\ninit r1,071\nhalt\n"
  stdout = """
    halted at 00, after 1 instruction
    r1 = 71
    [0] = 7
    [1] = 1
    [2] = 500
    [3] = 71
    [4] = 7
    [8] = 50
    [10] = 100

    self-timed  30 ns, with 0 stale instructions dropped
    clocked     152 ns, in 4 cycles of 38 ns
    speedup     5.07

    """
  with_tool(() => {
    expect run_program(text, "--asm --show summary --init [8]=050,0,100")
      == CommandResult { stdout }
  })
}
