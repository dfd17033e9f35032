// The programs in examples/ do what README.md says.
import server/scenarios
import ../main { ending, gcd_example, run_program, sort_example, with_tool }

const readme: [u8] = embed "../../README.md"
const carries_assembly: [u8] = embed "../../examples/carries.asm"
const carries_example: [u8] = embed "../../examples/carries.hex"
const fibonacci_example: [u8] = embed "../../examples/fibonacci.hex"
const carries_output: [u8] = embed "../../examples/carries.out"

type Unsorted = List<u32> where 5 <= it.size <= 20

fn sorted_memory(options: Str) -> List<Text> {
  ran = run_program(sort_example, "--asm --show summary {options}")
  expect ran.exit_code == 0
  ran.stdout.lines().filter(line => line.starts_with("[")).map(line => "{line}")
}

test "the table has each stage's times on both machines" with scenarios {
  with_tool(() => {
    expect run_program(carries_example, "--hex").stdout.bytes == carries_output
    expect run_program(carries_assembly, "--asm").stdout.bytes == carries_output
  })
}

test "README.md shows the examples as they are" {
  for shown in [carries_assembly, carries_output, sort_example] {
    expect readme.contains(concat(["```text\n", shown, "```\n"]))
  }
}

test "the examples give their answers, whichever delay is long" with scenarios {
  slow = each("fetch", "decode", "execute", "write", "carry", "memory", "handshake", "branch")
  options = "--hex --{slow} 200"
  with_tool(() => {
    expect run_program(carries_example, options).stdout
      .contains("after 7 instructions\nr1 = 255\nr2 = 1\nr3 = 2\nr4 = 256\n\n")
    expect run_program(fibonacci_example, options).stdout.contains("[10] = 89\n[11] = 144\n\n")
    expect run_program(gcd_example, options).stdout
      .contains("instructions\nr1 = 21\nr2 = 21\nr3 = 1\n\n")
  })
}

test "the sorting example sorts its own data, or any other" (values: Unsorted) with scenarios {
  in_order = values.sorted()
  expected = List.filled_by(values.size, at => "[{at}] = {in_order[at]}")
  options = "--init r1={values.size} --init [0]={values.map(value => "{value}").join(",")}"
  with_tool(() => {
    expect sorted_memory("") == ["[0] = 4", "[1] = 9", "[2] = 15", "[3] = 26", "[4] = 31"]
    expect sorted_memory(options) == expected.filter(line => not line.ends_with(" = 0"))
  })
}

test "the sorting example can be ended where README.md says" with scenarios {
  with_tool(() => {
    expect ending(sort_example, "--asm --until {each("insert", "0d")}")
      == (5, "reached the target at 0d, after 13 instructions")
  })
}
