import ./samples { Few }

type Values = List<u32> where 1 <= it.size <= 3

// The places are few, and near the end of memory, so that they often overlap or go past it.
type Given = register(Few, u32) | memory(from_end: Few, Values)
type Givens = List<Given> where it.size <= 4

test "options give the values that they name, unless one repeats or doesn't fit" (givens: Givens) {
  base = StartingValues { registers: [7; 16], memory: [9; 256] }

  // The model numbers the registers first, and then memory.
  var options = List<(Text, Text)>(), named = List<(Int, u32)>()
  for given in givens {
    match given {
      :register(register, value) => {
        options.push(("r{register}", "{value}"))
        named.push((register, value))
      }
      :memory(from_end, values) => {
        options.push(("[{255 - from_end}]", values.map(value => "{value}").join(",")))
        for offset, value in values { named.push((16 + 255 - from_end + offset, value)) }
      }
    }
  }

  var expected = base.registers[..] + base.memory[..]
  positions = named.map(pair => pair.0)
  if Set.of(positions).size < positions.size or positions.any(at => at >= expected.size) {
    expect Inits.from_options(options) fails BadOption(bad)
      and bad.mistake.problem is :given_twice(_) | :past_memory
    return
  }

  for (at, value) in named { expected[at] = value }
  start = Inits.from_options(options).applied_to(base)
  expect start.registers[..] + start.memory[..] == expected
}

test "zero is a value like any other" {
  place = each("r15", "[255]")
  expect Inits.from_options([(place, "0"), (place, "0")]) fails BadOption(bad)
    and bad.mistake.problem is :given_twice(_)
  base = Inits.from_options([(place, "1")]).applied_to(StartingValues {})
  expect Inits.from_options([(place, "0")]).applied_to(base) == StartingValues {}
}

test "an option has no spaces" {
  option = each((" r1", "1"), ("r1 ", "1"), ("r1", " 1"), ("[1]", "1 2"), ("[1]", "1, 2"))
  expect Inits.from_options([option]) fails BadOption(bad) and bad.mistake.problem is :wrong_word(_)
}
