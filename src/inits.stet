// The starting values that a file, or the command line, asks for.
import ./instruction { address_count, register_count }
import ./mistake { BadOption, Mistake }
import ./program { StartingValues }
import ./syntax { Place }
import ./words { Words }

pub type Inits {
  registers: [u32?; register_count] = [none; register_count],
  memory: [u32?; address_count] = [none; address_count],
}

pub fn Inits.new() -> Inits { Inits {} }

pub fn Inits.get(self, place: Place) -> u32? {
  match place {
    :register(register) => @registers[register]
    :memory(address) => @memory[address]
  }
}

fn Inits.give(edit self, place: Place, value: u32) {
  // No value is ever overwritten, or given to another place.
  claim succeeds == ((old self).get(place) is none)
  claim every other: Place {
    @get(other) == if succeeds and other == place { some(value) } else { (old self).get(other) }
  }

  if @get(place) is not none { fail Mistake(:given_twice(place)) }
  match place {
    :register(register) => @registers[register] = value
    :memory(address) => @memory[address] = value
  }
}

// Reads a register and its value, or a memory word and the values from there on.
pub fn Inits.add(edit self, edit words: Words) {
  var place = words.next(:place, syntax.place)
  @give(place, words.next(:value, syntax.value))
  while words.peek() is some(word) {
    if syntax.looks_split_off(word) { fail Mistake(:split_value, word) }
    :memory(address) = place else fail Mistake(:extra_word, word)
    place = :memory(address.checked_add(1) else fail Mistake(:past_memory, word))
    @give(place, words.next(:value, syntax.value))
  }
}

// Each option is like `r1=1071` or `[16]=5,3,9`.
pub fn Inits.from_options(options: [(Text, Text)]) -> Inits {
  var inits = Inits.new()
  for (place, values) in options {
    items = [place] + values.split(',').map(value => "{value}")
    var words = Words.new(items)
    inits.add(edit words) catch mistake { fail BadOption { option: :init, mistake } }
  }

  inits
}

// Returns `base`, with just the registers and words that were named changed.
pub fn Inits.applied_to(self, base: StartingValues) -> StartingValues {
  claim every place: Place {
    value_at(result, place) == (@get(place) else value_at(base, place))
  }

  var start = base
  for at in 0..register_count { start.registers[at] = @registers[at] else base.registers[at] }
  for at in 0..address_count { start.memory[at] = @memory[at] else base.memory[at] }
  start
}

pub spec fn value_at(start: StartingValues, place: Place) -> u32 {
  match place {
    :register(register) => start.registers[register]
    :memory(address) => start.memory[address]
  }
}
