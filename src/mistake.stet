// What can be wrong with a word of assembly or of an option, and how to say so.
import system
import ./instruction { address_count }
import ./syntax { Place, max_labels, max_name_size }

// It can only be printed in a BadLine or a BadOption, since its word is read differently in each.
pub type Mistake { pub readonly problem: Problem, word: Text }

// `word` is what the problem's message quotes.
pub fn Mistake.new(problem: Problem, word: Str = "") -> Mistake { Mistake { problem, word } }

pub type Problem =
  | wrong_word(expected: Kind)
  | missing_word(expected: Kind)  // Its message quotes the line so far.
  | extra_word
  | long_word
  | too_many_instructions
  | bad_label
  | repeated_label
  | undefined_label
  | label_without_asm
  | too_many_labels
  | given_twice(Place)
  | past_memory
  | split_value

pub table Kind | description: LogLine {
  mnemonic     | "an instruction"
  register     | "a register from r0 to r15"
  pointer      | "a register in brackets, from [r0] to [r15]"
  byte         | "a number from 0 to 255"
  set_byte     | "a number from 0 to 255 (for others, use const)"
  signed_byte  | "a number from -128 to 127"
  target       | "a label or two hex digits"
  illegal_word | "four hex digits that are an illegal word"
  place        | "a register from r0 to r15, or a memory word from [0] to [255]"
  value        | "a value from -2147483648 to 4294967295"
}

fn complaint(problem: Problem, word: Str) -> LogLine {
  match problem {
    :wrong_word(expected) => "expected {expected.description}, but found {word}"
    :missing_word(expected) => "after {word}, expected {expected.description}"
    :extra_word => "expected nothing more, but found {word}"
    :long_word => "the word {word} is too long"
    :too_many_instructions =>
      "with this {word}, the program has more than {address_count} instructions"
    :bad_label => "the label {word} must be 1 to {max_name_size} ASCII letters, digits or underscores, and can't begin with a digit or be two hex digits"
    :repeated_label => "the label {word} is defined twice"
    :undefined_label => "the label {word} isn't defined"
    :label_without_asm => "the label {word} can only be used with --asm"
    :too_many_labels => "with {word}, the program has more than {system.unquoted_line(max_labels.with_commas())} labels"
    :given_twice(:register(register)) => "r{register} is given a starting value twice"
    :given_twice(:memory(address)) => "[{address}] is given a starting value twice"
    :past_memory => "the value {word} would go past memory word {address_count - 1}"
    :split_value => "the value {word} looks like part of the one before it, but numbers have no thousands separators"
  }
}

pub data BadLine { line_number: Int, mistake: Mistake }

pub BadLine is Shown {
  fn text(self) -> LogLine {
    Mistake { problem, word } = @mistake
    "line {@line_number}: {complaint(problem, word)}{note_on_ascii(word)}"
  }
}

pub type OptionName = init | until

pub data BadOption { option: OptionName, mistake: Mistake }

pub BadOption is Shown {
  fn text(self) -> LogLine {
    Mistake { problem, word } = @mistake

    // An argument's bytes that aren't UTF-8 arrive as stand-in characters, whose codes would
    // mislead.
    "--{@option.name}: {complaint(problem, word)}{note_on_ascii(system.raw_name_bytes(word))}"
  }
}

// Names the first character outside ASCII, since it may be invisible or look like another.
fn note_on_ascii(quoted: [u8]) -> LogLine {
  first =
    quoted.utf8_lossy().char_list().first_where(character => Int(character) > 127) else return ""
  "; U+{Int(first).hex(4).upper_ascii()} is not ASCII"
}
