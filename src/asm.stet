// Splits assembly into lines of words for the assembler, keeping only so much of one line.
import ./assembler { Assembler }
import ./instruction { address_count }
import ./syntax { BadLine, Mistake }

// No word that's right comes near this. It's how much of a wrong one is kept for its message.
const max_word_size = 80

// The longest line that's right is an `init` of all of memory.
const max_words = 2 + address_count

// Takes the characters that a source.Scanner finds.
pub type Parser {
  word: List<u8> = [],
  earlier_words: List<Text> = [],
  assembler: Assembler = Assembler.new(),
}
  // However long a line is, only this much of it is kept.
  claim @word.size <= max_word_size and @earlier_words.size <= max_words

pub fn Parser.new() -> Parser { Parser {} }

pub fn Parser.add(edit self, character: u8, line_number: Int) {
  @add_to_line(character) catch mistake { fail BadLine { line_number, mistake } }
}

pub fn Parser.finish(self) -> List<u8> { @assembler.finish() }

fn Parser.add_to_line(edit self, character: u8) {
  match character {
    ' ' | '\t' | ',' => @end_word()
    '\n' => {
      @end_word()
      if not @earlier_words.is_empty() { @assembler.add_line(@earlier_words) }
      @earlier_words.clear()
    }
    _ if @word.size == max_word_size => @refuse_long_word()
    else => @word.push(character)
  }
}

fn Parser.end_word(edit self) {
  if @word.is_empty() { return }
  word = @word.utf8_lossy()
  if @earlier_words.size == max_words { return @refuse_line(word) }
  @earlier_words.push(word)
  @word.clear()
}

fn Parser.refuse_long_word(edit self) {
  word = "{@word.trim_partial_char().utf8_lossy()}..."
  if @earlier_words.is_empty() { fail Mistake.long_word(word) }
  @refuse_line(word)
}

// The line can't be right with this word, but its first mistake may be an earlier one.
fn Parser.refuse_line(edit self, word: Text) {
  @assembler.add_line(@earlier_words + [word])
  panic("no line has so many words, or so long a word")
}
