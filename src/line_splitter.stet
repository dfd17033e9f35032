// Splits assembly into labels and lines of words for the assembler, keeping only so much of one
// line.
import ./assembler { Assembler }
import ./image { Image }
import ./instruction { address_count }
import ./mistake { BadLine, Mistake }
import ./words { Words }

// No word that's right comes near this. It's how much of a wrong one is kept for its message.
const max_word_size = 80

// The longest line that's right is an `init` of all of memory.
const max_words = 2 + address_count

// Takes the characters that source.scan finds.
pub type LineSplitter {
  word: List<u8> = [],
  earlier_words: List<Text> = [],
  has_label: Bool = false,
  assembler: Assembler = Assembler.new(),
}
  // However long a line is, only this much of it is kept.
  claim @word.size <= max_word_size and @earlier_words.size <= max_words

pub fn LineSplitter.new() -> LineSplitter { LineSplitter {} }

pub fn LineSplitter.add(edit self, character: u8, line_number: Int) {
  @add_to_line(character, line_number) catch mistake { fail BadLine { line_number, mistake } }
}

pub fn LineSplitter.finish(self) -> Image { @assembler.finish() }

fn LineSplitter.add_to_line(edit self, character: u8, line_number: Int) {
  match character {
    ' ' | '\t' | ',' => @end_word(line_number)
    '\n' => @end_line(line_number)
    ':' if @is_in_first_word() => {
      @assembler.add_label(@word.utf8_lossy())
      @word.clear()
      @has_label = true
    }
    _ if @word.size == max_word_size => @refuse_long_word(line_number)
    else => @word.push(character)
  }
}

fn LineSplitter.is_in_first_word(self) -> Bool {
  not @word.is_empty() and @earlier_words.is_empty() and not @has_label
}

inline fn LineSplitter.end_word(edit self, line_number: Int) {
  if @word.is_empty() { return }
  word = @word.utf8_lossy()
  if @earlier_words.size == max_words { return @cut_line_off(word, line_number) }
  @earlier_words.push(word)
  @word.clear()
}

inline fn LineSplitter.end_line(edit self, line_number: Int) {
  @end_word(line_number)
  if not @earlier_words.is_empty() {
    var words = Words.new(@earlier_words)
    @assembler.add_line(edit words, line_number)
  }

  @earlier_words.clear()
  @has_label = false
}

fn LineSplitter.refuse_long_word(edit self, line_number: Int) {
  word = "{@word.trim_partial_char().utf8_lossy()}..."
  if @earlier_words.is_empty() { fail Mistake(:long_word, word) }
  @cut_line_off(word, line_number)
}

// Refuses the line at a word that there's no room for, or at an earlier mistake if it has one.
fn LineSplitter.cut_line_off(edit self, word: Str, line_number: Int) {
  claim fails

  var words = Words.new(@earlier_words, cut_off_at: word)
  @assembler.add_line(edit words, line_number)
}
