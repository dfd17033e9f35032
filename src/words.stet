// The words of one line or option, which are read from left to right.
import ./mistake { Kind, Mistake }

pub type Words {
  items: [Text],

  // The word after the items, if the line was cut off there. It's never accepted.
  pub readonly cut_off_at: Str?,
  position: Size = 0,
}

pub fn Words.new(items: [Text], cut_off_at: Str? = none) -> Words { Words { items, cut_off_at } }

pub fn Words.peek(self) -> Str? {
  if @position < @items.size { @items[@position] } else { @cut_off_at }
}

// Returns what `parse` makes of the next word, which has to be of the expected kind.
pub fn Words.next<T>(edit self, expected: Kind, parse: fn(Str) -> T?) -> T {
  word = @peek() else fail Mistake(:missing_word(expected), @items.join(" "))
  if @position == @items.size { fail Mistake(:wrong_word(expected), word) }
  parsed = parse(word) else fail Mistake(:wrong_word(expected), word)
  @position += 1
  parsed
}

pub fn Words.finish(self) {
  if @peek() is some(word) { fail Mistake(:extra_word, word) }
}
