import ./mistake { Kind, Mistake }

// The words of one line, which are read from left to right.
pub type Words { items: [Text], position: Size = 0 }

pub fn Words.new(items: [Text]) -> Words { Words { items } }

pub fn Words.peek(self) -> read Text? { @items.get(@position) }

// Returns what `parse` makes of the next word, which has to be of the expected kind.
pub fn Words.next<T>(edit self, expected: Kind, parse: fn(Str) -> T?) -> T {
  word = @peek() else fail Mistake(:missing_word(expected), @items.join(" "))
  parsed = parse(word) else fail Mistake(:wrong_word(expected), word)
  @position += 1
  parsed
}

pub fn Words.finish(self) {
  if @peek() is some(word) { fail Mistake(:extra_word, word) }
}
