// Reads a program's file, in each of the formats that it can be written in.
import io
import ./hex
import ./image { Image }
import ./line_splitter { LineSplitter }
import ./program
import ./source

pub type Format = raw | hex | assembly

pub fn read_image(take input: io.Reader, format: Format) -> Image {
  match format {
    :raw => Image { bytes: read_raw(input) }
    :hex => Image { bytes: read_hex(input) }
    :assembly => read_assembly(input)
  }
}

// Stops one byte past the longest program, which is enough for loading to refuse it.
fn read_raw(take input: io.Reader) -> List<u8> {
  enough = program.max_bytes + 1
  _ = input.fill(enough)
  copy input.buffered().first_items(enough)
}

pub fn read_hex<Pieces: Iterator of List<u8>>(take text: Pieces) -> List<u8> {
  var parser = hex.Parser.new()
  source.scan(text, (character, line_number) => parser.add(character, line_number))
  parser.bytes
}

pub fn read_assembly<Pieces: Iterator of List<u8>>(take text: Pieces) -> Image {
  var splitter = LineSplitter.new()
  source.scan(text, (character, line_number) => splitter.add(character, line_number))
  splitter.finish()
}
