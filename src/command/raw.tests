// Programs that are given as raw bytes, and the hint for those that look like text.
import codec
import server/scenarios { CommandResult }
import ../main { refusal, run_program, run_without_program, sort_example, with_tool }
import ../report
import ../sample_texts { mark }

const text_hint = "unclocked: this looks like text, so you may have meant --hex or --asm\n"

type TextByte = u8 where it >= 32
type Phrase = List<TextByte> where it.size <= 12
type Stray = u8 where it <= 32

// The same bytes in hex never get the hint, so they show what all else should be.
fn expect_hint_only_for_text(bytes: [u8], options: Str) {
  controls = bytes.first_items(512).filter(byte => byte < 32)
  is_text = bytes.size > 0 and controls.all(byte => "\t\n\r".bytes.has(byte))
  in_hex = run_program(codec.hex(bytes), "--hex {options}")
  expect not in_hex.stderr.contains(text_hint)
  expect run_program(bytes, options)
    == CommandResult { ..in_hex, stderr: in_hex.stderr + if is_text { text_hint } else { "" } }
}

test "bad programs are refused" with scenarios {
  with_tool(() => {
    expect run_program("") == refusal("the program is empty")
    expect run_program([0])
      == refusal("the program has an odd number of bytes, but an instruction takes two")
    expect run_program(List.filled(514, u8(0)))
      == refusal("the program has more than 256 instructions")
    expect run_program(List.filled(512, u8(0))).exit_code == 0
    expect run_without_program() == refusal("\"nothing\": no such file or folder")
  })
}

test "a raw program keeps bytes that look like a byte-order mark" with scenarios {
  stdout = """
    fault: ran past the end at bb, after 2 instructions

    self-timed  66 ns, with 2 stale instructions dropped
    clocked     266 ns, in 7 cycles of 38 ns
    speedup     4.03

    """
  with_tool(() => {
    expect run_program("{mark}0", "--show summary")
      == CommandResult { exit_code: 1, stdout, stderr: text_hint }
  })
}

test "hex that's run without --hex gets a hint" with scenarios {
  stdout = """
    fault: ran past the end at 05, after 6 instructions
    r0 = 106
    r1 = 49
    r2 = 97

    self-timed  90 ns, with 0 stale instructions dropped
    clocked     418 ns, in 11 cycles of 38 ns
    speedup     4.64
    additions   4, with a mean longest carry chain of 0.3 bits out of 32

    """
  with_tool(() => {
    expect run_program("112a 0000\n", "--show summary")
      == CommandResult { exit_code: 1, stdout, stderr: text_hint }
  })
}

test "assembly that's refused without --asm gets a hint, after its message" with scenarios {
  text = "# Zählt bis sechzig\r\n{"\taddi r1 1\r\n".repeat(60)}\thalt\r\n"
  stderr = "unclocked: the program has more than 256 instructions\n{text_hint}"
  with_tool(() => {
    expect run_program(text, "--show summary") == CommandResult { exit_code: 2, stderr }
    expect run_program(sort_example) == CommandResult { exit_code: 2, stderr }
  })
}

test "any raw program gets the hint exactly if it's text, and nothing else changes" (
  phrase: Phrase,
  stray: Stray?,
  position: u16,
  view: report.View,
  target: u8,
) with scenarios {
  with_tool(() => {
    for size in [phrase.size, 511, 512, 513, 600] {
      var bytes: List<u8> = List.filled_by(size, at => u8(phrase.get(at % 12) else '1'))
      if stray is some(byte) and size > 0 { bytes[position % size] = byte }
      expect_hint_only_for_text(
        bytes,
        "--show {view.name} --limit 20 --until {(target % 32).hex(2)}",
      )
    }
  })
}

test "each byte counts for or against text, but only among the first 512" with scenarios {
  (at, size) = each((0, 1), (0, 2), (511, 512), (511, 513), (512, 513))
  with_tool(() => {
    for byte in 0..256 {
      var bytes = List.filled(size, u8('1'))
      bytes[at] = u8(byte)
      expect_hint_only_for_text(bytes, "--show summary --limit 5")
    }
  })
}
