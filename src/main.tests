// Runs the real main on a simulated machine, for the tests in command/, which has a file for each
// subject. What only one of them needs is at the top of that file.
import system
import server/scenarios { CommandResult, run_command, write_file }
import ./sample_texts { NotAscii }

// Adds up the numbers from ten down to one, and stores the sum.
pub const sum_to_ten: List<u8> = [
  0x11, 0x0A, 0x42, 0x21, 0x31, 0xFF, 0xF1, 0x01, 0xD2, 0x00, 0x00, 0x00,
]

pub const gcd_example: [u8] = embed "../examples/gcd.hex"
pub const sort_example: [u8] = embed "../examples/sort.asm"

pub fn with_tool(scene: fn()) { scenarios.run(main, autostart: false, scene) }

// Gives the program as a file, and again on standard input, which has to make no difference.
pub fn run_program(bytes: [u8], options: Str = "") -> CommandResult {
  write_file("program", bytes)
  ran = run_command("program {options}".trim())
  expect run_command("{options} -".trim(), input: bytes) == ran
  ran
}

// Names a file that isn't there, so any other refusal came before the program was read.
pub fn run_without_program(options: Str = "") -> CommandResult {
  run_command("nothing {options}".trim())
}

// Returns the exit code, and the line that says how the run ended.
pub fn ending(bytes: [u8], options: Str = "") -> (Int, Text) {
  ran = run_program(bytes, "--show summary {options}")
  (ran.exit_code, ran.stdout.cut('\n').0)
}

pub fn refusal(message: Str) -> CommandResult {
  CommandResult { exit_code: 2, stderr: "unclocked: {message}\n" }
}

// `options` gives the options to try for a word that has `stray` in it.
pub fn expect_code_in_options(stray: NotAscii, options: fn(Str) -> List<Text>) {
  code = Int(stray).to_radix(16, 4).upper_ascii()
  word = system.decode_file_name("1{stray}é")  // This is how the program gets an argument.
  for option in options(word) {
    ran = run_without_program(option)
    expect ran.exit_code == 2 and ran.stderr.ends_with("; U+{code} is not ASCII (see --help)\n")
  }
}
