test "no message of any kind shows a character outside ASCII without saying so" (mistake: Mistake) {
  for message in [
    "{BadLine { line_number: 1, mistake }}",
    "{BadOption { option: :init, mistake }}",
  ] {
    expect message.bytes.is_ascii() or message.ends_with(" is not ASCII")
  }
}
