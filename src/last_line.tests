fn last_line_of(output: [u8], chunk_size: Int) -> Text? {
  var last = LastLine.new()
  for chunk in output.chunks(chunk_size) { last.add(chunk) }
  last.text()
}

test "the last line that isn't blank is found, wherever the chunks end" {
  (output, expected) = each(
    ("paying\nledger unreachable\n", "ledger unreachable"),
    ("paying\nno newline", "no newline"),
    ("  indented \r\n\r\n \t\n\u{3000}\u{a0}\n  ", "indented"),
    ("a\tb \u{1b}[2J\u{9b}\u{0}\rc\n", "a\u{fffd}b \u{fffd}[2J\u{fffd}\u{fffd}\u{fffd}c"),
  )

  expect last_line_of(output, each(1, 2, 7, 4096)) == expected
}

test "blank output has no last line" { expect last_line_of(each("", "\n", " \r\n\t"), 1) is none }

test "a long line is cut to its first 200 characters, even after a long indent" {
  letter = each("x", "é", "😀")
  output = "first\n{" ".repeat(5000)}>{letter.repeat(5000)}\n\n"
  expect last_line_of(output, each(3, 4096)) == ">{letter.repeat(199)}"
}

test "any bytes give a short line with no control characters" (output: List<u8>) {
  line = last_line_of(output, 3)
  expect line == last_line_of(output, 4096)
  expect (line is none) == output.utf8_lossy().is_blank()
  if line is some(text) {
    expect text.char_count() <= 200 and text.char_list().all(char => not char.is_unsafe_to_print())
  }
}
