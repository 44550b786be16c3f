// Finds the last line of an output that isn't blank, without keeping the output.
import printf
import unicode

const shown_chars = 200
const max_char_bytes = 4

// `done` is the last finished line that isn't blank. `open` is the start of the line after that,
// from its first character that isn't blank.
pub type LastLine { done: List<u8> = [], open: List<u8> = [] }

pub fn LastLine.new() -> LastLine { LastLine {} }

// A chunk may end anywhere, even inside a character.
pub fn LastLine.add(edit self, chunk: [u8]) {
  var rest = chunk
  loop {
    (part, after) = rest.cut('\n')
    @extend_line(part)
    rest = after else return
    if not @open.is_empty() { swap(edit @done, edit @open) }
    @open.clear()
  }
}

fn LastLine.extend_line(edit self, part: [u8]) {
  @open.extend(part)
  var start = 0
  while @open.decode_char(start) is some((char, size)) and "{char}".is_blank() { start += size }
  @open.remove_range(0, start)
  @open.truncate(shown_chars * max_char_bytes)
}

// Returns the line, cut short and safe to print, or none if every line was blank.
pub fn LastLine.text(self) -> Text? {
  line = if @open.is_empty() { @done } else { @open }
  if line.is_empty() { return none }
  var shown = ""
  for char in line.utf8_lossy().char_list().first_items(shown_chars) { shown.push_char(char) }
  printf.replace_control_chars(unicode.trim(shown))
}
