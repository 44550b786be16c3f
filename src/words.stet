// Takes command lines apart into words and numbers. Which of those matter is learned elsewhere.

const separators = ascii_set(" \t\n/=:,")
pub const any_word = "*"
pub const any_number = "#"

pub fn words_in(command: Str) -> List<Str> { command.split_in(separators).list() }

pub fn words_in_all(commands: [Text]) -> Set<Text> {
  common(commands.map(command => words_of(Set.of([command]))))
}

pub fn words_of(commands: Set<Text>) -> Set<Text> {
  var words = Set<Text>()
  for command in commands {
    for word in words_in(command) { words.add(word) }
  }

  words
}

pub fn common(sets: [Set<Text>]) -> Set<Text> {
  first = sets.first() else return Set()
  first.filter(word => sets.all(other => other.has(word)))
}

// A word in its command line. The program's own name is the one that ends at the first space.
pub data Word { text: Str, position: Int, is_program: Bool }

// Returns the command with each word replaced, and the same separators between them.
pub fn rewritten(command: Str, replacement: fn(Word) -> Text) -> Text {
  program_end = command.find_or_end(' ')
  var name = "", start = 0
  for position, text in words_in(command) {
    end = start + text.size
    name.add(replacement(Word { text, position, is_program: end == program_end }))
    if end < command.size { name.add(command[end..end + 1]) }
    start = end + 1
  }

  name
}

// Replaces each run of digits with one mark.
pub fn shape_of(word: Str) -> Text {
  var shape = "", was_digit = false
  for char in word.chars {
    if not char.is_digit() { shape.push_char(char) } else if not was_digit { shape.add(any_number) }

    was_digit = char.is_digit()
  }

  shape
}

// Where a number is: by its word's position, and by its own in that word's shape.
pub data Place { word: Int, offset: Int }

pub type Numbers = Map<Place, Text>

pub fn numbers_by_place(command: Str) -> Numbers {
  var found: Numbers = Map()
  for position, word in words_in(command) {
    for (place, number) in placed(word, position) { found[place] = number }
  }

  found
}

// Returns the numbers of the word at `position`, in order.
fn placed(word: Str, position: Int) -> List<(Place, Text)> {
  var found = List<(Place, Text)>(), offset = 0
  for piece in word.bytes.chunks_by(byte => byte.is_digit()) {
    if piece[0].is_digit() {
      found.push((Place { word: position, offset }, piece.utf8_lossy()))
    }

    offset += if piece[0].is_digit() { any_number.size } else { piece.size }
  }

  found
}

// The word's shape, but with the numbers at these places left in.
pub fn Word.shape_keeping(self, kept: [Place]) -> Text {
  var name = shape_of(@text)
  for (place, number) in reverse placed(@text, @position) {
    if kept.has(place) {
      name = name[..place.offset] + number + name[place.offset + 1..]
    }
  }

  name
}

// Masks each argument that has a digit. This needs no vocabulary, so it suits unfamiliar commands.
pub fn without_numbers(command: Str) -> Text {
  (program, arguments) = command.cut(' ')
  words = words_in(arguments else "").map(word => {
    if word.chars.any(char => char.is_digit()) { any_number } else { word }
  })

  "{shape_of(program)} {words.join(" ")}"
}
