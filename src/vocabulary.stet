// Names commands in a way that's the same from one launch to the next. A temporary folder or a pid
// in a command line differs each time, and comparing the undisturbed runs shows which words those
// are.
import ./numbers { Stamps }

const separators = ascii_set(" \t\n/=:,")
pub const any_word = "*"
const any_number = "#"

// The words that every run had, and the shapes that every run had. `tokens` has the families in
// which every run had a word of its own, by the positions of those words. `stamps` is by family.
pub type Vocabulary {
  words: Set<Text>,
  shapes: Set<Text>,
  tokens: Map<List<Int>, Set<Text>>,
  stamps: Map<Text, Stamps> = Map(),
}

// `runs` has the commands that were seen in each run.
pub fn Vocabulary.learn(runs: [Set<Text>]) -> Vocabulary {
  words = runs.map(commands => words_of(commands))
  shapes = words.map(seen => Set.of(seen.map(word => shape_of(word))))
  plain = Vocabulary { words: common(words), shapes: common(shapes), tokens: Map() }
  var tokens = Map<List<Int>, Set<Text>>()
  for family in common(runs.map(commands => Set.of(commands.map(one => plain.family_name(one))))) {
    var positions = List<Int>()
    for position, word in words_in(family) {
      if word == any_word { positions.push(position) }
    }

    if not positions.is_empty() { tokens.get_or_insert(positions, Set()).add(family) }
  }

  Vocabulary { ..plain, tokens }
}

// The same vocabulary, as if every run had had these words too.
pub fn Vocabulary.including(self, words: Set<Text>) -> Vocabulary {
  Vocabulary {
    ..self,
    words: @words.union(words),
    shapes: @shapes.union(Set.of(words.map(word => shape_of(word)))),
  }
}

// A stamp is masked even if it's a word that every run had, and the rest of its word may be kept.
pub fn Vocabulary.with_stamps(self, take stamps: Map<Text, Stamps>) -> Vocabulary {
  Vocabulary { ..self, stamps }
}

// Masks the words that differed between runs.
pub fn Vocabulary.exact_name(self, command: Str) -> Text { @name_with_mask(command, []) }

// Masks every number too, so that `worker 1` and `worker 2` have one name. A random token is still
// one when it happens to be all digits, or to have a familiar shape.
pub fn Vocabulary.family_name(self, command: Str) -> Text {
  with_tokens = @tokens.filter_map((positions, families) => {
    name = @masked(command, _ => false, tokens: positions)
    if families.has(name) { name } else { none }
  })

  copy with_tokens.max_by(name => name.count(any_word)) else @masked(command, _ => false)
}

// Masks the numbers in just those words whose positions are in `mask`.
pub fn Vocabulary.name_with_mask(self, command: Str, mask: [Int]) -> Text {
  stamps = @stamps.get(@family_name(command)) else Map()
  @masked(command, position => not mask.has(position), stamps: stamps)
}

// Whether every run had this word.
pub fn Vocabulary.knows(self, word: Str) -> Bool { @words.has(word) }

fn Vocabulary.masked(
  self,
  command: Str,
  keeps_numbers_at: fn(Int) -> Bool,
  tokens: [Int] = [],
  stamps: Stamps = Map(),
) -> Text {
  // The program's own name is never hidden, or every unfamiliar program would look alike.
  program_end = command.find_or_end(' ')
  var name = "", at = 0
  for position, word in words_in(command) {
    keeps_numbers = keeps_numbers_at(position)
    end = at + word.size
    shape = shape_of(word)
    stamp = if keeps_numbers { stamps.get(position) } else { none }
    if stamp is some(telling) and shape != any_number and @shapes.has(shape) {
      name.add(keeping(word, telling))
    } else if keeps_numbers and stamp is none and @words.has(word) {
      name.add(word)
    } else if tokens.has(position) and not @words.has(word) {
      name.add(any_word)
    } else if shape == any_number {
      // A random token may happen to be all digits in one launch.
      name.add(if keeps_numbers { any_word } else { any_number })
    } else if @shapes.has(shape) or end == program_end or word.is_empty() {
      name.add(shape)
    } else {
      name.add(any_word)
    }

    if end < command.size { name.add(command[end..end + 1]) }
    at = end + 1
  }

  name
}

// Replaces each run of digits with one mark.
fn shape_of(word: Str) -> Text {
  var shape = "", was_digit = false
  for char in word.chars {
    if not char.is_digit() { shape.push_char(char) } else if not was_digit { shape.add(any_number) }

    was_digit = char.is_digit()
  }

  shape
}

// Returns a word's numbers, by their offsets in its shape.
pub fn numbers_of(word: Str) -> Map<Int, Text> {
  var found = Map<Int, Text>(), offset = 0
  for piece in word.bytes.chunks_by(byte => byte.is_digit()) {
    if piece[0].is_digit() { found[offset] = piece.utf8_lossy() }
    offset += if piece[0].is_digit() { any_number.size } else { piece.size }
  }

  found
}

// A word's shape, but with the numbers at these offsets left in.
fn keeping(word: Str, offsets: [Int]) -> Text {
  var name = shape_of(word)
  for (offset, number) in reverse numbers_of(word).map((offset, number) => (offset, number)) {
    if offsets.has(offset) { name = "{name[..offset]}{number}{name[offset + 1..]}" }
  }

  name
}

// Masks each argument that has a digit. This needs no vocabulary, so it suits unfamiliar commands.
pub fn without_numbers(command: Str) -> Text {
  (program, arguments) = command.cut(' ')
  words = words_in(arguments else "").map(word => {
    if word.chars.any(char => char.is_digit()) { any_number } else { word }
  })

  "{shape_of(program)} {words.join(" ")}"
}

pub fn words_in(command: Str) -> List<Str> { command.split_in(separators).list() }

pub fn words_in_all(commands: [Text]) -> Set<Text> {
  common(commands.map(command => words_of(Set.of([command]))))
}

pub fn words_of(commands: Set<Text>) -> Set<Text> {
  var words = Set<Text>()
  for command in commands {
    for word in words_in(command) { words.add(word) }
  }

  words
}

pub fn common(sets: [Set<Text>]) -> Set<Text> {
  first = sets.first() else return Set()
  first.filter(word => sets.all(other => other.has(word)))
}

test "what differs between launches is masked, and the rest is kept" {
  known = Vocabulary.learn([
    Set.of(["python3 api.py --dir=/tmp/tmp.Xa9b/api --parent 411", "shard 1 run-411.sock"]),
    Set.of(["python3 api.py --dir=/tmp/tmp.qQzz/api --parent 502", "shard 1 run-502.sock"]),
  ])

  expect known.exact_name("python3 api.py --dir=/tmp/tmp.NEW1/api --parent 9")
    == "python3 api.py --dir=/tmp/*/api --parent *"
  expect known.exact_name("shard 1 run-9.sock") == "shard 1 run-#.sock"
  expect known.family_name("shard 1 run-9.sock") == "shard # run-#.sock"
  expect known.family_name("python3 api.py") == "python# api.py"
  expect known.exact_name("/opt/pager naïve") == "/*/pager *"
}

test "a command that every run had keeps its name" (command: Text) {
  expect Vocabulary.learn([Set.of([command]), Set.of([command])]).exact_name(command) == command
}
