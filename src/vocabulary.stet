// Names commands in a way that's the same from one launch to the next. A temporary folder or a pid
// in a command line differs each time, and comparing the undisturbed runs shows which words those
// are.
import ./words {
  Place, Word, any_number, any_word, common, rewritten, shape_of, words_in, words_of,
}

// A *stamp* is a number that a family's members shared in each undisturbed run, but that changed
// from one run to another. `changed` has a family's stamps, and `telling` the numbers that tell its
// members apart.
pub data Stamps { changed: List<Place> = [], telling: List<Place> = [] }

// The words that every run had, and the shapes that every run had. `tokens` has the families in
// which every run had a word of its own, by the positions of those words. `stamps` is by family.
pub type Vocabulary {
  words: Set<Text>,
  shapes: Set<Text>,
  tokens: Map<List<Int>, Set<Text>>,
  stamps: Map<Text, Stamps> = Map(),
}

// `runs` has the commands that were seen in each run.
pub fn Vocabulary.learn(runs: [Set<Text>]) -> Vocabulary {
  words = runs.map(commands => words_of(commands))
  shapes = words.map(seen => Set.of(seen.map(word => shape_of(word))))
  plain = Vocabulary { words: common(words), shapes: common(shapes), tokens: Map() }
  var tokens = Map<List<Int>, Set<Text>>()
  for family in common(runs.map(commands => Set.of(commands.map(one => plain.family_name(one))))) {
    var positions = List<Int>()
    for position, word in words_in(family) {
      if word == any_word { positions.push(position) }
    }

    if not positions.is_empty() { tokens.get_or_insert(positions, Set()).add(family) }
  }

  Vocabulary { ..plain, tokens }
}

// The same vocabulary, as if every run had had these words too.
pub fn Vocabulary.including(self, words: Set<Text>) -> Vocabulary {
  Vocabulary {
    ..self,
    words: @words.union(words),
    shapes: @shapes.union(Set.of(words.map(word => shape_of(word)))),
  }
}

// A stamp is masked even if it's a word that every run had, and the rest of its word may be kept.
pub fn Vocabulary.with_stamps(self, take stamps: Map<Text, Stamps>) -> Vocabulary {
  Vocabulary { ..self, stamps }
}

// Masks the words that differed between runs.
pub fn Vocabulary.exact_name(self, command: Str) -> Text { @name_with_mask(command, []) }

// Masks every number too, so that `worker 1` and `worker 2` have one name. A random token is still
// one when it happens to be all digits, or to have a familiar shape.
pub fn Vocabulary.family_name(self, command: Str) -> Text {
  with_tokens = @tokens.filter_map((positions, families) => {
    name = rewritten(command, word => {
      is_token = positions.has(word.position) and not @knows(word.text)
      if is_token { any_word } else { @family_word(word) }
    })

    if families.has(name) { name } else { none }
  })

  copy with_tokens.max_by(name => name.count(any_word))
    else rewritten(command, word => @family_word(word))
}

// Masks the numbers in just those words whose positions are in `mask`.
pub fn Vocabulary.name_with_mask(self, command: Str, mask: [Int]) -> Text {
  stamps = @stamps.get(@family_name(command)) else Stamps {}
  rewritten(command, word => {
    if mask.has(word.position) { @family_word(word) } else { @exact_word(word, stamps) }
  })
}

// Whether every run had this word.
pub fn Vocabulary.knows(self, word: Str) -> Bool { @words.has(word) }

// Masks a word's numbers, or all of it if its shape differed between runs too. The program's own
// name is never hidden, or every unfamiliar program would look alike.
fn Vocabulary.family_word(self, word: Word) -> Text {
  shape = shape_of(word.text)
  is_shown = @shapes.has(shape) or shape == any_number or shape.is_empty() or word.is_program
  if is_shown { shape } else { any_word }
}

// Keeps a word that every run had, unless it has a stamp. Then only its telling numbers are kept.
fn Vocabulary.exact_word(self, word: Word, stamps: Stamps) -> Text {
  has_stamp = stamps.changed.any(place => place.word == word.position)
  if not has_stamp and @knows(word.text) { return word.text }

  // A random token may happen to be all digits in one launch.
  shape = shape_of(word.text)
  if shape == any_number { return any_word }
  if has_stamp and @shapes.has(shape) { return word.shape_keeping(stamps.telling) }
  @family_word(word)
}

test "what differs between launches is masked, and the rest is kept" {
  known = Vocabulary.learn([
    Set.of(["python3 api.py --dir=/tmp/tmp.Xa9b/api --parent 411", "shard 1 run-411.sock"]),
    Set.of(["python3 api.py --dir=/tmp/tmp.qQzz/api --parent 502", "shard 1 run-502.sock"]),
  ])

  expect known.exact_name("python3 api.py --dir=/tmp/tmp.NEW1/api --parent 9")
    == "python3 api.py --dir=/tmp/*/api --parent *"
  expect known.exact_name("shard 1 run-9.sock") == "shard 1 run-#.sock"
  expect known.family_name("shard 1 run-9.sock") == "shard # run-#.sock"
  expect known.family_name("python3 api.py") == "python# api.py"
  expect known.exact_name("/opt/pager naïve") == "/*/pager *"
}

test "a command that every run had keeps its name" (command: Text) {
  expect Vocabulary.learn([Set.of([command]), Set.of([command])]).exact_name(command) == command
}
