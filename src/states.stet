// The vocabulary masks a word that some runs didn't have. But a brief or rare title is easily
// missed, and if `worker: busy` became `worker: *`, any title at all would pass for it. This finds
// the words that name such states.
import ./history { History }
import ./vocabulary { Vocabulary, words_in, words_in_all }

// A masked word of a title, with the name that the title has while it's masked.
data Use { run: Int, word: Text, name: Text }

pub fn state_words(histories: [History], vocabulary: Vocabulary, run_count: Int) -> Set<Text> {
  // What a process shows all its life, such as its folder, is no state.
  var lifelong = Set<Text>(), found = Set<Use>()
  for one in histories {
    lifelong.add_all(words_in_all(one.showings.map(showing => showing.command)))
  }

  for cycle in history.cycles(histories, vocabulary) {
    for showing in cycle.showings {
      for word in words_in(showing.command) {
        if vocabulary.knows(word) or lifelong.has(word) or word.chars.any(char => char.is_digit()) {
          continue
        }

        found.add(Use { run: cycle.run, word, name: vocabulary.family_name(showing.command) })
      }
    }
  }

  // If every run had a word of its own in some title, then the next launch will have another.
  var runs_with_word = Map<Text, Set<Int>>(), runs_with_own = Map<Text, Set<Int>>()
  for one in found { runs_with_word.get_or_insert(one.word, Set()).add(one.run) }
  for one in found {
    edit runs = runs_with_own.get_or_insert(one.name, Set())
    if runs_with_word[one.word].size == 1 { runs.add(one.run) }
  }

  states = found.filter(
    one => runs_with_word[one.word].size > 1 or runs_with_own[one.name].size < run_count
  )
  Set.of(states.map(one => one.word))
}
