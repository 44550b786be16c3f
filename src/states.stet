// The vocabulary masks a word that some runs didn't have. But a brief or rare title is easily
// missed, and if `worker: busy` became `worker: *`, any title at all would pass for it. This finds
// the words that name such states.
import ./history { History }
import ./vocabulary { Vocabulary }
import ./words { words_in, words_in_all }

// A masked word of a command, with the name that the command has while it's masked.
data Use { run: Int, word: Text, name: Text }

pub fn state_words(histories: [History], vocabulary: Vocabulary, run_count: Int) -> Set<Text> {
  // What a process shows all its life, such as its folder, is no state.
  var lifelong = Set<Text>(), titles = List.filled(run_count, Set<Text>())
  for one in histories {
    lifelong.add_all(words_in_all(one.showings.map(showing => showing.command)))
  }

  for cycle in history.cycles(histories, vocabulary) {
    for showing in cycle.showings { titles[cycle.run].add(showing.command) }
  }

  missed_words(titles, vocabulary, word => {
    lifelong.has(word) or word.chars.any(char => char.is_digit())
  })
}

// Returns the words that are only masked since some runs missed the commands that have them. `runs`
// has those commands, and `stays_masked` picks out any words that are known to vary.
pub fn missed_words(
  runs: [Set<Text>],
  vocabulary: Vocabulary,
  stays_masked: fn(Str) -> Bool,
) -> Set<Text> {
  var found = Set<Use>()
  for run, commands in runs {
    for command in commands {
      for word in words_in(command) {
        if vocabulary.knows(word) or stays_masked(word) { continue }
        found.add(Use { run, word, name: vocabulary.family_name(command) })
      }
    }
  }

  // If every run had a word of its own in some command, then the next launch will have another.
  var runs_with_word = Map<Text, Set<Int>>(), runs_with_own = Map<Text, Set<Int>>()
  for one in found { runs_with_word.get_or_insert(one.word, Set()).add(one.run) }
  for one in found {
    edit own = runs_with_own.get_or_insert(one.name, Set())
    if runs_with_word[one.word].size == 1 { own.add(one.run) }
  }

  missed = found.filter(
    one => runs_with_word[one.word].size > 1 or runs_with_own[one.name].size < runs.size
  )
  Set.of(missed.map(one => one.word))
}
