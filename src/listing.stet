// How a name is shown to the user. For matching, the numbers in its first word are masked like any
// others. But a first word that never varied is listed as it is, so that `python3` keeps its 3.
import ./titles { Titles }

// For each name whose undisturbed commands all had one first word, with a number in it, that word.
pub type Listing { programs: Map<Text, Text> }

pub fn Listing.learn(commands: Set<Text>, titles: Titles) -> Listing {
  var seen = Map<Text, Set<Text>>()
  for command in commands {
    exact = titles.vocabulary.exact_name(command)
    for name in titles.masked_names(command) {
      seen.get_or_insert(name, Set()).add(exact.cut(' ').0)
    }
  }

  programs = seen.filter_map((name, first_words) => {
    [program] = first_words.keys() else return none
    if program.chars.any(char => char.is_digit()) { (name, program) } else { none }
  })

  Listing { programs: Map.of_pairs(programs) }
}

pub fn Listing.show(self, name: Str) -> Text {
  program = @programs.get(name) else return name
  program + name[name.find_or_end(' ')..]
}
