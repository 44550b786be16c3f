// A *helper* is something that the undisturbed runs started, but that was too young to count when a
// look caught it, such as a quick health check. It has no role, and yet it's nothing new.
import ./history
import ./recording { Recording, glimpse }
import ./states
import ./vocabulary { Vocabulary }
import ./words { without_numbers, words_of }

// `kinds` has the helpers' command lines with whatever may vary masked.
pub type Helpers { vocabulary: Vocabulary, commands: Set<Text>, kinds: Set<Text> }

// `runs` has all that the looks found.
pub fn Helpers.learn(runs: [Recording]) -> Helpers {
  counted = Set.of(runs.flat_map(run => run.without_glimpses().commands().keys()))
  caught = runs.map(run => glimpses_in(run, counted))

  // Some runs miss a helper, but if `sh probe.sh` became `sh *`, any script would pass for it.
  common = Vocabulary.learn(runs.map(run => run.commands()))
  counted_words = words_of(counted)
  vocabulary =
    common.including(states.missed_words(caught, common, word => counted_words.has(word)))

  sightings = caught.flat_map(commands => commands.keys())
  var kinds = Set<Text>()
  for family, alike in sightings.group_by(command => vocabulary.family_name(command)) {
    // Its numbers are a part of it if several runs had it, and it never had any others.
    if alike.size > 1 and alike.all(command => command == alike[0]) { continue }
    kinds.add(family)
    for command in alike { kinds.add(without_numbers(command)) }
  }

  Helpers { vocabulary, commands: Set.of(sightings), kinds }
}

// On its way to a command line of its own, a process has its parent's, and then none.
fn glimpses_in(run: Recording, counted: Set<Text>) -> Set<Text> {
  var commands = Set<Text>()
  for one in history.histories([run]) {
    for showing in one.showings {
      is_in_passing = one.showings.size > 1 and (showing.is_blank or counted.has(showing.command))
      if one.id.age_at(run.origin + showing.last) < glimpse and not is_in_passing {
        commands.add(showing.command)
      }
    }
  }

  commands
}

pub fn Helpers.has(self, command: Str) -> Bool {
  @commands.has(command)
    or @kinds.has(@vocabulary.family_name(command))
    or @kinds.has(without_numbers(command))
}
