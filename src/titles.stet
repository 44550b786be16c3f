// Some members show their state by rewriting their command lines. This learns which *titles* belong
// together, and gives them one name, so that nothing else has to know of them.
import ./history { History, Showing }
import ./lineage { ProcessId }
import ./numbers
import ./recording { Alias, Frame, Recording, blink, glimpse }
import ./states
import ./vocabulary { Vocabulary }
import ./words { any_number, words_in, words_in_all }

part grace

// A command's names, as src/vocabulary.stet has them, but with each title taken for its group's
// main one. `kin` is the same for the titles of a group, and is otherwise the command itself.
pub data CommandNames { exact: Text, family: Text, kin: Text }

// A title is a command's name with the numbers masked in some of its words, and `masks` has the
// positions of those. The maps lead from each title, and each title's family, to the main one.
// `familiar` has the families of the commands that the undisturbed runs had.
pub type Titles {
  pub readonly vocabulary: Vocabulary,
  masks: Set<List<Int>>,
  main_titles: Map<Text, Text>,
  main_families: Map<Text, Text>,
  familiar: Set<Text>,
}

// A command that one process had in a cycle, and for how long in all.
data Sighting { command: Text, mask: List<Int>, time: Duration }

pub fn Titles.learn(runs: [Recording], common: Vocabulary) -> Titles {
  histories = history.histories(runs).map(one => one.without_blanks())
  with_states = common.including(states.state_words(histories, common, runs.size))
  vocabulary = with_states.with_stamps(numbers.stamps(histories, with_states, runs.size))
  cycles = history.cycles(histories, vocabulary)
  by_cycle = cycles.map(cycle => sightings_in(cycle, vocabulary))
  var masks = Set<List<Int>>(), known = Set<Text>()
  for sightings in by_cycle {
    for one in sightings {
      masks.add(one.mask)
      known.add(vocabulary.name_with_mask(one.command, one.mask))
    }
  }

  main_titles = main_names(by_cycle, command => {
    title_of(command, vocabulary, masks, title => known.has(title))
      else panic("a command fits the title that was made from it")
  })

  main_families = main_names(by_cycle, command => vocabulary.family_name(command))
  familiar =
    Set.of(telling_commands(histories, runs).map(command => vocabulary.family_name(command)))
  Titles { vocabulary, masks, main_titles, main_families, familiar }
}

// What's only seen at the edge of a run is left out, so that it gets the grace of an unfamiliar
// title. It may be a rare title, which mustn't unsettle the role, or one from the member's start,
// which mustn't fill it.
fn telling_commands(histories: [History], runs: [Recording]) -> Set<Text> {
  var commands = Set<Text>()
  for one in histories {
    for showing in one.showings {
      if not showing.is_at_edge(runs[one.run]) { commands.add(showing.command) }
    }
  }

  commands
}

// A number may tell members apart, as in `shard 1: idle`, or be new each time, as in `job 17`. It's
// kept if all of the process's titles have it, or if the process came back to that very title.
fn sightings_in(cycle: History, vocabulary: Vocabulary) -> List<Sighting> {
  by_command = cycle.showings.group_by(showing => showing.command)
  constant = words_in_all(by_command.keys())
  by_command.map((command, showings) => {
    var mask = List<Int>(), time = 0s
    for at, word in words_in(command) {
      has_recurred = showings.size > 1 and vocabulary.knows(word)
      if not constant.has(word) and not has_recurred { mask.push(at) }
    }

    for showing in showings { time += showing.last - showing.first }
    Sighting { command, mask, time }
  })
}

// Returns the most general title that a command fits, so that `job 7` gives way to `job #`.
fn title_of(
  command: Str,
  vocabulary: Vocabulary,
  masks: Set<List<Int>>,
  is_title: fn(Str) -> Bool,
) -> Text? {
  names = masks.map(mask => vocabulary.name_with_mask(command, mask))
  names.filter(name => is_title(name)).max_by(title => title.count(any_number))
}

// Groups the names that share a cycle, and leads from each to the one of its group that was shown
// the longest. The map has the longest shown first.
fn main_names(by_cycle: [List<Sighting>], name_of: fn(Str) -> Text) -> Map<Text, Text> {
  var times = Map<Text, Duration>(), round_trips = List<List<Text>>()
  for sightings in by_cycle {
    names = sightings.map(one => name_of(one.command))
    for at, name in names { times.get_or_insert(name, 0s) += sightings[at].time }
    round_trips.push(names + names.reversed())
  }

  group_of = history.circuits(round_trips)
  var main_of_group = Map<Int, Text>(), main = Map<Text, Text>()
  for name in times.keys().sorted_by(one => 0s - times[one]) {
    main[name] = main_of_group.get_or_insert(group_of[name], name)
  }

  main
}

fn Titles.main_title(self, command: Str) -> Text? {
  @main_titles[try title_of(command, @vocabulary, @masks, name => @main_titles.has(name))]
}

pub fn Titles.names_of(self, command: Str) -> CommandNames {
  main_title = @main_title(command)
  family = @vocabulary.family_name(command)
  main_family = @main_families.get(family)
  CommandNames {
    exact: main_title else @vocabulary.exact_name(command),
    family: main_family else family,
    kin: main_title else main_family else command,
  }
}

// Returns each name that a command could have with some of its numbers masked, or all of them.
pub fn Titles.masked_names(self, command: Str) -> List<Text> {
  @masks.map(mask => @vocabulary.name_with_mask(command, mask)) + [@vocabulary.family_name(command)]
}

fn Titles.is_title(self, command: Str) -> Bool {
  @main_families.has(@vocabulary.family_name(command)) or @main_title(command) is not none
}

// Returns the run's command lines that the undisturbed runs had too.
pub fn Titles.familiar_in(self, run: Recording) -> Set<Text> {
  run.commands()
    .filter(command => @familiar.has(@vocabulary.family_name(command)) or @is_title(command))
}

// Each of these returns a name, and then the other titles that are taken for it.
pub fn Titles.known_as(self, exact: Str) -> List<Text> { group_named(exact, @main_titles) }

pub fn Titles.families_known_as(self, family: Str) -> List<Text> {
  group_named(family, @main_families)
}

fn group_named(name: Str, mains: Map<Text, Text>) -> List<Text> {
  var group: List<Text> = [name]
  for title, main in mains {
    if main == name and title != name { group.push(title) }
  }

  group
}
