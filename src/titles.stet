// Some members show their state by rewriting their command lines. This learns which *titles* belong
// together, and gives them one name, so that nothing else has to know of them.
import ./history { History }
import ./recording { Recording }
import ./vocabulary { Vocabulary, words_in, words_in_all }

// A command's names, as src/vocabulary.stet has them, but with each title taken for its group's
// main one. `kin` is the same for the titles of a group, and is otherwise the command itself.
pub data Naming { exact: Text, family: Text, kin: Text }

// A title is a command's name with the numbers masked in some of its words, and `masks` has the
// positions of those. The maps lead from each title, and each title's family, to the main one.
pub type Titles {
  vocabulary: Vocabulary,
  masks: Set<List<Int>>,
  main_titles: Map<Text, Text>,
  main_families: Map<Text, Text>,
}

// A title as one process showed it, and for how long in all.
data Sighting { command: Text, mask: List<Int>, title: Text, time: Duration }

pub fn Titles.learn(runs: [Recording], vocabulary: Vocabulary) -> Titles {
  cycles = history.cycles(history.histories(runs), vocabulary)
  by_cycle = cycles.map(cycle => sightings_in(cycle, vocabulary))
  sightings = by_cycle.flat_map(of_one => of_one)
  masks = Set.of(sightings.map(one => one.mask))
  known = Set.of(sightings.map(one => one.title))

  // One process's `job 7` is another's `job #`, and then they share a title.
  overlaps = Set.of(sightings.map(one => one.command[..])).map(command => {
    masks.map(mask => vocabulary.name_with_mask(command, mask)).filter(title => known.has(title))
  })

  Titles {
    vocabulary,
    masks,
    main_titles: main_names(by_cycle, one => one.title, overlaps),
    main_families: main_names(by_cycle, one => vocabulary.family_name(one.command), []),
  }
}

// A number may tell members apart, as in `shard 1: idle`, or be new each time, as in `job 17`. It's
// kept if all of the process's titles have it, or if the process came back to that very title.
fn sightings_in(cycle: History, vocabulary: Vocabulary) -> List<Sighting> {
  by_command = cycle.showings.group_by(showing => showing.command)
  constant = words_in_all(by_command.keys())
  by_command.map((command, showings) => {
    var mask = List<Int>()
    for at, word in words_in(command) {
      has_recurred = showings.size > 1 and vocabulary.knows(word)
      if not constant.has(word) and not has_recurred { mask.push(at) }
    }

    var time = 0s
    for showing in showings { time += showing.last - showing.first }
    Sighting { command, mask, title: vocabulary.name_with_mask(command, mask), time }
  })
}

// Groups the names that share a cycle or an overlap, and leads from each to the one of its group
// that was shown the longest. The map has the longest shown first.
fn main_names(
  by_cycle: [List<Sighting>],
  name_of: fn(Sighting) -> Text,
  overlaps: [List<Text>],
) -> Map<Text, Text> {
  var times = Map<Text, Duration>(), linked = copy overlaps
  for sightings in by_cycle {
    names = sightings.map(one => name_of(one))
    for at, name in names { times.get_or_insert(name, 0s) += sightings[at].time }
    linked.push(names)
  }

  group_of = history.circuits(linked.map(names => names + names.reversed()))
  var main_of_group = Map<Int, Text>(), main = Map<Text, Text>()
  for name in times.keys().sorted_by(one => 0s - times[one]) {
    main[name] = main_of_group.get_or_insert(group_of[name], name)
  }

  main
}

pub fn Titles.naming(self, command: Str) -> Naming {
  exact = @vocabulary.exact_name(command)
  family = @vocabulary.family_name(command)
  main_title = @masks
    .filter_map(mask => copy @main_titles.get(@vocabulary.name_with_mask(command, mask)))
    .first()
  main_family = @main_families.get(family)
  Naming {
    exact: main_title else exact,
    family: main_family else family,
    kin: main_title else main_family else command,
  }
}
