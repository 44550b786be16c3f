// Which of the numbers in like command lines tell their members apart, as a shard's does. One that
// they all share, such as the time of the launch, says nothing about which is which.
import ./history { History }
import ./roles { RoleId }
import ./vocabulary { Vocabulary, any_word, numbers_of, words_in, words_in_all }

// Where a number is: by its word's position, and by its own in that word's shape.
data Place { word: Int, offset: Int }

type Numbers = Map<Place, Text>

fn numbers_in(command: Str, counts: fn(Str) -> Bool) -> Numbers {
  var found: Numbers = Map()
  for position, word in words_in(command) {
    if not counts(word) { continue }
    for offset, number in numbers_of(word) { found[Place { word: position, offset }] = number }
  }

  found
}

fn places_in(commands: [Numbers]) -> Set<Place> { Set.of(commands.flat_map(one => one.keys())) }

fn agree_on(commands: [Numbers], place: Place) -> Bool {
  commands.all(one => one.get(place) == commands[0].get(place))
}

// Tells the roles of one family apart, by the numbers at `places`.
pub type Telltale { places: List<Place>, roles: Map<List<Text?>, Set<RoleId>> }

// `sightings` has the family's undisturbed command lines, and `seats` the roles that keep their
// numbers. A number tells if it's not the same in all of them, but never changed in any seat, and
// isn't a part of a random word.
pub fn Telltale.learn(family: Str, sightings: [(RoleId, Text)], seats: Set<RoleId>) -> Telltale {
  all = sightings.map(((role, command)) => (role, numbers_in(command, _ => true)))
  commands = all.map(one => one.1)
  by_seat = all
    .filter(one => seats.has(one.0))
    .group_by(one => one.0)
    .map((_, own) => own.map(one => one.1))
  words = words_in(family)
  places = places_in(commands).keys().filter(place => {
    words[place.word] != any_word
      and not agree_on(commands, place)
      and by_seat.all(own => agree_on(own, place))
  })

  var roles = Map<List<Text?>, Set<RoleId>>()
  for (role, numbers) in all {
    roles.get_or_insert(numbers_at(places, numbers), Set()).add(role)
  }

  Telltale { places, roles }
}

// Returns the role whose telling numbers this command has, if there's just one.
pub fn Telltale.role_of(self, command: Str) -> RoleId? {
  [role] =
    (try @roles.get(numbers_at(@places, numbers_in(command, _ => true)))).keys() else return none
  role
}

fn numbers_at(places: [Place], numbers: Numbers) -> List<Text?> {
  places.map(place => numbers.get(place))
}

// A *stamp* is a number that a family's members shared in each undisturbed run, but that changed
// from one run to another. For each word that has one, this has the offsets of its telling numbers.
pub type Stamps = Map<Int, List<Int>>

// Returns the stamps of each family whose members are told apart by other numbers. Only what a
// process shows all its life counts, since the rest is its state.
pub fn stamps(histories: [History], vocabulary: Vocabulary, run_count: Int) -> Map<Text, Stamps> {
  var by_family = Map<Text, List<List<Numbers>>>()
  for one in histories {
    commands = Set.of(one.showings.map(showing => showing.command)).keys()
    lifelong = words_in_all(commands)
    for command in commands {
      edit runs =
        by_family.get_or_insert(vocabulary.family_name(command), List.filled(run_count, []))
      runs[one.run].push(numbers_in(command, word => lifelong.has(word)))
    }
  }

  found = by_family.map((family, runs) => (family, stamps_in(runs)))
  Map.of_pairs(found.filter(one => not one.1.is_empty()))
}

fn stamps_in(runs: [List<Numbers>]) -> Stamps {
  all = runs.flat_map(commands => commands)
  places = places_in(all).keys()
  telling = places.filter(place => {
    vocabulary.common(runs.map(run => Set.of(run.filter_map(one => one.get(place))))).size > 1
  })

  if telling.is_empty() { return Map() }
  changed =
    places.filter(place => runs.all(run => agree_on(run, place)) and not agree_on(all, place))
  Map.of(changed, stamp => {
    (stamp.word, telling.filter(place => place.word == stamp.word).map(place => place.offset))
  })
}
