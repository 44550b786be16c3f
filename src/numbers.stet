// Which of the numbers in like command lines tell their members apart, as a shard's does. One that
// they all share, such as the time of the launch, says nothing about which is which.
import ./history { History }
import ./roles { RoleId }
import ./vocabulary { Stamps, Vocabulary }
import ./words { Numbers, Place, any_word, common, numbers_by_place, words_in, words_in_all }

fn places_in(commands: [Numbers]) -> Set<Place> { Set.of(commands.flat_map(one => one.keys())) }

fn agree_on(commands: [Numbers], place: Place) -> Bool {
  commands.all(one => one.get(place) == commands[0].get(place))
}

// Tells the roles of one family apart, by the numbers at `places`.
pub type Telltale { places: List<Place>, roles: Map<List<Text?>, Set<RoleId>> }

// `sightings` has the family's undisturbed command lines, and `seats` the roles that keep their
// numbers. A number tells if it's not the same in all of them, but never changed in any seat, and
// isn't a part of a random word.
pub fn Telltale.learn(family: Str, sightings: [(RoleId, Text)], seats: Set<RoleId>) -> Telltale {
  all = sightings.map(((role, command)) => (role, numbers_by_place(command)))
  commands = all.map(one => one.1)
  by_seat = all
    .filter(one => seats.has(one.0))
    .group_by(one => one.0)
    .map((_, own) => own.map(one => one.1))
  words = words_in(family)
  places = places_in(commands).keys().filter(place => {
    words[place.word] != any_word
      and not agree_on(commands, place)
      and by_seat.all(own => agree_on(own, place))
  })

  var roles = Map<List<Text?>, Set<RoleId>>()
  for (role, numbers) in all {
    roles.get_or_insert(numbers_at(places, numbers), Set()).add(role)
  }

  Telltale { places, roles }
}

// Returns the role whose telling numbers this command has, if there's just one.
pub fn Telltale.role_of(self, command: Str) -> RoleId? {
  roles = try @roles.get(numbers_at(@places, numbers_by_place(command)))
  [role] = roles.keys() else return none
  role
}

fn numbers_at(places: [Place], numbers: Numbers) -> List<Text?> {
  places.map(place => numbers.get(place))
}

// Returns the stamps of each family whose members are told apart by other numbers. Only what a
// process shows all its life counts, since the rest is its state.
pub fn stamps(histories: [History], vocabulary: Vocabulary, run_count: Int) -> Map<Text, Stamps> {
  var by_family = Map<Text, List<List<Numbers>>>()
  for one in histories {
    commands = Set.of(one.showings.map(showing => showing.command)).keys()
    lifelong = words_in_all(commands)
    for command in commands {
      var numbers = numbers_by_place(command)
      words = words_in(command)
      numbers.retain((place, _) => lifelong.has(words[place.word]))
      edit runs =
        by_family.get_or_insert(vocabulary.family_name(command), List.filled(run_count, []))
      runs[one.run].push(numbers)
    }
  }

  Map.of_pairs(by_family.filter_map((family, runs) => (family, try stamps_in(runs))))
}

fn stamps_in(runs: [List<Numbers>]) -> Stamps? {
  all = runs.flat_map(commands => commands)
  places = places_in(all).keys()
  telling = places.filter(place => {
    common(runs.map(run => Set.of(run.filter_map(one => one.get(place))))).size > 1
  })

  if telling.is_empty() { return none }
  changed =
    places.filter(place => runs.all(run => agree_on(run, place)) and not agree_on(all, place))
  Stamps { changed, telling }
}
