// Learns how long the members of a role live, where that's regular enough to tell an early death
// from a routine one.
import ./recording { blink }

// Fewer exits than this can look regular by chance.
const enough_exits = 3

// Start times are counted in hundredths of a second, and a look takes time too.
const imprecision = 50ms

// How old a process was at the last look that found it, and at the first that didn't.
pub data ExitAge { at_least: Duration, at_most: Duration }

// The ages at which an exit is routine, with room to spare on each side. There's more above, since
// a kill may hold a job up without ending it.
pub data Lifespan { shortest: Duration, longest: Duration }

// Returns none if the exits are too few, or too irregular.
pub fn learn(exits: [ExitAge]) -> Lifespan? {
  claim if result is some(routine) and exits.all(exit => exit.at_least <= exit.at_most) {
    every exit in exits {
      routine.shortest <= exit.at_least and exit.at_most <= routine.longest
    }
  }

  if exits.size < enough_exits { return none }
  shortest = try exits.map(exit => exit.at_least).min()
  longest = try exits.map(exit => exit.at_most).max()
  spread = longest - shortest
  if spread > max(shortest / 2, blink) { return none }
  Lifespan { shortest: shortest - spread - imprecision, longest: longest + max(longest / 2, blink) }
}

fn exits_at(ages: [Duration]) -> List<ExitAge> {
  ages.map(age => ExitAge { at_least: age, at_most: age + 20ms })
}

expect learn(exits_at([1s, 1100ms, 1s])) == Lifespan { shortest: 830ms, longest: 1680ms }
expect learn(exits_at([1s, 1s])) is none
expect learn(exits_at([1s, 300ms, 2s])) is none
