// Learns how long the members of a role live, where that's regular enough to tell an early death
// from a routine one.
import ./recording { blink }

// Fewer exits than this can look regular by chance.
const enough_exits = 3

// Start times are counted in hundredths of a second, and a look takes time too.
const imprecision = 50ms

// How old a process was at the last look that found it, and at the first that didn't.
pub data ExitAge { at_least: Duration, at_most: Duration }

// Returns an age that's well below that of any routine exit, or none if those are too irregular.
pub fn too_young_to_exit(exits: [ExitAge]) -> Duration? {
  claim if result is some(age) and exits.all(exit => exit.at_least <= exit.at_most) {
    every exit in exits { age <= exit.at_least }
  }

  if exits.size < enough_exits { return none }
  shortest = try exits.map(exit => exit.at_least).min()
  spread = (try exits.map(exit => exit.at_most).max()) - shortest
  if spread > max(shortest / 2, blink) { none } else { shortest - spread - imprecision }
}

fn exits_at(ages: [Duration]) -> List<ExitAge> {
  ages.map(age => ExitAge { at_least: age, at_most: age + 20ms })
}

expect too_young_to_exit(exits_at([1s, 1100ms, 1s])) == 830ms
expect too_young_to_exit(exits_at([1s, 1s])) is none
expect too_young_to_exit(exits_at([1s, 300ms, 2s])) is none
