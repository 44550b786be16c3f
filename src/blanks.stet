// The kernel shows no command line for a process that's in an exec or an exit, and such a *blank*
// goes by the program's name in brackets. That's only a role for a process that has nothing else.
import ./history { History, Showing }
import ./recording { Alias, Recording, blink }

// Gives each brief blank its process's own command line, and leaves out those that can't be placed.
// A trial's first look `is_vouched_for`, since it found the stack normal.
pub fn resolved(run: Recording, is_vouched_for: Bool) -> Recording {
  histories = history.histories([run])
  nameless = histories.filter(one => one.showings.all(showing => showing.is_blank))

  // One that was hardly seen is taken as it looks, if others like it came and went.
  proven = nameless.filter(one => not was_hardly_seen(one, run) and one.last() < run.length())
  names = Set.of(proven.map(one => one.showings[0].command[..]))
  unplaced = nameless.filter(one => {
    was_hardly_seen(one, run)
      and not names.has(one.showings[0].command)
      and not (is_vouched_for and one.first() == 0s)
  })

  run.without_blanks_of(Set.of(unplaced.map(one => one.id)))
    .with_aliases(histories.flat_map(one => aliases_for(one)))
}

// Whether the looks may have caught no more of a process than its start or its end.
fn was_hardly_seen(one: History, run: Recording) -> Bool {
  is_cut_off = one.first() == 0s or one.last() == run.length()
  not one.lasts
    and (one.first() == one.last() or (is_cut_off and one.last() - one.first() <= blink))
}

fn aliases_for(one: History) -> List<Alias> {
  var aliases = List<Alias>()
  stays = one.showings.chunks_by(showing => showing.is_blank)
  for at, stay in stays {
    (first, last) = (stay[0].first, stay[stay.size - 1].last)
    if not stay[0].is_blank or last - first > blink { continue }
    before = stays.get(at - 1)?.last()?.command
    after = stays.get(at + 1)?.first()?.command

    // With the same command line on both sides, it's neither starting nor ending.
    if before != after and (after else before) is some(command) {
      aliases.push(Alias { id: one.id, command, first, last })
    }
  }

  aliases
}
