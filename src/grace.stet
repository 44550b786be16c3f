// Lets a member keep its role for a moment under a title that no undisturbed run had.
part of titles

// Returns the run as if each member had kept its command for as long as it's allowed to keep its
// role under unfamiliar ones.
pub fn Titles.with_grace(self, run: Recording) -> Recording {
  // No process or pipe is added or dropped at any moment.
  claim recording.is_retitling(result.frames, run.frames)

  // A stay in unfamiliar command lines is excused for its first 250 ms at most.
  claim excuses_briefly(result.frames, run.frames, @familiar_in(run))

  familiar = @familiar_in(run)
  var aliases = List<Alias>()
  for one in history.histories([run]) {
    invariant every alias in aliases {
      is_within_grace(alias.id, alias.first, alias.last, run.frames, familiar)
    }

    if one.showings.size > 1 { aliases.append(@aliases_for(one, run, familiar)) }
  }

  run.with_aliases(aliases)
}

pub spec fn excuses_briefly(frames: [Frame], seen: [Frame], familiar: Set<Text>) -> Bool {
  every frame in frames {
    any whole in seen {
      frame.is_part_of(whole) and every at, member in frame.members {
        member.command == whole.members[at].command
          or is_within_grace(member.id, frame.first, frame.last, seen, familiar)
      }
    }
  }
}

// Whether the time from `first` to `last` falls in the 250 ms that follow some look, and the
// process was absent or familiar just before that look, or familiar at it.
pub spec fn is_within_grace(
  id: ProcessId,
  first: Duration,
  last: Duration,
  seen: [Frame],
  familiar: Set<Text>,
) -> Bool {
  any at in 0..seen.size {
    seen[at].first <= first
      and last - seen[at].first <= 250ms
      and (at == 0
        or not seen[at - 1].has(id)
        or looks_familiar(seen[at - 1], id, familiar)
        or looks_familiar(seen[at], id, familiar))
  }
}

pub spec fn looks_familiar(frame: Frame, id: ProcessId, familiar: Set<Text>) -> Bool {
  any member in frame.members { member.id == id and familiar.has(member.command) }
}

fn Titles.aliases_for(self, one: History, run: Recording, familiar: Set<Text>) -> List<Alias> {
  proved require history.begin_at_changes(one.showings, run.frames, one.id)
  claim every alias in result {
    is_within_grace(alias.id, alias.first, alias.last, run.frames, familiar)
  }

  var aliases = List<Alias>()
  stays = one.showings.chunks_by(showing => familiar.has(showing.command))
  proof stays_begin_at_changes(one.showings, familiar)
  for at, stay in stays {
    invariant every alias in aliases {
      is_within_grace(alias.id, alias.first, alias.last, run.frames, familiar)
    }

    if familiar.has(stay[0].command) { continue }
    (first, last) = (stay[0].first, stay[stay.size - 1].last)
    after = stays.get(at + 1)?.first()

    // If the recording began in the stay, what came next tells whose it is.
    before = if first == 0s and last <= blink { after } else { stays.get(at - 1)?.last() }
    command = before?.command else continue

    // A member may have titles so brief that no undisturbed run caught one.
    is_flicker = last - first < glimpse
      and if after is some(next) {
        @vocabulary.family_name(next.command) == @vocabulary.family_name(command)
      } else {
        last == run.length()
      }

    if @is_title(command) or is_flicker {
      prove is_within_grace(one.id, first, min(last, first + blink), run.frames, familiar)
      aliases.push(Alias { id: one.id, command, first, last: min(last, first + blink) })
    }
  }

  aliases
}

proof fn stays_begin_at_changes(showings: [Showing], familiar: Set<Text>) {
  decreases showings.size
  claim every stay in showings.chunks_by(showing => familiar.has(showing.command)) {
    any at in 0..showings.size {
      showings[at] == stay[0]
        and (at == 0
          or familiar.has(showings[at - 1].command) != familiar.has(showings[at].command))
    }
  }

  if showings.size > 0 {
    stays_begin_at_changes(
      showings[showings.chunks_by(showing => familiar.has(showing.command))[0].size..],
      familiar,
    )
  }
}
