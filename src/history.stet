// The command lines that each process had, and which of them it went back and forth between.
import graph
import ./lineage { ProcessId }
import ./recording { Frame, Recording, blink }
import ./vocabulary { Vocabulary }

// A series of looks that found one process with one command line.
pub data Showing { command: Text, is_blank: Bool, first: Duration, last: Duration }

// `run` is a position among the recordings. A process `lasts` if it lived through all of its run.
pub data History { run: Int, id: ProcessId, lasts: Bool, showings: List<Showing> }

// The times of the first look that found the process, and of the last.
pub fn History.first(self) -> Duration { @showings[0].first }
pub fn History.last(self) -> Duration { @showings[@showings.size - 1].last }

pub fn histories(runs: [Recording]) -> List<History> {
  claim every one in result {
    0 <= one.run < runs.size and begin_at_changes(one.showings, runs[one.run].frames, one.id)
  }

  var all = List<History>()
  for run, recording in runs {
    for id, showings in showings_in(recording) {
      lasts = showings[0].first == 0s and showings[showings.size - 1].last == recording.length()
      all.push(History { run, id, lasts, showings })
    }
  }

  all
}

// Whether each showing begins with a look, and the look before that either didn't find the process
// or found it in the previous showing. A look that lists it twice may hold that change itself.
pub spec fn begin_at_changes(showings: [Showing], frames: [Frame], id: ProcessId) -> Bool {
  every place in 0..showings.size {
    any at in 0..frames.size { begins_at(showings, place, frames, at, id) }
  }
}

pub spec fn begins_at(
  showings: [Showing],
  place: Int,
  frames: [Frame],
  at: Int,
  id: ProcessId,
) -> Bool {
  require 0 <= place < showings.size, 0 <= at < frames.size

  frames[at].first == showings[place].first
    and (at == 0
      or not frames[at - 1].has(id)
      or (place > 0
        and (frames[at - 1].shows(id, showings[place - 1].command)
          or frames[at].shows(id, showings[place - 1].command))))
}

// A command line is empty for a moment during an exec, and while some programs rewrite it. That's
// no title, or unrelated members would come to share it.
pub fn History.without_blanks(self) -> History {
  History {
    ..self,
    showings: @showings.filter(one => not one.is_blank or one.last - one.first > blink),
  }
}

// Whether the recording's start or end cut the showing off too soon to tell what it was.
pub fn Showing.is_at_edge(self, run: Recording) -> Bool {
  @last <= blink or @first >= run.length() - blink
}

fn showings_in(run: Recording) -> Map<ProcessId, List<Showing>> {
  claim every id, showings in result { begin_at_changes(showings, run.frames, id) }

  var by_process = Map<ProcessId, List<Showing>>()
  for at, frame in run.frames {
    invariant every id, showings in by_process { begin_at_changes(showings, run.frames, id) }
    invariant at == 0 or every member in run.frames[at - 1].members {
      is_latest(by_process, member.id, run.frames[at - 1])
    }

    for place, member in frame.members {
      invariant every id, showings in by_process { begin_at_changes(showings, run.frames, id) }
      invariant at == 0 or every other in run.frames[at - 1].members {
        is_latest(by_process, other.id, run.frames[at - 1])
          or is_latest(by_process, other.id, frame)
      }

      invariant every other in frame.members[..place] { is_latest(by_process, other.id, frame) }

      edit showings = by_process.get_or_insert(member.id, [])
      spec before = showings
      if edit showings.last() is some(showing) and showing.command == member.command {
        showing.last = frame.last
      } else {
        showings.push(Showing {
          command: member.command,
          is_blank: member.is_blank,
          first: frame.first,
          last: frame.last,
        })

        prove begins_at(showings, showings.size - 1, run.frames, at, member.id)
      }

      prove every done in 0..before.size {
        every look in 0..run.frames.size {
          if begins_at(before, done, run.frames, look, member.id) {
            begins_at(showings, done, run.frames, look, member.id)
          }
        }
      }

      prove begin_at_changes(showings, run.frames, member.id)
    }
  }

  by_process
}

// Whether a process's latest showing has the command line that this frame shows.
spec fn is_latest(by_process: Map<ProcessId, List<Showing>>, id: ProcessId, frame: Frame) -> Bool {
  by_process.get(id) is some(showings)
    and showings.last() is some(showing)
    and frame.shows(id, showing.command)
}

// A command line with its numbers masked. The processes that last have no `owner`, so that one run
// can show a change and another the change back. Each of the others is taken alone, or two programs
// that start one another would seem to be one.
data State { owner: ProcessId?, family: Text }

// Returns the parts of the histories in which a process only counted, or made changes that were
// seen undone. That leaves out a title that it started with and left for good, and one that it
// ended up in.
pub fn cycles(histories: [History], vocabulary: Vocabulary) -> List<History> {
  changing = histories.filter(history => history.showings.size > 1)
  paths = changing.map(history => {
    owner = if history.lasts { none } else { some(history.id) }
    history.showings.map(showing => State {
      owner,
      family: vocabulary.family_name(showing.command),
    })
  })

  circuit_of = circuits(paths)
  var found = List<History>()
  for at, history in changing {
    var start = 0
    for states in paths[at].chunks_by(state => circuit_of[state]) {
      showings = history.showings[start..start + states.size]
      start += states.size

      // If only the numbers change, it may just be moving on. But one that lasts, and keeps
      // changing them, is counting its work, and its other numbers still say who it is.
      is_counting = history.lasts and showings.size > 2
      has_returned = Set.of(showings.map(showing => showing.command[..])).size < showings.size
      if has_returned or is_counting or states.any(state => state != states[0]) {
        found.push(History { ..history, showings })
      }
    }
  }

  found
}

// Numbers the nodes. Two get the same number if the paths lead from each of them to the other.
pub fn circuits<N: Key + Copy + Owned>(paths: [List<N>]) -> Map<N, Int> {
  var nodes = Set<N>(), steps = Set<(N, N)>()
  for path in paths {
    nodes.extend(path)
    for at in 1..path.size { steps.add((path[at - 1], path[at])) }
  }

  var numbers = Map<N, Int>()
  for number, circuit in graph.strongly_connected_components(nodes.keys(), steps.keys()) {
    for node in circuit { numbers[node] = number }
  }

  numbers
}
