// The command lines that each process had, and which of them it went back and forth between.
import graph
import ./lineage { ProcessId }
import ./recording { Recording, blink }
import ./vocabulary { Vocabulary }

// A series of looks that found one process with one command line.
pub data Showing { command: Text, is_blank: Bool, first: Duration, last: Duration }

// `run` is a position among the recordings. A process `lasts` if it lived through all of its run.
pub data History { run: Int, id: ProcessId, lasts: Bool, showings: List<Showing> }

pub fn histories(runs: [Recording]) -> List<History> {
  var all = List<History>()
  for run, recording in runs {
    for id, showings in showings_in(recording) {
      lasts = showings[0].first == 0s and showings[showings.size - 1].last == recording.length()
      all.push(History { run, id, lasts, showings })
    }
  }

  all
}

// A command line is empty for a moment during an exec, and while some programs rewrite it. That's
// no title, or unrelated members would come to share it.
pub fn History.without_blanks(self) -> History {
  History {
    ..self,
    showings: @showings.filter(one => not one.is_blank or one.last - one.first > blink),
  }
}

// Whether the recording's start or end cut the showing off too soon to tell what it was.
pub fn Showing.is_at_edge(self, run: Recording) -> Bool {
  @last <= blink or @first >= run.length() - blink
}

fn showings_in(run: Recording) -> Map<ProcessId, List<Showing>> {
  var by_process = Map<ProcessId, List<Showing>>()
  for frame in run.frames {
    for member in frame.members {
      edit showings = by_process.get_or_insert(member.id, [])
      if edit showings.last() is some(showing) and showing.command == member.command {
        showing.last = frame.last
      } else {
        showings.push(Showing {
          command: member.command,
          is_blank: member.is_blank,
          first: frame.first,
          last: frame.last,
        })
      }
    }
  }

  by_process
}

// A command line with its numbers masked. The processes that last have no `owner`, so that one run
// can show a change and another the change back. Each of the others is taken alone, or two programs
// that start one another would seem to be one.
data State { owner: ProcessId?, family: Text }

// Returns the parts of the histories in which a process only made changes that were seen undone.
// That leaves out a title that it started with and left for good, and one that it ended up in.
pub fn cycles(histories: [History], vocabulary: Vocabulary) -> List<History> {
  changing = histories.filter(history => history.showings.size > 1)
  paths = changing.map(history => {
    owner = if history.lasts { none } else { some(history.id) }
    history.showings.map(showing => State {
      owner,
      family: vocabulary.family_name(showing.command),
    })
  })

  circuit_of = circuits(paths)
  var found = List<History>()
  for at, history in changing {
    var start = 0
    for states in paths[at].chunks_by(state => circuit_of[state]) {
      showings = history.showings[start..start + states.size]
      start += states.size

      // If only the numbers change, it may just be counting.
      has_returned = Set.of(showings.map(showing => showing.command[..])).size < showings.size
      if has_returned or states.any(state => state != states[0]) {
        found.push(History { ..history, showings })
      }
    }
  }

  found
}

// Numbers the nodes. Two get the same number if the paths lead from each of them to the other.
pub fn circuits<N: Key + Copy + Owned>(paths: [List<N>]) -> Map<N, Int> {
  var nodes = Set<N>(), steps = Set<(N, N)>()
  for path in paths {
    nodes.extend(path)
    for at in 1..path.size { steps.add((path[at - 1], path[at])) }
  }

  var numbers = Map<N, Int>()
  for number, circuit in graph.strongly_connected_components(nodes.keys(), steps.keys()) {
    for node in circuit { numbers[node] = number }
  }

  numbers
}
