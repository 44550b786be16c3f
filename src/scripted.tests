// Describes the lives of made-up processes, for the tests of other modules. Two kits take them on
// to a verdict: src/faithful.tests as the program does, and src/shortcut.tests with steps skipped.
import ./baseline { Baseline }
import ./census { Feature }
import ./checks { Outcome, Sample }
import ./habit { Habit, Span }
import ./lineage { ProcessId }
import ./recording { Member, PipeEnd, PipeId, Recording }

const origin = 1h

// A member that's alive from `from` until just before `until`.
pub data Life { member: Member, from: Duration, until: Duration }

// Members are listed in the order of their pids. `writes` and `reads` are the numbers of the pipes
// that it holds.
pub fn life(
  pid: Int,
  command: Str,
  from: Duration = 0s,
  until: Duration = 1h,
  parent: Int = 1,
  writes: [Int] = [],
  reads: [Int] = [],
) -> Life {
  ends = writes.map(inode => PipeEnd { pipe: PipeId { device: 0, inode }, side: :writing })
    + reads.map(inode => PipeEnd { pipe: PipeId { device: 0, inode }, side: :reading })
  id = ProcessId { pid, started: (origin + from) / 10ms }
  Life {
    member: Member {
      id,
      parent_pid: parent,
      session: 1,
      command,
      has_run_exec: true,
      pipe_ends: ends,
    },
    from,
    until,
  }
}

// The same lives, as forks that never ran exec.
pub fn forked(lives: [Life]) -> List<Life> {
  lives.map(one => Life { ..one, member: Member { ..one.member, has_run_exec: false } })
}

pub fn looks_at(lives: [Life], interval: Duration, length: Duration) -> Recording {
  var seen = Recording.new(origin, alive_at(lives, 0s))
  for tick in 1..=length / interval { seen.add(interval * tick, alive_at(lives, interval * tick)) }
  seen
}

pub fn alive_at(lives: [Life], time: Duration) -> List<Member> {
  lives
    .filter(one => one.from <= time < one.until)
    .map(one => one.member)
    .sorted_by(member => member.id.pid)
}

// Processes that each live for `length`, one every `period`, up to `until`. Their pids start at
// `pid`.
pub fn relay(
  pid: Int,
  command: Str,
  period: Duration,
  length: Duration,
  from: Duration = 0s,
  until: Duration = 7s,
) -> List<Life> {
  var lives = List<Life>(), start = from
  while start < until {
    lives.push(life(pid + lives.size, command, start, min(start + length, until)))
    start += period
  }

  lives
}

// The same process, showing these titles for these times over and over. It starts `phase` into
// them. An `N` in a title is a job's number, which starts at `job` and goes up each time around.
pub fn Life.cycling(
  self,
  titles: [(Str, Duration)],
  phase: Duration = 0s,
  job: Int = 0,
) -> List<Life> {
  var parts = List<Life>(), start = @from - phase, number = job
  while start < 7s {
    for (title, length) in titles {
      member = Member { ..@member, command: title.replace("N", "{number}") }
      parts.push(Life { member, from: max(start, @from), until: min(start + length, @until) })
      start += length
    }

    number += 1
  }

  parts
}

// One process's lives, with `title` in place of its own from `from` until `until`. That life is the
// first in the result.
pub fn retitled(lives: [Life], title: Str, from: Duration, until: Duration) -> List<Life> {
  around = lives.flat_map(one => [
    Life { ..one, until: min(one.until, from) },
    Life { ..one, from: max(one.from, until) },
  ])

  [Life { member: Member { ..lives[0].member, command: title }, from, until }][..] + around
}

// Ends the process with this pid just after the first look. Returns the lives, and that process.
pub fn killing(lives: [Life], pid: Int) -> (List<Life>, ProcessId) {
  victim = lives.first_where(one => one.member.id.pid == pid) else panic("no such victim")
  cut_short = lives.map(one => {
    if one.member.id.pid == pid { Life { ..one, until: min(one.until, 1ms) } } else { one }
  })

  (cut_short, victim.member.id)
}

pub const ledger_pid = 3

// A supervisor and its ledger, beside these.
pub fn supervised(others: [Life]) -> List<Life> {
  [life(2, "boss", -1s), life(ledger_pid, "ledger", -1s, parent: 2)][..] + others
}

// The same, with a replacement for the ledger that has the pid 4 and starts at 20 ms.
pub fn ledger_restart(others: [Life]) -> List<Life> {
  supervised([life(4, "ledger", 20ms, parent: 2)][..] + others)
}

// A trial's checks, which take 30 ms each. Those that end from `from` to `until` are refused.
pub fn payments(from: Duration = 0s, until: Duration = 0s) -> List<Sample> {
  List.filled_by(30, number => {
    (began, ended) = (100ms + 130ms * number, 130ms + 130ms * number)
    refusal = Outcome { ending: :exited(7), last_line: "ledger unreachable" }
    outcome = if from <= ended <= until { refusal } else { Outcome { ending: :exited(0) } }
    Sample { began, ended, outcome }
  })
}

// The same life, with no command line for its first `start` and its last `end`.
pub fn Life.blank_for(self, start: Duration, end: Duration) -> List<Life> {
  blank = Member { ..@member, command: "[sleep]", is_blank: true }
  [
    Life { member: blank, from: @from, until: @from + start },
    Life { ..self, from: @from + start, until: @until - end },
    Life { member: blank, from: @until - end, until: @until },
  ]
}

// The same life, if for its first `time` its status is from before its exec, and the rest from
// after.
pub fn Life.caught_in_exec(self, time: Duration) -> List<Life> {
  forked([Life { ..self, until: @from + time }]) + [Life { ..self, from: @from + time }]
}

// Lanes that start `stagger` apart, and each run a job and rest, over and over. The first lane's
// pids start at 100, the second's at 200, and so on.
pub fn lanes(count: Int, stagger: Duration, work: Duration, rest: Duration) -> List<List<Life>> {
  List.filled_by(count, at => {
    relay(100 * (at + 1), "job", work + rest, work, from: stagger * at - (work + rest))
  })
}

// All that a baseline knows of the counts, for comparing two whose roles may be spelled
// differently.
pub data Behavior { habits: Map<Feature, Habit>, runs: List<Map<Feature, List<Span>>> }

pub fn Behavior.of(normal: Baseline) -> Behavior {
  Behavior { habits: normal.habits, runs: normal.runs.map(run => run.timelines) }
}
