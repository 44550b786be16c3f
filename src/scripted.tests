// Builds recordings from short descriptions, for the tests of other modules.
import ./baseline { Baseline }
import ./lineage { ProcessId }
import ./recording { Member, PipeEnd, PipeId, Recording }
import ./verdict { Observation }

const origin = 1h

// A member that's alive from `from` until just before `until`.
pub data Life { member: Member, from: Duration, until: Duration }

// Members are listed in the order of their pids. `writes` and `reads` are the numbers of the pipes
// that it holds.
pub fn life(
  pid: Int,
  command: Str,
  from: Duration = 0s,
  until: Duration = 1h,
  parent: Int = 1,
  writes: [Int] = [],
  reads: [Int] = [],
) -> Life {
  ends = writes.map(inode => PipeEnd { pipe: PipeId { device: 0, inode }, side: :writing })
    + reads.map(inode => PipeEnd { pipe: PipeId { device: 0, inode }, side: :reading })
  id = ProcessId { pid, started: (origin + from) / 10ms }
  Life {
    member: Member {
      id,
      parent_pid: parent,
      session: 1,
      command,
      has_run_exec: true,
      pipe_ends: ends,
    },
    from,
    until,
  }
}

// The same lives, as forks that never ran exec.
pub fn forked(lives: [Life]) -> List<Life> {
  lives.map(one => Life { ..one, member: Member { ..one.member, has_run_exec: false } })
}

// Looks at the lives every 100 ms, for 6 s.
pub fn recorded(lives: [Life]) -> Recording {
  var seen = Recording.new(origin, alive_at(lives, 0s))
  for tick in 1..=60 { seen.add(100ms * tick, alive_at(lives, 100ms * tick)) }
  seen
}

fn alive_at(lives: [Life], time: Duration) -> List<Member> {
  lives
    .filter(one => one.from <= time < one.until)
    .map(one => one.member)
    .sorted_by(member => member.id.pid)
}

// Processes that each live for `length`, one every `period`, up to `until`. Their pids start at
// `pid`.
pub fn relay(
  pid: Int,
  command: Str,
  period: Duration,
  length: Duration,
  from: Duration = 0s,
  until: Duration = 7s,
) -> List<Life> {
  var lives = List<Life>(), start = from
  while start < until {
    lives.push(life(pid + lives.size, command, start, min(start + length, until)))
    start += period
  }

  lives
}

// The same process, showing these titles for these times over and over. It starts `phase` into
// them. An `N` in a title is a job's number, which starts at `job` and goes up each time around.
pub fn Life.cycling(
  self,
  titles: [(Str, Duration)],
  phase: Duration = 0s,
  job: Int = 0,
) -> List<Life> {
  var parts = List<Life>(), start = @from - phase, number = job
  while start < 7s {
    for (title, length) in titles {
      member = Member { ..@member, command: title.replace("N", "{number}") }
      parts.push(Life { member, from: max(start, @from), until: min(start + length, @until) })
      start += length
    }

    number += 1
  }

  parts
}

pub fn baseline_of(lives: [Life]) -> Baseline { Baseline.learn([recorded(lives), recorded(lives)]) }

// A trial in which the process with the pid `victim` is killed after the first look.
pub fn observed(normal: Baseline, lives: [Life], victim: Int) -> Observation {
  cut_short = lives.map(one => if one.member.id.pid == victim {
    Life { ..one, until: min(one.until, 1ms) }
  } else {
    one
  })

  killed = lives.first_where(one => one.member.id.pid == victim) else panic("no such victim")
  Observation.new(normal, normal.roster.cast(recorded(cut_short)), killed.member.id)
}
