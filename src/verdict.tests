import ./census { Link, Measure }
import ./faithful
import ./scripted { Life, forked, lanes, life, relay }
import ./shortcut

fn pair() -> List<Life> { [life(2, "api", writes: [1]), life(3, "ledger", reads: [1])] }

// The verdict when the api is killed, and then these appear.
fn after_api_dies(newcomers: [Life]) -> Verdict {
  normal = shortcut.baseline_of(pair())
  judge(normal, shortcut.observed(normal, pair() + newcomers, 2), shortcut.allowance)
}

fn Verdict.lapsed(self) -> List<Feature> {
  if self is :not_recovered(faults) { faults.lapses.map(lapse => lapse.feature) } else { [] }
}

// ---- Steady members ----

test "a replacement on the same pipe is a recovery, up to the deadline" {
  delay = each(100ms, 700ms, 4s)
  expect after_api_dies([life(4, "api", delay, writes: [1])]) == :recovered(delay)
}

test "a replacement after the deadline is late" {
  expect after_api_dies([life(4, "api", 4100ms, writes: [1])]) is :not_recovered(faults)
    and faults.lapses[0] == Lapse { feature: :role(0), final_count: 1, settled_at: 4100ms }
}

test "a member that never returns is missed" {
  expect after_api_dies([]) is :not_recovered(faults)
    and faults.lapses[0] == Lapse { feature: :role(0), final_count: 0, settled_at: none }
}

test "a recovery counts from the last relapse" {
  tries = [life(4, "api", 100ms, 3s, writes: [1]), life(5, "api", 3500ms, writes: [1])]
  expect after_api_dies(tries) == :recovered(3500ms)
  expect after_api_dies([life(4, "api", 100ms, 5900ms, writes: [1])]).lapsed().has(:role(0))
}

test "a crash loop is no recovery, even if its count is always right" {
  normal = shortcut.baseline_of([life(2, "api")])
  seen = shortcut.observed(normal, relay(2, "api", 500ms, 500ms, from: -400ms), 2)
  expect seen.timelines[:role(0)].size == 1
  expect judge(normal, seen, shortcut.allowance).lapsed() == [Feature.role(0)]
}

type Tick = Int where 1 <= it <= 70
data Newcomer { from: Tick, ticks: Tick, is_connected: Bool }
type Newcomers = List<Newcomer> where it.size <= 3

test "the verdict agrees with checking every look by hand" (newcomers: Newcomers) {
  var lives = List<Life>()
  for at, one in newcomers {
    pipe = if one.is_connected { 1 } else { 2 }
    lives.push(life(4 + at, "api", 100ms * one.from, 100ms * (one.from + one.ticks * 2), writes: [
      pipe,
    ]))
  }

  // Find the earliest look from which one connected api, the same one, runs alone to the end.
  var expected: Duration? = none
  for start in reverse 1..41 {
    for candidate, one in newcomers {
      var holds = true
      for tick in start..=60 {
        for at, other in lives {
          if (other.from <= 100ms * tick < other.until) != (at == candidate) { holds = false }
        }
      }

      if holds and one.is_connected { expected = 100ms * start }
    }
  }

  verdict = after_api_dies(lives)
  expect (if verdict is :recovered(after) { some(after) } else { none }) == expected
}

// ---- Connections ----

test "a replacement that isn't connected is no recovery" {
  link = Link { from: 0, to: 1 }
  expect after_api_dies([life(4, "api", 1s, writes: [2])]).lapsed()
    == Measure.all.map(measure => Feature.link(link, measure))
}

test "two writers that come back sharing one reader are no recovery" {
  readers = [life(2, "sink", reads: [1]), life(3, "sink", reads: [2])]
  lives = readers[..] + [life(4, "source", writes: [1]), life(5, "source", writes: [2])]
  normal = shortcut.baseline_of(lives)
  seen = shortcut.observed(normal, lives + [life(6, "source", 1s, writes: [1])], 5)
  expect judge(normal, seen, shortcut.allowance).lapsed()
    == [Feature.link(Link { from: 1, to: 0 }, :readers)]
}

test "a supervisor that kept both ends of a pipe has to come back with both" {
  stack = pair() + [life(4, "boss", writes: [1], reads: [1])]
  normal = shortcut.baseline_of(stack)
  (writes, reads, lost): (List<Int>, List<Int>, List<Link>) = each(
    ([1], [1], []),
    ([1], [], [Link { from: 0, to: 2 }]),
    ([], [1], [Link { from: 2, to: 1 }]),
    ([2], [2], [Link { from: 0, to: 2 }, Link { from: 2, to: 1 }]),
  )

  seen = shortcut.observed(normal, stack + [life(5, "boss", 1s, writes: writes, reads: reads)], 4)
  expect Set.of(judge(normal, seen, shortcut.allowance).lapsed())
    == Set.of(lost.flat_map(link => Measure.all.map(measure => Feature.link(link, measure))))
}

// ---- Duplicates and strangers ----

test "a duplicate, however brief, or a lasting stranger spoils the settling period" {
  back = life(4, "api", 100ms, writes: [1])
  expect after_api_dies([back, life(5, "api", 5s, 5100ms)]).lapsed() == [Feature.role(0)]
  expect after_api_dies([back, life(5, "pager", 1s)]).lapsed() == [Feature.role(2)]
  expect after_api_dies([back, life(5, "logger", 5s, 5100ms)]) == :recovered(100ms)
}

fn stranger_stays() -> Faults {
  Faults {
    lapses: [Lapse { feature: :role(2), final_count: 1, settled_at: none }],
    overstay: :too_long(1s, 6s),
  }
}

test "a stranger that stays spoils it too, however often it changes its title" {
  titles = each([("restore: N%", 100ms)][..], [("paging", 200ms), ("waiting", 200ms)][..])
  stranger = life(5, "", 1s).cycling(titles)
  expect after_api_dies([life(4, "api", 100ms, writes: [1])] + stranger)
    == :not_recovered(stranger_stays())
}

test "so does an endless series of brief strangers, though each has a new number" {
  var retries = relay(100, "", 200ms, 200ms, from: 1s)
  for edit one in retries { one.member.command = "retry {one.member.id.pid}" }
  expect after_api_dies([life(4, "api", 100ms, writes: [1])] + retries)
    == :not_recovered(stranger_stays())
}

type Stay = Int where 1 <= it <= 4
data Attempt { stay: Stay, gap: Bool, number: u16 }

test "the numbers in strangers' command lines make no difference to a verdict" (
  attempts: List<Attempt>,
  is_hex: Bool,
) {
  var start = 3s, alike = List<Life>(), numbered = List<Life>()
  for at, one in attempts {
    end = start + 100ms * one.stay
    number = if is_hex { Int(one.number).hex(4) + "0" } else { "{one.number}" }
    alike.push(life(100 + at, "retry --id 1", start, end))
    numbered.push(life(100 + at, "retry --id {number}", start, end))
    start = if one.gap { end + 100ms } else { end }
  }

  back = life(4, "api", 100ms, writes: [1])
  expect after_api_dies([back] + numbered) == after_api_dies([back] + alike)
}

test "a process that's gone before it's 50 ms old gets no role, undisturbed or in a trial" {
  probes = relay(100, "probe", 300ms, 30ms)
  normal = faithful.baseline_beside([probes, probes])
  expect normal.roster.roles().map(role => role.name) == ["boss", "ledger"]
  found = faithful.ledger_trial(normal, relay(100, "ping", 300ms, 50ms))
  expect found.roles == normal.roster.roles() and found.verdict == :recovered(20ms)
}

// ---- Jobs and pools ----

test "jobs may come and go through the settling period, but not stop" {
  api = life(2, "api")
  normal = shortcut.baseline_of([api] + relay(100, "job", 700ms, 400ms))
  back = [api, life(3, "api", 200ms)]
  goes_on = shortcut.observed(normal, back + relay(100, "job", 900ms, 300ms), 2)
  expect judge(normal, goes_on, shortcut.allowance) == :recovered(200ms)
  stops = shortcut.observed(normal, back + relay(100, "job", 700ms, 400ms, until: 1s), 2)
  expect judge(normal, stops, shortcut.allowance).lapsed() == [Feature.role(1)]
}

test "nor may they stop where long gaps are normal" {
  api = life(2, "api")
  normal = shortcut.baseline_of([api] + relay(100, "job", 2800ms, 1s))
  stops = shortcut.observed(normal, [api, life(3, "api", 200ms), life(100, "job", until: 1s)], 2)
  expect judge(normal, stops, shortcut.allowance).lapsed() == [Feature.role(1)]
}

test "a killed job has to be followed by another, even where long gaps are normal" {
  api = life(2, "api")
  normal = shortcut.baseline_of([api] + relay(100, "job", 2900ms, 1s))
  expect judge(normal, shortcut.observed(normal, [api, life(100, "job")], 100), shortcut.allowance)
      .lapsed()
    == [Feature.role(1)]
  expect judge(
    normal,
    shortcut.observed(normal, [api] + relay(100, "job", 2900ms, 1s), 100),
    shortcut.allowance,
  ) == :recovered(2900ms)
}

type Phase = Int where 3 <= it <= 17
type Rounds = Int where 1 <= it <= 10

// The verdict when the api is killed and comes back, beside these jobs.
fn beside_jobs(routine: [Life], jobs: [Life]) -> Verdict {
  api = life(2, "api")
  normal = shortcut.baseline_of([api] + routine)
  judge(
    normal,
    shortcut.observed(normal, [api, life(3, "api", 200ms)][..] + jobs, 2),
    shortcut.allowance,
  )
}

test "a job that stops for good is missed, if the next is 500 ms late by the end" (
  work: Phase,
  gap: Phase,
  rounds: Rounds,
) {
  routine = relay(100, "job", 100ms * (work + gap), 100ms * work)
  expect beside_jobs(routine, routine) == :recovered(200ms)
  jobs = routine.first_items(min(rounds, 55 / (work + gap)))
  expect beside_jobs(routine, jobs) is :not_recovered(_)
}

test "a rare job that hangs is one too many, if it's 500 ms late by the end" (
  work: Phase,
  extra_gap: Phase,
  rounds: Rounds,
) {
  period = 2s + 100ms * (work + extra_gap)
  routine = relay(100, "job", period, 100ms * work)
  expect beside_jobs(routine, routine) == :recovered(200ms)
  var jobs = copy routine.filter(one => one.until <= 5500ms).first_items(rounds)
  jobs[jobs.size - 1].until = 1h
  expect beside_jobs(routine, jobs) is :not_recovered(_)
}

test "a pool that never replaces a dead worker is no recovery, though it's often at full count" {
  pool = lanes(8, 125ms, 800ms, 200ms)
  jobs = pool.flat_map(lane => lane)
  normal = faithful.baseline_beside([jobs, jobs])
  expect faithful.ledger_trial(normal, jobs).verdict == :recovered(20ms)

  lost = each(0..8)
  others = (pool[..lost] + pool[lost + 1..]).flat_map(lane => lane)
  expect faithful.ledger_trial(normal, others).verdict is :not_recovered(_)
}

// ---- Forks and daemons ----

test "a fork that renames itself is back at once, however busy the rest of the stack is" {
  workers = forked([life(3, "worker", parent: 2), life(4, "worker", parent: 2)])
  stack = [life(2, "boss")][..] + workers + relay(100, "job", 100ms, 100ms)
  normal = shortcut.baseline_of(stack)
  seen = shortcut.observed(normal, stack + forked([life(5, "worker", 100ms, parent: 2)]), 3)
  expect judge(normal, seen, shortcut.allowance) == :recovered(100ms)
}

test "a worker isn't taken for a daemon, if its master is started again and crashes" {
  stack = [life(2, "boss"), life(3, "web", parent: 2)][..] + forked([life(4, "web", parent: 3)])
  normal = shortcut.baseline_of(stack)
  crash = [life(5, "web", 100ms, 1s, parent: 2)][..] + forked([life(6, "web", 200ms, parent: 5)])
  expect judge(normal, shortcut.observed(normal, stack + crash, 3), shortcut.allowance)
    .lapsed()
    .has(:role(1))
}

test "a daemon is back, though its launcher waits for it to be ready" {
  stack = [life(2, "boss")][..] + forked([life(3, "db")])
  normal = shortcut.baseline_of(stack)
  restart = [life(4, "db", 100ms, 600ms, parent: 2)][..] + forked([life(5, "db", 200ms, parent: 4)])
  expect judge(normal, shortcut.observed(normal, stack + restart, 3), shortcut.allowance)
    == :recovered(600ms)
}

type Linger = Int where 0 <= it <= 12
type Launchers = List<Linger> where 1 <= it.size <= 2
type WorkerCount = Int where 0 <= it <= 2

// Each launcher forks the next, and the last forks the daemon. The first is the last to leave,
// since a fork that outstayed it couldn't be told from a daemon that crashed.
fn daemon_start(launchers: Launchers, workers: WorkerCount) -> List<Life> {
  var lives = List<Life>()
  for at, ticks in launchers.sorted().reversed() {
    lives.push(life(20 + at, "db", 100ms, 100ms * (1 + ticks), parent: 19 + at))
  }

  daemon = 20 + launchers.size
  lives.push(life(daemon, "db", 100ms, parent: daemon - 1))
  for at in 0..workers { lives.push(life(30 + at, "db", 100ms, parent: daemon)) }
  lives[..1] + forked(lives[1..])
}

test "a daemon that's started again has the roles that it had, however slowly it detaches" (
  launchers: Launchers,
  workers: WorkerCount,
) {
  old_workers = List.filled_by(workers, at => life(4 + at, "db", parent: 3))
  stack = [life(2, "boss")][..] + forked([life(3, "db")][..] + old_workers)
  normal = shortcut.baseline_of(stack)
  fallen =
    stack.map(one => if one.member.parent_pid == 3 { Life { ..one, until: 1ms } } else { one })
  seen = shortcut.observed(normal, fallen + daemon_start(launchers, workers), 3)
  expect seen.last_scene().actors.map(actor => actor.role)
    == seen.scenes[0].actors.map(actor => actor.role)
  expect judge(normal, seen, shortcut.allowance) is :recovered(_)
}
