import ./baseline { Baseline, NoBaseline }
import ./roles { Role }
import ./scripted { Behavior, Life, ledger_pid, life, relay, retitled, supervised }
import ./shortcut
import ./trial { Findings, Target }
import ./verdict { Faults, Lapse }

const boss = life(2, "boss")

fn worker(
  pid: Int,
  idle: Duration = 600ms,
  busy: Duration = 100ms,
  from: Duration = 0s,
) -> List<Life> {
  life(pid, "", from, parent: 2).cycling([("worker: idle", idle), ("worker: busy", busy)])
}

// How many members each role keeps for good.
fn Baseline.steady_counts(self) -> List<Int> {
  List.filled_by(@roster.roles().size, role => @steady(role))
}

test "a worker that shows its state is one steady member, and is back as soon as it's replaced" {
  (idle, busy) = each((600ms, 100ms), (550ms, 300ms), (1500ms, 400ms))
  stack = [boss][..] + worker(3, idle, busy)
  normal = shortcut.baseline_of(stack)
  expect normal.steady_counts() == [1, 1]
  expect trial.targets(normal, []) == [Target { role: 0, place: 0 }, Target { role: 1, place: 0 }]
  expect shortcut.findings(normal, stack + worker(4, idle, busy, from: 100ms), 3).verdict
    == :recovered(100ms)
}

test "a title that comes after the warm-up and stays is refused" {
  api = life(3, "").cycling([("api: starting", 700ms), ("api: ready", 1h)])
  expect shortcut.baseline_of([boss][..] + api) fails NoBaseline.still_starting(_)
}

// Ways in which real programs show their state. `W` is the worker's number, and `N` a job's. With
// `forked`, the workers are forks of a master that always shows the first title.
table Style     | resting: Str       | working: Str {
  plain         | "worker: idle"     | "worker: busy"
  numbered      | "worker W: idle"   | "worker W: busy"
  numbered_last | "idle --shard W"   | "hard at work --shard W"
  jobs          | "worker: idle"     | "worker: job N"
  numbered_jobs | "worker W: load N" | "worker W: save N"
  counter       | "worker W: N done" | "worker W: N done"
  gauge         | "worker: 0 active" | "worker: 1 active"
  forked        | "app"              | "app: busy"
}

type Ticks = Int where 1 <= it <= 14
type Shift = Int where 0 <= it <= 27
data Rhythm { resting: Ticks, working: Ticks }
type Rhythms = List<Rhythm> where 1 <= it.size <= 3
type Fate = replaced | renumbered | missing | doubled | disconnected
data Pool { style: Style, rhythms: Rhythms, changes_titles: Bool, runs_exec: Bool = true }

// A worker writes to the ledger's pipe. `shift` moves its rhythm, and its jobs' numbers.
fn Pool.worker(
  self,
  pid: Int,
  number: Int,
  shift: Int,
  from: Duration = 0s,
  pipe: Int = 1,
) -> List<Life> {
  rhythm = @rhythms[(number - 1) % @rhythms.size]
  resting = @style.resting.replace("W", "{number}")
  working = @style.working.replace("W", "{number}")
  var process = life(pid, resting.replace("N", "0"), from, parent: 2, writes: [pipe])
  process.member.has_run_exec = @runs_exec
  if not @changes_titles { return [process] }
  titles = [(resting[..], 100ms * rhythm.resting), (working[..], 100ms * rhythm.working)]
  process.cycling(titles, 100ms * (shift * number), job: shift)
}

fn Pool.stack(self, shift: Int) -> List<Life> {
  var lives: List<Life> = [
    life(2, if @style is :forked { "app" } else { "boss" }),
    life(3, "ledger", reads: [1]),
  ]
  for at in 0..@rhythms.size { lives += @worker(10 + at, at + 1, shift) }
  lives
}

fn Pool.baseline(self, shifts: [Shift; 3]) -> Baseline {
  shortcut.baseline_from([
    shortcut.recorded(@stack(shifts[0])),
    shortcut.recorded(@stack(shifts[1])),
  ])
}

// What's found when the first worker is killed, apart from how roles are spelled.
fn Pool.findings(self, shifts: [Shift; 3], fate: Fate, delay: Duration) -> Findings {
  shift = shifts[2]
  newcomers: List<Life> = match fate {
    :replaced => @worker(20, 1, shift + 1, delay)
    :renumbered => @worker(20, 7, shift + 1, delay)
    :missing => []
    :doubled => @worker(20, 1, shift + 1, delay) + @worker(21, 1, shift + 2, delay)
    :disconnected => @worker(20, 1, shift + 1, delay, pipe: 2)
  }

  found = shortcut.findings(@baseline(shifts), @stack(shift) + newcomers, 10)
  Findings { ..found, roles: [], stand_ins: [] }
}

test "changing titles makes no difference to what's learned, or to what a trial finds" (
  style: Style,
  rhythms: Rhythms,
  shifts: [Shift; 3],
  fate: Fate,
  delay: Ticks,
) {
  changing = Pool { style, rhythms, changes_titles: true }
  fixed = Pool { ..changing, changes_titles: false }
  expect Behavior.of(changing.baseline(shifts)) == Behavior.of(fixed.baseline(shifts))

  found = changing.findings(shifts, fate, 100ms * delay)
  expect found == fixed.findings(shifts, fate, 100ms * delay)
  if fate is :replaced | :renumbered {
    expect found.verdict == :recovered(100ms * delay)
  } else {
    expect found.verdict is :not_recovered(_)
  }
}

test "it makes no difference whether a worker got its command line by exec" (
  pool: Pool,
  shifts: [Shift; 3],
  fate: Fate,
  delay: Ticks,
) {
  other = Pool { ..pool, runs_exec: not pool.runs_exec }
  expect Behavior.of(pool.baseline(shifts)) == Behavior.of(other.baseline(shifts))
  expect pool.findings(shifts, fate, 100ms * delay) == other.findings(shifts, fate, 100ms * delay)
}

fn showing(titles: [(Str, Duration)]) -> List<Life> { life(5, "").cycling(titles) }

test "a title that a worker starts with, or ends up in, isn't one that it moves between" {
  back_and_forth = [("idle", 500ms), ("busy", 500ms), ("idle", 500ms), ("busy", 500ms)]
  expect shortcut.baseline_of(
    showing([("starting", 700ms)][..] + back_and_forth + [("idle", 1h)])
  ) fails NoBaseline.still_starting(Role { name: "idle", .. })
  expect shortcut.baseline_of(
    showing(back_and_forth[..] + [("stuck", 1h)])
  ) fails NoBaseline.still_starting(Role { name: "stuck", .. })
}

test "one run may show a change of title, and another the change back" {
  runs = [showing([("idle", 4s), ("busy", 4s)]), showing([("busy", 3s), ("idle", 4s)])]
  expect shortcut.baseline_from(runs.map(run => shortcut.recorded(run))).steady_counts() == [1]
}

test "members that share a title share a role, though one of them never changes its own" {
  saver = life(4, "").cycling([("worker: idle", 1s), ("worker: saving", 1s)])
  expect shortcut.baseline_of(worker(3) + saver + [life(5, "worker: idle")]).steady_counts() == [3]
}

test "a second copy of one shard doesn't make up for another, whichever title it shows" (
  rhythms: [Rhythm; 2],
  shifts: [Shift; 3],
) {
  style = each(Style.all.filter(one => one.resting.contains("W")))
  pool = Pool { style, rhythms: [rhythms[0], rhythms[1]], changes_titles: true }
  lives = pool.stack(shifts[2]) + pool.worker(20, 2, 40, 100ms)
  found = shortcut.findings(pool.baseline(shifts), lives, 10)
  expect found.verdict is :not_recovered(_)
  expect found.duplicates.map(duplicate => (duplicate.role, duplicate.extra)) == [(3, 1)]
}

fn counting(pid: Int, shard: Int, from: Duration = 0s) -> List<Life> {
  life(pid, "", from).cycling([("shard {shard}: N rows", 300ms)], job: 100 * pid)
}

test "nor does it if the shards' titles only count their work" {
  stack = counting(3, 1) + counting(4, 2)
  found = shortcut.findings(shortcut.baseline_of(stack), stack + counting(5, 2, from: 100ms), 3)
  expect found.verdict is :not_recovered(_)
}

test "an orphaned fork that changes its title doesn't become its master" {
  forks = life(3, "", parent: 2).cycling([("app", 300ms), ("app: busy", 300ms)])
  stack = [life(2, "app")][..] + forks
  expect shortcut.findings(shortcut.baseline_of(stack), stack, 2).verdict == :not_recovered(Faults {
    lapses: [Lapse { feature: :role(0), final_count: 0, settled_at: none }],
  })
}

test "workers that come and go have one role for their titles too" {
  shifts = relay(100, "", 1s, 1s).flat_map(one => one.cycling([("idle", 300ms), ("busy", 200ms)]))
  expect Behavior.of(shortcut.baseline_of(shifts))
    == Behavior.of(shortcut.baseline_of(relay(100, "idle", 1s, 1s)))
}

test "two programs that start one another keep their own roles" {
  starts_right = life(4, "", 1s, 2s).cycling([("left", 100ms), ("right", 1h)])
  starts_left = life(5, "", 3s, 4s).cycling([("right", 100ms), ("left", 1h)])
  normal =
    shortcut.baseline_of([life(2, "left"), life(3, "right")][..] + starts_right + starts_left)
  expect normal.roster.roles().map(role => role.name) == ["left", "right"]
}

type Tick = Int where 1 <= it <= 60

test "an unfamiliar title is allowed for as long as an unfamiliar process is" (
  start: Tick,
  length: Ticks,
) {
  (from, until) = (100ms * start, 100ms * (start + length))
  normal = shortcut.baseline_of(supervised(worker(5)))
  titled = shortcut.ledger_trial(normal, retitled(worker(5), "worker: reconnecting", from, until))
  stranger = shortcut.ledger_trial(normal, worker(5) + [life(6, "pager", from, until)])
  expect titled.losses == stranger.losses and titled.duplicates == []
  if stranger.verdict is :recovered(_) {
    expect titled.verdict == stranger.verdict
  } else {
    expect titled.verdict is :not_recovered(_)
  }
}

test "a member keeps its role for 250 ms of unfamiliar titles, however many, and then loses it" {
  one_title = retitled(worker(5), "worker: reconnecting", 5s, 1h)
  lives = each(one_title, retitled(one_title, "worker: giving up", 5200ms, 1h))
  normal = shortcut.baseline_of(supervised(worker(5)))
  spans = shortcut.observed(normal, supervised(lives), ledger_pid).timelines[:role(2)]
  expect spans.map(span => (span.count, span.first, span.last))
    == [(1, 0s, 5250ms), (0, 5250ms, 6s)]
  expect shortcut.ledger_trial(normal, lives).verdict is :not_recovered(_)
}

test "there's no grace for a member that has one title, or for another role's command" {
  (lives, title) = each((showing([("worker", 1h)]), "worker: odd"), (worker(5), "boss"))
  normal = shortcut.baseline_of(supervised(lives))
  expect shortcut.ledger_trial(normal, retitled(lives, title, 5s, 5200ms)).verdict
    is :not_recovered(_)
}

test "a title that's so brief that every undisturbed run missed it doesn't fail a trial" {
  idle = [life(5, "worker: idle")]
  look = each(100ms, 5s, 6s)
  caught = retitled(idle, "worker: busy", look, look + 20ms)
  expect shortcut.ledger_trial(shortcut.baseline_of(supervised(idle)), caught).verdict
    == :recovered(100ms)
}

test "a brief title isn't excused if the member doesn't change back" {
  normal = shortcut.baseline_of(supervised([life(5, "worker: idle")]))
  lives = each(
    retitled([life(5, "worker: idle", until: 5020ms)], "worker: odd", 5s, 5020ms),
    showing([("worker: idle", 5s), ("worker: odd", 20ms), ("boss", 1h)]),
  )

  spans = shortcut.observed(normal, supervised(lives), ledger_pid).timelines[:role(2)]
  expect spans.map(span => (span.count, span.first)) == [(1, 0s), (0, 5s)]
}

test "a long stay at a watch's start doesn't take the role of the title that follows it" {
  normal = shortcut.baseline_of(supervised(worker(5)))
  lives = retitled(worker(5), "worker: starting", 0s, 1s)
  spans = shortcut.observed(normal, supervised(lives), ledger_pid).timelines[:role(2)]
  expect spans.map(span => (span.count, span.first)) == [(0, 0s), (1, 1s)]
}

test "a title that's only caught at the edge of a run doesn't unsettle the role, or fill it" {
  (from, until) = each((0s, 200ms), (5800ms, 1h))
  normal = shortcut.baseline_of(supervised(retitled(worker(5), "worker: starting", from, until)))
  expect normal.steady_counts() == [1, 1, 1]
  stuck = supervised(worker(5)) + [life(6, "worker: starting", 100ms)]
  expect shortcut.findings(normal, stuck, 5).verdict is :not_recovered(_)
}

// An idle worker that shows each of these titles in turn, for 400 ms a second.
fn errands(titles: [Text]) -> List<Life> {
  var lives: List<Life> = [life(5, "worker: idle")]
  for at, title in titles {
    lives = retitled(lives, title, 1s * (at + 1), 1s * (at + 1) + 400ms)
  }

  lives
}

fn learned_from(runs: [List<Text>]) -> Baseline {
  shortcut.baseline_from(runs.map(titles => shortcut.recorded(supervised(errands(titles)))))
}

type Errand = busy | saving

test "a title that only some runs caught is familiar, and makes no other title so" (
  runs: [Set<Errand>; 3],
  shown: Errand,
) {
  normal = learned_from(runs.map(run => run.map(errand => "worker: {errand.name}")))
  expect normal.steady_counts() == [1, 1, 1]
  is_familiar = runs.any(run => run.has(shown))
  expect shortcut.ledger_trial(normal, errands(["worker: {shown.name}"])).verdict
    == :recovered(if is_familiar { 100ms } else { 1400ms })
  expect shortcut.ledger_trial(normal, errands(["worker: reconnecting"])).verdict
    == :recovered(1400ms)
}

test "a word that's new in every run, or has a digit, is still masked in a title" {
  (first, second) =
    each(("worker: job abc", "worker: job xyz"), ("worker: job a7c", "worker: idle"))
  normal = learned_from([[first], [second]])
  expect shortcut.ledger_trial(normal, errands(["worker: job new"])).verdict == :recovered(100ms)
}

test "a launch's folder is still masked, though a rare title has it" {
  first = errands(["worker: saving /tmp/abc"]) + [life(6, "api /tmp/abc")]
  second = errands([]) + [life(6, "api /tmp/xyz")]
  expect shortcut.baseline_from([shortcut.recorded(first), shortcut.recorded(second)]).roster
      .roles()
      .map(role => role.name)
    == ["worker: idle", "api /tmp/*"]
}

test "members don't share a role for having both been caught with an empty command line" {
  var stack = List<Life>()
  for pid, name in ["mailer", "billing"] {
    (idle, busy) = ("{name}: idle", "{name}: busy")
    stack += life(pid + 2, "").cycling([(idle[..], 500ms), ("[app]", 100ms), (busy[..], 300ms)])
  }

  for edit one in stack { one.member.is_blank = one.member.command == "[app]" }
  expect shortcut.baseline_of(stack).steady_counts() == [1, 1]
}

test "a command line that stays empty for longer than a moment is a title" {
  var stack = showing([("mailer", 1s), ("[app]", 1s)])
  for edit one in stack { one.member.is_blank = one.member.command == "[app]" }
  expect shortcut.baseline_of(stack).steady_counts() == [1]
}
