import ./faithful
import ./scripted { Life, forked, life, relay, retitled }
import ./trial { Findings }
import ./verdict { Faults, Verdict }

// What's found if these run after the ledger's death, and nothing like them does undisturbed.
fn after_restart(lives: [Life]) -> Findings {
  faithful.ledger_trial(faithful.baseline_beside([[], []]), lives)
}

fn reconnects(from: Duration = 20ms, until: Duration = 5s) -> List<Life> {
  relay(100, "reconnect", 500ms, 200ms, from, until)
}

fn turns() -> List<Life> {
  relay(100, "resolve", 400ms, 200ms, from: 20ms) + relay(200, "connect", 400ms, 200ms, from: 220ms)
}

fn notify(start: Duration) -> Life { life(start / 1ms, "notify", start, start + 120ms) }

fn failure(overstay: Overstay) -> Verdict { :not_recovered(Faults { lapses: [], overstay }) }

test "a retry loop with gaps is no recovery" {
  expect after_restart(reconnects()).verdict == failure(:came_back(2520ms))
}

test "nor is a loop of two programs that take turns" {
  expect after_restart(turns()).verdict == failure(:too_long(20ms, 4s))
}

test "retries that are over by the deadline don't delay the recovery" {
  expect after_restart(reconnects(until: 1500ms)).verdict == :recovered(20ms)
}

test "one brief stay is allowed after the deadline, and a second isn't" {
  expect after_restart([notify(2520ms)]).verdict == :recovered(20ms)
  expect after_restart([notify(2520ms), notify(3220ms)]).verdict == failure(:came_back(3220ms))
}

test "a stay that's under way at the deadline is the one, and one that's just over isn't" {
  expect after_restart([notify(1900ms), notify(3s)]).verdict == failure(:came_back(3s))
  expect after_restart([notify(1880ms), notify(3s)]).verdict == :recovered(20ms)
}

test "a loop that the undisturbed runs had too is nothing unfamiliar" {
  routine = reconnects(from: -1s)
  expect faithful.ledger_trial(faithful.baseline_beside([routine, routine]), routine).verdict
    == :recovered(20ms)
}

test "nor is a health check that has become slow enough to count" {
  quick = relay(100, "probe", 300ms, 30ms)
  slow = relay(100, "probe", 300ms, 120ms, from: 100ms)
  expect faithful.ledger_trial(faithful.baseline_beside([quick, quick]), slow).verdict
    == :recovered(20ms)
}

type Program = resolve | connect | notify
type Start = Int where 80 <= it <= 135
type Looks = Int where 1 <= it <= 13

// Each is too brief to matter by itself, and they crowd around the deadline, which is look 100.
data Visit { program: Program, start: Start, looks: Looks }
type Visits = List<Visit> where it.size <= 4

fn Visit.is_counted_at(self, look: Int) -> Bool { @looks > 3 and @start <= look < @start + @looks }

test "unfamiliar processes get one stay of 250 ms after the deadline, whatever they are" (
  visits: Visits,
) {
  var lives = List<Life>()
  for at, one in visits {
    lives.push(life(100 + at, one.program.name, 20ms * one.start, 20ms * (one.start + one.looks)))
  }

  var stays = List<List<Int>>()
  for look in 0..=200 {
    if not visits.any(one => one.is_counted_at(look)) { continue }
    if stays.last()?.last() != look - 1 { stays.push([]) }
    stays[stays.size - 1].push(look)
  }

  late = stays.filter(looks => looks.any(look => look >= 100))
  is_allowed = late.size <= 1 and late.all(looks => 20ms * (looks.size - 1) <= 250ms)
  expect (after_restart(lives).verdict is :recovered(_)) == is_allowed
}

test "a health check doesn't use up the one stay, or hide a loop, and it may not hang" {
  quick = relay(1000, "probe", 300ms, 30ms)
  normal = faithful.baseline_beside([quick, quick])
  slow = relay(1000, "probe", 300ms, 120ms, from: 100ms)
  expect faithful.ledger_trial(normal, slow + [notify(2520ms)]).verdict == :recovered(20ms)
  expect faithful.ledger_trial(normal, slow + reconnects()).verdict == failure(:came_back(2520ms))
  expect faithful.ledger_trial(normal, [life(1000, "probe", 3s)]).verdict is :not_recovered(faults)
    and faults.overstay is none
}

fn jobs() -> List<Life> {
  var lives = relay(100, "job", 600ms, 400ms, from: -200ms)
  for edit job in lives { job.member.parent_pid = 2 }
  lives
}

// What's found if each job that starts after the kill is replaced by these lives.
fn with_jobs_as(lives_of: fn(Life) -> List<Life>) -> Findings {
  later = jobs()[1..].flat_map(job => lives_of(job))
  faithful.ledger_trial(faithful.baseline_beside([jobs(), jobs()]), jobs()[..1] + later)
}

test "a job that's caught under another name as it starts or ends is nothing unfamiliar" {
  (from, until) = each((0s, 80ms), (340ms, 400ms))
  expect with_jobs_as(job => {
    var lives = retitled([job], "job: changing", job.from + from, job.from + until)

    // A look is seldom there at the very start.
    lives[0].from = max(lives[0].from, job.from + 20ms)
    lives
  }).verdict == :recovered(20ms)
}

test "nor is one that's slow to get from its fork to its exec" {
  expect with_jobs_as(job => {
    lives = retitled([job], "boss", job.from, job.from + 120ms)
    forked(lives[..1]) + lives[1..]
  }).verdict == :recovered(20ms)
}

test "a retry is unfamiliar though it ends up as a job, or is a fork that never runs a program" {
  expect with_jobs_as(job => retitled([job], "reconnect", job.from, job.from + 120ms)).verdict
    == failure(:came_back(2800ms))

  var retries = forked(relay(100, "boss", 500ms, 200ms, from: 20ms))
  for edit one in retries { one.member.parent_pid = 2 }
  expect after_restart(retries).verdict == failure(:came_back(2520ms))
}
