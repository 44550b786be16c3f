import ./scripted { Life, baseline_beside, ledger_trial, life, relay }
import ./trial { Findings }
import ./verdict { Faults, Verdict }

// What's found if these run after the ledger's death, and nothing like them does undisturbed.
fn after_restart(lives: [Life]) -> Findings { ledger_trial(baseline_beside([[], []]), lives) }

fn reconnects(from: Duration = 20ms, until: Duration = 5s) -> List<Life> {
  relay(100, "reconnect", 500ms, 200ms, from, until)
}

fn turns() -> List<Life> {
  relay(100, "resolve", 400ms, 200ms, from: 20ms) + relay(200, "connect", 400ms, 200ms, from: 220ms)
}

fn notify(start: Duration) -> Life { life(start / 1ms, "notify", start, start + 120ms) }

fn failure(overstay: Overstay) -> Verdict { :not_recovered(Faults { lapses: [], overstay }) }

test "a retry loop with gaps is no recovery" {
  expect after_restart(reconnects()).verdict == failure(:came_back(2520ms))
}

test "nor is a loop of two programs that take turns" {
  expect after_restart(turns()).verdict == failure(:too_long(20ms, 4s))
}

test "retries that are over by the deadline don't delay the recovery" {
  expect after_restart(reconnects(until: 1500ms)).verdict == :recovered(20ms)
}

test "one brief stay is allowed after the deadline, and a second isn't" {
  expect after_restart([notify(2520ms)]).verdict == :recovered(20ms)
  expect after_restart([notify(2520ms), notify(3220ms)]).verdict == failure(:came_back(3220ms))
}

test "a stay that's under way at the deadline is the one, and one that's just over isn't" {
  expect after_restart([notify(1900ms), notify(3s)]).verdict == failure(:came_back(3s))
  expect after_restart([notify(1880ms), notify(3s)]).verdict == :recovered(20ms)
}

test "a loop that the undisturbed runs had too is nothing unfamiliar" {
  routine = reconnects(from: -1s)
  expect ledger_trial(baseline_beside([routine, routine]), routine).verdict == :recovered(20ms)
}

test "nor is a health check that has become slow enough to count" {
  quick = relay(100, "probe", 300ms, 30ms)
  slow = relay(100, "probe", 300ms, 120ms, from: 100ms)
  expect ledger_trial(baseline_beside([quick, quick]), slow).verdict == :recovered(20ms)
}

type Program = resolve | connect | notify
type Start = Int where 80 <= it <= 135
type Looks = Int where 1 <= it <= 13

// Each is too brief to matter by itself, and they crowd around the deadline, which is look 100.
data Visit { program: Program, start: Start, looks: Looks }
type Visits = List<Visit> where it.size <= 4

fn Visit.is_counted_at(self, look: Int) -> Bool { @looks > 3 and @start <= look < @start + @looks }

test "unfamiliar processes get one stay of 250 ms after the deadline, whatever they are" (
  visits: Visits,
) {
  var lives = List<Life>()
  for at, one in visits {
    lives.push(life(100 + at, one.program.name, 20ms * one.start, 20ms * (one.start + one.looks)))
  }

  var stays = List<List<Int>>()
  for look in 0..=200 {
    if not visits.any(one => one.is_counted_at(look)) { continue }
    if stays.last()?.last() != look - 1 { stays.push([]) }
    stays[stays.size - 1].push(look)
  }

  late = stays.filter(looks => looks.any(look => look >= 100))
  is_allowed = late.size <= 1 and late.all(looks => 20ms * (looks.size - 1) <= 250ms)
  expect (after_restart(lives).verdict is :recovered(_)) == is_allowed
}

test "a health check doesn't use up the one stay, or hide a loop, and it may not hang" {
  quick = relay(1000, "probe", 300ms, 30ms)
  normal = baseline_beside([quick, quick])
  slow = relay(1000, "probe", 300ms, 120ms, from: 100ms)
  expect ledger_trial(normal, slow + [notify(2520ms)]).verdict == :recovered(20ms)
  expect ledger_trial(normal, slow + reconnects()).verdict == failure(:came_back(2520ms))
  expect ledger_trial(normal, [life(1000, "probe", 3s)]).verdict is :not_recovered(faults)
    and faults.overstay is none
}
