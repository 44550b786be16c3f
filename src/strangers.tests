import ./scripted { Life, baseline_beside, ledger_trial, life, relay }
import ./trial { Findings }

// What's found if these run after the ledger's death, and nothing like them does undisturbed.
fn after_restart(lives: [Life]) -> Findings { ledger_trial(baseline_beside([[], []]), lives) }

fn reconnects(from: Duration = 20ms, until: Duration = 5s) -> List<Life> {
  relay(100, "reconnect", 500ms, 200ms, from, until)
}

fn turns() -> List<Life> {
  relay(100, "resolve", 400ms, 200ms, from: 20ms) + relay(200, "connect", 400ms, 200ms, from: 220ms)
}

fn notify(start: Duration) -> Life { life(start / 1ms, "notify", start, start + 120ms) }

test "a retry loop with gaps is no recovery" {
  expect after_restart(reconnects()).verdict is :not_recovered(_)
}

test "nor is a loop of two programs that take turns" {
  expect after_restart(turns()).verdict is :not_recovered(_)
}

test "retries that are over by the deadline don't delay the recovery" {
  expect after_restart(reconnects(until: 1500ms)).verdict == :recovered(20ms)
}

test "one brief stay is allowed after the deadline, and a second isn't" {
  expect after_restart([notify(2520ms)]).verdict == :recovered(20ms)
  expect after_restart([notify(2520ms), notify(3220ms)]).verdict is :not_recovered(_)
}

test "a loop that the undisturbed runs had too is nothing unfamiliar" {
  routine = reconnects(from: -1s)
  expect ledger_trial(baseline_beside([routine, routine]), routine).verdict == :recovered(20ms)
}

test "nor is a health check that has become slow enough to count" {
  quick = relay(100, "probe", 300ms, 30ms)
  slow = relay(100, "probe", 300ms, 120ms, from: 100ms)
  expect ledger_trial(baseline_beside([quick, quick]), slow).verdict == :recovered(20ms)
}
