import ./faithful
import ./scripted { life, payments }

// The ledger is back at 20 ms, and the deadline is 2s.
fn verdict_with(samples: List<Sample>) -> Verdict {
  faithful.ledger_trial(faithful.baseline_beside([[], []]), [], samples).verdict
}

fn sample(began: Duration, ended: Duration, ending: Ending = :exited(0)) -> Sample {
  Sample { began, ended, outcome: Outcome { ending } }
}

test "checks that all pass change nothing" { expect verdict_with(payments()) == :recovered(20ms) }

test "the stack works again at the end of the first pass after the last failure" {
  expect verdict_with(payments(until: 1s)) == :recovered(1040ms)
  expect verdict_with(payments(800ms, 1200ms)) == :recovered(1300ms)
}

test "it fails if that's never, or after the deadline" {
  expect verdict_with(payments(until: 1h)) == :not_working(20ms)
  expect verdict_with(payments(2800ms, 3200ms)) == :not_working(20ms)
}

test "a pass that ends at the deadline is in time, and one that only begins by then isn't" {
  (bad, last) = (sample(-10ms, 1s, each(:exited(1), :killed(9), :timed_out)), sample(3s, 4s))
  expect verdict_with([bad, sample(1100ms, 2s), last]) == :recovered(2s)
  expect verdict_with([bad, sample(1100ms, 2001ms), last]) == :not_working(20ms)
}

test "the processes' own recovery counts if it's later" {
  expect judge(:recovered(1500ms), payments(until: 1s), 2s) == :recovered(1500ms)
}

test "a check after the watch counts" {
  expect verdict_with([sample(1500ms, 4500ms), sample(4600ms, 4630ms, :exited(1))])
    == :not_working(20ms)
}

test "passing checks don't excuse a duplicate" {
  (normal, double) = (faithful.baseline_beside([[], []]), [life(5, "ledger", 20ms, parent: 2)])
  expect faithful.ledger_trial(normal, double).verdict is :not_recovered(_)
  expect faithful.ledger_trial(normal, double, payments()).verdict
    == faithful.ledger_trial(normal, double).verdict
}

test "a check that ended before the kill doesn't count, and one that's under way does" {
  (kill, outcome) = (Clock.monotonic() + 1h, Outcome { ending: :timed_out })
  before = Check { began: kill - 2s, ended: kill - 1s, outcome }
  during = Check { began: kill - 900ms, ended: kill + 100ms, outcome }
  expect since(kill, [before, during]) == [sample(-900ms, 100ms, :timed_out)]
}
