import exec { FakeExec, FakeStreams, Script, Scripts }
import io
import sim
import system { FakeDisk }
import ./schedule { Schedule }

with Exec, Scripts = FakeExec.new(), Net = FakeStreams.new()
with Fs, Disk, FileInfo, FileControl = FakeDisk.new()
with CheckSchedule = Schedule.new(has_check: true)

const pay = Checker { line: "pay --test", timeout: 1s, log: none }

fn outcome_of(script: Script, checker: Checker = pay) -> Outcome {
  sim.set_max_delay(0ms)
  Exec.register("sh", script)
  checker.run().outcome
}

test "a check is a line for the shell, and passes if that exits with 0 in time" {
  expect outcome_of(Script { steps: [:sleep(990ms)] }).has_passed()
  expect Exec.calls == [["sh", "-c", "pay --test"]]
}

test "any other exit code fails it, and its last line is kept from either output" {
  script = Script { code: 7, steps: [:stdout("paying\n"), :stderr("refused\n"), :stdout("\n")] }
  expect outcome_of(script) == Outcome { ending: :exited(7), last_line: "refused" }
}

test "one that's too slow is killed at its timeout" {
  start = Clock.monotonic()
  script = Script { steps: [:stdout("paying"), :sleep(1h)], ignores_signals: true }
  expect outcome_of(script) == Outcome { ending: :timed_out, last_line: "paying" }
  expect Clock.monotonic() - start == 1s and Exec.signals.has(:kill)
}

test "one that can't be started has failed" {
  expect outcome_of(Script { runnable: false }) == Outcome { ending: :not_started }
}

test "its output is added to the log" {
  io.save("log", "stack\n")
  script = Script { steps: [:stdout("paying\n"), :sleep(10ms), :stderr("paid\n")] }
  expect outcome_of(script, Checker { ..pay, log: "log" }).has_passed()
  expect io.read_text("log") == "stack\npaying\npaid\n"
}

test "what's still in the pipe when it ends is kept" {
  expect outcome_of(Script { steps: [:stdout("paid")] }).last_line == "paid"
}

test "one that's interrupted is killed, and has no outcome" {
  script = Script { steps: [:sleep(500ms)] }
  expect tasks.limit_waits(100ms, () => outcome_of(script)) fails Interrupted {}
  expect Exec.signals.has(:kill)
}

// When each check began and ended, in milliseconds, if the watch lasts for `length`.
fn times_of(
  check_time: Duration,
  length: Duration,
  deadline: Duration? = none,
) -> List<(Int, Int)> {
  sim.set_max_delay(0ms)
  Exec.register("sh", Script { steps: [:sleep(check_time)] })
  start = Clock.monotonic()
  _ = tasks.all(
    () => pay.repeat(must_pass: true),
    () => {
      _ = tasks.sleep(length)
      CheckSchedule.close(deadline.map(time => start + time))
    },
  )

  CheckSchedule.finished().map(check => ((check.began - start).ms(), (check.ended - start).ms()))
}

test "checks run one at a time, 100 ms apart, until the watch ends" {
  expect times_of(30ms, 350ms) == [(0, 30), (130, 160), (260, 290)]
}

test "one that's under way then is waited for" {
  expect times_of(400ms, 600ms) == [(0, 400), (500, 900)]
}

test "one more is run if none began at the deadline or after" {
  (length, deadline, count) = each((600ms, 500ms, 2), (600ms, 501ms, 3), (450ms, 1ms, 2))
  expect times_of(400ms, length, deadline) == [(0, 400), (500, 900), (1000, 1400)][..count]
}

test "where they must pass, the first that fails ends them" {
  Exec.register_once("sh", Script {})
  Exec.register("sh", Script { code: 1 })
  expect pay.repeat(must_pass: true) fails BadCheck { outcome: Outcome { ending: :exited(1), .. } }
  expect Exec.calls.size == 2
}

test "however the two tasks take turns, checks keep apart and the last begins after the deadline" {
  Exec.register("sh", Script { code: each(0, 1), steps: [:stdout("paying"), :sleep(250ms)] })
  deadline = Clock.monotonic() + 400ms
  simulate(() => {
    _ = tasks.all(
      () => pay.repeat(must_pass: false),
      () => {
        _ = tasks.sleep(500ms)
        CheckSchedule.close(deadline)
      },
    ) catch MissedTimeout(_) | io.Error(_) {
      return  // The program gives no verdict if it's held up, or can't read /proc.
    }

    done = CheckSchedule.finished()
    expect CheckSchedule.has_ended() and done[done.size - 1].began >= deadline
    for at in 1..done.size { expect done[at].began >= done[at - 1].ended + 100ms }
  })
}
