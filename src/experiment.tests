// What needs a real launch is tested by the scripts in test/.
import exec { FakeExec, FakeStreams, Script, Scripts }
import sim
import system { FakeDisk }

with Exec, Scripts = FakeExec.new(), Net = FakeStreams.new()
with Fs, Disk, FileInfo, FileControl = FakeDisk.new()
with CheckSchedule = Schedule.new(has_check: true)

test "an undisturbed run's first look is 50 ms after its first check, and before the second" {
  check_time = each(1ms, 19ms, 20ms, 21ms, 30s)
  sim.set_max_delay(0ms)
  Exec.register("sh", Script { steps: [:sleep(check_time)] })
  start = Clock.monotonic()
  _ = tasks.all(
    () => Checker { line: "pay", timeout: 1m, log: none }.repeat(must_pass: true),
    () => {
      await_first_check(time => _ = tasks.sleep(time))
      expect Clock.monotonic() - start == check_time + 50ms and Exec.calls.size == 1
      CheckSchedule.close(none)
    },
  )
}
