// Runs the user's check. It has a keeper process of its own, beside the launch's, so nothing that
// it starts descends from the launch or can be taken for a member.
import exec
import file_details
import io
import net
import tasks
import unix
import ./checks { Check, Ending, Outcome }
import ./killing
import ./last_line { LastLine }
import ./lineage { ProcessId }
import ./procfs
import ./recording { glimpse }
import ./schedule { CheckSchedule }
import ./waiting { Interrupted }

// From the end of one check to the start of the next.
const rest_time = 100ms

const chunk_bytes = 64 * 1024

// The most that Linux lets an ordinary user's pipe hold.
const pipe_bytes = 1024 * 1024

// `line` is for `sh -c`, and `log` is the file for its output.
pub data Checker { line: Text, timeout: Duration, log: Path? }

// A check exited with 0, and this program can't tell whether that was in time.
pub data MissedTimeout {}

pub MissedTimeout is Shown {
  fn text(self) -> LogLine {
    "this program was paused, or held up, past a check's timeout"
  }
}

pub data BadCheck { outcome: Outcome }

// Runs checks one at a time, for as long as they're due.
pub fn Checker.repeat(self, must_pass: Bool) {
  claim if succeeds and must_pass {
    every Checker.run(_) returned check { check.outcome.ending is :exited(0) }
  }

  while CheckSchedule.is_due() {
    check = @run()
    if must_pass and not check.outcome.has_passed() { fail BadCheck { outcome: check.outcome } }
    CheckSchedule.add(check)
    waiting.sleep(check.ended + rest_time - Clock.monotonic())
  }

  CheckSchedule.end()
}

fn Checker.run(self) -> Check {
  // Whatever it started is killed, however it ends.
  claim after exec.start returned :started(_) { exec.stop(_, :kill, _) called }

  began = Clock.monotonic()
  options = exec.Start { output: :pipe, error: :same_as_output, group: :tree(0s) }
  :started(child) = exec.start(exec.any_program("sh", ["-c", @line]), options) else {
    if tasks.is_canceled() { fail Interrupted {} }
    return Check { began, ended: Clock.monotonic(), outcome: Outcome { ending: :not_started } }
  }

  due = Clock.monotonic() + @timeout
  pipe = Exec.stream(child, :output) else panic("the output is a pipe")
  var output = Output { pipe, log: @log }
  {
    CheckSchedule.track(keeper_of(child))
    tasks.limit_waits(due - Clock.monotonic(), () => output.relay_until_end(child))
  } catch e {
    _ = stop(child, pipe)
    fail e
  }

  is_late = Clock.monotonic() > due + glimpse
  (ending, unread) = stop(child, pipe)
  if tasks.is_canceled() { fail Interrupted {} }
  if not unread.is_empty() { output.add(unread) }
  if is_late and ending is :exited(0) { fail MissedTimeout {} }

  // Nothing may wait between this time and adding the check, or a kill could overlook a failed one.
  ended = Clock.monotonic()
  Check { began, ended, outcome: Outcome { ending, last_line: output.last_line.text() } }
}

// Returns none if the shell has already gone.
fn keeper_of(child: exec.Child) -> ProcessId? {
  shell = try procfs.status_of(Exec.pid(child))
  keeper = (try procfs.status_of(shell.entry.parent_pid)).entry
  if keeper.parent_pid == Process.pid() { keeper.id } else { none }
}

// Kills what's left of a check, and returns how its shell ended. Dropping the child closes its
// pipe, so this also returns what was still in that.
fn stop(take child: exec.Child, pipe: net.ConnId) -> (Ending, List<u8>) {
  ending = ending_of(Exec.has_ended(child), exec.stop(child, :kill, 0s))
  var unread = List<u8>()
  while Net.read_some(pipe, edit unread, pipe_bytes - unread.size) is :ok(count) and count > 0 {}

  // This is also what's seen if the keeper itself was killed.
  if ending is :killed(9) and CheckSchedule.tracked() is some(tracked) {
    var lineage = copy tracked
    as_cleanup(() => killing.kill_rest(edit lineage))
  }

  (ending, unread)
}

// A shell may have exited in time, though the keeper was still killing what it left.
table ending_of(had_ended: Bool, status: exec.StopResult) -> Ending {
  _    | :exited(code)   => :exited(code)
  true | :killed(signal) => :killed(signal)
  _    | _               => :timed_out
}

type Output { pipe: net.ConnId, log: Path?, last_line: LastLine = LastLine.new() }

// The pipe may close before the check ends, or stay open after if the check has handed it on.
fn Output.relay_until_end(edit self, child: exec.Child) {
  tasks.cancel_when(() => @relay(), () => _ = Exec.wait_without_reaping(child))
  _ = Exec.wait_without_reaping(child)
}

fn Output.relay(edit self) {
  var chunk = List<u8>()

  // A check that never stops writing mustn't hold up the looks.
  while tasks.yield_now() and Net.read(@pipe, edit chunk, chunk_bytes) is :ok(_) {
    @add(chunk)
    chunk.clear()
  }
}

fn Output.add(edit self, chunk: [u8]) {
  @last_line.add(chunk)
  if @log is some(log) { as_cleanup(() => append(log, chunk)) }
}

// The log may be a named pipe or a terminal, as it may for the stack.
fn append(log: Path, chunk: [u8]) {
  file_details.append(log, chunk, 0o666) catch io.Error { reason: :not_file, .. } {
    match Exec.open_stream(log, :writes) {
      :ok(stream) => stream.add(chunk)
      :failed(reason) => fail io.error(log, reason)
    }
  }
}
