// Runs the stack and records it.
import tasks
import ./launch { Launch, Stack }
import ./recording { Recording, look_interval }

pub data Timing { warmup: Duration, deadline: Duration, settle: Duration }

// Undisturbed runs are watched for as long as trials are, so that the two can be compared.
fn Timing.watch(self) -> Duration { @deadline + @settle }

pub data Interrupted {}

fn pause(time: Duration) {
  if tasks.sleep(time) is not :woke { fail Interrupted {} }
}

// Calls `work` with a fresh launch that has warmed up, and stops the launch however that ends.
fn with_launch<R: Owned, E>(
  stack: Stack,
  warmup: Duration,
  work: fn(edit Launch) -> R fails E,
) -> R {
  var running = Launch.start(stack)
  outcome = {
    pause(warmup)
    work(edit running)
  } catch e {
    as_cleanup(() => running.stop())
    fail e
  }

  as_cleanup(() => running.stop())
  outcome
}

fn watch(edit running: Launch, edit seen: Recording, length: Duration) {
  start = Clock.monotonic()
  while seen.length() < length {
    pause(look_interval)
    members = running.look()
    seen.add(Clock.monotonic() - start, members)
  }
}

pub fn undisturbed_run(stack: Stack, timing: Timing) -> Recording {
  with_launch(stack, timing.warmup, running => {
    var seen = Recording.new(running.look())
    watch(edit running, edit seen, timing.watch())
    seen
  })
}
