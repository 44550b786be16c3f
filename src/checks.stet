// What came of the user's checks, and what that does to a trial's verdict.
import ./verdict { Verdict }

pub type Ending = exited(Int) | killed(Int) | timed_out | not_started

// `last_line` is the last that it wrote which isn't blank, and is safe to print.
pub data Outcome { ending: Ending, last_line: Text? = none }

pub fn Outcome.has_passed(self) -> Bool { @ending is :exited(0) }

// Continues a sentence that begins with "the check".
pub fn Outcome.description(self) -> Text {
  how = match @ending {
    :exited(code) => "ended with exit code {code}"
    :killed(signal) => "was killed by signal {signal}"
    :timed_out => "timed out"
    :not_started => "couldn't be started"
  }

  if @last_line is some(line) { "{how}, and last wrote `{line}`" } else { how }
}

pub data Check { began: MonotonicTime, ended: MonotonicTime, outcome: Outcome }

// A check that counts in a trial. Its times are from the kill.
pub data Sample { began: Duration, ended: Duration, outcome: Outcome }

// Those that ended before the kill don't count.
pub fn since(kill: MonotonicTime, checks: [Check]) -> List<Sample> {
  claim every check in checks {
    check.ended <= kill or any sample in result {
      sample.began == check.began - kill
        and sample.ended == check.ended - kill
        and sample.outcome == check.outcome
    }
  }

  claim every sample in result { sample.ended > 0s }

  checks.filter(check => check.ended > kill).map(check => {
    Sample { began: check.began - kill, ended: check.ended - kill, outcome: check.outcome }
  })
}

pub fn failures(samples: [Sample]) -> List<Sample> {
  samples.filter(sample => not sample.outcome.has_passed())
}

// Returns the end of the first passing check after the last failed one. That's 0s if none failed,
// and none if the last of all did.
pub fn working_from(samples: [Sample]) -> Duration? {
  last_bad = samples.find_last_where(sample => not sample.outcome.has_passed()) else return 0s
  samples.get(last_bad + 1)?.ended
}

// `processes` is the verdict that the trial would get without checks.
pub fn judge(processes: Verdict, samples: [Sample], deadline: Duration) -> Verdict {
  require every at, sample in samples {
    every earlier in 0..at { samples[earlier].ended < sample.ended }
  }

  require samples.last() is some(last) and last.began >= deadline >= 0s

  claim if result is :recovered(_) { show_work_after(samples, deadline) }

  // Checks excuse nothing, and never make a recovery sooner.
  claim if processes is :recovered(normal_at) {
    result == :not_working(normal_at)
      or (result is :recovered(after) and normal_at <= after <= max(normal_at, deadline))
  } else {
    result == processes
  }

  // They change nothing unless one failed.
  claim if processes is :recovered(normal_at) and normal_at >= 0s and result != processes {
    any sample in samples { sample.outcome.ending is not :exited(0) }
  }

  // They only put a recovery off until the end of the check that followed a failed one.
  claim if result is :recovered(after) and after > 0s and result != processes {
    any at in 1..samples.size {
      samples[at].ended == after and samples[at - 1].outcome.ending is not :exited(0)
    }
  }

  // No check failed at or after the time that's given for a recovery.
  claim if result is :recovered(after) {
    every sample in samples { sample.outcome.ending is :exited(0) or sample.ended < after }
  }

  // A stack isn't failed if a check passed by the deadline, and so did all that came after it.
  claim if processes is :recovered(_) {
    every at, sample in samples {
      if sample.ended <= deadline
          and samples[at..].all(later => later.outcome.ending is :exited(0)) {
        result is :recovered(_)
      }
    }
  }

  :recovered(normal_at) = processes else return processes
  if working_from(samples) is some(time) and time <= deadline {
    :recovered(max(normal_at, time))
  } else {
    :not_working(normal_at)
  }
}

// Whether a check that began at the deadline or after passed, and none that ended then or later
// failed.
pub spec fn show_work_after(samples: [Sample], deadline: Duration) -> Bool {
  (any sample in samples {
    sample.began >= deadline and sample.outcome.ending is :exited(0)
  })
    and every sample in samples {
      sample.ended < deadline or sample.outcome.ending is :exited(0)
    }
}
