// What came of the user's checks.

pub type Ending = exited(Int) | killed(Int) | timed_out | not_started

// `last_line` is the last that it wrote which isn't blank, and is safe to print.
pub data Outcome { ending: Ending, last_line: Text? = none }

pub fn Outcome.has_passed(self) -> Bool {
  claim result == (@ending is :exited(0))

  @ending is :exited(0)
}

// Continues a sentence that begins with "the check".
pub fn Outcome.description(self) -> Text {
  how = match @ending {
    :exited(code) => "ended with exit code {code}"
    :killed(signal) => "was killed by signal {signal}"
    :timed_out => "timed out"
    :not_started => "couldn't be started"
  }

  if @last_line is some(line) { "{how}, and last wrote `{line}`" } else { how }
}

pub data Check { began: MonotonicTime, ended: MonotonicTime, outcome: Outcome }
