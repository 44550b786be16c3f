// A quick way from made-up lives to a verdict, which skips steps that the program takes. It leaves
// in the processes that are too young to count, resolves no blank command line, and learns no
// helpers. It looks every 100 ms. src/faithful.tests skips nothing.
import ./baseline { Baseline }
import ./helpers { Helpers }
import ./recording { Recording }
import ./scripted { Life, ledger_pid, ledger_restart, looks_at }
import ./trial { Findings }
import ./verdict { Allowance, Observation }

pub const allowance = Allowance { deadline: 4s, settle: 2s }

pub fn recorded(lives: [Life], length: Duration = 6s) -> Recording {
  looks_at(lives, 100ms, length)
}

pub fn baseline_from(runs: [Recording]) -> Baseline { Baseline.learn(runs, Helpers.learn([])) }

// Two undisturbed runs that are alike.
pub fn baseline_of(lives: [Life]) -> Baseline { baseline_from([recorded(lives), recorded(lives)]) }

// A trial in which the process with the pid `victim` is killed after the first look.
pub fn observed(normal: Baseline, lives: [Life], victim: Int) -> Observation {
  (after, id) = scripted.killing(lives, victim)
  Observation.new(normal, normal.roster.cast(recorded(after)), id)
}

pub fn findings(normal: Baseline, lives: [Life], victim: Int) -> Findings {
  Findings.new(normal, observed(normal, lives, victim), allowance)
}

// What's found if the ledger is killed and is back at the next look, while these do as they do.
pub fn ledger_trial(normal: Baseline, others: [Life]) -> Findings {
  findings(normal, ledger_restart(others), ledger_pid)
}
