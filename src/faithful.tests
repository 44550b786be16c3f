// The way from made-up lives to a verdict that takes every step that the program takes, and looks
// as often as it does. src/shortcut.tests is quicker.
import ./baseline { Baseline }
import ./checks { Sample }
import ./recording { Recording, look_interval }
import ./scripted { Life, ledger_pid, ledger_restart, looks_at, supervised }
import ./trial { Findings }
import ./verdict { Allowance, Observation }

const allowance = Allowance { deadline: 2s, settle: 2s }

pub fn recorded(lives: [Life]) -> Recording { looks_at(lives, look_interval, allowance.watch()) }

// `runs` has what runs beside the supervisor and the ledger, in each undisturbed run.
pub fn baseline_beside(runs: [List<Life>]) -> Baseline {
  Baseline.from_looks(runs.map(others => recorded(supervised(others))))
}

// What's found if the ledger is killed and is back at the next look, while these do as they do.
pub fn ledger_trial(normal: Baseline, others: [Life], samples: List<Sample>? = none) -> Findings {
  (lives, victim) = scripted.killing(ledger_restart(others), ledger_pid)
  Findings.new(normal, Observation.from_looks(normal, recorded(lives), victim), allowance, samples)
}
