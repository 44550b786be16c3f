// killwatch [OPTIONS] COMMAND [ARGUMENT...]
import cli
import io
import sockets
import system
import tasks
import ./baseline { Baseline, NoBaseline }
import ./checker { BadCheck, Checker }
import ./experiment { Experiment }
import ./killing
import ./launch { Stack }
import ./recording { Recording }
import ./report
import ./roles { RoleId }
import ./sparing
import ./trial { Trial }
import ./verdict { Allowance }

// Every signal that's sent by pid goes through the check that it's for a member.
claim never uses ProcessControl except [killing.signal]

type Wait = Duration where it > 0s, "has to be more than zero"
type Runs = Int where it >= 2, "has to be at least 2, to show what differs between launches"
type NotBlank = Text where not it.is_blank(), "can't be blank"

const default_check_timeout = 1s

// Launches a test stack, kills each of its processes in turn, and reports what recovers.
data Options {
  command: cli.Setting,  // what starts the stack
  arguments: cli.Rest,
  runs: Runs = 3,         // how many undisturbed runs to learn from
  warmup: Wait = 2s,      // how long the stack needs to start
  deadline: Wait = 5s,    // how long it has to get back to normal after a kill
  settle: Wait = 2s,      // how long it then has to stay normal
  log: cli.File?,         // append the stack's output to this file
  check: NotBlank?,       // a line for sh -c that exits with 0 if the stack does its work
  check_timeout: Wait?,   // how long a check may take, which is 1s by default
  spare: List<NotBlank>,  // don't kill the roles that match, where * stands for any text
} where check is not none or check_timeout is none, "--check-timeout needs a --check"

Options is cli.Cli {
  command as "COMMAND",
  arguments as "ARGUMENT",
  check as "--check COMMAND",
  spare as "--spare PATTERN"
}

fn run(options: Options) -> u8 {
  // It only reports success after a trial of each member that isn't spared, and a recovery in each.
  claim if succeeds and result == 0 {
    any run_trials(_, _, _) returned trials { trial.exit_code(trials) == 0 }
  }

  // The roles that are left out are just those that the user's patterns match.
  claim before run_trials(_, learned, left_out) {
    sparing.are_spared(left_out, report.listed_commands(learned.roster), options.spare)
  }

  // So no trial is ever begun for a role that the user asked to spare.
  claim before Experiment.run_trial(_, learned, chosen, _) {
    report.listed_commands(learned.roster).get(chosen.role) is some(commands)
      and every pattern in options.spare { not sparing.spares(pattern, commands) }
  }

  stack = Stack {
    program: options.command.text(),
    arguments: options.arguments.texts(),
    log: options.log?.path(),
  }

  allowance = Allowance { deadline: options.deadline, settle: options.settle }
  timeout = options.check_timeout else default_check_timeout
  check = options.check.map(line => Checker { line, timeout, log: stack.log })
  plan = Experiment { stack, warmup: options.warmup, allowance, checker: check }
  normal = learn(plan, options.runs) catch NoBaseline(reason) {
    return io.report(2, "killwatch: {system.unquoted_line(reason.explanation())}")
  }

  io.write_stdout(report.normal_state(normal))
  spared = sparing.roles_matching(report.listed_commands(normal.roster), options.spare)
  trials = run_trials(plan, normal, spared)
  io.write_stdout("\n" + report.results(normal, trials, plan.has_check(), spared))
  trial.exit_code(trials)
}

fn run_trials(plan: Experiment, normal: Baseline, spared: [RoleId]) -> List<Trial> {
  claim if succeeds {
    result.map(one => one.target) == trial.targets(normal, spared)
      and Experiment.run_trial.calls.size == result.size
  }

  // No spared member is a target, even if the trials are cut short.
  claim before Experiment.run_trial(_, _, chosen, left_out) {
    not spared.has(chosen.role) and left_out == spared
  }

  targets = trial.targets(normal, spared)
  var trials = List<Trial>()
  for at, target in targets {
    io.print_error("trial {at + 1} of {targets.size}: {report.target_label(normal, target)}")
    finished = plan.run_trial(normal, target, spared) catch e {
      // The trials so far may have taken hours.
      if at > 0 {
        stopped = "The run was stopped after {at} of its {targets.size} trials.\n"
        results = report.results(normal, trials, plan.has_check(), spared)
        as_cleanup(() => io.write_stdout("\n{results}{stopped}"))
      }

      fail e
    }

    trials.push(finished)
  }

  trials
}

fn learn(plan: Experiment, run_count: Runs) -> Baseline {
  var runs = List<Recording>()
  for number in 1..=run_count {
    io.print_error("undisturbed run {number} of {run_count}")
    seen = plan.undisturbed_run() catch BadCheck(bad) {
      fail NoBaseline.bad_check(number, bad.outcome)
    }

    runs.push(seen)
  }

  Baseline.from_looks(runs)
}

fn main() -> u8 {
  options = cli.read<Options>("killwatch") catch e { return cli.report(e) }
  (exit_code, received) = sockets.until_signal(
    [:int, :term, :hup],
    launch.shutdown_grace * 2,
    () => {
      run(options) catch e {
        if tasks.is_canceled() { 2 } else { io.report(2, "killwatch: {e}") }
      }
    },
  )

  if received is some(signal) { Signals.exit_with_signal(signal) }
  exit_code
}
