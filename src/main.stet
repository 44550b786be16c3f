// killwatch [OPTIONS] COMMAND [ARGUMENT...]
import cli
import io
import sockets
import system
import tasks
import ./baseline { Baseline }
import ./experiment { Timing }
import ./launch { Stack }
import ./recording { Recording }
import ./report

// Only a member's own signal goes by pid. Nothing signals a bare pid or a process group.
claim never uses ProcessControl except [launch.Launch.signal]

type Wait = Duration where it > 0s, "has to be more than zero"
type Runs = Int where it >= 2, "has to be at least 2, to show what differs between launches"

// Launches a test stack, kills each of its processes in turn, and reports what recovers.
data Options {
  command: cli.Setting,  // what starts the stack
  arguments: cli.Rest,
  runs: Runs = 3,       // how many undisturbed runs to learn from
  warmup: Wait = 2s,    // how long the stack needs to start
  deadline: Wait = 5s,  // how long it has to get back to normal after a kill
  settle: Wait = 2s,    // how long it then has to stay normal
  log: cli.File?,       // append the stack's output to this file
}

Options is cli.Cli { command as "COMMAND", arguments as "ARGUMENT" }

fn run(options: Options) -> u8 {
  stack = Stack {
    program: options.command.text(),
    arguments: options.arguments.texts(),
    log: options.log?.path(),
  }

  timing = Timing { warmup: options.warmup, deadline: options.deadline, settle: options.settle }
  var runs = List<Recording>()
  for number in 1..=options.runs {
    io.print_error("undisturbed run {number} of {options.runs}")
    runs.push(experiment.undisturbed_run(stack, timing))
  }

  normal = Baseline.learn(runs) catch e {
    return io.report(2, "killwatch: {system.unquoted_line(e.explanation())}")
  }

  io.write_stdout(report.normal_state(normal))
  0
}

fn main() -> u8 {
  options = cli.read<Options>("killwatch") catch e { return cli.report(e) }
  (exit_code, received) = sockets.until_signal(
    [:int, :term, :hup],
    launch.shutdown_grace * 2,
    () => {
      run(options) catch e {
        if tasks.is_canceled() { 2 } else { io.report(2, "killwatch: {e}") }
      }
    },
  )

  if received is some(signal) { Signals.exit_with_signal(signal) }
  exit_code
}
