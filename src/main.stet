// killwatch [OPTIONS] COMMAND [ARGUMENT...]
import cli
import io
import sockets
import tasks
import ./experiment { Timing }
import ./launch { Stack }

// Only a member's own signal goes by pid. Nothing signals a bare pid or a process group.
claim never uses ProcessControl except [launch.Launch.signal]

type Wait = Duration where it > 0s, "has to be more than zero"

// Launches a test stack, kills each of its processes in turn, and reports what recovers.
data Options {
  command: cli.Setting,  // what starts the stack
  arguments: cli.Rest,
  warmup: Wait = 2s,    // how long the stack needs to start
  deadline: Wait = 5s,  // how long it has to get back to normal after a kill
  settle: Wait = 2s,    // how long it then has to stay normal
  log: cli.File?,       // append the stack's output to this file
}

Options is cli.Cli { command as "COMMAND", arguments as "ARGUMENT" }

fn run(options: Options) -> u8 {
  stack = Stack {
    program: options.command.text(),
    arguments: options.arguments.texts(),
    log: options.log?.path(),
  }

  timing = Timing { warmup: options.warmup, deadline: options.deadline, settle: options.settle }
  seen = experiment.undisturbed_run(stack, timing)
  for member in seen.frames[0].members {
    Console.print("{member.command}: {member.pipe_ends?.size else 0} pipe ends")
  }

  0
}

fn main() -> u8 {
  options = cli.read<Options>("killwatch") catch e { return cli.report(e) }
  (exit_code, received) = sockets.until_signal(
    [:int, :term, :hup],
    launch.shutdown_grace * 2,
    () => {
      run(options) catch e {
        if tasks.is_canceled() { 2 } else { io.report(2, "killwatch: {e}") }
      }
    },
  )

  if received is some(signal) { Signals.exit_with_signal(signal) }
  exit_code
}
