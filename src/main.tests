// What needs real processes is tested by the scripts in test/.
import server/scenarios { run_command }

test "a wrong command line is refused before anything is launched" with scenarios {
  scenarios.run(main, autostart: false, () => {
    (arguments, message) = each(
      ("", "COMMAND"),
      ("--runs 1 stack", "--runs: has to be at least 2"),
      ("--settle 0s stack", "--settle: has to be more than zero"),
      ("--deadline soon stack", "--deadline has to be a length of time"),
    )

    refused = run_command(arguments)
    expect refused.exit_code == 2 and refused.stdout == ""
    expect refused.stderr.contains(message)
  })
}
