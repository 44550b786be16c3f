// What needs real processes is tested by the scripts in test/.
import server/scenarios { run_command }

test "a wrong command line is refused before anything is launched" with scenarios {
  scenarios.run(main, autostart: false, () => {
    (arguments, message) = each(
      ("", "COMMAND"),
      ("--runs 1 stack", "--runs: has to be at least 2"),
      ("--settle 0s stack", "--settle: has to be more than zero"),
      ("--deadline soon stack", "--deadline has to be a length of time"),
      ("--check '' stack", "--check: can't be blank"),
      ("--check ' \t' stack", "--check: can't be blank"),
      ("--spare '' stack", "--spare: can't be blank"),
      ("--spare 'sh *' --spare ' ' stack", "--spare: can't be blank"),
      ("--check-timeout 1s stack", "--check-timeout needs a --check"),
      ("--check true --check-timeout 0s stack", "--check-timeout: has to be more than zero"),
    )

    refused = run_command(arguments)
    expect refused.exit_code == 2 and refused.stdout == ""
    expect refused.stderr.contains(message)
  })
}
