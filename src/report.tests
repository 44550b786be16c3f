import ./checks { Outcome }
import ./faithful
import ./scripted { Life, lanes, life, payments, relay }
import ./shortcut

fn stack() -> List<Life> {
  var lives: List<Life> = [
    life(2, "/srv/bin/boss"),
    life(3, "/srv/bin/api", parent: 2, writes: [1]),
    life(4, "/srv/bin/ledger", parent: 2, reads: [1]),
  ]

  for at in 0..6 {
    lives.push(life(100 + at, "job {at}", 1s * at, 1s * at + 800ms, parent: 2))
  }

  lives
}

fn normal() -> Baseline {
  shortcut.baseline_from([
    shortcut.recorded(stack()),
    shortcut.recorded(stack() + [life(200, "cron", 2s, 3s)]),
  ])
}

test "the normal state lists roles and connections" {
  expect normal_state(normal()) == """
    ROLE  COUNT    BEHAVIOR        COMMAND
    [1]   1        steady          /srv/bin/boss
    [2]   1        steady          /srv/bin/api
    [3]   1        steady          /srv/bin/ledger
    [4]   1        comes and goes  job #
    [5]   up to 1  rare or brief   cron

    WRITER   READER      CONNECTIONS  BEHAVIOR
    [2] api  [3] ledger  1            steady

    What's rare or brief isn't killed, and isn't missed if it stays away.

    """
}

test "a role with several titles lists them, the longest shown first" {
  worker = life(2, "").cycling([("worker 1: job N", 200ms), ("worker 1: idle", 600ms)])
  mailers = relay(100, "", 1200ms, 1s).flat_map(one => {
    one.cycling([("mailer 1: idle", 200ms), ("mailer 1: sending", 400ms)])
  })

  expect normal_state(shortcut.baseline_of(worker + mailers)) == """
    ROLE  COUNT  BEHAVIOR        COMMAND
    [1]   1      steady          worker 1: idle | worker 1: job # (2 titles)
    [2]   1      comes and goes  mailer #: sending | mailer #: idle (2 titles)

    No pipes connect the members.

    """
}

fn trial_of(role: RoleId, lives: [Life], victim: Int) -> Trial {
  findings = shortcut.findings(normal(), lives, victim)
  Trial { target: Target { role, place: 0 }, conclusion: :tested(findings) }
}

test "the results have a row for each trial, and say what went wrong" {
  var both_restart = stack()
  both_restart[2].until = 200ms
  both_restart.push(life(5, "/srv/bin/api", 300ms, writes: [2]))
  both_restart.push(life(6, "/srv/bin/ledger", 300ms, reads: [2]))
  trials = [
    trial_of(
      0,
      stack() + [life(5, "/srv/bin/boss", 4500ms), life(6, "/srv/bin/ledger", 1s, 2s)],
      2,
    ),
    trial_of(1, both_restart, 3),
    trial_of(2, stack() + [life(5, "/srv/bin/ledger", 300ms, reads: [2])], 4),
    Trial { target: Target { role: 3, place: 0 }, conclusion: :not_tested(:never_normal) },
  ]

  expect results(normal(), trials) == """
    KILLED      RECOVERY    KNOCK-ON  DUPLICATES  STRANDED
    [1] boss    FAILED      0         1           0
    [2] api     0.30s       1         0           0
    [3] ledger  FAILED      0         0           1
    [4] job #   not tested

    Killing [1] boss:
      killed: [1] boss, back at 4.50s
      duplicated: 1 extra of [3] ledger, for a while
      unsettled: [1] boss, until 4.50s

    Killing [2] api:
      killed: [2] api, back at 0.30s
      fell with it: 1 of [3] ledger by 0.20s, back at 0.30s

    Killing [3] ledger:
      killed: [3] ledger, back at 0.30s
      stranded: 1 of [2] api, writing to a dead [3] ledger
      not normal: pipes from [2] api to [3] ledger, 0 at the end and usually 1

    Killing [4] job #:
      nothing was killed, since this launch never looked normal with that member present

    The stack recovered in 1 of 4 trials.

    """
}

test "the results count every casualty, and tell of readers that are left without a writer" {
  readers = [life(2, "sink", reads: [1]), life(3, "sink", reads: [2])]
  writers = [life(4, "source", writes: [1]), life(5, "source", writes: [2])]
  usual = shortcut.baseline_of(readers[..] + writers + [life(6, "cache"), life(7, "cache")])
  lives = readers[..]
    + writers
    + [life(6, "cache", until: 1s), life(7, "cache", until: 1s)]
    + [life(8, "source", 1s, writes: [1]), life(9, "cache", 2s), life(10, "cache", 2s)]
  found = shortcut.findings(usual, lives, 5)
  tried = Trial { target: Target { role: 1, place: 1 }, conclusion: :tested(found) }
  expect results(usual, [tried]) == """
    KILLED              RECOVERY  KNOCK-ON  DUPLICATES  STRANDED
    [2] source, 2 of 2  FAILED    2         0           1

    Killing [2] source, 2 of 2:
      killed: [2] source, back at 1.00s
      fell with it: 2 of [3] cache by 1.00s, back at 2.00s
      stranded: 1 of [1] sink, reading from a dead [2] source
      not normal: readers on the pipes from [2] source to [1] sink, 1 at the end and usually 2

    The stack recovered in 0 of 1 trial.

    """
}

test "each spared role has a line just above the summary, even a rare one" {
  restarted = stack() + [life(5, "/srv/bin/ledger", 300ms, reads: [1])]
  expect results(normal(), [trial_of(2, restarted, 4)], spared: [0, 1, 3, 4]) == """
    KILLED      RECOVERY  KNOCK-ON  DUPLICATES  STRANDED
    [3] ledger  0.30s     0         0           0

    Killing [3] ledger:
      killed: [3] ledger, back at 0.30s

    Spared: [1] boss
    Spared: [2] api
    Spared: [4] job #
    Spared: [5] cron
    The stack recovered in 1 of 1 trial.

    """
}

test "with no trials, the results say whether sparing is why" {
  pair = shortcut.baseline_of([life(2, "api"), life(3, "api")])
  expect results(pair, [], spared: [0]) == "Spared: [1] api\nSparing left no trial to run.\n"

  rare = shortcut.baseline_of([
    life(2, "setup", until: 1s),
    life(3, "cron", 2s, 3s),
    life(4, "cron", 5500ms),
  ])
  too_brief = "No member stays long enough, or often enough, to be killed.\n"
  expect results(rare, []) == too_brief
  expect results(rare, [], spared: [0]) == "Spared: [1] setup\n{too_brief}"
}

// The details of the ledger's trial, apart from the line about the ledger itself.
fn details(routine: [Life], lives: [Life]) -> List<Text> {
  usual = faithful.baseline_beside([copy routine, copy routine])
  copy story(usual, faithful.ledger_trial(usual, lives))[1..]
}

test "the details name and count what's unfamiliar after the deadline, also in a recovery" {
  command = "/srv/bin/notify --channel operations --urgent"
  lives = [
    life(5, "restore", 100ms, 1s),
    life(6, command, 1s, 1200ms),
    life(7, command, 2500ms, 2620ms),
  ]
  expect details([], lives) == ["unfamiliar after the deadline: 1 of [4] {command}"]
}

test "they say why unfamiliar processes failed the trial" {
  expect details([], relay(100, "notify", 700ms, 120ms, from: 2500ms, until: 3500ms)) == [
    "unfamiliar after the deadline: 2 of [3] notify",
    "not normal: unfamiliar processes came back at 3.20s; after the deadline they get one stay of 250ms",
  ]

  turns = relay(100, "resolve", 400ms, 200ms, 20ms) + relay(200, "connect", 400ms, 200ms, 220ms)
  expect details([], turns) == [
    "unfamiliar after the deadline: 6 of [4] connect",
    "unfamiliar after the deadline: 5 of [3] resolve",
    "not normal: unfamiliar processes stayed from 0.02s to 4.00s; after the deadline they get one stay of 250ms",
  ]
}

test "they don't name a routine job, a helper, or what was over by the deadline" {
  routine = relay(100, "reconnect", 500ms, 200ms)
  expect details(routine, routine) == []
  expect details(relay(100, "probe", 300ms, 30ms), relay(100, "probe", 300ms, 120ms, 100ms)) == []
  expect details([], relay(100, "reconnect", 500ms, 200ms, from: 20ms, until: 1500ms)) == []
}

test "they give the average of a pool that's short, and its usual one" {
  pool = lanes(8, 125ms, 800ms, 200ms)
  expect details(pool.flat_map(lane => lane), pool[1..].flat_map(lane => lane))
    == ["not normal: [3] job, 5.6 on average and usually 6.4"]
}

test "with a check, the results count the bad ones, and say when the stack worked again" {
  usual = faithful.baseline_beside([[], []])
  target = Target { role: 1, place: 0 }
  double = [life(5, "ledger", 20ms, parent: 2)]
  trials = [
    Trial { target, conclusion: :tested(faithful.ledger_trial(usual, [], payments())) },
    Trial { target, conclusion: :tested(faithful.ledger_trial(usual, [], payments(until: 1s))) },
    Trial {
      target,
      conclusion: :tested(faithful.ledger_trial(usual, [], payments(2800ms, 3200ms))),
    },
    Trial {
      target,
      conclusion: :tested(faithful.ledger_trial(usual, double, payments(until: 1h))),
    },
    Trial { target, conclusion: :not_tested(:no_passing_check(Outcome { ending: :timed_out })) },
  ]

  expect results(usual, trials, has_check: true) == """
    KILLED      RECOVERY    KNOCK-ON  DUPLICATES  STRANDED  BAD-CHECKS
    [2] ledger  0.02s       0         0           0         0
    [2] ledger  1.04s       0         0           0         7
    [2] ledger  FAILED      0         0           0         3
    [2] ledger  FAILED      0         1           0         30
    [2] ledger  not tested

    Killing [2] ledger:
      killed: [2] ledger, back at 0.02s

    Killing [2] ledger:
      killed: [2] ledger, back at 0.02s
      bad checks: 7 of 30; the first ended at 0.13s and the last at 0.91s
      the last bad check ended with exit code 7, and last wrote `ledger unreachable`
      the stack worked again at 1.04s

    Killing [2] ledger:
      killed: [2] ledger, back at 0.02s
      bad checks: 3 of 30; the first ended at 2.86s and the last at 3.12s
      the last bad check ended with exit code 7, and last wrote `ledger unreachable`
      the stack worked again at 3.25s
      only the checks failed: the processes were back to normal at 0.02s

    Killing [2] ledger:
      killed: [2] ledger, back at 0.02s
      duplicated: 1 extra of [2] ledger, 1 still there at the end
      not normal: [2] ledger, 2 at the end and usually 1
      bad checks: 30 of 30; the first ended at 0.13s and the last at 3.90s
      the last bad check ended with exit code 7, and last wrote `ledger unreachable`
      the stack never worked again

    Killing [2] ledger:
      nothing was killed, since the latest check timed out

    The stack recovered in 2 of 5 trials.

    """
}

test "a label is short, and safe to print" {
  roles = [Role { name: "/bin/x \u{1b}[2J " + "é".repeat(30), depth: 1 }]
  expect label(roles, 0) == "[1] x \u{fffd}[2J {"é".repeat(12)}... (fork)"
}
