import ./faithful
import ./scripted { life, payments, relay }
import ./shortcut

test "each steady member and each usual worker gets a turn, but a rare process doesn't" {
  steady = [life(2, "boss"), life(3, "api"), life(4, "api"), life(5, "cron", 2s, 2500ms)]
  normal = shortcut.baseline_of(steady + relay(100, "job", 1s, 800ms))
  roles = normal.roster.roles()
  expect targets(normal, []).map(target => "{roles[target.role].name} {target.place}")
    == ["boss 0", "api 0", "api 1", "job 0"]
}

test "no member of a spared role gets a turn, and the rest keep theirs" {
  normal =
    shortcut.baseline_of([life(2, "boss"), life(3, "api"), life(4, "api"), life(5, "ledger")])
  expect targets(normal, [1]) == [Target { role: 0, place: 0 }, Target { role: 2, place: 0 }]
  expect targets(normal, [0, 2]) == [Target { role: 1, place: 0 }, Target { role: 1, place: 1 }]
  expect targets(normal, [0, 1, 2]) == [] and exit_code([]) == 2
}

test "a failure outweighs a trial that couldn't be made" {
  target = Target { role: 0, place: 0 }
  untested = Trial { target, conclusion: :not_tested(:never_normal) }
  normal = shortcut.baseline_of([life(2, "api")])
  failed = Trial { target, conclusion: :tested(shortcut.findings(normal, [life(2, "api")], 2)) }
  expect exit_code([untested]) == 2 and exit_code([untested, failed]) == 1
}

test "a trial that only the checks failed is a failure" {
  findings = faithful.ledger_trial(faithful.baseline_beside([[], []]), [], payments(until: 1h))
  failed = Trial { target: Target { role: 1, place: 0 }, conclusion: :tested(findings) }
  expect exit_code([failed]) == 1
}
