import ./faithful
import ./scripted { Life, forked, life, supervised }

// Each run has a helper of 30 ms for each of its command lines, beside the `others`.
fn learned(runs: [List<Text>], others: [Life] = []) -> Helpers {
  Helpers.learn(runs.map(commands => {
    var lives = supervised(others)
    for at, command in commands {
      lives.push(life(100 + at, command, 100ms * at, 100ms * at + 30ms))
    }

    faithful.recorded(lives)
  }))
}

test "a helper is known if any run caught it, and makes nothing else known" (runs: [Bool; 2]) {
  probe = each("sh probe.sh", "sh probe1.sh", "sh 10", "probe")
  helpers = learned(runs.map(is_caught => if is_caught { [probe] } else { [] }))
  expect helpers.has(probe) == runs.has(true)
  expect not helpers.has(each("sh reconnect.sh", "sh", "probe --again", "reconnect", "boss"))
}

test "a helper's numbers may differ, unless several runs show that they don't" {
  expect learned([["probe 1", "probe 2"], ["probe 1", "probe 2"]]).has("probe 3")
  expect learned([["probe --pid 411"], []]).has("probe --pid 502")
  expect learned([["probe --id a7c3"], []]).has("probe --id 9fe1")
  expect not learned([["sleep 0.01"], ["sleep 0.01"]]).has("sleep 0.2")
}

test "so may a word that's new in every run" {
  helpers = learned([["probe /tmp/abc/sock"], ["probe /tmp/xyz/sock"]])
  expect helpers.has("probe /tmp/new/sock") and not helpers.has("probe /tmp/new/log")
}

test "and so may a launch's folder, though only one run caught the helper" {
  first = supervised([life(5, "api /tmp/abc", -1s), life(6, "probe /tmp/abc", 1s, 1030ms)])
  second = supervised([life(5, "api /tmp/xyz", -1s)])
  expect Helpers.learn([faithful.recorded(first), faithful.recorded(second)]).has("probe /tmp/new")
}

test "a job that's caught on its way from a fork to its own command line is no helper" {
  job = life(5, "job", 1s, 2s, parent: 2)
  var lives = forked([life(5, "boss", 1s, 1020ms, parent: 2)]) + job.blank_for(40ms, 0s)
  lives[1].from = 1020ms
  helpers = learned([[], []], lives)
  expect not helpers.has(each("boss", "[sleep]", "job"))
}

test "a brief fork that runs no program is one, and so is a process with no command line" {
  lives =
    forked([life(5, "boss", 1s, 1030ms, parent: 2)]) + life(6, "", 2s, 2030ms).blank_for(30ms, 0s)
  expect learned([[], []], lives).has(each("boss", "[sleep]"))
}
