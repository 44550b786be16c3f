import ./report
import ./scripted { Life, forked, life, relay }
import ./shortcut

test "a star stands for any run of characters, and the whole command has to match" {
  expect matches(each("tailer 999", "tailer*", "*999", "*", "t*r*9", "*tailer 999**"), "tailer 999")
  expect not matches(each("tailer", "999", "Tailer*", "tailer 999 ", "*99*99"), "tailer 999")
}

test "any other character stands for itself" {
  pattern = each("tailer 99?", "tailer 99[9]", `tailer 99\9`, "tailer 99.", `tailer {999,9}`)
  expect not matches(pattern, "tailer 999") and matches(pattern, pattern)
  expect matches(`a\*`, `a\b`) and not matches(`a\*`, "a*")
}

// README.md's rule for a pattern, a character at a time.
fn slowly_matches(pattern: [Char], command: [Char]) -> Bool {
  first = pattern.first() else return command.is_empty()
  if first == '*' {
    slowly_matches(pattern[1..], command)
      or (not command.is_empty() and slowly_matches(pattern, command[1..]))
  } else {
    command.first() == first and slowly_matches(pattern[1..], command[1..])
  }
}

test "every short pattern matches just what a slow model says" {
  var texts: List<Text> = [""]
  for _ in 0..4 {
    texts = texts.flat_map(text => ["a", "é", "*", "?", `\`].map(last => text + last))
    texts.push("")
  }

  for pattern in texts {
    for command in texts {
      expect matches(pattern, command) == slowly_matches(pattern.char_list(), command.char_list())
    }
  }
}

fn spared(lives: [Life], patterns: [Text]) -> List<RoleId> {
  roles_matching(report.listed_commands(shortcut.baseline_of(lives).roster), patterns)
}

fn stack() -> List<Life> {
  [life(2, "sh stack.sh"), life(3, "tailer 999"), life(4, "ledger 999")]
}

test "the spared roles come once each, in their own order" {
  expect spared(stack(), []) == []
  expect spared(stack(), ["tailer*", "sh stack.sh"]) == [0, 1]
  expect spared(stack(), ["sh stack.sh", "*.sh"]) == [0]
  expect spared(stack(), ["*"]) == [0, 1, 2]
}

test "each pattern that matches no role is quoted" {
  _ = spared(stack(), ["tailer", "sh stack.sh", "tailer 99?"]) catch e {
    expect "{e}" == "--spare: no role's whole COMMAND matches `tailer` or `tailer 99?`"
    return
  }

  expect false
}

test "a fork's note is a part of its command" {
  lives = [life(2, "app mailer")][..] + forked([life(3, "app mailer", parent: 2)])
  expect spared(lives, ["*mailer"]) == [0]
  expect spared(lives, ["*mailer (fork)"]) == [1]
  expect spared(lives, ["*mailer*"]) == [0, 1]
}

test "any one title spares its role, with the role's note" {
  titles = [("worker: idle", 600ms), ("worker: busy", 200ms)]
  lives = life(2, "").cycling(titles) + forked(life(3, "", parent: 2).cycling(titles))
  title = each("worker: idle", "worker: busy")
  expect spared(lives, [title]) == [0] and spared(lives, ["{title} (fork)"]) == [1]
  expect spared(lives, [each("*idle*busy*", "*(2 titles)")]) fails Unmatched { .. }
}

test "a command is matched as it's listed, and not as its label shortens it" {
  long = "/srv/bin/boss --config /etc/payments/boss.toml"
  jobs = relay(100, "job 7", 1s, 800ms)
  lives = [life(2, long), life(3, "sh -c a\nb\u{200e}"), life(4, "cron", 2s, 2500ms)][..] + jobs
  expect spared(lives, [long, "sh -c a\u{fffd}b", "job #", "cron"]) == [0, 1, 2, 3]
  expect spared(lives, [each("boss*", "job 7")]) fails Unmatched { .. }
}
