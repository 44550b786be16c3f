import ./scripted { Life, life, recorded }

fn stack() -> List<Life> {
  var lives: List<Life> = [
    life(2, "/srv/bin/boss"),
    life(3, "/srv/bin/api", parent: 2, writes: [1]),
    life(4, "/srv/bin/ledger", parent: 2, reads: [1]),
  ]

  for at in 0..6 {
    lives.push(life(100 + at, "job {at}", 1s * at, 1s * at + 800ms, parent: 2))
  }

  lives
}

fn normal() -> Baseline {
  Baseline.learn([recorded(stack()), recorded(stack() + [life(200, "cron", 2s, 3s)])])
}

test "the normal state lists roles and connections" {
  expect normal_state(normal()) == """
    ROLE  COUNT    BEHAVIOR        COMMAND
    [1]   1        steady          /srv/bin/boss
    [2]   1        steady          /srv/bin/api
    [3]   1        steady          /srv/bin/ledger
    [4]   1        comes and goes  job #
    [5]   up to 1  rare or brief   cron

    WRITER   READER      CONNECTIONS  BEHAVIOR
    [2] api  [3] ledger  1            steady

    """
}

test "a label is short, and safe to print" {
  roles = [Role { name: "/bin/x \u{1b}[2J " + "é".repeat(30), depth: 1 }]
  expect label(roles, 0) == "[1] x \u{fffd}[2J {"é".repeat(12)}... (fork)"
}
