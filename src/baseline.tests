import ./census { Link }
import ./scripted { Life, life }
import ./shortcut

fn learned(first: [Life], second: [Life]) -> Baseline {
  shortcut.baseline_from([shortcut.recorded(first), shortcut.recorded(second)])
}

test "members that last are steady, and so are the pipes between them" {
  lives = [
    life(2, "api", writes: [1]),
    life(3, "worker", reads: [1]),
    life(4, "worker", reads: [1]),
  ]
  normal = learned(lives, lives)
  expect normal.habit(:role(1)).bounds == Bounds { floor: 2, ceiling: 2 }
  expect normal.habit(:link(Link { from: 0, to: 1 }, :connections)).bounds.floor == 2

  allows = [lives[..], lives[..2], [life(2, "api"), lives[1], lives[2]]].map(some_lives => {
    normal.allows(normal.roster.cast(shortcut.recorded(some_lives)).scenes[0])
  })

  expect allows == [true, false, false]
}

test "a launch with a spare fork, or with a stranger, isn't fit for a trial" {
  lives = [life(2, "web"), life(3, "web", parent: 2)]
  normal = learned(lives, lives)
  extra = life(4, each("web", "restore"), parent: 2)
  expect not normal.allows(normal.roster.cast(shortcut.recorded(lives + [extra])).scenes[0])
}

test "a role comes and goes if a member left in any run, though its count never moved" {
  (lasting, time) = ([life(2, "worker")], each(3s, 5900ms))
  normal = learned(lasting, [life(2, "worker", until: time), life(3, "worker", time)])
  expect normal.steady(0) == 0 and normal.habit(:role(0)).usual() == 1
}

test "a fork on its way to an exec doesn't unsettle a role" {
  lives = [life(2, "sh"), life(3, "sh", parent: 2)]
  normal = learned(lives, [lives[0], lives[1], life(4, "sh", 1s, 1100ms, parent: 2)])
  expect normal.habit(:role(1)).bounds == Bounds { floor: 1 }
}

test "a role whose pipes can't be read is noted" {
  var vault = life(3, "vault")
  vault.member.pipe_ends = none
  expect learned([life(2, "api"), vault], [life(2, "api"), vault]).hidden.keys() == [1]
}

test "runs that show no normal state are refused" {
  api = life(2, "api")
  expect learned([api], [life(2, "api", until: 5s)]) fails NoBaseline.died_out
  expect learned([api], [api, life(3, "db", 1s)]) fails NoBaseline.still_starting(_)
  expect learned([api], [api, life(3, "api")]) fails NoBaseline.counts_differ(_, 1, 2)
}

test "a member that lasts through one run, and dies for good in another, isn't taken for a job" {
  api = life(2, "api")
  expect learned(
    [api, life(3, "ledger")],
    [api, life(3, "ledger", until: 1s)],
  ) fails NoBaseline.counts_differ(_, 0, 1)
}

// An api that has the ledger's pipe open between each pair of these times.
fn connected(times: [(Duration, Duration)]) -> List<Life> {
  var lives: List<Life> = [life(3, "ledger", reads: [1])], closed = 0s
  for (from, until) in times {
    lives.push(Life { ..life(2, "api"), from: closed, until: from })
    lives.push(Life { ..life(2, "api", writes: [1]), from, until })
    closed = until
  }

  lives + [Life { ..life(2, "api"), from: closed }]
}

test "a connection that's made after the warm-up, and stays, is refused" {
  late = connected([(3s, 1h)])
  expect learned(late, late) fails NoBaseline.still_connecting(Role { name: "api", .. }, _)
}

test "one that's seen to close too, or is only made at a run's edge, isn't" {
  lives = connected(each([(1s, 2s), (3s, 1h)][..], [(200ms, 1h)][..], [(5800ms, 1h)][..]))
  expect learned(lives, lives).steady(0) == 1
}

type Kind = api | worker | job
type Tick = Int where 0 <= it <= 70
data Visit { kind: Kind, from: Tick, ticks: Tick, writes: Bool }
type Visits = List<Visit> where it.size <= 6

// Each kind starts out with one member, which some of the visitors outlive.
fn with_visitors(visits: Visits, first_exit: Duration) -> List<Life> {
  var lives: List<Life> = [
    life(2, "api", reads: [1]),
    life(3, "worker", writes: [1]),
    life(4, "job", until: first_exit, writes: [1]),
  ]

  for at, visit in visits {
    (from, until) = (100ms * visit.from, 100ms * min(60, visit.from + visit.ticks))
    pipes: List<Int> = if visit.writes { [1] } else { [] }
    lives.push(life(10 + at, visit.kind.name, from, until, writes: pipes))
  }

  lives
}

test "nothing that an undisturbed run did is abnormal" (first: Visits, second: Visits, exit: Tick) {
  runs = [first, second].map(visits => shortcut.recorded(with_visitors(visits, 100ms * exit)))
  normal = shortcut.baseline_from(runs)
  for run in runs {
    for feature, spans in census.timelines(normal.roster.cast(run).scenes, normal.habits.keys()) {
      expect normal.habit(feature).normal_from(spans) == 0s
    }
  }
}

type Death = Int where 1 <= it <= 60
type Deaths = List<Death?> where 1 <= it.size <= 3

test "unless they're refused, members that nothing replaces are all tried if they last in any run" (
  runs: [Deaths; 2],
) {
  recordings = runs.map(deaths => {
    var lives: List<Life> = [life(2, "api")]
    for at, death in deaths {
      lives.push(life(3 + at, "ledger", until: 100ms * (death else 99)))
    }

    shortcut.recorded(lives)
  })

  lasting = runs.map(deaths => deaths.count(death => death is none))
  normal = shortcut.baseline_from(recordings) catch _ {
    expect lasting[0] != lasting[1]
    return
  }

  expect normal.habit(:role(1)).usual() >= max(lasting[0], lasting[1])
}

type Opening = Int where 0 <= it <= 56

test "a connection that stays once it's made is missed if it's lost, or else the stack is refused" (
  openings: [Opening; 2],
) {
  runs = openings.map(tick => connected([(100ms * tick, 1h)]))
  normal = learned(runs[0], runs[1]) catch _ {
    expect openings.any(tick => tick > 2)
    return
  }

  lost = census.absent_from(normal.roster.cast(shortcut.recorded(connected([]))).scenes)
  expect normal.habit(:link(Link { from: 0, to: 1 }, :connections)).normal_from(lost) is none
}
