import ./scripted { Life, forked, life, recorded, relay }

fn last_depths(lives: [Life]) -> List<Int> {
  all_depths = depths(recorded(lives), command => command, _ => :other)
  all_depths[all_depths.size - 1]
}

test "a fork is one deeper than its parent, and an exec starts again" {
  lives = [
    life(2, "web"),
    life(3, "web", parent: 2),
    life(4, "web", parent: 3),
    life(5, "helper", parent: 4),
  ]

  expect last_depths(lives) == [0, 1, 2, 0]
}

test "a worker isn't promoted when its master dies" {
  expect last_depths([life(2, "web", until: 100ms), life(3, "web", parent: 2)]) == [1]
  expect last_depths([life(2, "web", 1s, 2s), life(3, "web", 1s, parent: 2)]) == [1]
}

test "a depth is fixed once it has held for a blink, though other members keep changing" {
  lives =
    [life(2, "web", 1s, 2s), life(3, "web", 1s, parent: 2)][..] + relay(9, "job", 100ms, 100ms)
  expect last_depths(lives) == [1, 0]
}

test "a daemon that forks to detach itself is no worker" {
  expect last_depths([life(2, "db", 1s, 1200ms), life(3, "db", 1s, parent: 2)]) == [0]

  var detached = life(3, "db", 1s, parent: 2)
  detached.member.session = 3
  expect last_depths([life(2, "db", 1s, 3s), detached]) == [0]
}

test "an orphaned fork is no copy of an older member, unless it runs exec or stays" {
  (has_run_exec, until, depth) = each((false, 1200ms, 1), (true, 1200ms, 0), (false, 2s, 0))
  var orphan = life(3, "sh", 1s, until)
  orphan.member.has_run_exec = has_run_exec
  expect depths(recorded([life(2, "sh"), orphan]), command => command, _ => :other)[1] == [0, depth]
}

test "nor is it a copy when a supervisor in the stack has adopted it" {
  lives = [life(2, "init"), life(3, "sh", parent: 2)][..] + forked([life(4, "sh", 1s, 1200ms, 2)])
  expect depths(recorded(lives), command => command, _ => :other)[1] == [0, 0, 1]
}

test "a job isn't a fork for having run exec between the reads of its status and its command line" {
  job = life(4, "job", 1s, 2s, parent: 2)
  lives = [life(2, "boss"), life(3, "job", parent: 2)][..] + job.caught_in_exec(100ms)
  expect depths(recorded(lives), command => command, _ => :other)[1] == [0, 0, 0]
}
