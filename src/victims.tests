import ./scripted { Life, forked, life }
import ./shortcut

// Each job lasts 600 ms, and its fork outlives it by 300 ms. The next job begins after 1 s.
fn jobs() -> List<Life> {
  var lives = List<Life>()
  for at in 0..7 {
    (pid, start) = (100 + 2 * at, 1s * at - 300ms)
    lives.push(life(pid, "job 7", start, start + 600ms))
    lives.append(forked([life(pid + 1, "job 7", start, start + 900ms, parent: pid)]))
  }

  lives
}

// The pids that may be killed for `role`, at a look at each of these times.
fn candidates_at(
  lives: [Life],
  spared: [RoleId],
  role: RoleId,
  times: [Duration],
) -> List<List<Int>> {
  normal = shortcut.baseline_of(lives)
  var chooser = Chooser.new(normal, Target { role, place: 0 }, spared), found = List<List<Int>>()
  for time in times {
    look = lives.map(one => Life { ..one, from: one.from - time, until: one.until - time })
    scene = normal.roster.cast(shortcut.recorded(look, length: 0s)).scenes[0]
    found.push(chooser.candidates(scene).map(member => member.id.pid))
  }

  found
}

test "a spared fork isn't killed in its parent's place, whenever it was orphaned" {
  lives = each(jobs(), forked(jobs()))
  expect candidates_at(lives, [1], 0, [400ms, 800ms, 1400ms, 1800ms]) == [[], [102], [], [104]]
}

test "a job that ran exec is killed at once, though its forks are spared" {
  expect candidates_at(jobs(), [1], 0, [0s]) == [[100]]
}

test "nobody is passed over unless the role's own forks are spared" {
  lives = [life(2, "boss"), life(3, "boss", parent: 2)][..] + each(jobs(), forked(jobs()))
  spared: List<RoleId> = each([], [0], [1])
  expect candidates_at(lives, spared, 2, [0s]) == [[100]]
  expect candidates_at(lives, [2], 3, [0s]) == [[101]]
}

test "a steady member is killed at once, though its forks are spared" {
  lives = forked([life(2, "daemon", -1s), life(3, "daemon", -1s, parent: 2)])
  expect candidates_at(lives, [1], 0, [0s]) == [[2]]
}

test "a fork is its parent's, even if only one of their roles keeps its numbers" {
  always_there = List.filled_by(7, at => life(200 + at, "job 7", 1s * at, 1s * at + 1s))
  normal = shortcut.baseline_of(jobs() + always_there)
  expect normal.roster.roles().map(role => role.name) == ["job 7", "job #"]
  expect spared_forks(normal, [1], 0) == [1]
}
