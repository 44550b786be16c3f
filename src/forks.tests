import ./ancestry { Ancestry }
import ./lineage { Entry }
import ./recording { Forebear }
import ./roles { Role }
import ./scripted { Life, alive_at, forked, life, relay }
import ./shortcut

// No command line is another's title, and nothing is known of how they're used.
fn depths_of(lives: [Life]) -> List<List<Int>> {
  run = shortcut.recorded(lives)
  depths(run, Map.of(run.commands().keys(), kin => (kin, Kind { kin, usage: :other })))
}

fn last_depths(lives: [Life]) -> List<Int> {
  all_depths = depths_of(lives)
  all_depths[all_depths.size - 1]
}

test "a fork is one deeper than its parent, and an exec starts again" {
  lives = [
    life(2, "web"),
    life(3, "web", parent: 2),
    life(4, "web", parent: 3),
    life(5, "helper", parent: 4),
  ]

  expect last_depths(lives) == [0, 1, 2, 0]
}

test "a worker isn't promoted when its master dies" {
  expect last_depths([life(2, "web", until: 100ms), life(3, "web", parent: 2)]) == [1]
  expect last_depths([life(2, "web", 1s, 2s), life(3, "web", 1s, parent: 2)]) == [1]
}

test "a depth is fixed once it has held for a blink, though other members keep changing" {
  lives =
    [life(2, "web", 1s, 2s), life(3, "web", 1s, parent: 2)][..] + relay(9, "job", 100ms, 100ms)
  expect last_depths(lives) == [1, 0]
}

test "a daemon that forks to detach itself is no worker" {
  expect last_depths([life(2, "db", 1s, 1200ms), life(3, "db", 1s, parent: 2)]) == [0]

  var detached = life(3, "db", 1s, parent: 2)
  detached.member.session = 3
  expect last_depths([life(2, "db", 1s, 3s), detached]) == [0]
}

test "an orphaned fork is no copy of an older member, unless it runs exec or stays" {
  (has_run_exec, until, depth) = each((false, 1200ms, 1), (true, 1200ms, 0), (false, 2s, 0))
  var orphan = life(3, "sh", 1s, until)
  orphan.member.has_run_exec = has_run_exec
  expect depths_of([life(2, "sh"), orphan])[1] == [0, depth]
}

test "nor is it a copy when a supervisor in the stack has adopted it" {
  lives = [life(2, "init"), life(3, "sh", parent: 2)][..] + forked([life(4, "sh", 1s, 1200ms, 2)])
  expect depths_of(lives)[1] == [0, 0, 1]
}

test "a job isn't a fork for having run exec between the reads of its status and its command line" {
  job = life(4, "job", 1s, 2s, parent: 2)
  lives = [life(2, "boss"), life(3, "job", parent: 2)][..] + job.caught_in_exec(100ms)
  expect depths_of(lives)[1] == [0, 0, 0]
}

// These times count looks, which are 100 ms apart.
type Length = Int where 6 <= it <= 12
type Ticks = Int where 0 <= it <= 9
type Phase = Int where 0 <= it <= 20

// A job runs exec, or is a fork that has its boss's command line or takes a title of its own.
type Birth = exec | fork | renamed_fork

// A boss runs one job at a time. Each forks, and the fork may fork too. They outlive their parents
// by `overrun`, and are then adopted by the boss or the keeper.
data Stack {
  birth: Birth,
  length: Length,
  rest: Ticks,
  forks_after: Ticks,
  overrun: Ticks,
  is_deep: Bool,
  boss_adopts: Bool,
}

// Returns each process, with the role that it should have.
fn Stack.plan(self) -> List<(Life, Role)> {
  var plan = [(life(2, "boss"), Role { name: "boss", depth: 0 })].map(one => one)
  job = if @birth is :fork {
    Role { name: "boss", depth: 1 }
  } else {
    Role { name: "job", depth: 0 }
  }

  // A fork that's soon left by another fork can't be told from a daemon, and takes its place.
  lead = min(@forks_after, if @birth is :exec and not @is_deep { @length } else { @length - 4 })
  for round in 0..20 {
    start = (@length + @rest) * round
    for depth in 0..if @is_deep { 3 } else { 2 } {
      (pid, from) = (10 + 3 * round + depth, if depth == 0 { start } else { start + lead })
      until = start + @length + (@overrun + 1) * depth
      var one =
        life(pid, job.name, 100ms * from, 100ms * until, if depth == 0 { 2 } else { pid - 1 })
      one.member.has_run_exec = depth == 0 and @birth is :exec
      plan.push((one, Role { ..job, depth: job.depth + depth }))
    }
  }

  plan
}

// Does with a look what a launch does.
fn Ancestry.note(edit self, edit members: List<Member>, uptime: Duration) {
  entries = members.map(member => Entry { id: member.id, parent_pid: member.parent_pid })
  @update(entries, uptime, id => {
    one = try members.first_where(member => member.id == id)
    Forebear { id, session: one.session, command: one.command, has_run_exec: one.has_run_exec }
  })

  @add_forebears(edit members)
}

// Follows a launch through its warm-up, and then records it.
fn Stack.watched(self, warm_up: Int, length: Int) -> Recording {
  lives = @plan().map(one => one.0)
  var known = Ancestry.new(), seen: Recording? = none
  for tick in 0..=warm_up + length {
    alive = alive_at(lives, 100ms * tick)
    var members = alive.map(member => {
      has_parent = member.id.pid == 2 or alive.any(other => other.id.pid == member.parent_pid)
      if has_parent {
        member
      } else {
        Member { ..member, parent_pid: if @boss_adopts { 2 } else { 1 } }
      }
    })

    known.note(edit members, 1h + 100ms * tick)
    if tick == warm_up { seen = Recording.new(1h + 100ms * tick, members) }
    if tick > warm_up and edit seen is some(run) { run.add(100ms * (tick - warm_up), members) }
  }

  seen else panic("the warm-up has ended")
}

test "a job is a job and its fork is a fork, whenever a watch begins and however short it is" (
  stack: Stack,
  warm_ups: [Phase; 3],
) {
  normal = shortcut.baseline_from(warm_ups[..2].map(ticks => stack.watched(ticks, 60)))
  expect normal.roster.roles() == Set.of(stack.plan().map(one => one.1)).keys()
  expected = Map.of(stack.plan(), one => (one.0.member.id, one.1))
  for length in [0, 60] {
    play = normal.roster.cast(stack.watched(warm_ups[2], length))
    for scene in play.scenes {
      for actor in scene.actors { expect play.roles[actor.role] == expected[actor.member.id] }
    }
  }
}

// The roles of one look, long after a launch in which these have come and gone.
fn roles_after(lives: [Life]) -> List<Role> {
  var known = Ancestry.new(), members = List<Member>()
  for tick in 0..=20 {
    members = alive_at(lives, 100ms * tick)
    known.note(edit members, 1h + 100ms * tick)
  }

  look = Recording.new(1h + 2s, members)
  play = roles.Roster.learn([look]).cast(look)
  play.scenes[0].actors.map(actor => play.roles[actor.role])
}

test "a daemon whose launchers waited for it in the warm-up is still no fork" {
  forks = [
    life(3, "db", until: 900ms, parent: 2),
    life(4, "db", parent: 3),
    life(5, "db", parent: 4),
  ]
  expect roles_after([life(2, "db", until: 1s)][..] + forked(forks)).map(role => role.depth)
    == [0, 1]
}

test "a fork is still one if its parent has become another program" {
  parent = life(3, "").cycling([("job", 1s), ("upload", 1h)])
  lives = [life(2, "job")][..] + parent + forked([life(4, "job", parent: 3)])
  expect roles_after(lives).map(role => role.depth) == [0, 0, 1]
}
