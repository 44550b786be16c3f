import ./faithful
import ./scripted { Behavior, Life, life, relay, supervised }
import ./shortcut

fn shards(folder: Str) -> List<Life> {
  [
    life(2, "boss /tmp/{folder}"),
    life(3, "shard 1", parent: 2),
    life(4, "shard 2", parent: 2),
    life(5, "job 17", 1s, 2s, parent: 2),
    life(6, "job 18", 3s, 4s, parent: 2),
  ]
}

fn roster() -> Roster {
  Roster.learn([shortcut.recorded(shards("aXb")), shortcut.recorded(shards("cYd"))])
}

// Returns the role of each member, with a question mark after a stand-in's.
fn roles_of(commands: [Str]) -> List<Text> {
  var lives = List<Life>()
  for at, command in commands { lives.push(life(100 + at, command)) }
  play = roster().cast(shortcut.recorded(lives))
  play.scenes[0].actors.map(actor => {
    play.roles[actor.role].name + if actor.is_stand_in { "?" } else { "" }
  })
}

// ---- Who has which role ----

test "members that stay keep their numbers, and those that come and go share a role" {
  expect roster().roles().map(role => role.name) == ["boss /tmp/*", "shard 1", "shard 2", "job #"]
}

test "a replacement has its role whatever its pid, parent and temporary folder" {
  expect roles_of(["shard 2", "boss /tmp/new", "job 99"]) == ["shard 2", "boss /tmp/*", "job #"]
}

test "an unfamiliar program gets a role of its own" {
  expect roles_of(["pager --urgent", "job 1 retry"]) == ["pager --urgent", "job 1 retry"]
}

test "a master and its forks have different roles" {
  lives = [life(2, "web"), life(3, "web", parent: 2), life(4, "web", parent: 2)]
  expect Roster.learn([shortcut.recorded(lives), shortcut.recorded(lives)]).roles()
    == [Role { name: "web", depth: 0 }, Role { name: "web", depth: 1 }]
}

test "an unfamiliar fork doesn't fill its parent's role" {
  play = roster().cast(shortcut.recorded([life(2, "job 1"), life(3, "job 1", parent: 2)]))
  expect play.scenes[0].actors.map(actor => play.roles[actor.role])
    == [Role { name: "job #", depth: 0 }, Role { name: "job 1", depth: 1 }]
}

test "jobs that are caught with no command line as they end have no other role" {
  var jobs = List<Life>()
  for slot in 0..8 {
    series = relay(100 * (slot + 1), "job 0.3", 300ms, 300ms, from: 40ms * slot - 1s)
    jobs += series.flat_map(job => job.blank_for(0s, 20ms))
  }

  normal = faithful.baseline_beside([jobs, jobs])
  expect normal.roster.roles().map(role => role.name) == ["boss", "ledger", "job 0.3"]

  // Nobody is killed after a look that found one so, and the trial waits for another.
  expect not normal.allows(normal.roster.cast(faithful.recorded(supervised(jobs))).scenes[0])
  found = faithful.ledger_trial(normal, jobs.filter(one => one.until > 20ms))
  expect found.roles == normal.roster.roles() and found.verdict == :recovered(20ms)
}

// ---- Seats and stand-ins ----

test "a replacement with a new number takes the vacant seat" {
  expect roles_of(["shard 3", "shard 1"]) == ["shard 2?", "shard 1"]
  expect roles_of(["shard 3", "shard 4", "shard 5"]) == ["shard 1?", "shard 2?", "shard 1?"]
}

test "a role has as many seats as it had members at every look" {
  lives = [life(2, "shard 1"), life(3, "shard 2"), life(4, "shard 2"), life(5, "shard 1", 1s, 2s)]
  known = Roster.learn([shortcut.recorded(lives)])
  trial = [life(2, "shard 1"), life(3, "shard 2"), life(6, "shard 3")]
  expect known.cast(shortcut.recorded(trial)).scenes[0].actors.map(actor => actor.role) == [0, 1, 1]
}

test "a vacant seat stays so if a newcomer also fits a role that comes and goes" {
  known = Roster.learn([shortcut.recorded([life(2, "shard 1"), life(3, "shard 7", 1s, 2s)])])
  play = known.cast(shortcut.recorded([life(4, "shard 2")]))
  expect play.roles[play.scenes[0].actors[0].role].name == "shard #"
}

test "a second copy of one shard doesn't stand in for the other" {
  expect roles_of(["shard 1", "shard 1"]) == ["shard 1", "shard 1"]
}

test "a word in a number's place is no replacement" {
  expect roles_of(["shard 1", "shard repair"]) == ["shard 1", "shard repair"]
}

// ---- Random tokens ----

// Jobs with gaps between them, each with a random token.
fn jobs_with(tokens: [Text]) -> Recording {
  var lives: List<Life> = [life(2, "boss")]
  for at, token in tokens {
    lives.push(life(10 + at, "job {token} -n 5", 1s * at, 1s * at + 800ms))
  }

  shortcut.recorded(lives)
}

test "a job has its role though its random token happens to be all digits" {
  known = Roster.learn([jobs_with(["3fa9c2", "b7e01d"]), jobs_with(["c44f0a", "9d2e8b"])])
  expect known.cast(jobs_with(["481920"])).roles == known.roles()
}

type HexDigit = Int where 0 <= it <= 15
type Token = [HexDigit; 3]
type Tokens = List<Token> where it.size <= 4

fn spelled(tokens: [Token]) -> List<Text> {
  tokens.map(token => token.map(digit => digit.hex(1)).join(""))
}

// Each run has one token that's like nothing in the other, which is what shows them to be random.
// The rest are short, so that they often look alike by chance.
test "jobs that differ only in a random token have one role" (runs: [Tokens; 2], trial: Tokens) {
  first = spelled(runs[0])
  second = spelled(runs[1]).filter(token => not first.has(token))  // A word in both is no token.
  known = Roster.learn([jobs_with(first + ["3fa9c2"]), jobs_with(second + ["b7e01d"])])
  expect known.cast(jobs_with(spelled(trial))).roles.map(role => role.name)
    == ["boss", "job * -n #"]
}

// ---- Stamps, and the numbers that tell shards apart ----

test "shards keep their roles when a number that they share changes" {
  known =
    Roster.learn([shortcut.recorded([life(2, "shard 1 at 1447"), life(3, "shard 2 at 1447")])])
  later = [life(2, "shard 2 at 1448"), life(3, "shard 2 at 1448"), life(4, "shard 1 at 1448")]
  expect known.cast(shortcut.recorded(later)).scenes[0].actors
      .map(actor => (actor.role, actor.is_stand_in))
    == [(1, true), (1, true), (0, true)]
}

test "a newcomer whose own number is new still takes the vacant seat, whatever its stamp" {
  known =
    Roster.learn([shortcut.recorded([life(2, "shard 1 at 1447"), life(3, "shard 2 at 1447")])])
  later = [life(2, "shard 3 at {each(1447, 1448)}"), life(3, "shard 1 at 1448")]
  expect known.cast(shortcut.recorded(later)).scenes[0].actors.map(actor => actor.role) == [1, 0]
}

test "a stamp that changes between the undisturbed runs is masked, and a shard's number isn't" {
  runs = [1, 2].map(stamp => {
    shortcut.recorded(
      [1, 2].map(shard => life(shard + 1, "app {stamp} v7-{stamp} shard-{shard}-{stamp}"))
    )
  })

  expect Roster.learn(runs).roles().map(role => role.name)
    == ["app * v#-# shard-1-#", "app * v#-# shard-2-#"]
}

test "a shard's number isn't a stamp for being the only one in a run's rare titles" {
  runs = [1, 2].map(busy => {
    titles = [
      ("shard {busy}: idle", 2s),
      ("shard {busy}: step 1", 1s),
      ("shard {busy}: step 2", 1s),
    ]
    working = life(2, "").cycling(titles.map(one => (one.0[..], one.1)))
    shortcut.recorded(working + [life(3, "shard {3 - busy}: idle")])
  })

  expect Roster.learn(runs).roles().map(role => role.name) == ["shard 1: idle", "shard 2: idle"]
}

test "a title that only one shard showed doesn't make another shard that one" {
  first = life(2, "").cycling([("shard 1: idle", 1s), ("shard 1: busy", 1s)])
  second = life(3, "").cycling([("shard 2: idle", 1s), ("shard 2: saving", 1s)])
  known = Roster.learn([shortcut.recorded(first + second)])
  later = [life(2, "shard 1: idle"), life(3, "shard 2: busy")]
  expect known.cast(shortcut.recorded(later)).scenes[0].actors.map(actor => actor.role) == [0, 1]
}

test "a digit that happens to recur in a random word tells no shard apart" {
  runs = [["a7c", "qrs"], ["x7yz9", "tuv"]].map(tokens => {
    shortcut.recorded([
      life(2, "shard 1 at 1447 {tokens[0]}"),
      life(3, "shard 2 at 1447 {tokens[1]}"),
    ])
  })

  later = [life(2, "shard 2 at 1448 k5m"), life(3, "shard 1 at 1448 fgh")]
  expect Roster.learn(runs).cast(shortcut.recorded(later)).scenes[0].actors.map(actor => actor.role)
    == [1, 0]
}

// ---- Numbers in the first word ----

test "a worker that's numbered in its first word is replaced by the next" {
  known = Roster.learn([shortcut.recorded([life(2, "worker-1 inf")])])
  expect known.cast(shortcut.recorded([life(3, "worker-2 inf")])).scenes[0].actors
      .map(actor => (actor.role, actor.is_stand_in))
    == [(0, true)]
}

// Ways to number a worker, `W`, in its first word. `N` is a job's number.
table Numbering | resting: Str            | working: Str {
  suffix        | "worker-W inf"          | "worker-W inf"
  folder        | "/srv/W/python3 app.py" | "/srv/W/python3 app.py"
  alone         | "W"                     | "W"
  titled        | "worker-W: idle"        | "worker-W: busy"
  counting      | "N/W done"              | "N/W done"
}

type Number = Int where 1 <= it <= 9

// Workers that follow one another with rising numbers, each for this long.
data Workers { numbering: Numbering, prefix: Text, count: Int, each_lives: Duration }

fn Workers.lives(self, first: Int, pid: Int = 10, from: Duration = 0s) -> List<Life> {
  var lives = List<Life>(), number = first
  for lane in 0..@count {
    for one in relay(pid + 100 * lane, "", @each_lives, @each_lives, from) {
      titles = [@numbering.resting, @numbering.working].map(title => {
        @prefix + title.replace("W", "{number}")
      })

      lives += one.cycling([(titles[0][..], 300ms), (titles[1][..], 200ms)], job: 20)
      number += 1
    }
  }

  lives
}

// Returns how each role behaves, and who has which role once the first worker has been replaced.
fn Workers.casting(self, firsts: [Number; 3], newcomer: Int) -> (Behavior, List<List<Int>>) {
  normal = shortcut.baseline_from(firsts[..2].map(first => shortcut.recorded(@lives(first))))
  lives = @lives(firsts[2]) + Workers { ..self, count: 1 }.lives(newcomer, pid: 900, from: 100ms)
  scenes = shortcut.observed(normal, lives, 10).scenes
  (Behavior.of(normal), scenes.map(scene => scene.actors.map(actor => actor.role)))
}

test "a number counts the same in the first word as in a later one" (
  numbering: Numbering,
  firsts: [Number; 3],
  newcomer: Number,
) {
  workers = Workers { numbering, prefix: "", count: each(1, 2), each_lives: each(1200ms, 1h) }
  expect workers.casting(firsts, newcomer)
    == Workers { ..workers, prefix: "run " }.casting(firsts, newcomer)
}

test "a first word is only listed with its numbers masked if it varied" {
  lives = relay(100, "/opt/v2/python3 job 7", 1s, 800ms)
    + life(2, "").cycling([("s3sync idle", 4s), ("copying 5", 4s)])
    + life(3, "").cycling([("copying 5", 4s), ("s3sync idle", 4s)])
    + [life(4, "worker-1 0.7", until: 1s), life(5, "worker-2 0.7", 1s, 2s)]
  known = Roster.learn([shortcut.recorded(lives), shortcut.recorded(lives)])
  expect known.roles().map(role => role.name)
    == ["s3sync idle", "worker-# #.#", "/opt/v2/python3 job #"]
  expect known.titles_of(0) == ["s3sync idle", "copying #"]
  expect known.titles_of(2) == ["/opt/v2/python3 job #"]
  expect known.cast(shortcut.recorded(lives)).roles == known.roles()
}
