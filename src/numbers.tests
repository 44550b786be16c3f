import ./scripted { Life, life, relay }
import ./shortcut
import ./trial { Findings }

// Ways to show a shard's number, `W`, and a stamp, `S`. `N` is a job's number.
table Style   | resting: Str                   | working: Str {
  plain       | "shard W --started S"          | "shard W --started S"
  stamp_first | "app --started S --shard W"    | "app --started S --shard W"
  clock       | "app --zone 1 --shard W 14:S"  | "app --zone 1 --shard W 14:S"
  one_word    | "app --log 2027-S-shard-W.log" | "app --log 2027-S-shard-W.log"
  first_word  | "shard-W --started S"          | "shard-W --started S"
  titled      | "shard W of S: idle"           | "shard W of S: busy"
  jobs        | "idle --shard W-S"             | "job N --shard W-S"
}

type Shards = Int where 2 <= it <= 3
type Launch = Int where 1 <= it <= 3
type Fate = replaced | missing | doubled | mistaken | disconnected

// With `has_visitors`, others of the same family come and go. `is_reversed` is for the trial.
data Stack { style: Style, shards: Shards, has_visitors: Bool, is_reversed: Bool }

fn Stack.shard(
  self,
  pid: Int,
  number: Int,
  stamp: Int,
  from: Duration = 0s,
  pipe: Int = 1,
) -> List<Life> {
  [resting, working] = [@style.resting, @style.working].map(title => {
    title.replace("W", "{number}").replace("S", "{stamp}")
  }) else panic("there are two")

  var process = life(pid, "", from, reads: [pipe])
  if number == 1 { process = life(pid, "", from, writes: [pipe]) }
  process.cycling([(resting[..], 500ms), (working[..], 300ms)], 100ms * number, job: 100 * pid)
}

fn Stack.pid_of(self, number: Int, is_trial: Bool) -> Int {
  if is_trial and @is_reversed { 19 - number } else { 10 + number }
}

fn Stack.lives(self, stamp: Int, is_trial: Bool) -> List<Life> {
  var lives = List<Life>()
  for number in 1..=@shards { lives += @shard(@pid_of(number, is_trial), number, stamp) }
  if @has_visitors {
    for visit in relay(50, "", 2s, 1700ms) {
      number = visit.member.id.pid
      lives += @shard(number, number, stamp, visit.from, pipe: number)
        .map(one => { Life { ..one, until: min(one.until, visit.until) } })
    }
  }

  lives
}

// `stamps` has those of two undisturbed runs, of a trial's launch, and of what's started in it.
// Returns each process's role at each look, and what's found apart from how things are spelled.
fn Stack.trial(self, stamps: [Int], victim: Int, fate: Fate) -> (List<List<Int>>, Findings) {
  normal = shortcut.baseline_from(
    stamps[..2].map(stamp => shortcut.recorded(@lives(stamp, is_trial: false)))
  )
  again = @shard(20, victim, stamps[3], 200ms)
  newcomers: List<Life> = match fate {
    :replaced => again
    :missing => []
    :doubled => again + @shard(21, victim, stamps[3], 200ms)
    :mistaken => @shard(20, victim % @shards + 1, stamps[3], 200ms)
    :disconnected => @shard(20, victim, stamps[3], 200ms, pipe: 2)
  }

  lives = @lives(stamps[2], is_trial: true) + newcomers
  seen = shortcut.observed(normal, lives, @pid_of(victim, is_trial: true))
  found = Findings.new(normal, seen, shortcut.allowance)
  cast = seen.scenes.map(scene => scene.actors.map(actor => actor.role))
  (cast, Findings { ..found, roles: [], stand_ins: [] })
}

// A stamp may happen to be a number that the stack has elsewhere.
type Stamp = Int where 0 <= it <= 5

test "a change in a number that the shards all share changes no role and no finding" (
  stack: Stack,
  before: Stamp,
  after: Stamp,
  changed_from: Launch,
  victim: u8,
  fate: Fate,
) {
  stamps = List.filled_by(4, at => if at < changed_from { before } else { after })
  number = Int(victim) % stack.shards + 1
  (cast, found) = stack.trial(stamps, number, fate)
  expect (cast, found) == stack.trial([1447; 4], number, fate)
  expect (found.verdict is :recovered(_)) == (fate is :replaced)
}
