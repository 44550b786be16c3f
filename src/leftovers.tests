import ./scripted { Life, life, relay }
import ./shortcut

fn pair() -> List<Life> {
  [life(2, "api 1", writes: [1]), life(3, "ledger", reads: [1])]
}

fn duplicates_after(newcomers: [Life]) -> List<Duplicate> {
  normal = shortcut.baseline_of(pair())
  duplicates(normal, shortcut.observed(normal, pair() + newcomers, 2))
}

// Who is stranded when process 2 is killed.
fn strandings(undisturbed: [Life], trial: [Life]) -> List<Stranding> {
  normal = shortcut.baseline_of(undisturbed)
  seen = shortcut.observed(normal, trial, 2)
  stranded(normal, seen, losses.find(normal, seen), 2s).keys()
}

const ledger_on_api = Stranding { role: 1, side: :reading, partner: 0 }

test "a duplicate is reported whether or not it stays, and a replacement or a stranger isn't one" {
  back = life(4, "api 1", 1s)
  expect duplicates_after([back, life(5, "pager", 1s)]) == []
  expect duplicates_after([back, life(5, "ledger", 1s)])
    == [Duplicate { role: 1, extra: 1, left: 1 }]
  expect duplicates_after([back, life(5, "api 2", 1s, 2s)])
    == [Duplicate { role: 0, extra: 1, left: 0 }]
}

test "a routine extra at the last look isn't a duplicate that's still there" {
  pool = [life(2, "api")][..] + relay(100, "job", 1s, 1s)
  normal = shortcut.baseline_of(pool)
  trial = pool + [life(200, "job", 1s, 3s), life(201, "job", 6s)]
  expect duplicates(normal, shortcut.observed(normal, trial, 2))
    == [Duplicate { role: 1, extra: 1, left: 0 }]
}

test "a replacement with another number is pointed out" {
  seen = shortcut.observed(shortcut.baseline_of(pair()), pair() + [life(4, "api 2", 1s)], 2)
  expect stand_ins(seen) == [StandIn { role: 0, command: "api 2" }]
}

test "a survivor is stranded unless a replacement joins its pipe and stays" {
  expect strandings(pair(), pair()) == [ledger_on_api]
  expect strandings(pair(), pair() + [life(4, "api 1", 1s, writes: [2])]) == [ledger_on_api]
  expect strandings(pair(), pair() + [life(4, "api 1", 1s, 2s, writes: [1])]) == [ledger_on_api]
  expect strandings(pair(), pair() + [life(4, "api 1", 1s, writes: [1])]) == []
  expect strandings(pair(), pair() + [life(4, "api 1", 1s, 5s, writes: [1])]) == []
}

test "a supervisor that keeps both ends doesn't hide a stranded reader" {
  stack = pair() + [life(4, "boss", writes: [1], reads: [1])]
  expect strandings(stack, stack) == [ledger_on_api, Stranding { ..ledger_on_api, role: 2 }]
}

// The supervisor is process 2, so it's the one that's killed.
fn kept_pipe() -> List<Life> {
  [
    life(2, "boss", writes: [1], reads: [1]),
    life(3, "api", writes: [1]),
    life(4, "ledger", reads: [1]),
  ]
}

test "members that still have each other aren't stranded when the keeper of their pipe dies" {
  newcomers: List<Life> = each([], [life(5, "boss", 1s)])
  expect strandings(kept_pipe(), kept_pipe() + newcomers) == []
}

test "a member is stranded if its partner falls with the keeper of their pipe" {
  var trial = kept_pipe()
  trial[1].until = 1s
  expect strandings(kept_pipe(), trial) == [
    Stranding { role: 2, side: :reading, partner: 0 },
    Stranding { role: 2, side: :reading, partner: 1 },
  ]
}

test "a server that opens its pipe both ways strands its client, even if a supervisor does too" {
  var stack: List<Life> = [life(2, "server", writes: [1], reads: [1]), life(3, "api", writes: [1])]
  if each(false, true) { stack.push(life(4, "boss", writes: [1], reads: [1])) }
  expect strandings(stack, stack).has(Stranding { role: 1, side: :writing, partner: 0 })
}

test "another writer doesn't hide a dead one" {
  stack = pair() + [life(4, "cron", writes: [1])]
  expect strandings(stack, stack) == [ledger_on_api]
}

test "a survivor that lets go of the pipe, or dies, isn't stranded" {
  until_then = [pair()[0], life(3, "ledger", until: 1s, reads: [1])]
  var let_go = life(3, "ledger")
  let_go.from = 1s
  expect strandings(pair(), until_then) == []
  expect strandings(pair(), until_then[..] + [let_go]) == []
}

test "a job's routine exit strands nobody" {
  var stack = [life(2, "api"), life(3, "logger", reads: [1])][..] + relay(100, "job", 1s, 500ms)
  stack[2] = life(100, "job", until: 500ms, writes: [1])
  expect strandings(stack, stack) == []
}

test "a killed job strands nobody if the next one joins the pipe, even briefly" {
  jobs = [life(2, "job", until: 1s, writes: [1]), life(4, "job", 2s, 3s, writes: [1])]
  stack = [life(3, "logger", reads: [1])][..] + jobs
  expect strandings(stack, stack) == []
}

test "a survivor that holds both ends is no partner for itself" {
  stack = [life(2, "peer", writes: [1]), life(3, "peer", writes: [1], reads: [1])]
  expect strandings(stack, stack) == [Stranding { role: 0, side: :reading, partner: 0 }]
}
