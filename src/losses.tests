import ./scripted { Life, life, relay }
import ./shortcut

// Each loss when process 2 is killed, as its role's name, its casualties and when it was back.
fn losses_of(undisturbed: [Life], trial: [Life]) -> List<(Text, Int, Duration?)> {
  normal = shortcut.baseline_of(undisturbed)
  seen = shortcut.observed(normal, trial, 2)
  find(normal, seen).map(loss => (copy seen.roles[loss.role].name, loss.casualties, loss.back_at))
}

const api = life(2, "api")
const api_is_gone: (Text, Int, Duration?) = ("api", 0, none)

test "a steady member that dies is a casualty, however late, and whether or not it returns" {
  stack = [api, life(3, "ledger"), life(4, "cache"), life(5, "mailer")]
  trial = [
    api,
    life(3, "ledger", until: 3s),
    life(4, "cache", until: 200ms),
    life(5, "mailer"),
    life(6, "api", 500ms),
    life(7, "cache", 200ms),
  ]

  expect losses_of(stack, trial)
    == [("api", 0, some(500ms)), ("cache", 1, 200ms), ("ledger", 1, none)]
}

test "a passing fork that shares a steady role is no casualty" {
  stack = [api, life(3, "sh"), life(4, "sh", parent: 3)]
  expect losses_of(stack, stack[..] + [life(5, "sh", until: 100ms, parent: 3)]) == [api_is_gone]
}

test "a job that finishes on time is no casualty, even if no other follows it" {
  stack = [api] + relay(100, "job", 1s, 1s)
  expect losses_of(stack, stack) == [api_is_gone]
  expect losses_of(stack, [api, life(100, "job", until: 1s)]) == [api_is_gone]
}

test "a job that dies younger than any did undisturbed is a casualty" {
  trial = [api, life(99, "job", until: 200ms)][..] + relay(100, "job", 1s, 1s, from: 200ms)
  expect losses_of([api] + relay(100, "job", 1s, 1s), trial) == [api_is_gone, ("job", 1, 200ms)]
}

test "permanent workers that die are casualties, though brief ones share their role" {
  brief = [api] + relay(100, "worker", 500ms, 400ms)
  stack = brief + [life(3, "worker", -2s), life(4, "worker", -2s)]
  trial = brief + [life(3, "worker", -2s, 100ms), life(4, "worker", -2s, 100ms)]
  expect losses_of(stack, trial) == [api_is_gone, ("worker", 2, none)]
}

// Two workers at a time, whose lives are of very different lengths.
fn uneven_pool(until: Duration = 7s) -> List<Life> {
  [api]
    + relay(100, "worker", 400ms, 300ms, until: until)
    + relay(200, "worker", 2s, 2s, until: until)
}

test "workers with irregular lives are casualties only if their number falls unusually" {
  early_exit = [api, life(99, "worker", until: 100ms)][..]
    + relay(100, "worker", 400ms, 300ms)
    + relay(200, "worker", 2s, 2s, from: 200ms)
  expect losses_of(uneven_pool(), early_exit) == [api_is_gone]
  expect losses_of(uneven_pool(), uneven_pool(until: 100ms)) == [api_is_gone, ("worker", 2, none)]
}

test "a pool that's only short of the victim, or was short already, has no casualties" {
  normal = shortcut.baseline_of(uneven_pool())
  one_slot = [api] + relay(100, "worker", 400ms, 300ms)
  (lives, victim) = each((one_slot + [life(200, "worker")], 200), (one_slot, 2))
  expect find(normal, shortcut.observed(normal, lives, victim)).map(loss => loss.casualties) == [0]
}

test "a pool's casualties fell when its number did" {
  normal = shortcut.baseline_of(uneven_pool())
  expect find(normal, shortcut.observed(normal, uneven_pool(until: 1s), 2))[1]
    == Loss { role: 1, casualties: 2, fell_at: 1s, back_at: none }
}

type Ticks = Int where 2 <= it <= 25
data Slot { life: Ticks, gap: Ticks }
type Slots = List<Slot> where it.size <= 3

test "workers that do just what they did undisturbed are never casualties" (slots: Slots) {
  var stack: List<Life> = [api]
  for at, slot in slots {
    stack += relay(100 * (at + 1), "worker", 100ms * (slot.life + slot.gap), 100ms * slot.life)
  }

  expect losses_of(stack, stack) == [api_is_gone]
}

type Errand = Int where 3 <= it <= 10
type Gap = Int where 0 <= it <= 7
type Fates = List<Ticks?> where 1 <= it.size <= 3

test "the casualties are just the permanent workers that fell, whatever errands run beside them" (
  errand: Errand,
  gap: Gap,
  fates: Fates,
) {
  var stack = [api] + relay(100, "worker", 100ms * (errand + gap), 100ms * errand)
  var trial = copy stack
  for at, fate in fates {
    stack.push(life(3 + at, "worker", -2s))
    trial.push(life(3 + at, "worker", -2s, 100ms * (fate else 99)))
  }

  expect losses_of(stack, trial).sum(loss => loss.1) == fates.count(fate => fate is not none)
}
