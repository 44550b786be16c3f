import ./baseline { Baseline }
import ./faithful
import ./scripted { Behavior, Life, life, relay, supervised }
import ./verdict { Observation }

type Looks = Int where 0 <= it <= 6
type Length = Int where 16 <= it <= 40
type Phase = Int where 0 <= it <= 40

// A series of jobs, each replaced as it ends. All are counted in looks.
data Series { length: Length, phase: Phase, blank_start: Looks, blank_end: Looks }
type Pool = List<Series> where 1 <= it.size <= 3

fn jobs_in(pool: Pool, command: Str, has_blanks: Bool) -> List<Life> {
  var lives = List<Life>()
  for at, one in pool {
    length = 20ms * one.length
    jobs = relay(100 * (at + 1), command, length, length, from: 20ms * one.phase - 1s)
    lives += if has_blanks {
      jobs.flat_map(job => job.blank_for(20ms * one.blank_start, 20ms * one.blank_end))
    } else {
      jobs
    }
  }

  lives
}

test "moments with no command line make no difference to the roles, or to a verdict" (
  pools: [Pool; 2],
  is_caught_undisturbed: Bool,
) {
  plain = faithful.baseline_beside(pools.map(pool => jobs_in(pool, "job", false)))
  normal = faithful.baseline_beside(pools.map(pool => jobs_in(pool, "job", is_caught_undisturbed)))
  expect normal.roster.roles() == plain.roster.roles()

  // The first look of a trial has found the stack normal, so it has no blank.
  jobs = jobs_in(pools[0], "job", true).filter(one => not one.member.is_blank or one.from > 0s)
  found = faithful.ledger_trial(normal, jobs)
  expect found.roles == plain.roster.roles() and found.verdict == :recovered(20ms)
}

fn nameless(lives: [Life]) -> List<Life> {
  lives.flat_map(one => one.blank_for(one.until - one.from, 0s))
}

fn Baseline.names(self) -> List<Text> { @roster.roles().map(role => role.name) }

test "processes that never have a command line keep a role in brackets, and are all counted" (
  pool: Pool,
) {
  jobs = jobs_in(pool, "[sleep]", false)
  normal = faithful.baseline_beside([nameless(jobs), nameless(jobs)])
  expect normal.names() == ["boss", "ledger", "[sleep]"]
  expect Behavior.of(normal) == Behavior.of(faithful.baseline_beside([jobs, jobs]))
}

test "a steady member with no command line isn't doubled by the jobs that are caught with none" {
  jobs = relay(100, "job", 400ms, 400ms, from: -380ms).flat_map(job => job.blank_for(100ms, 20ms))
  stack = nameless([life(5, "", -1s)]) + jobs
  normal = faithful.baseline_beside([stack, stack])
  expect normal.names() == ["boss", "ledger", "[sleep]", "job"]
  expect normal.habit(:role(2)).most() == 1
  expect faithful.ledger_trial(normal, stack.filter(one => one.until > 20ms)).verdict
    == :recovered(20ms)
}

test "such a member can be killed, though only the first look then finds it" {
  victim = nameless([life(5, "", -1s)])
  normal = faithful.baseline_beside([victim, victim])
  lives = supervised([Life { ..victim[0], until: 1ms }])
  expect Observation.from_looks(normal, faithful.recorded(lives), victim[0].member.id).victim_role
    == 2
}

test "a brief helper that's only old enough to count as it ends gets no role" {
  probes = relay(100, "probe", 300ms, 80ms).flat_map(probe => probe.blank_for(0s, 20ms))
  expect faithful.baseline_beside([probes, probes]).names() == ["boss", "ledger"]
}

test "a member that loses its command line for longer than a moment is missed" {
  normal = faithful.baseline_beside([[life(5, "api", -1s)], [life(5, "api", -1s)]])
  api = life(5, "api", -1s, 5s).blank_for(0s, 1300ms)
  expect faithful.ledger_trial(normal, api).verdict is :not_recovered(_)
}

test "it makes no difference if the first look at each job is half from before its exec" (
  pool: Pool,
) {
  jobs = jobs_in(pool, "job", false)
  caught = jobs.flat_map(job => job.caught_in_exec(20ms))
  (plain, normal) =
    (faithful.baseline_beside([jobs, jobs]), faithful.baseline_beside([caught, caught]))
  expect normal.roster.roles() == plain.roster.roles() and Behavior.of(normal) == Behavior.of(plain)
  expect faithful.ledger_trial(plain, caught) == faithful.ledger_trial(plain, jobs)
}
