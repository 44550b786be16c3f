import ./scripted { Life, baseline_beside, ledger_trial, life, relay }

type Looks = Int where 0 <= it <= 6
type Length = Int where 16 <= it <= 40
type Phase = Int where 0 <= it <= 40

// A series of jobs, each replaced as it ends. All are counted in looks.
data Series { length: Length, phase: Phase, blank_start: Looks, blank_end: Looks }
type Pool = List<Series> where 1 <= it.size <= 3

fn jobs_in(pool: Pool, command: Str, has_blanks: Bool) -> List<Life> {
  var lives = List<Life>()
  for at, one in pool {
    length = 20ms * one.length
    jobs = relay(100 * (at + 1), command, length, length, from: 20ms * one.phase - 1s)
    lives += if has_blanks {
      jobs.flat_map(job => job.blank_for(20ms * one.blank_start, 20ms * one.blank_end))
    } else {
      jobs
    }
  }

  lives
}

test "moments with no command line make no difference to the roles, or to a verdict" (
  pools: [Pool; 2],
  is_caught_undisturbed: Bool,
) {
  plain = baseline_beside(pools.map(pool => jobs_in(pool, "job", false)))
  normal = baseline_beside(pools.map(pool => jobs_in(pool, "job", is_caught_undisturbed)))
  expect normal.roster.roles() == plain.roster.roles()

  // The first look of a trial has found the stack normal, so it has no blank.
  jobs = jobs_in(pools[0], "job", true).filter(one => not one.member.is_blank or one.from > 0s)
  found = ledger_trial(normal, jobs)
  expect found.roles == plain.roster.roles() and found.verdict == :recovered(20ms)
}
