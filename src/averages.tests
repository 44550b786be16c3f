import ./baseline { Baseline }
import ./scripted { Life, lanes, life, observed, recorded }
import ./verdict { Allowance }

type Lanes = Int where 2 <= it <= 9
type Work = Int where 3 <= it <= 9
type Ticks = Int where 0 <= it <= 4
type Settle = Int where 1 <= it <= 30

// These times count looks, which are 100 ms apart. Each launch has a stagger between its lanes.
data Pool { lanes: Lanes, work: Work, rest: Ticks, staggers: [Ticks; 3] }

// An api and the pool's jobs. Launches 0 and 1 are undisturbed, and 2 is a trial.
fn Pool.lives(self, launch: Int, lost: Int = 0) -> List<Life> {
  all = lanes(@lanes, -100ms * @staggers[launch], 100ms * @work, 100ms * @rest)
  [life(2, "api")][..] + all[lost..].flat_map(lane => lane)
}

// The sum of the counts at these looks.
fn tally(lives: [Life], first: Int, looks: Int) -> Int {
  List
    .filled_by(looks, at => {
      lives[1..].count(job => job.from <= 100ms * (first + at) < job.until)
    })
    .sum()
}

// The ticket's rule, a look at a time. A run has 60 of them before its last.
fn Pool.is_short(self, lost: Int, settle: Settle) -> Bool {
  tallies = [@lives(0), @lives(1)].flat_map(lives => {
    List.filled_by(61 - settle, first => tally(lives, first, settle))
  })

  (some(lowest), some(highest)) = (tallies.min(), tallies.max()) else panic("a run has a stretch")
  2 * (lowest - tally(@lives(2, lost), 30, settle)) > 2 * (highest - lowest) + settle
}

test "no pool that's short on average is called recovered" (pool: Pool, settle: Settle) {
  normal = Baseline.learn([recorded(pool.lives(0)), recorded(pool.lives(1))])
  for lost in 0..=2 {
    seen = observed(normal, pool.lives(2, lost) + [life(3, "api", 100ms)], 2)
    found = verdict.judge(normal, seen, Allowance { deadline: 3s, settle: 100ms * settle })
    if normal.habit(:role(1)).comes_and_goes() and pool.is_short(lost, settle) {
      expect found is :not_recovered(_)
    }
  }
}
