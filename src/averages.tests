import ./scripted { Life, lanes, life }
import ./shortcut
import ./verdict { Allowance }

type Lanes = Int where 2 <= it <= 9
type Work = Int where 3 <= it <= 9
type Ticks = Int where 0 <= it <= 4
type Settle = Int where 1 <= it <= 30

// These times count looks, which are 100 ms apart. Each launch has a stagger between its lanes.
data Pool { lanes: Lanes, work: Work, rest: Ticks, staggers: [Ticks; 3] }

// An api and the pool's jobs. Launches 0 and 1 are undisturbed, and 2 is a trial.
fn Pool.lives(self, launch: Int, lost: Int = 0) -> List<Life> {
  all = lanes(@lanes, -100ms * @staggers[launch], 100ms * @work, 100ms * @rest)
  [life(2, "api")][..] + all[lost..].flat_map(lane => lane)
}

// The count in each 50 ms of a watch. Jobs start at a look, and a fall is put halfway between two.
fn counts(lives: [Life]) -> List<Int> {
  looks = List.filled_by(61, at => lives[1..].count(job => job.from <= 100ms * at < job.until))
  List.filled_by(120, at => min(looks[at / 2], looks[(at + 1) / 2]))
}

// README.md's rule for a role's average count, tried on every stretch.
fn Pool.is_short(self, lost: Int, settle: Settle) -> Bool {
  length = 2 * settle
  totals = [counts(@lives(0)), counts(@lives(1))].flat_map(run => {
    List.filled_by(run.size - length + 1, first => run[first..first + length].sum())
  })

  (some(lowest), some(highest)) = (totals.min(), totals.max()) else panic("a run has a stretch")
  lowest - counts(@lives(2, lost))[60..60 + length].sum() > highest - lowest + length / 2
}

test "a pool fails for its average just when a slow model says that it's short" (
  pool: Pool,
  settle: Settle,
) {
  normal =
    shortcut.baseline_from([shortcut.recorded(pool.lives(0)), shortcut.recorded(pool.lives(1))])
  for lost in 0..=2 {
    seen = shortcut.observed(normal, pool.lives(2, lost) + [life(3, "api", 100ms)], 2)
    found = verdict.judge(normal, seen, Allowance { deadline: 3s, settle: 100ms * settle })
    is_blamed = found is :not_recovered(faults) and not faults.shortages.is_empty()
    expect is_blamed == (normal.habit(:role(1)).comes_and_goes() and pool.is_short(lost, settle))
  }
}

// A count that changes at these times, in a watch of 6 s.
fn changing(counts: [(Duration, Int)]) -> List<Span> {
  List.filled_by(counts.size, at => {
    Span {
      count: counts[at].1,
      first: counts[at].0,
      last: (counts.get(at + 1)?.0 else 6020ms) - 20ms,
    }
  })
}

test "an average may be below the lowest by the range and half a member, and no more" {
  runs = [changing([(0s, 4)]), changing([(0s, 4), (5800ms, 3)])]
  expect shortage(changing([(0s, 3), (5400ms, 4)]), runs, 4s, 2s) is none
  expect shortage(changing([(0s, 3), (5400001us, 4)]), runs, 4s, 2s) == Shortage {
    average: Average { served: 6_599_999, time: 2s },
    usual: Average { served: 47_800_000, time: 12s },
  }
}

test "only the settling period counts, though the watch goes on" {
  runs = [changing([(0s, 4)])]
  expect shortage(changing([(0s, 0), (2s, 4), (3s, 0)]), runs, 2s, 1s) is none
  expect shortage(changing([(0s, 9), (2s, 3), (3s, 9)]), runs, 2s, 1s) is not none
}
