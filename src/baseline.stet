// What's normal for the stack, as the undisturbed runs show it.
import printf
import ./census { Feature }
import ./habit { Bounds, Habit }
import ./lifespan
import ./recording { Recording }
import ./roles { Play, Role, RoleId, Roster, Scene }
import ./turnover { Turnover }

pub data Baseline {
  roster: Roster,
  habits: Map<Feature, Habit>,
  too_young: Map<RoleId, Duration>,  // For roles whose members exit at a regular age.
  hidden: Set<RoleId>,               // The roles whose pipes the kernel wouldn't show.
}

pub type NoBaseline = died_out | still_starting(Role) | counts_differ(Role, Int, Int)

pub fn NoBaseline.explanation(self) -> Text {
  printf.replace_control_chars(match self {
    :died_out => "the stack ended by itself in an undisturbed run; --log saves its output"
    :still_starting(role) =>
      "`{role.name}` started after the warm-up and stayed; try a longer --warmup"
    :counts_differ(role, low, high) => "the stack has no one normal state: it kept {low} of `{role.name}` in one run and {high} in another"
  })
}

pub fn Baseline.learn(runs: [Recording]) -> Baseline {
  if runs.any(run => run.frames[run.frames.size - 1].members.is_empty()) {
    fail NoBaseline.died_out
  }

  roster = Roster.learn(runs)
  plays = runs.map(run => roster.cast(run))
  turnovers = plays.map(play => turnover.by_role(play))
  var steady = List<Int>(), too_young = Map<RoleId, Duration>(), hidden = Set<RoleId>()
  for id, role in roster.roles() {
    steady.push(steady_count(role, turnovers.map(by_role => by_role[id])))
    if turnovers.any(by_role => by_role[id].hides_pipes) { hidden.add(id) }
    exits = turnovers.flat_map(by_role => by_role[id].exits)
    if lifespan.too_young_to_exit(exits) is some(age) { too_young[id] = age }
  }

  lines = plays.map(play => census.timelines(play.scenes))
  var habits = Map<Feature, Habit>()
  for feature in Set.of(lines.flat_map(by_feature => by_feature.keys())) {
    spans = List.filled_by(runs.size, run => {
      copy lines[run].get(feature) else census.absent_from(plays[run].scenes)
    })

    counts = spans.flat_map(line => line.map(span => span.count))
    bounds = match feature {
      :role(id) => role_bounds(plays[0].roles[id], steady[id], counts)
      :link(link, _) if steady[link.from] > 0 and steady[link.to] > 0 => Bounds {
        floor: counts.min() else panic("a recording has a frame"),
      }
      :link(_, _) => Bounds {}
    }

    habits[feature] = Habit.learn(spans, bounds)
  }

  Baseline { roster, habits, too_young, hidden }
}

// A fork's role has no ceiling, since each program that its parent starts has that role at first.
fn role_bounds(role: Role, steady: Int, counts: [Int]) -> Bounds {
  is_exact = steady > 0 and role.depth == 0 and counts.all(count => count == steady)
  Bounds { floor: steady, ceiling: if is_exact { steady } else { none } }
}

// Returns how many members the role keeps for good, which is 0 if its members come and go.
fn steady_count(role: Role, runs: [Turnover]) -> Int {
  claim if succeeds and result != 0 {
    every run in runs { run.lasting == result and not run.has_departures }
  }

  if runs.any(run => run.has_departures) { return 0 }
  if runs.any(run => run.has_arrivals) { fail NoBaseline.still_starting(role) }
  lasting = (runs.first() else return 0).lasting
  if runs.first_where(run => run.lasting != lasting) is some(other) {
    fail NoBaseline.counts_differ(role, min(lasting, other.lasting), max(lasting, other.lasting))
  }

  lasting
}

// Something that the undisturbed runs never had is normally absent.
pub fn Baseline.habit(self, feature: Feature) -> Habit { @habits.get(feature) else Habit {} }

// How many members the role keeps for good, which is 0 if its members come and go.
pub fn Baseline.steady(self, role: RoleId) -> Int { @habits.get(:role(role))?.bounds.floor else 0 }

// Whether one look is enough to see that nothing is amiss, as far as one look can.
pub fn Baseline.allows(self, scene: Scene) -> Bool {
  counts = census.counts(scene)
  @habits.all((feature, habit) => habit.bounds.allow(counts.get(feature) else 0))
}
