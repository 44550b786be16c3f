// What's normal for the stack, as the undisturbed runs show it.
import printf
import ./blanks
import ./census { Feature }
import ./checks { Outcome }
import ./dating { Starts }
import ./habit { Bounds, Habit, Span }
import ./helpers { Helpers }
import ./lifespan { Lifespan }
import ./recording { Recording, blink }
import ./roles { Play, Role, RoleId, Roster, Scene, frames_of }
import ./turnover { Turnover }

pub data Baseline {
  roster: Roster,
  helpers: Helpers,
  habits: Map<Feature, Habit>,
  lifespans: Map<RoleId, Lifespan>,  // For roles whose members exit at a regular age.
  hidden: Set<RoleId>,               // The roles whose pipes the kernel wouldn't show.
  runs: List<RunCounts>,
}

// How the counts changed in one undisturbed run, and the starts by which those changes are dated.
pub data RunCounts { timelines: Map<Feature, List<Span>>, starts: Starts }

fn RunCounts.new(play: Play) -> RunCounts {
  claim result.is_counted_from(play.scenes)

  RunCounts {
    timelines: census.timelines(play.scenes),
    starts: Starts.new(play.origin, play.scenes),
  }
}

pub spec fn RunCounts.is_counted_from(self, scenes: [Scene]) -> Bool {
  (every feature, spans in @timelines { spans == habit.merged(census.looks(scenes, feature)) })
    and every feature: Feature { @timelines.has(feature) or census.is_absent(scenes, feature) }
}

pub type NoBaseline =
  | died_out
  | still_starting(Role)
  | still_connecting(writer: Role, reader: Role)
  | counts_differ(Role, Int, Int)
  | bad_check(run: Int, Outcome)

pub fn NoBaseline.explanation(self) -> Text {
  printf.replace_control_chars(match self {
    :died_out => "the stack ended by itself in an undisturbed run; --log saves its output"
    :still_starting(role) =>
      "`{role.name}` started after the warm-up and stayed; try a longer --warmup"
    :still_connecting(writer, reader) => "a pipe from `{writer.name}` to `{reader.name}` was opened after the warm-up and stayed; try a longer --warmup"
    :counts_differ(role, low, high) => "the stack has no one normal state: it kept {low} of `{role.name}` in one run and {high} in another"
    :bad_check(run, outcome) =>
      "in undisturbed run {run}, the check {outcome.description()}; the warm-up may be too short"
  })
}

// `runs` has all that the looks found, including what's too brief to count.
pub fn Baseline.from_looks(runs: [Recording]) -> Baseline {
  counted = runs.map(run => blanks.resolved(run.without_glimpses(), is_vouched_for: false))
  Baseline.learn(counted, Helpers.learn(runs))
}

// `runs` has only the processes that count, and `helpers` is from the rest.
pub fn Baseline.learn(runs: [Recording], take helpers: Helpers) -> Baseline {
  // What's normal is what was counted in these runs.
  claim if succeeds {
    are_habits_of(result.habits, runs.map(run => result.roster.cast(run)))
  }

  claim if succeeds {
    are_counts_of(result.runs, runs.map(run => result.roster.cast(run)))
  }

  // Each role that has a habit is in the roster, from which the trials are planned.
  claim if succeeds {
    every feature, _ in result.habits {
      if feature is :role(id) { 0 <= id < result.roster.roles().size }
    }
  }

  // No process that left a role in an undisturbed run was too young to.
  claim if succeeds {
    excuses_every_exit(result.lifespans, runs.map(run => result.roster.cast(run)))
  }

  if runs.any(run => run.frames[run.frames.size - 1].members.is_empty()) {
    fail NoBaseline.died_out
  }

  roster = Roster.learn(runs)
  plays = runs.map(run => roster.cast(run))
  turnovers = plays.map(play => turnover.by_role(play))
  var steady = List<Int>(), lifespans = Map<RoleId, Lifespan>(), hidden = Set<RoleId>()
  for id, role in roster.roles() {
    invariant steady.size == id
      and every done, count in steady { is_steady_count(count, plays, done) }

    invariant excuses_every_exit(lifespans, plays)

    by_run = turnovers.map(by_role => by_role[id])
    prove every at, play in plays {
      by_run[at].lasting == turnover.lasting_in(play.scenes, id)
        and by_run[at].has_departures == turnover.has_lost_member(play.scenes, id)
    }

    refuse_uneven_losses(role, by_run, plays.map(play => play.last_scene().playing(id).size))
    steady.push(steady_count(role, by_run))
    if by_run.any(run => run.hides_pipes) { hidden.add(id) }
    exits = by_run.flat_map(run => run.exits)
    prove every exit in exits { exit.at_least <= exit.at_most }
    prove every at, play in plays { turnover.has_every_exit(exits, play, id) } by {
      prove turnover.has_every_exit(by_run[at].exits, play, id)
      prove every exit in by_run[at].exits { exits.has(exit) }
    }

    if lifespan.learn(exits) is some(routine) { lifespans[id] = routine }
  }

  counts = plays.map(play => RunCounts.new(play))
  habits = habits_of(plays, counts, steady)
  Baseline { roster, helpers, habits, lifespans, hidden, runs: counts }
}

pub spec fn are_counts_of(runs: [RunCounts], plays: [Play]) -> Bool {
  runs.size == plays.size and every at, run in runs { run.is_counted_from(plays[at].scenes) }
}

pub spec fn excuses_every_exit(lifespans: Map<RoleId, Lifespan>, plays: [Play]) -> Bool {
  every role, routine in lifespans {
    every play in plays { turnover.exits_no_younger_than(play, role, routine.shortest) }
  }
}

// Whether there's a habit for all that the undisturbed runs had, with their own counts as its
// bounds.
pub spec fn are_habits_of(habits: Map<Feature, Habit>, plays: [Play]) -> Bool {
  (every feature, usually in habits { is_habit_of(usually, plays, feature) })
    and every feature: Feature {
      habits.has(feature) or every play in plays { census.is_absent(play.scenes, feature) }
    }
}

pub spec fn is_habit_of(usually: Habit, plays: [Play], feature: Feature) -> Bool {
  runs = timelines_in(plays, feature)
  Bounds { floor, ceiling } = usually.bounds
  usually.is_learned_from(runs) and match feature {
    :role(id) => is_steady_count(floor, plays, id)
      and if is_exact(plays, id, floor) { ceiling == floor } else { ceiling is none }
    :link(link, _) => ceiling is none
      and if is_steady(plays, link.from) and is_steady(plays, link.to) {
        is_least(floor, runs)
      } else {
        floor == 0
      }
  }
}

pub spec fn timelines_in(plays: [Play], feature: Feature) -> [[Span]] {
  plays.map(play => habit.merged(census.looks(play.scenes, feature)))
}

// A role keeps the members that lasted through each run, unless it lost one in any.
pub spec fn is_steady_count(count: Int, plays: [Play], role: RoleId) -> Bool {
  if plays.size == 0 or any play in plays { turnover.has_lost_member(play.scenes, role) } {
    count == 0
  } else {
    every play in plays { turnover.lasting_in(play.scenes, role) == count }
  }
}

pub spec fn is_steady(plays: [Play], role: RoleId) -> Bool { not is_steady_count(0, plays, role) }

pub spec fn is_exact(plays: [Play], role: RoleId, count: Int) -> Bool {
  count > 0
    and plays.first()?.roles.get(role)?.depth == 0
    and every spans in timelines_in(plays, :role(role)) {
      every span in spans { span.count == count }
    }
}

pub spec fn is_least(count: Int, runs: [[Span]]) -> Bool {
  (every spans in runs {
    every span in spans { span.count >= count }
  })
    and any spans in runs {
      any span in spans { span.count == count }
    }
}

fn habits_of(plays: [Play], counts: [RunCounts], steady: [Int]) -> Map<Feature, Habit> {
  proved require are_counts_of(counts, plays)
  proved require every play in plays { recording.are_in_order(frames_of(play.scenes)) }
  proved require every role, count in steady { is_steady_count(count, plays, role) }
  claim if succeeds { are_habits_of(result, plays) }
  claim if succeeds {
    every feature, _ in result {
      if feature is :role(id) { 0 <= id < steady.size }
    }
  }

  features = Set.of(counts.flat_map(run => run.timelines.keys()))
  prove every run in counts {
    every feature, _ in run.timelines { features.has(feature) }
  }

  var habits = Map<Feature, Habit>()
  for feature in features {
    invariant every done, usually in habits { is_habit_of(usually, plays, done) }
    invariant every done in features { _rest.has(done) or habits.has(done) }

    runs = List.filled_by(plays.size, run => {
      copy counts[run].timelines.get(feature) else census.absent_from(plays[run].scenes)
    })

    prove every run in 0..plays.size {
      runs[run] == habit.merged(census.looks(plays[run].scenes, feature))
    }

    if feature is :link(link, :connections)
        and steady[link.from] > 0
        and steady[link.to] > 0
        and is_still_rising(runs) {
      fail NoBaseline.still_connecting(plays[0].roles[link.from], plays[0].roles[link.to])
    }

    habits[feature] = habit_of(feature, runs, plays, steady)
  }

  habits
}

// Whether a count never fell, and rose in some run, with more than a blink on each side of that.
fn is_still_rising(runs: [List<Span>]) -> Bool {
  runs.all(spans => spans.map(span => span.count).is_sorted()) and runs.any(spans => {
    end = spans[spans.size - 1].last
    spans.any(span => span.first > blink and end - span.first > blink)
  })
}

fn habit_of(feature: Feature, runs: [List<Span>], plays: [Play], steady: [Int]) -> Habit {
  proved require every play in plays { recording.are_in_order(frames_of(play.scenes)) }
  proved require every role, count in steady { is_steady_count(count, plays, role) }
  proved require runs == timelines_in(plays, feature)
  claim is_habit_of(result, plays, feature)
  claim if feature is :role(id) { 0 <= id < steady.size }

  prove every run in 0..runs.size { habit.are_in_order(runs[run]) } by {
    census.looks_are_in_order(plays[run].scenes, feature)
    habit.merging_keeps_order(census.looks(plays[run].scenes, feature))
  }

  counts = runs.flat_map(line => line.map(span => span.count))
  prove every spans in runs {
    every span in spans { counts.has(span.count) }
  }

  prove every count in counts {
    any spans in runs {
      any span in spans { span.count == count }
    }
  }

  bounds = match feature {
    :role(id) => role_bounds(plays[0].roles[id], steady[id], counts)
    :link(link, _) if steady[link.from] > 0 and steady[link.to] > 0 => Bounds {
      floor: counts.min() else panic("a recording has a frame"),
    }
    :link(_, _) => Bounds {}
  }

  Habit.learn(runs, bounds)
}

// A fork's role has no ceiling, since each program that its parent starts has that role at first.
fn role_bounds(role: Role, steady: Int, counts: [Int]) -> Bounds {
  has_ceiling = steady > 0 and role.depth == 0 and counts.all(count => count == steady)
  Bounds { floor: steady, ceiling: if has_ceiling { steady } else { none } }
}

// Members don't come and go if none ever comes. So one that lasted through some run, and is missing
// at the end of another, crashed there. `final_counts` has the role's count at each run's last
// look.
fn refuse_uneven_losses(role: Role, runs: [Turnover], final_counts: [Int]) {
  if runs.any(run => run.has_arrivals) { return }
  if final_counts.min() is some(fewest)
      and runs.map(run => run.lasting).max() is some(most)
      and fewest < most {
    fail NoBaseline.counts_differ(role, fewest, most)
  }
}

// Returns how many members the role keeps for good, which is 0 if its members come and go.
fn steady_count(role: Role, runs: [Turnover]) -> Int {
  claim if succeeds and result != 0 {
    every run in runs { run.lasting == result and not run.has_departures }
  }

  if runs.any(run => run.has_departures) { return 0 }
  if runs.any(run => run.has_arrivals) { fail NoBaseline.still_starting(role) }
  lasting = (runs.first() else return 0).lasting
  if runs.first_where(run => run.lasting != lasting) is some(other) {
    fail NoBaseline.counts_differ(role, min(lasting, other.lasting), max(lasting, other.lasting))
  }

  lasting
}

// Something that the undisturbed runs never had is normally absent.
pub fn Baseline.habit(self, feature: Feature) -> Habit {
  claim if @habits.get(feature) is some(learned) {
    result == learned
  } else {
    result.bounds == Bounds { floor: 0, ceiling: none }
      and result.dips.size == 0
      and result.peaks.size == 0
  }

  @habits.get(feature) else Habit {}
}

// The count of a role that comes and goes, in each undisturbed run, with its changes dated between
// the looks.
pub fn Baseline.dated_runs(self, role: RoleId) -> List<List<Span>> {
  @runs.map(run => {
    spans = run.timelines.get(:role(role)) else panic("a role that comes and goes is in every run")
    run.starts.dated(role, spans)
  })
}

// How many members the role keeps for good, which is 0 if its members come and go.
pub fn Baseline.steady(self, role: RoleId) -> Int {
  claim result == @habit(:role(role)).bounds.floor

  @habits.get(:role(role))?.bounds.floor else 0
}

// Whether one look is enough to see that nothing is amiss, as far as one look can.
pub fn Baseline.allows(self, scene: Scene) -> Bool {
  // Each count is within its bounds, and there's no more of anything than was ever seen
  // undisturbed.
  claim result == every feature: Feature {
    (count, usually) = (census.count_in(scene, feature), @habit(feature))
    usually.bounds.floor <= count <= usually.peaks.size
      and if usually.bounds.ceiling is some(top) { count <= top }
  }

  counts = census.counts(scene)
  @habits.all((feature, usually) => usually.bounds.allow(counts.get(feature) else 0))
    and counts.all((feature, count) => count <= @habit(feature).most())
}
