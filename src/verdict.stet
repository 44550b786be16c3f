// Decides whether the stack recovered from one kill.
import ./baseline { Baseline }
import ./census { Feature }
import ./habit { Habit, Span }
import ./lineage { ProcessId }
import ./roles { Play, Role, RoleId, Scene }

// The stack has until `deadline` to get back to normal, and then has to stay so for `settle`.
pub data Allowance { deadline: Duration, settle: Duration }

// How long to watch. A trial doesn't end early, since a partner may only fall at its next write.
pub fn Allowance.watch(self) -> Duration { @deadline + @settle }

// A count that wasn't normal for good by the deadline. `settled_at` is none if it never was.
pub data Lapse { feature: Feature, final_count: Int, settled_at: Duration? }

pub type Verdict = recovered(after: Duration) | not_recovered(List<Lapse>)

// What a trial saw. The first scene is from just before the kill, and times count from the kill.
pub data Observation {
  victim: ProcessId,
  victim_role: RoleId,
  origin: Duration,
  roles: List<Role>,
  scenes: List<Scene>,
  timelines: Map<Feature, List<Span>>,
}

pub fn Observation.new(normal: Baseline, take play: Play, victim: ProcessId) -> Observation {
  Play { origin, roles, scenes } = take play
  victim_role = scenes[0].actors.first_where(actor => actor.member.id == victim)?.role
    else panic("the victim was chosen from the first scene")
  timelines = census.timelines(scenes, normal.habits.keys())
  Observation { victim, victim_role, origin, roles, scenes, timelines }
}

pub fn Observation.last_scene(self) -> read Scene { @scenes[@scenes.size - 1] }

pub fn judge(normal: Baseline, seen: Observation, allowance: Allowance) -> Verdict {
  require seen.last_scene().last >= allowance.watch()
  require normal.habits.all((feature, _) => seen.timelines.has(feature))
  require allowance.deadline >= 0s

  // A recovery is in time, and is followed by a whole settling period.
  claim if result is :recovered(after) {
    after <= allowance.deadline and after + allowance.settle <= seen.last_scene().last
  }

  // From then on, no look found a steady role or connection missing, or a steady role doubled.
  claim if result is :recovered(after) {
    every feature, habit in normal.habits { habit.bounds.hold_from(seen.timelines[feature], after) }
  }

  // A failure always comes with a reason.
  claim if result is :not_recovered(lapses) { lapses.size > 0 }

  replacements = last_replacements(normal, seen.scenes)
  var after = 0s, lapses = List<Lapse>()
  for feature, spans in seen.timelines {
    invariant lapses.size > 0 or every done, habit in normal.habits {
      _rest.has(done) or habit.bounds.hold_from(seen.timelines[done], after)
    }

    settled_at = settling_time(normal, seen, feature, replacements)
    if settled_at is some(time) and time <= allowance.deadline {
      after = max(after, time)
    } else {
      lapses.push(Lapse { feature, final_count: spans[spans.size - 1].count, settled_at })
    }
  }

  if lapses.is_empty() { :recovered(after) } else { :not_recovered(lapses) }
}

// Returns the time from which one count needs no more repair, or none if it does to the end.
fn settling_time(
  normal: Baseline,
  seen: Observation,
  feature: Feature,
  replacements: Map<RoleId, Duration>,
) -> Duration? {
  claim if result is some(time) {
    normal.habit(feature).bounds.hold_from(seen.timelines[feature], time)
  }

  spans = seen.timelines[feature]
  habit = normal.habit(feature)
  var time = try habit.normal_from(spans)
  :role(role) = feature else return time
  if replacements.get(role) is some(replaced) { time = max(time, replaced) }

  // However patient its habit is, the victim's role has to make up for the victim.
  if role == seen.victim_role {
    time = max(time, try refilled_at(habit, spans, seen.scenes[1].first))
  }

  time
}

// Returns the first time, from `start` on, at which a role had as many members as before the kill,
// or as many as it usually has.
pub fn refilled_at(habit: Habit, spans: [Span], start: Duration) -> Duration? {
  wanted = min(spans[0].count, habit.usual())
  span = try spans.first_where(one => one.last >= start and one.count >= wanted)
  max(span.first, start)
}

// Returns when each steady role's members last changed. A member that keeps crashing may be
// restarted so quickly that no look finds its count wrong.
fn last_replacements(normal: Baseline, scenes: [Scene]) -> Map<RoleId, Duration> {
  var changed_at = Map<RoleId, Duration>(), previous = steady_members(normal, scenes[0])
  for scene in scenes[1..] {
    current = steady_members(normal, scene)
    for id, role in current {
      if previous.get(id) != role { changed_at[role] = scene.first }
    }

    previous = current
  }

  changed_at
}

// Returns the members that are meant to stay, which are the oldest in each steady role.
pub fn steady_members(normal: Baseline, scene: Scene) -> Map<ProcessId, RoleId> {
  var members = Map<ProcessId, RoleId>(), counts = Map<RoleId, Int>()
  for actor in scene.actors {
    counts.increment(actor.role)
    if counts[actor.role] <= normal.steady(actor.role) { members[actor.member.id] = actor.role }
  }

  members
}
