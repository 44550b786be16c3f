// Decides whether the stack recovered from one kill.
import ./averages { Shortage }
import ./baseline { Baseline }
import ./blanks
import ./census { Feature }
import ./dating { Starts }
import ./habit { Habit, Span }
import ./lineage { ProcessId }
import ./recording { Recording }
import ./roles { Play, Role, RoleId, Scene, frames_of }
import ./steady
import ./strangers { Overstay }

part proofs/verdict

// The stack has until `deadline` to get back to normal, and then has to stay so for `settle`.
pub data Allowance { deadline: Duration, settle: Duration }

// How long to watch. A trial doesn't end early, since a partner may only fall at its next write.
pub fn Allowance.watch(self) -> Duration { @deadline + @settle }

// A count that wasn't normal for good by the deadline. `settled_at` is none if it never was.
pub data Lapse { feature: Feature, final_count: Int, settled_at: Duration? }

pub data Faults {
  lapses: List<Lapse>,
  shortages: List<(RoleId, Shortage)> = [],
  overstay: Overstay? = none,
}

pub type Verdict =
  | recovered(after: Duration)
  | not_recovered(Faults)
  | not_working(normal_at: Duration)  // The processes recovered, and only the checks failed.

// What a trial saw. The first scene is from just before the kill, and times count from the kill.
pub type Observation {
  pub readonly victim: ProcessId,
  pub readonly victim_role: RoleId,
  pub readonly origin: Duration,
  pub readonly roles: List<Role>,
  pub readonly scenes: List<Scene>,
  pub readonly timelines: Map<Feature, List<Span>>,
  pub readonly starts: Starts,
}
  claim recording.are_in_order(frames_of(@scenes))
  claim @timelines.has(:role(@victim_role))
  claim every feature, spans in @timelines { spans == habit.merged(census.looks(@scenes, feature)) }
  claim every feature: Feature {
    @timelines.has(feature) or census.is_absent(@scenes, feature)
  }

// `run` has all that the looks found, including what's too brief to count.
pub fn Observation.from_looks(normal: Baseline, run: Recording, victim: ProcessId) -> Observation {
  counted = blanks.resolved(run.without_glimpses(), is_vouched_for: true)
  Observation.new(normal, normal.roster.cast(counted), victim)
}

pub fn Observation.new(normal: Baseline, take play: Play, victim: ProcessId) -> Observation {
  proved require recording.are_in_order(frames_of(play.scenes))
  claim identical(result.scenes, (old play).scenes)

  Play { origin, roles, scenes } = take play
  victim_role = scenes[0].actors.first_where(actor => actor.member.id == victim)?.role
    else panic("the victim was chosen from the first scene")
  timelines = census.timelines(scenes, normal.habits.keys())
  starts = Starts.new(origin, scenes)
  Observation { victim, victim_role, origin, roles, scenes, timelines, starts }
}

pub fn Observation.last_scene(self) -> read Scene { @scenes[@scenes.size - 1] }

// Returns how long to watch in all, if a count that comes and goes is late and could still turn.
pub fn overtime(normal: Baseline, seen: Observation, allowance: Allowance) -> Duration? {
  limits = seen.timelines.filter_map((feature, spans) => {
    normal.habit(feature).overdue_until(spans, allowance.watch())
  })

  limits.filter(limit => limit >= seen.last_scene().last).max()
}

pub fn judge(normal: Baseline, seen: Observation, allowance: Allowance) -> Verdict {
  require seen.last_scene().last >= allowance.watch()
  require normal.habits.all((feature, _) => seen.timelines.has(feature))
  require allowance.deadline >= 0s

  // A recovery is in time, and is followed by a whole settling period.
  claim if result is :recovered(after) {
    after <= allowance.deadline and after + allowance.settle <= seen.last_scene().last
  }

  // From then on, no count of members or of connections broke its bounds, or dipped or peaked for
  // too long.
  claim if result is :recovered(after) { seen.is_normal_from(normal, after) }

  // Nor was any steady member replaced, however quickly.
  claim if result is :recovered(after) {
    every role: RoleId { steady.keeps_members_after(normal, seen.scenes, role, after) }
  }

  // By then, the victim's role had made up for the victim.
  claim if result is :recovered(after) { seen.is_refilled_by(normal, after) }

  // So no look in the settling period found a steady member or connection missing.
  claim if result is :recovered(_) { seen.keeps_floors_after(normal, allowance.deadline) }

  // No role that comes and goes was short on average in the settling period.
  claim if result is :recovered(_) { seen.keeps_averages(normal, allowance) }

  // And nothing that the undisturbed runs never had was there for over 250 ms at the end.
  claim if result is :recovered(_) { seen.ends_without_strangers(normal) }

  // Whatever was late in coming or going when the settling period ended was then seen to do so.
  claim if result is :recovered(_) {
    every feature, spans in seen.timelines {
      normal.habit(feature).has_nothing_overdue(spans, allowance.watch())
    }
  }

  // From the deadline on, the unfamiliar processes had one stay between them, of 250 ms at most.
  // They're only blamed if they had more.
  claim strangers.keep_to_one_stay(
    strangers.only(normal, seen.roles, seen.scenes),
    allowance.deadline,
  ) == if result is :not_recovered(faults) { faults.overstay is none }

  // A failure always comes with a reason.
  claim result is not :not_working(_)
  claim if result is :not_recovered(faults) {
    faults.lapses.size > 0 or faults.shortages.size > 0 or faults.overstay is not none
  }

  replacements = steady.last_replacements(normal, seen.scenes)
  var after = 0s, lapses = List<Lapse>()
  for feature, spans in seen.timelines {
    invariant lapses.size > 0 or every done, line in seen.timelines {
      _rest.has(done) or normal.habit(done).holds_from(line, after)
    }

    invariant lapses.size > 0 or every done, line in seen.timelines {
      _rest.has(done) or normal.habit(done).has_nothing_overdue(line, allowance.watch())
    }

    invariant lapses.size > 0
      or every role, time in replacements { _rest.has(:role(role)) or time <= after }
    invariant lapses.size > 0
      or _rest.has(:role(seen.victim_role))
      or seen.is_refilled_by(normal, after)

    settled_at = settling_time(normal, seen, feature, replacements, allowance.watch())
    if settled_at is some(time) and time <= allowance.deadline {
      after = max(after, time)
    } else {
      lapses.push(Lapse { feature, final_count: spans[spans.size - 1].count, settled_at })
    }
  }

  shortages = shortages_in(normal, seen, allowance)
  overstay = strangers.overstay(strangers.only(normal, seen.roles, seen.scenes), allowance.deadline)
  if not lapses.is_empty() or not shortages.is_empty() or overstay is not none {
    return :not_recovered(Faults { lapses, shortages, overstay })
  }

  proof timelines_hide_nothing(normal, seen, after)
  proof normal_is_harmless(normal, seen, after)
  :recovered(after)
}

pub spec fn Observation.is_normal_from(self, normal: Baseline, time: Duration) -> Bool {
  every feature: Feature {
    normal.habit(feature).holds_from(census.looks(@scenes, feature), time)
  }
}

pub spec fn Observation.is_refilled_by(self, normal: Baseline, time: Duration) -> Bool {
  spans = @timelines.get(:role(@victim_role)) else return false
  @scenes.size > 1 and any span in spans {
    span.first <= time
      and span.last >= @scenes[1].first
      and span.count >= min(spans[0].count, normal.habit(:role(@victim_role)).usual())
  }
}

pub spec fn Observation.keeps_floors_after(self, normal: Baseline, time: Duration) -> Bool {
  every scene in @scenes {
    scene.last <= time or every feature, usually in normal.habits {
      census.count_in(scene, feature) >= usually.bounds.floor
    }
  }
}

pub spec fn Observation.ends_without_strangers(self, normal: Baseline) -> Bool {
  every feature: Feature {
    normal.habits.has(feature) or every start in 0..@scenes.size {
      @scenes[@scenes.size - 1].last - @scenes[start].first <= 250ms
        or any at in start..@scenes.size { census.count_in(@scenes[at], feature) == 0 }
    }
  }
}

pub spec fn Observation.keeps_averages(self, normal: Baseline, allowance: Allowance) -> Bool {
  every feature, spans in @timelines {
    if feature is :role(role) and normal.habit(feature).comes_and_goes() {
      (dated, runs) = (@starts.dated(role, spans), normal.dated_runs(role))
      averages.keeps_up(dated, runs, allowance.deadline, allowance.settle)
    }
  }
}

// Returns the roles that come and go, and were short on average in the settling period.
fn shortages_in(
  normal: Baseline,
  seen: Observation,
  allowance: Allowance,
) -> List<(RoleId, Shortage)> {
  claim if result.is_empty() { seen.keeps_averages(normal, allowance) }

  seen.timelines.filter_map((feature, spans) => {
    :role(role) = feature else return none
    if not normal.habit(feature).comes_and_goes() { return none }
    (dated, runs) = (seen.starts.dated(role, spans), normal.dated_runs(role))
    (role, try averages.shortage(dated, runs, allowance.deadline, allowance.settle))
  })
}

// Returns the time from which one count needs no more repair, or none if it does to the end.
fn settling_time(
  normal: Baseline,
  seen: Observation,
  feature: Feature,
  replacements: Map<RoleId, Duration>,
  settling_end: Duration,
) -> Duration? {
  claim if result is some(time) {
    normal.habit(feature).holds_from(seen.timelines[feature], time)
      and normal.habit(feature).has_nothing_overdue(seen.timelines[feature], settling_end)
  }

  claim if result is some(time) and feature is :role(role) {
    (if replacements.get(role) is some(replaced) { replaced <= time })
      and (role != seen.victim_role or seen.is_refilled_by(normal, time))
  }

  proof habit.merging_keeps_order(census.looks(seen.scenes, feature))
  spans = seen.timelines[feature]
  usually = normal.habit(feature)
  if usually.overdue_until(spans, settling_end) is not none { return none }
  var time = try usually.normal_from(spans)
  :role(role) = feature else return time
  if replacements.get(role) is some(replaced) { time = max(time, replaced) }

  // However patient its habit is, the victim's role has to make up for the victim.
  if role == seen.victim_role {
    time = max(time, try refilled_at(usually, spans, seen.scenes[1].first))
  }

  time
}

// Returns the first time, from `start` on, at which a role had as many members as before the kill,
// or as many as it usually has.
pub fn refilled_at(habit: Habit, spans: [Span], start: Duration) -> Duration? {
  wanted = min(spans[0].count, habit.usual())
  span = try spans.first_where(one => one.last >= start and one.count >= wanted)
  max(span.first, start)
}
