// Finds who fell with the victim, and who came back.
import ./baseline { Baseline }
import ./habit { Habit, Span }
import ./lifespan { Lifespan }
import ./lineage { ProcessId }
import ./roles { RoleId }
import ./steady
import ./verdict { Observation }

// What one role lost. `casualties` leaves out the victim. `back_at` is when the role was first at
// full strength again, and is none if it never was.
pub data Loss { role: RoleId, casualties: Int, fell_at: Duration, back_at: Duration? }

// A member from before the kill, other than the victim, and the first look that didn't find it.
data Death { id: ProcessId, role: RoleId, at: Duration, age: Duration }

// How many casualties a role had, and when the last of them fell.
data Toll { count: Int = 0, at: Duration = 0s }

// Returns a loss for the victim's role, and then for each other role that had casualties.
pub fn find(normal: Baseline, seen: Observation) -> List<Loss> {
  claim every loss in result {
    loss.casualties == 0 or normal.steady(loss.role) > 0 or has_evidence(normal, seen, loss.role)
  }

  staying = steady.members_in(normal, seen.scenes[0])
  var by_role = Map.of_pairs([(seen.victim_role, List<Death>())])
  for death in deaths(seen) {
    invariant every role, fallen in by_role {
      every one in fallen { one.role == role and is_gone_by(seen, role, one.age) }
    }

    by_role.get_or_insert(death.role, []).push(death)
  }

  var losses = List<Loss>()
  for role, fallen in by_role {
    invariant every loss in losses {
      loss.casualties == 0 or normal.steady(loss.role) > 0 or has_evidence(normal, seen, loss.role)
    }

    habit = normal.habit(:role(role))
    spans = seen.timelines[:role(role)]
    has_victim = role == seen.victim_role
    toll = if normal.steady(role) > 0 {
      toll_of(fallen.filter(death => staying.has((death.id, role))))
    } else {
      routine_toll(fallen, normal.lifespans.get(role), habit, spans, has_victim)
    }

    if toll.count == 0 and not has_victim { continue }
    fell_at = max(toll.at, seen.scenes[1].first)
    back_at = verdict.refilled_at(habit, spans, fell_at)
    losses.push(Loss { role, casualties: toll.count, fell_at, back_at })
  }

  losses
}

// Whether a role that comes and goes lost more than the undisturbed runs account for.
pub spec fn has_evidence(normal: Baseline, seen: Observation, role: RoleId) -> Bool {
  has_fallen = seen.timelines.get(:role(role)) is some(spans)
    and any level: Int { normal.habit(:role(role)).is_evidence_of_fall(spans, level) }
  routine = normal.lifespans.get(role) else return has_fallen
  any age: Duration {
    is_gone_by(seen, role, age)
      and (age < routine.shortest or (age > routine.longest and has_fallen))
  }
}

// Whether a member from before the kill, other than the victim, was gone at this age.
pub spec fn is_gone_by(seen: Observation, role: RoleId, age: Duration) -> Bool {
  seen.scenes.size > 0 and any actor in seen.scenes[0].actors {
    actor.role == role and actor.member.id != seen.victim and any scene in seen.scenes {
      actor.member.id.age_at(seen.origin + scene.first) == age
        and every other in scene.actors { other.member.id != actor.member.id }
    }
  }
}

// The toll in a role whose members come and go, where dying is no evidence by itself. If they live
// for a regular time, one that died young is a casualty, and one that left on time isn't. For the
// rest, only the role's count can tell.
fn routine_toll(
  fallen: [Death],
  lifespan: Lifespan?,
  usually: Habit,
  spans: [Span],
  has_victim: Bool,
) -> Toll {
  spec has_fallen = any level: Int { usually.is_evidence_of_fall(spans, level) }
  claim if lifespan is some(routine) {
    young = fallen.count(death => death.age < routine.shortest)
    overdue = fallen.count(death => death.age > routine.longest)
    young <= result.count <= young + if has_fallen { overdue } else { 0 }
  } else {
    0 <= result.count <= if has_fallen { fallen.size } else { 0 }
  }

  routine = lifespan else return shortfall(usually, spans, Int(has_victim), fallen.size)
  early = toll_of(fallen.filter(death => death.age < routine.shortest))
  suspects = fallen.count(death => death.age > routine.longest)
  late = shortfall(usually, spans, Int(has_victim) + early.count, suspects)
  Toll { count: early.count + late.count, at: max(early.at, late.at) }
}

// How many of `suspects` deaths it takes to explain the role's fall, after `explained` others.
fn shortfall(usually: Habit, spans: [Span], explained: Int, suspects: Size) -> Toll {
  claim 0 <= result.count <= suspects
  claim result.count == 0 or any level: Int { usually.is_evidence_of_fall(spans, level) }

  level = usually.unusual_low(spans) else return Toll {}
  count = min(min(spans[0].count, usually.usual()) - level - explained, suspects)
  if count > 0 { Toll { count, at: habit.start_of_longest_dip(spans, level) } } else { Toll {} }
}

fn toll_of(casualties: [Death]) -> Toll {
  Toll { count: casualties.size, at: casualties.map(death => death.at).max() else 0s }
}

// Returns the deaths in the order in which they happened.
fn deaths(seen: Observation) -> List<Death> {
  claim every death in result { is_gone_by(seen, death.role, death.age) }

  var last_seen = Map<ProcessId, Int>()
  for at, scene in seen.scenes {
    invariant every done in 0..at {
      every actor in seen.scenes[done].actors {
        last_seen.get(actor.member.id) is some(last) and last >= done
      }
    }

    for place, actor in scene.actors {
      invariant every done in 0..at {
        every other in seen.scenes[done].actors {
          last_seen.get(other.member.id) is some(last) and last >= done
        }
      }

      invariant every other in scene.actors[..place] { last_seen.get(other.member.id) == at }

      last_seen[actor.member.id] = at
    }
  }

  found = seen.scenes[0].actors.filter_map(actor => {
    id = actor.member.id
    if id == seen.victim { return none }
    at = (try seen.scenes.get(last_seen[id] + 1)).first
    Death { id, role: actor.role, at, age: id.age_at(seen.origin + at) }
  })

  found.sorted_by(death => death.at)
}
