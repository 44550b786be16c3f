// Follows the members that are meant to stay, each by its own identity.
import ./baseline { Baseline }
import ./census
import ./lineage { ProcessId }
import ./recording
import ./roles { Actor, RoleId, Scene, frames_of }

// Whether each member of `role` that's meant to stay was already one at the look before.
pub spec fn keeps_members_after(
  normal: Baseline,
  scenes: [Scene],
  role: RoleId,
  time: Duration,
) -> Bool {
  every at in 1..scenes.size {
    scenes[at].first <= time or keeps_members(normal, scenes[at - 1], scenes[at], role)
  }
}

pub spec fn keeps_members(normal: Baseline, before: Scene, scene: Scene, role: RoleId) -> Bool {
  every id: ProcessId {
    if is_steady_member(normal, scene.actors, id, role) {
      is_steady_member(normal, before.actors, id, role)
    }
  }
}

pub spec fn is_steady_member(
  normal: Baseline,
  actors: [Actor],
  id: ProcessId,
  role: RoleId,
) -> Bool {
  any at in 0..actors.size {
    actors[at].member.id == id
      and actors[at].role == role
      and actors[..at].count(older => older.role == role) < normal.habit(:role(role)).bounds.floor
  }
}

// Returns when each steady role's members last changed. A member that keeps crashing may be
// restarted so quickly that no look finds its count wrong.
pub fn last_replacements(normal: Baseline, scenes: [Scene]) -> Map<RoleId, Duration> {
  proved require recording.are_in_order(frames_of(scenes))
  claim every role, _ in result {
    any scene in scenes { census.count_in(scene, :role(role)) > 0 }
  }

  claim every role: RoleId {
    every at in 1..scenes.size {
      keeps_members(normal, scenes[at - 1], scenes[at], role)
        or (result.get(role) is some(time) and scenes[at].first <= time)
    }
  }

  var changed_at = Map<RoleId, Duration>(), previous = members_in(normal, scenes[0])
  for at in 1..scenes.size {
    invariant are_steady_members(previous, normal, scenes[at - 1].actors)
    invariant every role, _ in changed_at {
      any scene in scenes { census.count_in(scene, :role(role)) > 0 }
    }

    invariant every _, time in changed_at { time <= scenes[at - 1].first }
    invariant every role: RoleId {
      every done in 1..at {
        keeps_members(normal, scenes[done - 1], scenes[done], role)
          or (changed_at.get(role) is some(time) and scenes[done].first <= time)
      }
    }

    current = members_in(normal, scenes[at])
    spec before = changed_at
    for (id, role) in current {
      invariant every other: RoleId {
        changed_at.get(other) == before.get(other)
          or (changed_at.get(other) == scenes[at].first
            and census.count_in(scenes[at], :role(other)) > 0)
      }

      invariant every member in current {
        _rest.has(member) or previous.has(member) or changed_at.get(member.1) == scenes[at].first
      }

      if not previous.has((id, role)) { changed_at[role] = scenes[at].first }
    }

    previous = current
  }

  changed_at
}

// Returns the members that are meant to stay, which are the oldest in each steady role.
pub fn members_in(normal: Baseline, scene: Scene) -> Set<(ProcessId, RoleId)> {
  claim are_steady_members(result, normal, scene.actors)

  var members = Set<(ProcessId, RoleId)>(), counts = Map<RoleId, Int>()
  for at, actor in scene.actors {
    invariant are_steady_members(members, normal, scene.actors[..at])
    invariant every role: RoleId {
      (counts.get(role) else 0) == scene.actors[..at].count(older => older.role == role)
    }

    counts.increment(actor.role)
    if counts[actor.role] <= normal.steady(actor.role) {
      members.add((actor.member.id, actor.role))
    }
  }

  members
}

pub spec fn are_steady_members(
  members: Set<(ProcessId, RoleId)>,
  normal: Baseline,
  actors: [Actor],
) -> Bool {
  every id: ProcessId {
    every role: RoleId {
      members.has((id, role)) == is_steady_member(normal, actors, id, role)
    }
  }
}
