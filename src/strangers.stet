// Follows a trial's unfamiliar processes all together, since a retry loop fills no one role for
// long. A *stay* is an unbroken stretch of looks that each find at least one of them.
import ./baseline { Baseline }
import ./lineage { ProcessId }
import ./recording { blink, glimpse }
import ./roles { Actor, Role, RoleId, Scene, frames_of }

// Returns the scenes with nobody in them but the unfamiliar processes.
pub fn only(normal: Baseline, roles: [Role], scenes: [Scene]) -> List<Scene> {
  claim result.size == scenes.size
  claim every at, scene in scenes {
    result[at].first == scene.first and result[at].last == scene.last
  }

  // Nobody is blamed while it has a role of the undisturbed runs, or a helper's command line.
  claim every at, scene in scenes {
    every actor in result[at].actors { scene.actors.has(actor) and not is_familiar(normal, actor) }
  }

  // And nobody is let off that never has either.
  claim every at, scene in scenes {
    every actor in scene.actors {
      result[at].actors.has(actor) or any other in scenes {
        any same in other.actors {
          same.member.id == actor.member.id and is_familiar(normal, same)
        }
      }
    }
  }

  passing = caught_in_passing(normal, roles, scenes)
  scenes.map(scene => Scene {
    ..scene,
    actors: scene.actors.filter(actor => {
      not passing.has(actor.member.id) and not is_familiar(normal, actor)
    }),
  })
}

fn is_familiar(normal: Baseline, actor: Actor) -> Bool {
  claim result
    == (actor.role < normal.roster.roles().size or normal.helpers.has(actor.member.command))

  normal.roster.knows(actor.role) or normal.helpers.has(actor.member.command)
}

// A member may start as a fork of its parent, or show something else for a moment as it starts or
// ends. Returns the processes that were familiar at some look, and only unfamiliar in those ways.
fn caught_in_passing(normal: Baseline, roles: [Role], scenes: [Scene]) -> Set<ProcessId> {
  claim every id in result {
    any scene in scenes {
      any actor in scene.actors { actor.member.id == id and is_familiar(normal, actor) }
    }
  }

  var familiar = Set<ProcessId>(), lingering = Set<ProcessId>(), since = Map<ProcessId, Duration>()
  for scene in scenes {
    for actor in scene.actors {
      id = actor.member.id
      if is_familiar(normal, actor) {
        familiar.add(id)
      } else if actor.member.has_run_exec or roles[actor.role].depth == 0 {
        if scene.last - since.get_or_insert(id, scene.first) >= glimpse { lingering.add(id) }
      }
    }
  }

  familiar.difference(lingering)
}

// Returns the processes that filled each role from `time` on.
pub fn seen_from(scenes: [Scene], time: Duration) -> Map<RoleId, Set<ProcessId>> {
  var by_role = Map<RoleId, Set<ProcessId>>()
  for scene in scenes {
    if scene.last < time { continue }
    for actor in scene.actors {
      by_role.get_or_insert(actor.role, Set()).add(actor.member.id)
    }
  }

  by_role
}

// The times are those of looks that found an unfamiliar process.
pub type Overstay = too_long(from: Duration, until: Duration) | came_back(at: Duration)

// `scenes` has only the unfamiliar processes.
pub fn overstay(scenes: [Scene], deadline: Duration) -> Overstay? {
  proved require recording.are_in_order(frames_of(scenes))
  claim (result is none) == keep_to_one_stay(scenes, deadline)

  late = try scenes.find_where(scene => scene.last >= deadline and not scene.actors.is_empty())
  var start = late, end = late + 1
  while start > 0 and not scenes[start - 1].actors.is_empty() { start -= 1 }
  while end < scenes.size and not scenes[end].actors.is_empty() { end += 1 }

  (from, until) = (scenes[start].first, scenes[end - 1].last)
  if until - from > blink { return :too_long(from, until) }
  :came_back((try scenes[end..].first_where(scene => not scene.actors.is_empty())).first)
}

// Whether all the looks that find anyone from the deadline on are in one stay, of 250 ms at most.
pub spec fn keep_to_one_stay(scenes: [Scene], deadline: Duration) -> Bool {
  every last in 0..scenes.size {
    every first in 0..=last {
      if scenes[first].actors.size > 0 and scenes[last].actors.size > 0 {
        if is_stay(scenes, first, last) {
          scenes[last].last < deadline or scenes[last].last - scenes[first].first <= 250ms
        } else {
          scenes[first].last < deadline
        }
      }
    }
  }
}

pub spec fn is_stay(scenes: [Scene], first: Int, last: Int) -> Bool {
  require 0 <= first <= last < scenes.size

  every at in first..=last { scenes[at].actors.size > 0 }
}
