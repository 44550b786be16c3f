// Follows a trial's unfamiliar processes all together, since a retry loop fills no one role for
// long. A *stay* is an unbroken stretch of looks that each find at least one of them.
import ./baseline { Baseline }
import ./recording { blink }
import ./roles { Actor, Scene, frames_of }

// Returns the scenes with nobody in them but the unfamiliar processes.
pub fn only(normal: Baseline, scenes: [Scene]) -> List<Scene> {
  claim result.size == scenes.size
  claim every at, scene in scenes {
    result[at].first == scene.first and result[at].last == scene.last
  }

  // They're those that have no role of the undisturbed runs, and aren't helpers.
  claim every at, scene in scenes {
    every actor: Actor {
      result[at].actors.has(actor)
        == (scene.actors.has(actor)
          and actor.role >= normal.roster.roles().size
          and not normal.helpers.has(actor.member.command))
    }
  }

  known_roles = normal.roster.roles().size
  scenes.map(scene => Scene {
    ..scene,
    actors: scene.actors.filter(actor => {
      actor.role >= known_roles and not normal.helpers.has(actor.member.command)
    }),
  })
}

// The times are those of looks that found an unfamiliar process.
pub type Overstay = too_long(from: Duration, until: Duration) | came_back(at: Duration)

// `scenes` has only the unfamiliar processes.
pub fn overstay(scenes: [Scene], deadline: Duration) -> Overstay? {
  proved require recording.are_in_order(frames_of(scenes))
  claim (result is none) == keep_to_one_stay(scenes, deadline)

  late = try scenes.find_where(scene => scene.last >= deadline and not scene.actors.is_empty())
  var start = late, end = late + 1
  while start > 0 and not scenes[start - 1].actors.is_empty() { start -= 1 }
  while end < scenes.size and not scenes[end].actors.is_empty() { end += 1 }

  (from, until) = (scenes[start].first, scenes[end - 1].last)
  if until - from > blink { return :too_long(from, until) }
  :came_back((try scenes[end..].first_where(scene => not scene.actors.is_empty())).first)
}

// Whether all the looks that find anyone from the deadline on are in one stay, of 250 ms at most.
pub spec fn keep_to_one_stay(scenes: [Scene], deadline: Duration) -> Bool {
  every last in 0..scenes.size {
    every first in 0..=last {
      if scenes[first].actors.size > 0 and scenes[last].actors.size > 0 {
        if is_stay(scenes, first, last) {
          scenes[last].last < deadline or scenes[last].last - scenes[first].first <= 250ms
        } else {
          scenes[first].last < deadline
        }
      }
    }
  }
}

pub spec fn is_stay(scenes: [Scene], first: Int, last: Int) -> Bool {
  require 0 <= first <= last < scenes.size

  every at in first..=last { scenes[at].actors.size > 0 }
}
