// Who stayed in each role through an undisturbed run, and who came or went.
import ./lifespan { ExitAge }
import ./lineage { ProcessId }
import ./recording { blink }
import ./roles { Play, RoleId, Scene, frames_of }

// What a role's members did in one run. Those that were there for no more than a blink only count
// in `exits`.
pub data Turnover {
  lasting: Int = 0,
  has_arrivals: Bool = false,
  has_departures: Bool = false,
  hides_pipes: Bool = false,
  exits: List<ExitAge> = [],
}

pub spec fn is_in(scene: Scene, id: ProcessId, role: RoleId) -> Bool {
  any actor in scene.actors { actor.member.id == id and actor.role == role }
}

// How many of a role's members at the first look are still that at the last.
pub spec fn lasting_in(scenes: [Scene], role: RoleId) -> Int {
  last = scenes.last() else return 0
  scenes[0].actors.count(actor => actor.role == role and is_in(last, actor.member.id, role))
}

// Whether a process had the role for over 250 ms, and no longer has it at the last look.
pub spec fn has_lost_member(scenes: [Scene], role: RoleId) -> Bool {
  any id: ProcessId { has_left(scenes, id, role) }
}

pub spec fn has_left(scenes: [Scene], id: ProcessId, role: RoleId) -> Bool {
  scenes.size > 0 and not is_in(scenes[scenes.size - 1], id, role) and any first in 0..scenes.size {
    is_in(scenes[first], id, role) and any last in 0..scenes.size {
      is_in(scenes[last], id, role) and scenes[last].last - scenes[first].first > 250ms
    }
  }
}

// Whether the process left the role for good after the scene at `at`.
pub spec fn leaves_after(scenes: [Scene], at: Int, id: ProcessId, role: RoleId) -> Bool {
  0 <= at < scenes.size - 1
    and is_in(scenes[at], id, role)
    and every later in at + 1..scenes.size { not is_in(scenes[later], id, role) }
}

// Whether every process that left the role was seen alive at this age or older.
pub spec fn exits_no_younger_than(play: Play, role: RoleId, age: Duration) -> Bool {
  every id: ProcessId {
    every at in 0..play.scenes.size {
      if leaves_after(play.scenes, at, id, role) {
        id.age_at(play.origin + play.scenes[at].last) >= age
      }
    }
  }
}

pub spec fn has_every_exit(exits: [ExitAge], play: Play, role: RoleId) -> Bool {
  (every exit in exits { exit.at_least <= exit.at_most })
    and every id: ProcessId { has_exit(exits, play, role, id) }
}

pub spec fn has_exit(exits: [ExitAge], play: Play, role: RoleId, id: ProcessId) -> Bool {
  every at in 0..play.scenes.size {
    if leaves_after(play.scenes, at, id, role) {
      any exit in exits {
        exit.at_least == id.age_at(play.origin + play.scenes[at].last)
      }
    }
  }
}

pub fn by_role(play: Play) -> List<Turnover> {
  proved require play.scenes.size > 0 and recording.are_in_order(frames_of(play.scenes))
  claim result.size == play.roles.size
  claim every role, turnover in result {
    turnover.lasting == lasting_in(play.scenes, role)
      and turnover.has_departures == has_lost_member(play.scenes, role)
  }

  claim every role, turnover in result { has_every_exit(turnover.exits, play, role) }

  stints = stints_in(play.scenes)
  last_scene = play.scenes.size - 1
  var turnovers = List.filled(play.roles.size, Turnover {})
  for (id, role), stint in stints {
    invariant turnovers.size == play.roles.size and every one in turnovers { one.lasting == 0 }
    invariant every done, one in turnovers {
      one.has_departures == any other: ProcessId {
        not _rest.has((other, done)) and has_left(play.scenes, other, done)
      }
    }

    invariant every done, one in turnovers {
      (every exit in one.exits { exit.at_least <= exit.at_most }) and every other: ProcessId {
        _rest.has((other, done)) or has_exit(one.exits, play, done, other)
      }
    }

    prove every at in 0..play.scenes.size {
      if leaves_after(play.scenes, at, id, role) { at == stint.last }
    }

    has_arrived = stint.first > 0
    has_departed = stint.last < last_scene
    last_seen = play.scenes[stint.last].last
    length = last_seen - play.scenes[stint.first].first
    prove has_left(play.scenes, id, role) == (has_departed and length > blink)

    edit turnover = turnovers[role]
    if has_departed {
      turnover.exits.push(ExitAge {
        at_least: id.age_at(play.origin + last_seen),
        at_most: id.age_at(play.origin + play.scenes[stint.last + 1].first),
      })
    }

    if (has_arrived or has_departed) and length <= blink { continue }
    if has_arrived { turnover.has_arrivals = true }
    if has_departed { turnover.has_departures = true }
    if not stint.shows_pipes { turnover.hides_pipes = true }
  }

  for at, actor in play.scenes[0].actors {
    invariant turnovers.size == play.roles.size
    invariant every role, one in turnovers { has_every_exit(one.exits, play, role) }
    invariant every role, one in turnovers {
      one.has_departures == has_lost_member(play.scenes, role)
        and one.lasting == play.scenes[0].actors[..at].count(
          done => done.role == role and is_in(play.scenes[last_scene], done.member.id, role)
        )
    }

    if stints[(actor.member.id, actor.role)].last == last_scene {
      turnovers[actor.role].lasting += 1
    }
  }

  turnovers
}

// One process's time in one role, by the positions of its first scene and its last.
data Stint { first: Int, last: Int, shows_pipes: Bool = false }

fn stints_in(scenes: [Scene]) -> Map<(ProcessId, RoleId), Stint> {
  claim every (id, role), stint in result { stint.is_in(scenes, id, role) }
  claim every at, scene in scenes {
    every actor in scene.actors { covers(result, actor, at) }
  }

  var stints = Map<(ProcessId, RoleId), Stint>()
  for at, scene in scenes {
    invariant every (id, role), stint in stints {
      stint.is_in(scenes, id, role) and stint.last < at
    }

    invariant every done in 0..at {
      every actor in scenes[done].actors { covers(stints, actor, done) }
    }

    for place, actor in scene.actors {
      invariant every (id, role), stint in stints {
        stint.is_in(scenes, id, role) and stint.last <= at
      }

      invariant every done in 0..at {
        every other in scenes[done].actors { covers(stints, other, done) }
      }

      invariant every other in scene.actors[..place] { covers(stints, other, at) }

      edit stint =
        stints.get_or_insert((actor.member.id, actor.role), Stint { first: at, last: at })
      stint.last = at
      if actor.member.pipe_ends is not none { stint.shows_pipes = true }
    }
  }

  stints
}

spec fn Stint.is_in(self, scenes: [Scene], id: ProcessId, role: RoleId) -> Bool {
  0 <= @first <= @last < scenes.size
    and is_in(scenes[@first], id, role)
    and is_in(scenes[@last], id, role)
}

spec fn covers(stints: Map<(ProcessId, RoleId), Stint>, actor: roles.Actor, at: Int) -> Bool {
  stints.get((actor.member.id, actor.role)) is some(stint) and stint.first <= at <= stint.last
}
