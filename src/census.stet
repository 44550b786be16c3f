// Turns scenes into the counts that say whether a stack is normal: of each role's members, and of
// the pipe connections between roles.
import ./habit { Span }
import ./lineage { ProcessId }
import ./recording { PipeId, Side }
import ./roles { RoleId, Scene }

// Members of `from` can write to a pipe that members of `to` can read.
pub data Link { from: RoleId, to: RoleId }

// `connections` counts each writer and reader of each pipe as a pair. That alone would be unchanged
// if two writers that had a reader each came back sharing one, so those are counted too.
pub type Measure = connections | writers | readers

pub type Feature = role(RoleId) | link(Link, Measure)

// Who holds one pipe, by role.
pub data Holders {
  writers: Map<RoleId, Set<ProcessId>> = Map(),
  readers: Map<RoleId, Set<ProcessId>> = Map(),
}

pub fn Holders.on(self, side: Side) -> edit Map<RoleId, Set<ProcessId>> {
  if side is :writing { @writers } else { @readers }
}

pub fn Holders.has(self, side: Side, id: ProcessId) -> Bool {
  @on(side).any((_, ids) => ids.has(id))
}

pub fn pipes(scene: Scene) -> Map<PipeId, Holders> {
  var found = Map<PipeId, Holders>()
  for actor in scene.actors {
    for end in actor.member.pipe_ends else continue {
      edit holders = found.get_or_insert(end.pipe, Holders {})
      holders.on(end.side).get_or_insert(actor.role, Set()).add(actor.member.id)
    }
  }

  found
}

// Returns each count that isn't zero. A process that holds both ends isn't connected to itself.
pub fn counts(scene: Scene) -> Map<Feature, Int> {
  claim every role: RoleId { (result.get(:role(role)) else 0) == headcount(scene, role) }
  claim every _, count in result { count >= 0 }

  var tally = Map<Feature, Int>(), connected = Set<(Feature, ProcessId)>()
  for at, actor in scene.actors {
    invariant every role: RoleId {
      (tally.get(:role(role)) else 0) == scene.actors[..at].count(one => one.role == role)
    }

    tally.increment(:role(actor.role))
  }

  for _, holders in pipes(scene) {
    invariant every role: RoleId { (tally.get(:role(role)) else 0) == headcount(scene, role) }
    invariant every (feature, _) in connected { feature is :link(_, _) }

    for from, writers in holders.writers {
      for to, readers in holders.readers {
        link = Link { from, to }
        pairs = writers.size * readers.size - writers.count(id => readers.has(id))
        if pairs == 0 { continue }
        tally.get_or_insert(:link(link, :connections), 0) += pairs
        for id in writers {
          if has_other_than(readers, id) { connected.add((:link(link, :writers), id)) }
        }

        for id in readers {
          if has_other_than(writers, id) { connected.add((:link(link, :readers), id)) }
        }
      }
    }
  }

  for (feature, _) in connected {
    invariant every role: RoleId { (tally.get(:role(role)) else 0) == headcount(scene, role) }

    tally.increment(feature)
  }

  tally
}

pub spec fn headcount(scene: Scene, role: RoleId) -> Int {
  scene.actors.count(actor => actor.role == role)
}

// One of the numbers that `counts` gives.
pub spec fn count_in(scene: Scene, feature: Feature) -> Int {
  opaque

  claim result >= 0

  counted(scene, feature) else 0
}

// A proof may only suppose that a call returns if its result is optional.
fn counted(scene: Scene, feature: Feature) -> Int? { counts(scene).get(feature) }

// That number in each scene.
pub spec fn looks(scenes: [Scene], feature: Feature) -> [Span] {
  scenes.map(scene => Span {
    count: count_in(scene, feature),
    first: scene.first,
    last: scene.last,
  })
}

pub fn has_other_than(ids: Set<ProcessId>, id: ProcessId) -> Bool { ids.any(other => other != id) }

// Returns how each count changed over the scenes. The `expected` ones are there even if they're
// always zero.
pub fn timelines(scenes: [Scene], expected: [Feature] = []) -> Map<Feature, List<Span>> {
  claim every feature, spans in result { spans == habit.merged(looks(scenes, feature)) }
  claim every feature in expected { result.has(feature) }
  claim every feature: Feature { result.has(feature) or is_absent(scenes, feature) }

  var lines = Map.of(expected, feature => (feature, List<Span>()))
  for index, scene in scenes {
    invariant every feature, spans in lines {
      spans == habit.merged(looks(scenes[..index], feature))
    }

    invariant every feature in expected { lines.has(feature) }
    invariant every feature: Feature { lines.has(feature) or is_absent(scenes[..index], feature) }

    tally = counts(scene)
    prove every feature: Feature { count_in(scene, feature) == (tally.get(feature) else 0) }
    for feature, _ in tally {
      invariant every known, spans in lines { spans == habit.merged(looks(scenes[..index], known)) }
      invariant every known in expected { lines.has(known) }
      invariant every other: Feature {
        lines.has(other)
          or (is_absent(scenes[..index], other) and (_rest.has(other) or not tally.has(other)))
      }

      if not lines.has(feature) { lines[feature] = absent_from(scenes[..index]) }
    }

    prove every feature: Feature {
      habit.merged(looks(scenes[..index + 1], feature))
        == habit.with_look(habit.merged(looks(scenes[..index], feature)), Span {
          count: count_in(scene, feature),
          first: scene.first,
          last: scene.last,
        })
    } by {
      prove looks(scenes[..index + 1], feature)[..index] == looks(scenes[..index], feature)
    }

    spec before = lines
    for feature, edit spans in lines {
      count = tally.get(feature) else 0
      habit.add_look(edit spans, Span { count, first: scene.first, last: scene.last })
    }
  }

  lines
}

pub spec fn is_absent(scenes: [Scene], feature: Feature) -> Bool {
  every scene in scenes { count_in(scene, feature) == 0 }
}

// The timeline of something that none of these scenes has.
pub fn absent_from(scenes: [Scene]) -> List<Span> {
  claim every feature: Feature {
    if is_absent(scenes, feature) { result == habit.merged(looks(scenes, feature)) }
  } by {
    habit.merged_zeros(looks(scenes, feature))
  }

  last = scenes.last() else return []
  [Span { count: 0, first: scenes[0].first, last: last.last }]
}
