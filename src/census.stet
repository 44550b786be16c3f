// Turns scenes into the counts that say whether a stack is normal: of each role's members, and of
// the pipe connections between roles.
import ./habit { Span }
import ./lineage { ProcessId }
import ./recording { PipeId, Side }
import ./roles { RoleId, Scene }

// Members of `from` can write to a pipe that members of `to` can read.
pub data Link { from: RoleId, to: RoleId }

// `connections` counts each writer and reader of each pipe as a pair. That alone would be unchanged
// if two writers that had a reader each came back sharing one, so those are counted too.
pub type Measure = connections | writers | readers

pub type Feature = role(RoleId) | link(Link, Measure)

// Who holds one pipe, by role.
pub data Holders {
  writers: Map<RoleId, Set<ProcessId>> = Map(),
  readers: Map<RoleId, Set<ProcessId>> = Map(),
}

pub fn Holders.on(self, side: Side) -> edit Map<RoleId, Set<ProcessId>> {
  if side is :writing { @writers } else { @readers }
}

pub fn Holders.has(self, side: Side, id: ProcessId) -> Bool {
  @on(side).any((_, ids) => ids.has(id))
}

pub fn pipes(scene: Scene) -> Map<PipeId, Holders> {
  var found = Map<PipeId, Holders>()
  for actor in scene.actors {
    for end in actor.member.pipe_ends else continue {
      edit holders = found.get_or_insert(end.pipe, Holders {})
      holders.on(end.side).get_or_insert(actor.role, Set()).add(actor.member.id)
    }
  }

  found
}

// Returns each count that isn't zero. A process that holds both ends isn't connected to itself.
pub fn counts(scene: Scene) -> Map<Feature, Int> {
  var tally = Map<Feature, Int>(), connected = Set<(Feature, ProcessId)>()
  for actor in scene.actors { tally.increment(:role(actor.role)) }
  for _, holders in pipes(scene) {
    for from, writers in holders.writers {
      for to, readers in holders.readers {
        link = Link { from, to }
        pairs = writers.size * readers.size - writers.count(id => readers.has(id))
        if pairs == 0 { continue }
        tally.get_or_insert(:link(link, :connections), 0) += pairs
        for id in writers {
          if has_other_than(readers, id) { connected.add((:link(link, :writers), id)) }
        }

        for id in readers {
          if has_other_than(writers, id) { connected.add((:link(link, :readers), id)) }
        }
      }
    }
  }

  for (feature, _) in connected { tally.increment(feature) }
  tally
}

pub fn has_other_than(ids: Set<ProcessId>, id: ProcessId) -> Bool { ids.any(other => other != id) }

// Returns how each count changed over the scenes. The `expected` ones are there even if they're
// always zero.
pub fn timelines(scenes: [Scene], expected: [Feature] = []) -> Map<Feature, List<Span>> {
  var lines = Map.of(expected, feature => (feature, List<Span>()))
  for index, scene in scenes {
    tally = counts(scene)
    for feature, _ in tally {
      if not lines.has(feature) { lines[feature] = absent_from(scenes[..index]) }
    }

    for feature, edit spans in lines {
      count = tally.get(feature) else 0
      if edit spans.last() is some(span) and span.count == count {
        span.last = scene.last
      } else {
        spans.push(Span { count, first: scene.first, last: scene.last })
      }
    }
  }

  lines
}

// The timeline of something that none of these scenes has.
pub fn absent_from(scenes: [Scene]) -> List<Span> {
  last = scenes.last() else return []
  [Span { count: 0, first: scenes[0].first, last: last.last }]
}
