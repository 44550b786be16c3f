// Turns scenes into the counts that say whether a stack is normal: of each role's members, and of
// the pipe connections between roles.
import ./habit { Span }
import ./lineage { ProcessId }
import ./recording { PipeEnd, PipeId, Side }
import ./roles { Actor, RoleId, Scene }

part counting

// Members of `from` can write to a pipe that members of `to` can read.
pub data Link { from: RoleId, to: RoleId }

// `connections` counts each writer and reader of each pipe as a pair. That alone would be unchanged
// if two writers that had a reader each came back sharing one, so those are counted too.
pub type Measure = connections | writers | readers

pub type Feature = role(RoleId) | link(Link, Measure)

// Who holds one pipe, by role.
pub data Holders {
  writers: Map<RoleId, Set<ProcessId>> = Map(),
  readers: Map<RoleId, Set<ProcessId>> = Map(),
}

pub fn Holders.on(self, side: Side) -> edit Map<RoleId, Set<ProcessId>> {
  if side is :writing { @writers } else { @readers }
}

pub fn Holders.has(self, side: Side, id: ProcessId) -> Bool {
  @on(side).any((_, ids) => ids.has(id))
}

pub fn pipes(scene: Scene) -> Map<PipeId, Holders> {
  var found = Map<PipeId, Holders>()
  for actor in scene.actors {
    for end in actor.member.pipe_ends else continue {
      edit holders = found.get_or_insert(end.pipe, Holders {})
      holders.on(end.side).get_or_insert(actor.role, Set()).add(actor.member.id)
    }
  }

  found
}

// What each feature counts.
pub spec fn count_in(scene: Scene, feature: Feature) -> Int {
  opaque

  claim 0 <= result

  match feature {
    :role(role) => scene.actors.count(actor => actor.role == role)
    :link(link, measure) => scene.actors.sum(actor => share_of(actor, scene, link, measure))
  }
}

// What one member adds to a link's count.
pub spec fn share_of(actor: Actor, scene: Scene, link: Link, measure: Measure) -> Int {
  claim 0 <= result

  match measure {
    :connections if actor.role == link.from => partners(actor, scene, :writing, link.to)
    :writers if actor.role == link.from => min(1, partners(actor, scene, :writing, link.to))
    :readers if actor.role == link.to => min(1, partners(actor, scene, :reading, link.from))
    else => 0
  }
}

// The members of `role` that are across from the actor, on each pipe that it holds on `side`.
pub spec fn partners(actor: Actor, scene: Scene, side: Side, role: RoleId) -> Int {
  claim 0 <= result

  ends_of(actor).sum(end => if end.side == side { across(actor, scene, end, role) } else { 0 })
}

// A process that holds both ends isn't connected to itself.
pub spec fn across(actor: Actor, scene: Scene, end: PipeEnd, role: RoleId) -> Int {
  far_end = PipeEnd { pipe: end.pipe, side: if end.side is :reading { :writing } else { :reading } }
  holders = scene.actors.count(other => holds(other, role, far_end))
  max(0, holders - Int(holds(actor, role, far_end)))
}

pub spec fn holds(actor: Actor, role: RoleId, end: PipeEnd) -> Bool {
  actor.role == role and ends_of(actor).has(end)
}

pub spec fn ends_of(actor: Actor) -> [PipeEnd] { actor.member.pipe_ends else [] }

pub spec fn looks(scenes: [Scene], feature: Feature) -> [Span] {
  claim result.size == scenes.size

  scenes.map(scene => look_at(scene, feature))
}

// A count that's too large for an Int would make `counts` panic.
pub spec fn look_at(scene: Scene, feature: Feature) -> Span {
  count = min(count_in(scene, feature), Int.max_value())
  Span { count, first: scene.first, last: scene.last }
}

pub proof fn looks_are_in_order(scenes: [Scene], feature: Feature) {
  require recording.are_in_order(roles.frames_of(scenes))
  claim habit.are_in_order(looks(scenes, feature))
}

pub fn has_other_than(ids: Set<ProcessId>, id: ProcessId) -> Bool { ids.any(other => other != id) }

// Returns how each count changed over the scenes. The `expected` ones are there even if they're
// always zero.
pub fn timelines(scenes: [Scene], expected: [Feature] = []) -> Map<Feature, List<Span>> {
  claim every feature, spans in result { spans == habit.merged(looks(scenes, feature)) }
  claim every feature in expected { result.has(feature) }
  claim every feature: Feature { result.has(feature) or is_absent(scenes, feature) }

  var lines = Map.of(expected, feature => (feature, List<Span>()))
  for index, scene in scenes {
    invariant every feature, spans in lines {
      spans == habit.merged(looks(scenes[..index], feature))
    }

    invariant every feature in expected { lines.has(feature) }
    invariant every feature: Feature { lines.has(feature) or is_absent(scenes[..index], feature) }

    tally = counts(scene)
    for feature, _ in tally {
      invariant every known, spans in lines { spans == habit.merged(looks(scenes[..index], known)) }
      invariant every known in expected { lines.has(known) }
      invariant every other: Feature {
        lines.has(other)
          or (is_absent(scenes[..index], other) and (_rest.has(other) or not tally.has(other)))
      }

      if not lines.has(feature) { lines[feature] = absent_from(scenes[..index]) }
    }

    add_scene(edit lines, scene, tally)
  }

  lines
}

fn add_scene(edit lines: Map<Feature, List<Span>>, scene: Scene, tally: Map<Feature, Int>) {
  proved require every feature: Feature { (tally.get(feature) else 0) == count_in(scene, feature) }
  claim every feature: Feature { lines.has(feature) == (old lines).has(feature) }
  claim every feature, spans in lines {
    spans == habit.with_look((old lines)[feature], look_at(scene, feature))
  }

  for feature, edit spans in lines {
    count = tally.get(feature) else 0
    habit.add_look(edit spans, Span { count, first: scene.first, last: scene.last })
  }
}

pub spec fn is_absent(scenes: [Scene], feature: Feature) -> Bool {
  every scene in scenes { count_in(scene, feature) == 0 }
}

// The timeline of something that none of these scenes has.
pub fn absent_from(scenes: [Scene]) -> List<Span> {
  claim every feature: Feature {
    if is_absent(scenes, feature) { result == habit.merged(looks(scenes, feature)) }
  } by {
    habit.merged_zeros(looks(scenes, feature))
  }

  last = scenes.last() else return []
  [Span { count: 0, first: scenes[0].first, last: last.last }]
}
