// Counts the members and connections of one scene, without visiting every pair of members.
part of census

// Returns each count that isn't zero.
pub fn counts(scene: Scene) -> Map<Feature, Int> {
  claim every feature: Feature { (result.get(feature) else 0) == count_in(scene, feature) }

  var tally = Map<Feature, Int>()
  for at, actor in scene.actors {
    invariant every role: RoleId {
      (tally.get(:role(role)) else 0) == scene.actors[..at].count(one => one.role == role)
    }

    tally.increment(:role(actor.role))
  }

  holders = holders_by_end(scene)
  for at, actor in scene.actors {
    invariant every role: RoleId {
      (tally.get(:role(role)) else 0) == count_in(scene, :role(role))
    }

    invariant every link: Link {
      every measure: Measure {
        (tally.get(:link(link, measure)) else 0)
          == scene.actors[..at].sum(one => share_of(one, scene, link, measure))
      }
    }

    add_links(edit tally, actor, holders, proof_only(scene))
  }

  tally
}

// How many members of each role hold each end of each pipe.
type EndHolders = Map<PipeEnd, Map<RoleId, Int>>

spec fn held_by(holders: EndHolders, role: RoleId, end: PipeEnd) -> Int {
  if holders.get(end) is some(by_role) { by_role.get(role) else 0 } else { 0 }
}

spec fn lists(holders: EndHolders, actors: [Actor]) -> Bool {
  every end: PipeEnd {
    every role: RoleId {
      held_by(holders, role, end) == actors.count(actor => holds(actor, role, end))
    }
  }
}

fn holders_by_end(scene: Scene) -> EndHolders {
  claim lists(result, scene.actors)

  var holders: EndHolders = Map()
  for at, actor in scene.actors {
    invariant lists(holders, scene.actors[..at])

    spec before = holders
    ends = Set.of(actor.member.pipe_ends else [])
    for end in ends {
      invariant every other: PipeEnd {
        every role: RoleId {
          held_by(holders, role, other)
            == held_by(before, role, other)
              + Int(holds(actor, role, other) and not _rest.has(other))
        }
      }

      holders.get_or_insert(end, Map()).increment(actor.role)
    }
  }

  holders
}

// Adds one actor's share of each link.
fn add_links(
  edit tally: Map<Feature, Int>,
  actor: Actor,
  holders: EndHolders,
  scene: ProofOnly<Scene>,
) {
  proved require lists(holders, scene.actors)
  claim every feature: Feature {
    (tally.get(feature) else 0)
      == ((old tally).get(feature) else 0)
        + if feature is :link(link, measure) { share_of(actor, scene, link, measure) } else { 0 }
  }

  found = partners_of(actor, holders, scene)
  for (side, role), count in found {
    invariant every feature: Feature {
      (tally.get(feature) else 0)
        == ((old tally).get(feature) else 0)
          + if feature is :link(link, measure) and not _rest.has(far_role(link, measure)) {
            share_of(actor, scene, link, measure)
          } else {
            0
          }
    }

    prove count == partners(actor, scene, side, role) and count > 0
    if side is :writing {
      link = Link { from: actor.role, to: role }
      tally.get_or_insert(:link(link, :connections), 0) += count
      tally.get_or_insert(:link(link, :writers), 0) += 1
    } else {
      tally.get_or_insert(:link(Link { from: role, to: actor.role }, :readers), 0) += 1
    }
  }
}

spec fn far_role(link: Link, measure: Measure) -> (Side, RoleId) {
  if measure is :readers { (:reading, link.from) } else { (:writing, link.to) }
}

// Returns how many members of each role are across from the actor, by the side that it holds.
fn partners_of(
  actor: Actor,
  holders: EndHolders,
  scene: ProofOnly<Scene>,
) -> Map<(Side, RoleId), Int> {
  proved require lists(holders, scene.actors)
  claim every _, count in result { count > 0 }
  claim every side: Side {
    every role: RoleId {
      (result.get((side, role)) else 0) == partners(actor, scene, side, role)
    }
  }

  ends = actor.member.pipe_ends else return Map()
  own = Set.of(ends)
  var found = Map<(Side, RoleId), Int>()
  for at, end in ends {
    invariant every _, count in found { count > 0 }
    invariant every side: Side {
      every role: RoleId {
        (found.get((side, role)) else 0) == ends[..at].sum(one => if one.side == side {
          across(actor, scene, one, role)
        } else {
          0
        })
      }
    }

    spec before = found
    far_end = PipeEnd { ..end, side: end.side.opposite() }
    by_role = holders.get(far_end) else continue
    for role, count in by_role {
      invariant every _, so_far in found { so_far > 0 }
      invariant every side: Side {
        every other: RoleId {
          (found.get((side, other)) else 0)
            == (before.get((side, other)) else 0)
              + if side == end.side and not _rest.has(other) {
                across(actor, scene, end, other)
              } else {
                0
              }
        }
      }

      others = if role == actor.role and own.has(far_end) { count - 1 } else { count }
      if others > 0 { found.get_or_insert((end.side, role), 0) += others }
    }
  }

  found
}
