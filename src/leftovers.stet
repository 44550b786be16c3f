// Finds what a repair left in a state that it shouldn't have.
import ./baseline { Baseline }
import ./census { Holders }
import ./lineage { ProcessId }
import ./losses { Loss }
import ./recording { PipeId, Side }
import ./roles { RoleId }
import ./verdict { Observation }

// A role that had `extra` members too many at its worst, and still has `left` too many.
pub data Duplicate { role: RoleId, extra: Int, left: Int }

pub fn duplicates(normal: Baseline, seen: Observation) -> List<Duplicate> {
  seen.timelines.filter_map((feature, spans) => {
    :role(role) = feature else return none
    habit = normal.habit(feature)
    if habit.usual() == 0 { return none }
    extra = (try habit.unusual_high(spans)) - habit.usual()
    surplus = spans[spans.size - 1].count - habit.usual()
    Duplicate {
      role,
      extra,
      left: if surplus > 0 and habit.normal_from(spans) is none { surplus } else { 0 },
    }
  })
}

// A member that's filling a role at the end under another command line.
pub data StandIn { role: RoleId, command: Text }

pub fn stand_ins(seen: Observation) -> List<StandIn> {
  actors = seen.last_scene().actors.filter(actor => actor.is_stand_in)
  actors.map(actor => StandIn { role: actor.role, command: actor.member.command })
}

// Members of `role` that hold one side of a pipe whose other side a dead `partner` held.
pub data Stranding { role: RoleId, side: Side, partner: RoleId }

// Returns the survivors that held such a pipe through the last `settle` of the trial, with nobody
// of the partner's role on it. Anyone else may be, such as a supervisor that kept both ends.
pub fn stranded(
  normal: Baseline,
  seen: Observation,
  losses: [Loss],
  settle: Duration,
) -> Map<Stranding, Set<ProcessId>> {
  living = Set.of(seen.last_scene().actors.map(actor => actor.member.id))
  lost_at = Map.of(losses, loss => (loss.role, loss.fell_at))
  settling = seen.last_scene().last - settle
  var suspects = bereaved(census.pipes(seen.scenes[0]), living)
  suspects.retain(one => lost_at.has(one.stranding.partner))

  for scene in seen.scenes[1..] {
    if suspects.is_empty() { break }
    pipes = census.pipes(scene)
    suspects.retain(one => {
      // A role that comes and goes may be away for all of the settling period.
      partner = one.stranding.partner
      start = if normal.steady(partner) > 0 { settling } else { lost_at[partner] }
      scene.last < start or (pipes.get(one.pipe) is some(holders) and one.is_alone_on(holders))
    })
  }

  var found = Map<Stranding, Set<ProcessId>>()
  for one in suspects { found.get_or_insert(one.stranding, Set()).add(one.survivor) }
  found
}

// `lost_keeper` says that the dead held both ends, as a supervisor does to keep a pipe open.
data Suspect { survivor: ProcessId, pipe: PipeId, stranding: Stranding, lost_keeper: Bool }

// Returns each survivor that had a now dead process on the other side of a pipe.
fn bereaved(pipes: Map<PipeId, Holders>, living: Set<ProcessId>) -> List<Suspect> {
  var suspects = List<Suspect>()
  for pipe, holders in pipes {
    for side in Side.all {
      for partner, partners in holders.on(side.opposite()) {
        if living.has_all(partners) { continue }
        lost_keeper = partners.all(id => living.has(id) or holders.has(side, id))
        for role, ids in holders.on(side) {
          stranding = Stranding { role, side, partner }
          for survivor in ids.intersection(living) {
            suspects.push(Suspect { survivor, pipe, stranding, lost_keeper })
          }
        }
      }
    }
  }

  suspects
}

fn Suspect.is_alone_on(self, holders: Holders) -> Bool {
  side = @stranding.side
  opposite = holders.on(side.opposite())
  has_partner =
    opposite.get(@stranding.partner) is some(ids) and census.has_other_than(ids, @survivor)

  // A keeper only stood by, if a member that uses the pipe one way is still across from this one.
  has_peer = @lost_keeper and opposite.any((_, ids) => ids.any(id => not holders.has(side, id)))
  holders.has(side, @survivor) and not has_partner and not has_peer
}
