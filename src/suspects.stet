// If a job is itself a fork, and ends just after it forks, its own fork takes over its role. So if
// those forks are spared, a victim has to have run exec, or to have been seen to start.
import ./baseline { Baseline }
import ./lineage { ProcessId }
import ./recording { Member }
import ./roles { RoleId, Scene }

// The processes that may be spared, though they seem to have `role`.
pub type Suspects {
  pub readonly role: RoleId,
  pub readonly forks: List<RoleId>,
  pub readonly ids: Set<ProcessId>? = none,  // This is none before the first look.
}

pub fn Suspects.new(normal: Baseline, spared: [RoleId], role: RoleId) -> Suspects {
  Suspects { role, forks: spared_forks(normal, spared, role) }
}

// A steady role's members don't leave orphans, and no new one would ever come to be killed.
pub fn spared_forks(normal: Baseline, spared: [RoleId], role: RoleId) -> List<RoleId> {
  spared.filter(id => normal.steady(role) == 0 and normal.roster.is_fork_of(id, role))
}

// Notes a look, and returns the role's members in it that may be killed, oldest first.
pub fn Suspects.candidates(edit self, scene: Scene) -> List<Frozen<Member>> {
  claim @role == old @role and @forks == old @forks
  claim every member in result { scene.playing(@role).has(member) }
  claim if @forks.is_empty() { result == scene.playing(@role) }

  if @forks.is_empty() { return scene.playing(@role) }
  is_first = @ids is none
  var ids = @ids.take() else Set<ProcessId>()
  for actor in scene.actors {
    is_unknown = is_first and not actor.member.has_run_exec
    if is_unknown or @forks.has(actor.role) { ids.add(actor.member.id) }
  }

  cleared = scene.playing(@role).filter(member => not ids.has(member.id))
  @ids = ids
  cleared
}
