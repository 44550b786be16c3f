// Chooses the member that a trial kills, from one look at a time.
import ./ancestry { Ancestry }
import ./baseline { Baseline }
import ./lineage { ProcessId }
import ./recording { Member }
import ./roles { RoleId, Scene }
import ./trial { Target }

// A fork can take over its parent's role, in the one case that src/forks.stet can't tell. So if the
// target's forks are spared, a victim has to have run exec, or to have been seen to start.
// `lookalikes` has the processes that may be such forks, and is none before the first look.
pub type Chooser {
  pub readonly target: Target,
  pub readonly spared_forks: List<RoleId>,
  lookalikes: Set<ProcessId>? = none,
}

pub fn Chooser.new(normal: Baseline, target: Target, spared: [RoleId]) -> Chooser {
  claim result.target == target and result.spared_forks == spared_forks(normal, spared, target.role)

  Chooser { target, spared_forks: spared_forks(normal, spared, target.role) }
}

// A steady role's members don't leave orphans, and no new one would ever come to be killed.
pub fn spared_forks(normal: Baseline, spared: [RoleId], role: RoleId) -> List<RoleId> {
  spared.filter(id => normal.steady(role) == 0 and normal.roster.is_fork_of(id, role))
}

// Notes a look. Returns the victim, or none unless the look found it and the stack normal.
pub fn Chooser.choose(edit self, normal: Baseline, scene: Scene, known: Ancestry) -> ProcessId? {
  claim @target == old @target and @spared_forks == old @spared_forks
  claim if result is some(id) {
    normal.allows(scene) and scene.playing(@target.role).any(member => member.id == id)
  }

  // It has the target's place, among all of the role's members unless their forks are spared.
  claim if result is some(id) {
    last Chooser.candidates(_, _) returned members
      and known.numbered(members, normal.steady(@target.role)).get(@target.place)?.id == id
      and if @spared_forks.is_empty() { members == scene.playing(@target.role) }
  }

  turns = known.numbered(@candidates(scene), normal.steady(@target.role))
  if normal.allows(scene) { turns.get(@target.place)?.id } else { none }
}

// Notes a look, and returns the role's members in it that may be killed, oldest first.
fn Chooser.candidates(edit self, scene: Scene) -> List<Frozen<Member>> {
  claim @target == old @target and @spared_forks == old @spared_forks
  claim every member in result { scene.playing(@target.role).has(member) }
  claim if @spared_forks.is_empty() { result == scene.playing(@target.role) }

  if @spared_forks.is_empty() { return scene.playing(@target.role) }
  is_first = @lookalikes is none
  var lookalikes = @lookalikes.take() else Set<ProcessId>()
  for actor in scene.actors {
    is_unknown = is_first and not actor.member.has_run_exec
    if is_unknown or @spared_forks.has(actor.role) { lookalikes.add(actor.member.id) }
  }

  cleared = scene.playing(@target.role).filter(member => not lookalikes.has(member.id))
  @lookalikes = lookalikes
  cleared
}
