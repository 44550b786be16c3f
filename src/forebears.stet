// A watch begins after the warm-up, and a victim is chosen from one look. By then a fork may have
// lost its parent, and look like that parent. So this remembers who was above each process.
import ./lineage { Entry, ProcessId }
import ./recording { Forebear, Member, blink }

// Each living member's ancestors, from its parent up. They're taken once it's older than a blink,
// which is when src/forks.stet fixes a depth.
pub type Forebears { by_process: Map<ProcessId, List<Frozen<Forebear>>> }

pub fn Forebears.new() -> Forebears { Forebears { by_process: Map() } }

// `members` has parents before their children. `describe` gives none for one that has just gone.
pub fn Forebears.update<E>(
  edit self,
  members: [Entry],
  uptime: Duration,
  describe: fn(ProcessId) -> Forebear? fails E,
) {
  by_pid = Map.of(members, member => (member.id.pid, member.id))
  @by_process.retain((id, _) => by_pid.get(id.pid) == id)
  for member in members {
    if @by_process.has(member.id) or member.id.age_at(uptime) <= blink { continue }
    var all = List<Frozen<Forebear>>()
    if by_pid.get(member.parent_pid) is some(parent) {
      above = @by_process.get(parent) else continue
      all.push(Frozen.of(describe(parent) else continue))
      all.extend(above)
    }

    @by_process[member.id] = all
  }
}

// Gives a look's members their forebears, if their parents have since left or become something
// else.
pub fn Forebears.add_to(self, edit members: List<Member>) {
  commands = Map.of(members, member => (member.id, member.command))
  for edit member in members {
    all = @by_process.get(member.id) else continue
    if all.first() is some(parent) and commands.get(parent.id) != parent.command {
      member.forebears = all
    }
  }
}
