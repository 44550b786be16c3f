// Numbers a role's members in the same way in every launch. Which of two cousins is the older is a
// race, but the order in which one parent starts its children seldom is.
import ./lineage { Entry, ProcessId }
import ./recording { Member, glimpse }

// Puts one parent's children in the order in which they started. Within one tick of the clock only
// the pids tell, and those may have wrapped since the parent got its own.
data Branch { started: Int, has_wrapped: Bool, pid: Int }

Branch is Ordered

// A line of ancestors, from the top down to the process itself. Whether a look catches a parent
// that leaves at once is luck, so a line follows the tree until the process is a glimpse old.
data Line { branches: List<Branch>, is_fixed: Bool }

// The lines of a launch's living members.
pub type Descent { lines: Map<ProcessId, Line> = Map() }

pub fn Descent.new() -> Descent { Descent {} }

// `members` has parents before their children.
pub fn Descent.update(edit self, members: [Entry], uptime: Duration) {
  var by_pid = Map<Int, ProcessId>()
  for member in members {
    ProcessId { pid, started } = member.id
    if @lines.get(member.id)?.is_fixed != true {
      above = if by_pid.get(member.parent_pid) is some(parent) { @line_of(parent) } else { [] }
      branches = above + [Branch { started, has_wrapped: pid < member.parent_pid, pid }]
      @lines[member.id] = Line { branches, is_fixed: member.id.age_at(uptime) >= glimpse }
    }

    by_pid[pid] = member.id
  }

  @lines.retain((id, _) => by_pid.get(id.pid) == id)
}

fn Descent.line_of(self, id: ProcessId) -> [Branch] { @lines[id].branches }

// Returns a role's members in the order of their turns. They're given oldest first, and the first
// `steady` of them are the ones that are meant to stay.
pub fn Descent.numbered(self, members: [Frozen<Member>], steady: Size) -> List<Frozen<Member>> {
  spec staying = min(steady, members.size)

  // Each has one turn, and one that's only passing through takes no steady member's.
  claim result.size == members.size and result[staying..] == members[staying..]
  claim is_permutation(result[..staying], members[..staying])

  // Where two steady members' lines part, the branch that started first goes first.
  claim every later in 0..staying {
    every earlier in 0..later { @line_of(result[earlier].id) <= @line_of(result[later].id) }
  }

  oldest = members.first_items(steady)
  oldest.sorted_by(member => @line_of(member.id)) + members[oldest.size..]
}
