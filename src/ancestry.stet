// Remembers who was above each of a launch's members, from the warm-up on, since a parent may have
// left by the time that it matters. That's kept at two ages:
// - A member's *line* numbers it in the same way in every launch. Whether a look catches a parent
//   that leaves at once is luck, so a line follows the tree until the member is a glimpse old.
// - Its *forebears* let a fork keep its role. They're taken once it's older than a blink, which is
//   when src/forks.stet fixes a depth.
//
// Who belongs to the launch at all is decided in src/lineage.stet, which nothing here can affect.
import ./lineage { Entry, ProcessId }
import ./recording { Forebear, Member, blink, glimpse }

// Puts one parent's children in the order in which they started. Within one tick of the clock only
// the pids tell, and those may have wrapped since the parent got its own.
data Branch { started: Int, has_wrapped: Bool, pid: Int }

Branch is Ordered

data Descent {
  line: List<Branch>,  // From the top down to the member itself.
  is_line_fixed: Bool,
  forebears: List<Frozen<Forebear>>? = none,  // From its parent up, once they've been taken.
}

// This only has the living members.
pub type Ancestry { descents: Map<ProcessId, Descent> = Map() }

pub fn Ancestry.new() -> Ancestry { Ancestry {} }

// `members` has parents before their children. `describe` gives none for one that has just gone.
pub fn Ancestry.update<E>(
  edit self,
  members: [Entry],
  uptime: Duration,
  describe: fn(ProcessId) -> Forebear? fails E,
) {
  var by_pid = Map<Int, ProcessId>()
  for member in members {
    (parent, age) = (by_pid.get(member.parent_pid), member.id.age_at(uptime))
    if @descents.get(member.id)?.is_line_fixed != true {
      line = @line_below(parent, member)
      @descents[member.id] = Descent { line, is_line_fixed: age >= glimpse }
    }

    if age > blink and @descents[member.id].forebears is none {
      @descents[member.id].forebears = @forebears_below(parent, describe)
    }

    by_pid[member.id.pid] = member.id
  }

  @descents.retain((id, _) => by_pid.get(id.pid) == id)
}

// In these two, `parent` is none if it's no member.
fn Ancestry.line_below(self, parent: ProcessId?, child: Entry) -> List<Branch> {
  ProcessId { pid, started } = child.id
  above = if parent is some(id) { @line_of(id) } else { [] }
  above + [Branch { started, has_wrapped: pid < child.parent_pid, pid }]
}

// Returns none if they can't be told at this look.
fn Ancestry.forebears_below<E>(
  self,
  parent: ProcessId?,
  describe: fn(ProcessId) -> Forebear? fails E,
) -> List<Frozen<Forebear>>? {
  id = parent else return []
  above = try @descents[id].forebears
  [Frozen.of(try describe(id))][..] + above
}

fn Ancestry.line_of(self, id: ProcessId) -> [Branch] { @descents[id].line }

// Gives a look's members their forebears, if their parents have since left or become something
// else.
pub fn Ancestry.add_forebears(self, edit members: List<Member>) {
  commands = Map.of(members, member => (member.id, member.command))
  for edit member in members {
    all = @descents[member.id].forebears else continue
    if all.first() is some(parent) and commands.get(parent.id) != parent.command {
      member.forebears = all
    }
  }
}

// Returns a role's members in the order of their turns. They're given oldest first, and the first
// `steady` of them are the ones that are meant to stay. Which of two cousins is the older is a
// race, but the order in which one parent starts its children seldom is.
pub fn Ancestry.numbered(self, members: [Frozen<Member>], steady: Size) -> List<Frozen<Member>> {
  spec staying = min(steady, members.size)

  // Each has one turn, and one that's only passing through takes no steady member's.
  claim result.size == members.size and result[staying..] == members[staying..]
  claim is_permutation(result[..staying], members[..staying])

  // Where two steady members' lines part, the branch that started first goes first.
  claim every later in 0..staying {
    every earlier in 0..later { @line_of(result[earlier].id) <= @line_of(result[later].id) }
  }

  oldest = members.first_items(steady)
  oldest.sorted_by(member => @line_of(member.id)) + members[oldest.size..]
}
