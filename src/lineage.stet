// Decides which of the machine's processes belong to a launch. Only those may be signaled.

// The kernel reuses a pid, so it takes the start time as well to name one process.
pub data ProcessId { pid: Int, started: Int }

// `started` counts hundredths of a second from the machine's boot.
pub fn ProcessId.age_at(self, uptime: Duration) -> Duration { uptime - 10ms * @started }

// One row of the machine's process table.
pub data Entry { id: ProcessId, parent_pid: Int }

// `rank` is the order of discovery, in which a parent always comes before its children.
data Birth { parent: ProcessId, rank: Size }

// Every process that has been seen to descend from `root`. A process stays one of them after its
// parent has died, which the process table alone wouldn't show.
pub type Lineage { pub readonly root: ProcessId, births: Map<ProcessId, Birth> }
  // Ranks fall from child to parent, so each chain of parents ends, and it can only end at the
  // root.
  claim every id, birth in @births {
    id != @root
      and birth.rank < @births.size
      and birth.parent.started <= id.started
      and (birth.parent == @root
        or (@births.get(birth.parent) is some(older) and older.rank < birth.rank))
  }

pub fn Lineage.new(root: ProcessId) -> Lineage {
  claim result.root == root
  claim every id: ProcessId { not result.has(id) }

  Lineage { root, births: Map() }
}

pub fn Lineage.has(self, id: ProcessId) -> Bool { @births.has(id) }

// The table isn't read in one instant, so a parent's pid may have passed to a later process by the
// time that its row is read. That one is younger than the child.
fn Entry.is_child_of(self, parent: ProcessId) -> Bool {
  claim result == (@parent_pid == parent.pid and parent.started <= @id.started)

  @parent_pid == parent.pid and parent.started <= @id.started
}

// Adds `child` if it's new, and `parent` is the root or one of its descendants.
fn Lineage.admit(edit self, child: Entry, parent: ProcessId) -> Bool {
  claim @root == old @root
  claim result
    == (child.id != @root
      and not (old self).has(child.id)
      and child.is_child_of(parent)
      and (parent == @root or (old self).has(parent)))
  claim every id: ProcessId {
    @has(id) == ((old self).has(id) or (result and id == child.id))
  }

  if child.id == @root or @has(child.id) or not child.is_child_of(parent) { return false }
  if parent != @root and not @has(parent) { return false }
  @births[child.id] = Birth { parent, rank: @births.size }
  true
}

// Adds the descendants that `processes` shows.
pub fn Lineage.update(edit self, processes: [Entry]) {
  // A process only joins as the child of the root or of a descendant, and none is forgotten.
  claim @root == old @root
  claim every id: ProcessId {
    if (old self).has(id) { @has(id) }
  }

  claim every id: ProcessId {
    if @has(id) and not (old self).has(id) { @is_vouched_for(id, processes) }
  }

  by_pid = Map.of(processes, entry => (entry.id.pid, entry.id))
  oldest_first = processes.sorted_by(entry => (entry.id.started, entry.id.pid))

  // A child can sort before its parent if both started in the same tick and the pids wrapped.
  var has_grown = true
  while has_grown {
    has_grown = false
    for child in oldest_first {
      parent = by_pid.get(child.parent_pid) else continue
      if @admit(child, parent) { has_grown = true }
    }
  }
}

// Whether `processes` shows both `id` and its recorded parent, and shows the one below the other.
spec fn Lineage.is_vouched_for(self, id: ProcessId, processes: [Entry]) -> Bool {
  @births.get(id) is some(birth)
    and processes.has(Entry { id, parent_pid: birth.parent.pid })
    and any entry in processes { entry.id == birth.parent }
}

// Returns the descendants among `processes`, oldest first, with parents before their children.
pub fn Lineage.members(self, processes: [Entry]) -> List<Entry> {
  claim every entry in result { @has(entry.id) }

  processes.filter(entry => @has(entry.id)).sorted_by(entry => @births[entry.id].rank)
}
