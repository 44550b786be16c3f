const root = ProcessId { pid: 10, started: 100 }

fn row(pid: Int, started: Int, parent_pid: Int) -> Entry {
  Entry { id: ProcessId { pid, started }, parent_pid }
}

fn pids_after(looks: [List<Entry>]) -> List<Int> {
  var lineage = Lineage.new(root)
  for processes in looks { lineage.update(processes) }
  lineage.members(looks[looks.size - 1]).map(entry => entry.id.pid)
}

test "children and grandchildren belong, and the root and its neighbors don't" {
  processes: List<Entry> = [
    row(1, 0, 0),
    row(10, 100, 1),
    row(11, 101, 10),
    row(12, 101, 1),
    row(13, 102, 11),
  ]
  expect pids_after([processes]) == [11, 13]
}

test "a parent comes before its child when the pids have wrapped" {
  expect pids_after([[row(10, 100, 1), row(5, 101, 900), row(900, 101, 10)]]) == [900, 5]
}

test "an orphan still belongs, and so do its new children" {
  before: List<Entry> = [row(10, 100, 1), row(11, 101, 10), row(12, 102, 11)]
  expect pids_after([before, [row(12, 102, 1), row(13, 200, 12)]]) == [12, 13]
}

test "a stranger that reuses a member's pid doesn't belong, and nor do its children" {
  before: List<Entry> = [row(10, 100, 1), row(11, 101, 10)]
  expect pids_after([before, [row(10, 100, 1), row(11, 300, 1), row(12, 301, 11)]]) == []
  expect pids_after([before, [row(10, 300, 1), row(12, 301, 10)]]) == []
}

test "a stranger doesn't join because a member took its dead parent's pid" {
  expect pids_after([[row(10, 100, 1), row(7, 150, 11), row(11, 300, 10)]]) == [11]
}

// Process n + 2 is the child of any earlier one. Process 0 is the root, and 1 is a stranger.
test "a random forest agrees with following each process's parents" (choices: List<u8>) {
  var processes: List<Entry> = [row(10, 100, 1), row(9, 100, 1)]
  var is_inside: List<Bool> = [true, false]
  for choice in choices {
    parent = Int(choice) % processes.size
    processes.push(row(100_000 - processes.size, 100, processes[parent].id.pid))
    is_inside.push(is_inside[parent])
  }

  var lineage = Lineage.new(root)
  lineage.update(processes)
  for at in 1..processes.size { expect lineage.has(processes[at].id) == is_inside[at] }
  expect not lineage.has(root)
}
