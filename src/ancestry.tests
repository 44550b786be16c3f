// What forebears are for is tested in src/forks.tests.
import ./scripted { life }

// A process, from its start to its end in ticks of 10 ms. `parent` is a position among the others,
// or none for the keeper.
data Planned { pid: Int, parent: Int?, start: Int, end: Int = 9999 }

const keeper = 32_000

fn Planned.id(self) -> ProcessId { ProcessId { pid: @pid, started: @start } }

// Follows a launch with a look every 20 ms, and returns the turns of the processes at `places`.
fn turns(plan: [Planned], places: [Int], steady: Size, first_look: Int = 0) -> List<Int> {
  var known = Ancestry.new()
  for now in first_look..400 by 2 {
    entries = plan.filter(one => one.start <= now < one.end).map(one => {
      has_parent = one.parent is some(at) and now < plan[at].end
      Entry {
        id: one.id(),
        parent_pid: if has_parent { plan[one.parent else 0].pid } else { keeper },
      }
    })

    known.update(entries, 10ms * now, _ => none)
  }

  oldest_first = places.sorted_by(at => plan[at].start)
  members =
    oldest_first.map(at => Frozen.of(Member { ..life(0, "ledger").member, id: plan[at].id() }))
  known.numbered(members, steady).map(member => {
    plan.find_where(one => one.id() == member.id) else panic("it's in the plan")
  })
}

type Delay = Int where 0 <= it <= 9
type FirstPid = Int where 32_750 <= it <= 32_767
data Child { parent: u8, delay: Delay, stays: Bool }
type Children = List<Child> where it.size <= 12

// Each process starts some time after its parent and its elder siblings. Pids go by start time,
// and wrap. One that doesn't stay leaves long after the last has started.
fn planned(children: Children, first_pid: FirstPid) -> List<Planned> {
  var plan: List<Planned> = [Planned { pid: 0, parent: none, start: 0 }]
  for child in children {
    parent = Int(child.parent) % plan.size
    after = plan.last_where(one => one.parent == parent)?.start else plan[parent].start
    end = if child.stays { 9999 } else { 200 }
    plan.push(Planned { pid: 0, parent, start: after + child.delay, end })
  }

  for turn, at in List.filled_by(plan.size, at => at).sorted_by(at => plan[at].start) {
    plan[at].pid = (first_pid + turn) % 32_768
  }

  plan
}

fn in_family_order(plan: [Planned], top: Int) -> List<Int> {
  var order: List<Int> = [top]
  for at, one in plan {
    if one.parent == top { order += in_family_order(plan, at) }
  }

  order
}

test "members' turns depend on their places in the tree, and not on how long any took to start" (
  children: Children,
  first_pid: FirstPid,
) {
  plan = planned(children, first_pid)
  staying = in_family_order(plan, 0).filter(at => plan[at].end > 200)
  expect turns(plan, staying.sorted(), staying.size) == staying
}

test "a member that isn't meant to stay goes last, whatever its branch" {
  plan = [
    Planned { pid: 1, parent: none, start: 0 },
    Planned { pid: 2, parent: none, start: 0 },
    Planned { pid: 3, parent: 1, start: 5 },
    Planned { pid: 4, parent: 0, start: 6 },
    Planned { pid: 5, parent: 0, start: 300 },
  ]

  expect turns(plan, [2, 3, 4], steady: 2) == [3, 2, 4]
  expect turns(plan, [2, 3, 4], steady: 0) == [2, 3, 4]
}

test "daemons go oldest first, whichever of their launchers a look happens to catch" {
  plan = [
    Planned { pid: 1, parent: none, start: 0 },
    Planned { pid: 2, parent: 0, start: 10, end: 11 },
    Planned { pid: 3, parent: 1, start: 10 },
    Planned { pid: 4, parent: 0, start: 21, end: 22 },
    Planned { pid: 5, parent: 3, start: 21 },
  ]

  expect turns(plan, [2, 4], steady: 2, first_look: each(0, 1)) == [2, 4]
}
