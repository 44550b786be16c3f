import ./baseline { Baseline, NoBaseline }
import ./scripted { Life, baseline_of, life, observed }
import ./trial { Findings, Target }
import ./verdict { Allowance }

const allowance = Allowance { deadline: 4s, settle: 2s }
const boss = life(2, "boss")

fn worker(
  pid: Int,
  idle: Duration = 600ms,
  busy: Duration = 100ms,
  from: Duration = 0s,
) -> List<Life> {
  life(pid, "", from, parent: 2).cycling([("worker: idle", idle), ("worker: busy", busy)])
}

// How many members each role keeps for good.
fn Baseline.steady_counts(self) -> List<Int> {
  List.filled_by(@roster.roles().size, role => @steady(role))
}

fn findings(normal: Baseline, lives: [Life], victim: Int) -> Findings {
  Findings.new(normal, observed(normal, lives, victim), allowance)
}

test "a worker that shows its state is one steady member, and is back as soon as it's replaced" {
  (idle, busy) = each((600ms, 100ms), (550ms, 300ms), (1500ms, 400ms))
  stack = [boss][..] + worker(3, idle, busy)
  normal = baseline_of(stack)
  expect normal.steady_counts() == [1, 1]
  expect trial.targets(normal) == [Target { role: 0, place: 0 }, Target { role: 1, place: 0 }]
  expect findings(normal, stack + worker(4, idle, busy, from: 100ms), 3).verdict
    == :recovered(100ms)
}

test "a title that comes after the warm-up and stays is refused" {
  api = life(3, "").cycling([("api: starting", 700ms), ("api: ready", 1h)])
  expect baseline_of([boss][..] + api) fails NoBaseline.still_starting(_)
}
