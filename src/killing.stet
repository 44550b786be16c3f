// Signals the descendants of a keeper, whether it's the stack's or a check's. No other module
// signals a process by its pid.
import system
import tasks
import unix
import ./lineage { Lineage, ProcessId }
import ./procfs
import ./recording { look_interval }

pub type KillError = not_killed(system.FsError) | not_stopped

pub KillError is Shown {
  fn text(self) -> LogLine {
    match self {
      :not_killed(reason) => "a member couldn't be killed: {reason}"
      :not_stopped => "some of the stack's processes couldn't be stopped, and are still running"
    }
  }
}

// Returns false if the process had already gone.
pub fn signal(lineage: Lineage, id: ProcessId, kind: unix.SignalKind) -> Bool {
  claim before ProcessControl.signal_exact(pid, started, _) {
    lineage.has(ProcessId { pid, started })
  }

  claim never uses ProcessControl except [ProcessControl.signal_exact]

  if not lineage.has(id) { panic("only a member of this launch may be signaled") }
  match ProcessControl.signal_exact(id.pid, id.started, kind) {
    :done => true
    :failed(:missing) => false
    :failed(reason) => fail KillError.not_killed(reason)
  }
}

// A keeper kills its descendants as it's stopped, but there can be some left if it was itself
// killed. The next launch or check mustn't meet them.
pub fn kill_rest(edit lineage: Lineage) {
  give_up = Clock.monotonic() + 10s
  loop {
    left = living_in(edit lineage)
    if left.is_empty() { return }
    for id in left { _ = signal(lineage, id, :kill) }
    if Clock.monotonic() > give_up or tasks.sleep(look_interval) is not :woke {
      fail KillError.not_stopped
    }
  }
}

// Returns parents before their children.
fn living_in(edit lineage: Lineage) -> List<ProcessId> {
  statuses = procfs.statuses()
  by_id = Map.of(statuses, status => (status.entry.id, status))
  entries = statuses.map(status => status.entry)
  lineage.update(entries)
  lineage.members(entries).filter_map(entry => procfs.member(by_id[entry.id])?.id)
}
