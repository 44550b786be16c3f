// The checks of one launch. One task runs them, while another looks at the stack and says when they
// may stop.
import ./checks { Check }
import ./lineage { Entry, Lineage, ProcessId }

pub shared port CheckSchedule = Schedule {
  add,
  finished,
  latest,
  is_due,
  close,
  end,
  has_ended,
  track,
  follow,
  tracked,
}

type Stage = open | closed(last_from: MonotonicTime?) | ended

// `lineage` has the latest check's processes, in case its keeper is killed.
pub type Schedule { checks: List<Check> = [], stage: Stage, lineage: Lineage? = none }

pub fn Schedule.new(has_check: Bool) -> Schedule {
  Schedule { stage: if has_check { :open } else { :ended } }
}

pub fn Schedule.add(edit self, take check: Check) { @checks.push(check) }
pub fn Schedule.finished(self) -> List<Check> { @checks }

pub fn Schedule.latest(self) -> Check? { @checks.last() }

// Whether another check is to be run.
pub fn Schedule.is_due(self) -> Bool {
  match @stage {
    :open => true
    :closed(some(time)) => not (@checks.last() is some(check) and check.began >= time)
    :closed(none) | :ended => false
  }
}

// Says that the watch is over. If no check has begun at `last_from` or after, one more is due.
pub fn Schedule.close(edit self, last_from: MonotonicTime?) {
  if @stage is :open { @stage = :closed(last_from) }
}

// Says that the last check is over.
pub fn Schedule.end(edit self) { @stage = :ended }
pub fn Schedule.has_ended(self) -> Bool { @stage is :ended }

pub fn Schedule.track(edit self, keeper: ProcessId?) {
  @lineage = keeper.map(id => Lineage.new(id))
}

pub fn Schedule.tracked(self) -> Lineage? { @lineage }

// The looks pass on their snapshots, so that a check doesn't have to read all of /proc too.
pub fn Schedule.follow(edit self, processes: [Entry]) {
  if edit @lineage is some(known) { known.update(processes) }
}
