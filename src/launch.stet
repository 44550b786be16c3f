// One running copy of the stack. No other module starts it.
import exec
import system
import tasks
import unix
import ./ancestry { Ancestry }
import ./killing
import ./lineage { Lineage, ProcessId }
import ./procfs
import ./recording { Member, PipeEnd }
import ./schedule { CheckSchedule }

// How long the stack gets to remove its sockets and pid files after SIGTERM.
pub const shutdown_grace = 2s

// How much processor time a look may spend on making sure that pipes were closed.
const recheck_time = 5ms

// `log` is the file for the stack's output, which is otherwise discarded.
pub data Stack { program: Text, arguments: List<Text>, log: Path? }

pub type LaunchError = not_runnable | not_started(system.FsError) | lost_track

pub LaunchError is Shown {
  fn text(self) -> LogLine {
    match self {
      :not_runnable => "the command isn't a program, or a script with a #! line"
      :not_started(reason) => "the command couldn't be started, or its log opened: {reason}"
      :lost_track => "the launch can't be found in /proc"
    }
  }
}

// The runtime starts the command below a keeper process, which adopts the stack's orphans and kills
// what's left if this program dies. The keeper is the lineage's root, and isn't a member. `held`
// has the pipes that each member had at the last look.
pub type Launch {
  child: exec.Child,
  lineage: Lineage,
  pub readonly ancestry: Ancestry = Ancestry.new(),
  held: Map<ProcessId, List<PipeEnd>> = Map(),
}

pub fn Launch.start(stack: Stack) -> Launch {
  options = exec.Start {
    output: if stack.log is some(log) { :file(log, :append) } else { :discard },
    error: :same_as_output,
    // The rest of the stack has to live on when the first process exits or is killed.
    group: :tree(Duration.from_seconds(Int.max_value())),
  }

  // This program has other children if it was started by `exec` from a shell that had some.
  inherited = own_children()
  child = match exec.start(exec.any_program(stack.program, stack.arguments), options) {
    :started(started) => started
    :not_runnable => fail LaunchError.not_runnable
    :failed(reason) => fail LaunchError.not_started(reason)
  }

  [keeper] = own_children().filter(id => not inherited.has(id)) else fail LaunchError.lost_track
  Launch { child, lineage: Lineage.new(keeper) }
}

fn own_children() -> List<ProcessId> {
  pid = Process.pid()
  procfs.statuses().filter(status => status.entry.parent_pid == pid).map(status => status.entry.id)
}

// Notes who has joined the launch, without the cost of a look.
pub fn Launch.follow(edit self) { _ = @survey() }

// Returns the members, oldest first, with parents before their children.
fn Launch.survey(edit self) -> List<procfs.Status> {
  statuses = procfs.statuses()
  by_id = Map.of(statuses, status => (status.entry.id, status))
  entries = statuses.map(status => status.entry)
  @lineage.update(entries)
  CheckSchedule.follow(entries)

  members = @lineage.members(entries)
  @ancestry.update(members, uptime(), id => procfs.forebear(by_id[id]))
  members.map(entry => by_id[entry.id])
}

// Returns the living members, oldest first, with parents before their children.
pub fn Launch.look(edit self) -> List<Member> {
  statuses = @survey()
  by_id = Map.of(statuses, status => (status.entry.id, status))

  // The youngest are read first, since they're the likeliest to be gone by the end of a long look.
  var members = statuses.reversed().filter_map(status => procfs.member(status)).reversed()

  // A process may move a pipe to another descriptor while they're being read, as a shell does for
  // each redirection. So look again before believing that it has closed one.
  give_up = cpu_time() + recheck_time
  while members.any(member => @has_let_go(member)) and cpu_time() < give_up {
    members = members.filter_map(member => {
      if @has_let_go(member) { procfs.member(by_id[member.id]) } else { member }
    })
  }

  @held = Map.of(members, member => (member.id, member.pipe_ends else []))
  @ancestry.add_forebears(edit members)
  members
}

fn Launch.has_let_go(self, member: Member) -> Bool {
  before = @held.get(member.id) else return false
  member.pipe_ends is some(ends) and ends != before and not Set.of(ends).has_all(Set.of(before))
}

pub fn uptime() -> Duration { 1us * (Process.read_clock(:since_boot) / 1000) }
fn cpu_time() -> Duration { 1us * (Process.read_clock(:thread) / 1000) }

// Returns false if the process had already gone.
pub fn Launch.signal(self, id: ProcessId, signal: unix.SignalKind) -> Bool {
  claim before ProcessControl.signal_exact(pid, started, _) {
    @lineage.has(ProcessId { pid, started })
  }

  killing.signal(@lineage, id, signal)
}

// Asks every member to end, and then has the keeper kill those that haven't.
pub fn Launch.stop(edit self) {
  for member in @look() { _ = @signal(member.id, :term) }
  _ = tasks.limit_waits(shutdown_grace, () => exec.wait_for_end(@child))
  _ = exec.stop(@child, :kill, 0s)
  killing.kill_rest(edit @lineage)
}
