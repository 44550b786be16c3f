// Reads processes and their pipes from /proc. A process can exit, or close a descriptor, between
// any two reads, so whatever has vanished is left out.
import file_details
import io
import system
import ./lineage { Entry, ProcessId }
import ./recording { Forebear, Member, PipeEnd, PipeId, Side }

// What /proc/PID/stat says. `has_exited` is about the main thread alone.
pub data Status {
  entry: Entry,
  name: Text,
  session: Int,
  has_run_exec: Bool,
  has_exited: Bool,
  threads: Int,
}

pub data Unreadable { path: Text }

pub Unreadable is Shown {
  fn text(self) -> LogLine { "{@path} isn't in the format that Linux uses" }
}

const exiting_flag = 0x4  // PF_EXITING
const fork_flag = 0x40    // PF_FORKNOEXEC

fn parse_status(line: [u8]) -> Status? {
  // The name is in parentheses, and may itself contain spaces and parentheses.
  (head, tail) = line.cut_last(')')
  (pid, name) = head.cut_bytes(" (")
  fields = (try tail).words().list()

  // proc(5) numbers the fields from 1, and the state is its third.
  [state, parent_pid, _, session, _, _, flag_digits, ..] = fields else return none
  flags = try flag_digits.to_int()
  threads = try fields.get(20 - 3)
  started = try fields.get(22 - 3)
  id = ProcessId { pid: try pid.to_int(), started: try started.to_int() }
  Status {
    entry: Entry { id, parent_pid: try parent_pid.to_int() },
    name: (try name).utf8_lossy(),
    session: try session.to_int(),
    has_run_exec: (flags & fork_flag) == 0,
    has_exited: state == "Z" or state == "X" or (flags & exiting_flag) != 0,
    threads: try threads.to_int(),
  }
}

// A process that rewrites its title pads it with zero bytes or spaces.
fn parse_command(cmdline: [u8]) -> Text { cmdline.replace("\0", " ").trim().utf8_lossy() }

// Returns the ways in which a descriptor is open, from /proc/PID/fdinfo/FD.
fn parse_sides(fdinfo: [u8]) -> List<Side>? {
  (_, rest) = fdinfo.cut_bytes("flags:")
  flags = try (try (try rest).words().first()).parse_digits(8)
  if (flags & 0o10000000) != 0 { return [] }  // O_PATH only names the file.
  match flags & 3 {
    0 => [:reading]
    1 => [:writing]
    else => [:reading, :writing]
  }
}

// Returns none if the process or its descriptor has gone. A process that goes between the open and
// the read gives ESRCH, which has no case of its own.
fn read_if_there(path: Path) -> List<u8>? {
  io.read(path) catch e {
    if e.reason is :missing or not io.exists(path) { return none }
    fail e
  }
}

fn numbered_entries(folder: Path) -> List<Int> {
  names = io.list_names(folder) catch e {
    if e.reason is :missing or not io.exists(folder) { return [] }
    fail e
  }

  names.filter_map(name => name.to_int())
}

// Returns every process that this user may see, zombies included.
pub fn statuses() -> List<Status> { numbered_entries("/proc").filter_map(pid => status_of(pid)) }

pub fn status_of(pid: Int) -> Status? {
  line = try (read_if_there("/proc/{pid}/stat") catch io.Error { reason: :denied, .. } { none })
  parse_status(line) else fail Unreadable { path: "/proc/{pid}/stat" }
}

// Returns none if the process is dead, even if its parent hasn't collected it yet.
pub fn member(status: Status) -> Member? {
  pid = status.entry.id.pid
  thread = try living_thread(status)
  command = try command_of(pid, thread)
  Member {
    id: status.entry.id,
    parent_pid: status.entry.parent_pid,
    session: status.session,
    command: if command.is_empty() { "[{status.name}]" } else { command },
    is_blank: command.is_empty(),
    has_run_exec: status.has_run_exec,
    pipe_ends: pipe_ends(pid, thread) catch io.Error { reason: :denied, .. } { none },
  }
}

// Returns none if the process is dead, or has no command line just now.
pub fn forebear(status: Status) -> Forebear? {
  id = status.entry.id
  command = try command_of(id.pid, try living_thread(status))
  if command.is_empty() { return none }
  Forebear { id, session: status.session, command, has_run_exec: status.has_run_exec }
}

fn command_of(pid: Int, thread: Int) -> Text? {
  parse_command(try read_if_there("/proc/{pid}/task/{thread}/cmdline"))
}

// A process lives on if its main thread exits alone, and only the others show its details then.
fn living_thread(status: Status) -> Int? {
  pid = status.entry.id.pid
  if not status.has_exited { return pid }
  if status.threads <= 1 { return none }
  for thread in numbered_entries("/proc/{pid}/task") {
    line = read_if_there("/proc/{pid}/task/{thread}/stat") else continue
    other = parse_status(line) else fail Unreadable { path: "/proc/{pid}/task/{thread}/stat" }
    if not other.has_exited { return thread }
  }

  none
}

// Returns the ends of pipes, named or not, that a process holds. Each is listed once.
fn pipe_ends(pid: Int, thread: Int) -> List<PipeEnd>? {
  folder: Path = "/proc/{pid}/task/{thread}"
  var ends = Set<PipeEnd>()
  for fd in numbered_entries("{folder}/fd") {
    pipe = pipe_at(folder, fd) else continue
    fdinfo = read_if_there("{folder}/fdinfo/{fd}") else continue

    // The descriptor may have been closed and opened again for something else meanwhile. Since
    // Linux 5.14, fdinfo says which file it's about.
    if not fdinfo.contains("\nino:\t{pipe.inode}\n") and pipe_at(folder, fd) != pipe { continue }
    sides = parse_sides(fdinfo) else fail Unreadable { path: "/proc/{pid}/fdinfo/{fd}" }
    for side in sides { ends.add(PipeEnd { pipe, side }) }
  }

  ends.keys()
}

// The link leads out of /proc by design. Only its target's kind and number are read.
fn pipe_at(folder: Path, fd: Int) -> PipeId? {
  link: Path = "{folder}/fd/{fd}"
  found = file_details.metadata(
    link.any_links(),
    follow: true,
  ) catch io.Error { reason: :denied, .. } {
    // A link that changes while it's followed is denied too. If it's the kernel that hides this
    // process's descriptors, then this read fails as well.
    _ = read_if_there("{folder}/fdinfo/{fd}")
    none
  }

  target = try found
  if target.kind is :pipe { PipeId { device: target.device, inode: target.inode } } else { none }
}
