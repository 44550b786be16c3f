// A fork that doesn't exec has its parent's command line, as a preforking server's workers do. This
// tells the two apart by *depth*: how many forks lie between a process and the one that ran exec.
import ./lineage { ProcessId }
import ./recording { Frame, Member, Recording, blink }

// A depth follows the tree until it has held for longer than a blink, and is then fixed. So a
// daemon that forks to detach itself ends up at depth 0, but a worker isn't promoted when its
// master dies. A daemon's launcher may wait for it, so nothing is fixed while that's still above.
data Standing {
  member: Frozen<Member>,
  kin: Text,
  depth: Int,
  since: Duration,
  is_fixed: Bool,
  has_launcher: Bool,
}

// What the undisturbed runs show of a command line.
pub type Usage =
  | daemon  // Only forks have it, so a process that ran exec to get it is just a launcher.
  | job     // Processes run exec to get it and later leave, so one that didn't is a fork of theirs.
  | other

// Returns the depth of each member of each frame. Command lines that have the same kin count as
// one, so that a change of title changes no depth.
pub fn depths(
  run: Recording,
  kin_of: fn(Str) -> Text,
  usage_of: fn(Str) -> Usage,
) -> List<List<Int>> {
  claim result.size == run.frames.size

  var previous = Map<ProcessId, Standing>(), all_depths = List<List<Int>>()
  for index, frame in run.frames {
    var by_pid = Map<Int, Standing>(), commands = Set<Text>(), programs = Set<Text>()
    for member in frame.members {
      kin = kin_of(member.command)
      usage = usage_of(member.command)
      parent = by_pid.get(member.parent_pid)
      var depth = depth_below(parent, member, kin)
      has_launcher = depth > 0
        and parent is some(forker)
        and (forker.has_launcher or (forker.member.has_run_exec and usage is :daemon))
      if index == 0 {
        depth = max(depth, inherited_depth(member, by_pid, kin_of, usage))
      }

      if depth == 0 and usage is :job and is_fork(member, run.frames.get(index + 1)) { depth = 1 }

      // A fork on its way to an exec may already have lost its parent, or left its session. But one
      // that has a title which isn't its parent's, and which only forks have, chose that itself.
      is_new_fork = member.id.age_at(run.origin + frame.last) <= blink
        and is_fork(member, run.frames.get(index + 1))
      is_renamed = parent is some(above) and above.kin != kin and not programs.has(kin)
      if is_new_fork and commands.has(kin) and not is_renamed { depth = max(depth, 1) }
      commands.add(kin)
      if member.has_run_exec { programs.add(kin) }

      var standing = Standing {
        member,
        kin,
        depth,
        since: frame.first,
        is_fixed: index == 0,
        has_launcher,
      }

      if previous.get(member.id) is some(before)
          and before.kin == kin
          and (before.is_fixed or before.depth == standing.depth) {
        standing = Standing { ..before, member, has_launcher }
      }

      if frame.last - standing.since > blink and not has_launcher { standing.is_fixed = true }
      by_pid[member.id.pid] = standing
    }

    all_depths.push(by_pid.map((_, standing) => standing.depth))
    previous = Map.of_pairs(by_pid.map((_, standing) => (standing.member.id, standing)))
  }

  all_depths
}

// Whether a process has yet to run exec. A look may read its status before its exec, and its
// command line after.
fn is_fork(member: Member, next: Frame?) -> Bool {
  if member.has_run_exec { return false }
  later = next?.members.first_where(one => one.id == member.id) else return true
  not (later.has_run_exec and later.command == member.command)
}

// The depth that a member had before the first look, if it has since lost its parent. That's 0 if
// it was below a launcher, since it then follows the tree.
fn inherited_depth(
  member: Member,
  by_pid: Map<Int, Standing>,
  kin_of: fn(Str) -> Text,
  usage: Usage,
) -> Int {
  for at, forebear in member.forebears {
    kin = kin_of(forebear.command)
    if kin != kin_of(member.command) or forebear.session != member.session { return at }
    if forebear.has_run_exec and usage is :daemon { return 0 }
    if by_pid.get(forebear.id.pid) is some(above)
        and above.member.id == forebear.id
        and above.kin == kin {
      return above.depth + at + 1
    }
  }

  member.forebears.size
}

// A fork that has started a session of its own has detached itself.
fn depth_below(parent: Standing?, member: Member, kin: Str) -> Int {
  above = parent else return 0
  is_copy = above.kin == kin and above.member.session == member.session
  if is_copy { above.depth + 1 } else { 0 }
}
