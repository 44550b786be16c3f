// A fork that doesn't exec has its parent's command line, as a preforking server's workers do. This
// tells the two apart by *depth*: how many forks lie between a process and the one that ran exec.
import ./lineage { ProcessId }
import ./recording { Frame, Member, Recording, blink }

// A depth follows the tree until it has held for longer than a blink, and is then fixed. So a
// daemon that forks to detach itself ends up at depth 0, but a worker isn't promoted when its
// master dies. A daemon's launcher may wait for it, so nothing is fixed while that's still above.
data Standing {
  member: Frozen<Member>,
  kin: Text,
  depth: Int,
  since: Duration,
  is_fixed: Bool,
  has_launcher: Bool,
}

// Returns the depth of each member of each frame. Command lines that have the same kin count as
// one, so that a change of title changes no depth. `is_daemon` says whether a command line is one
// that only forks normally have, so that a process which ran exec to get it is just a launcher.
pub fn depths(
  run: Recording,
  kin_of: fn(Str) -> Text,
  is_daemon: fn(Str) -> Bool,
) -> List<List<Int>> {
  claim result.size == run.frames.size

  var previous = Map<ProcessId, Standing>(), all_depths = List<List<Int>>()
  for index, frame in run.frames {
    var by_pid = Map<Int, Standing>(), commands = Set<Text>(), programs = Set<Text>()
    for member in frame.members {
      kin = kin_of(member.command)
      parent = by_pid.get(member.parent_pid)
      var depth = depth_below(parent, member, kin)
      has_launcher = depth > 0
        and parent is some(forker)
        and (forker.has_launcher or (forker.member.has_run_exec and is_daemon(member.command)))

      // A fork on its way to an exec may already have lost its parent, or left its session. But one
      // that has a title which isn't its parent's, and which only forks have, chose that itself.
      is_new_fork = not member.has_run_exec
        and member.id.age_at(run.origin + frame.last) <= blink
        and not was_in_exec(member, run.frames.get(index + 1))
      is_renamed = parent is some(above) and above.kin != kin and not programs.has(kin)
      if is_new_fork and commands.has(kin) and not is_renamed { depth = max(depth, 1) }
      commands.add(kin)
      if member.has_run_exec { programs.add(kin) }

      var standing = Standing {
        member,
        kin,
        depth,
        since: frame.first,
        is_fixed: index == 0,
        has_launcher,
      }

      if previous.get(member.id) is some(before)
          and before.kin == kin
          and (before.is_fixed or before.depth == standing.depth) {
        standing = Standing { ..before, member, has_launcher }
      }

      if frame.last - standing.since > blink and not has_launcher { standing.is_fixed = true }
      by_pid[member.id.pid] = standing
    }

    all_depths.push(by_pid.map((_, standing) => standing.depth))
    previous = Map.of_pairs(by_pid.map((_, standing) => (standing.member.id, standing)))
  }

  all_depths
}

// A look may read a process's status before its exec, and its command line after.
fn was_in_exec(member: Member, next: Frame?) -> Bool {
  later = next?.members.first_where(one => one.id == member.id) else return false
  later.has_run_exec and later.command == member.command
}

// A fork that has started a session of its own has detached itself.
fn depth_below(parent: Standing?, member: Member, kin: Str) -> Int {
  above = parent else return 0
  is_fork = above.kin == kin and above.member.session == member.session
  if is_fork { above.depth + 1 } else { 0 }
}
