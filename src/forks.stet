// How a fork keeps its role. One that doesn't exec has its parent's command line, as a preforking
// server's workers do. The two are told apart by *depth*: how many forks lie between a process and
// the one that ran exec. An orphan would look like its parent, so there are four rules:
// 1. A fork is one deeper than its parent in the tree (`depth_below`).
// 2. At a recording's first look, it's as deep as its forebears show, which src/ancestry.stet has
//    remembered from before that (`inherited_depth`).
// 3. If no look caught its parent, it may still be known by not having run exec (`is_stray`).
// 4. A depth that has held for longer than a blink is fixed (`Standing.after`). So a worker isn't
//    promoted when its master dies, but a daemon that forks to detach itself ends up at depth 0.
//
// These miss the fork of a job that's itself a fork, and that ends within a blink of forking. It
// takes the job's role, and all that src/victims.stet can do is not to kill it if it's spared.
import ./lineage { ProcessId }
import ./recording { Frame, Member, Recording, blink }
import ./titles { Titles }

// What the undisturbed runs show of a command line.
pub type Usage =
  | daemon  // Only forks have it, so a process that ran exec to get it is just a launcher.
  | job     // Processes run exec to get it and later leave, so one that didn't is a fork of theirs.
  | other

// Command lines that have the same `kin` count as one, so that a change of title changes no depth.
pub data Kind { kin: Text, usage: Usage }

// Returns the depth of each member of each frame. `kinds` has the command lines of the members and
// of their forebears.
pub fn depths(run: Recording, kinds: Map<Text, Kind>) -> List<List<Int>> {
  claim result.size == run.frames.size

  var previous = Map<ProcessId, Standing>(), all_depths = List<List<Int>>()
  for index, frame in run.frames {
    var look = Look { run, index, kinds }
    for member in frame.members {
      look.add(look.standing_of(member).after(previous.get(member.id), frame.last))
    }

    all_depths.push(look.by_pid.map((_, standing) => standing.depth))
    previous = Map.of_pairs(look.by_pid.map((_, standing) => (standing.member.id, standing)))
  }

  all_depths
}

// A member's depth at one look, and since when it has had that.
data Standing {
  member: Frozen<Member>,
  kin: Text,
  depth: Int,
  since: Duration,
  is_fixed: Bool,
  has_launcher: Bool,
}

// Returns what a member's standing is at `now`, given the one that it had at the look before. A
// daemon's launcher may wait for it, so nothing is fixed while that's still above.
fn Standing.after(take self, before: read Standing?, now: Duration) -> Standing {
  var standing = self
  if before is some(held)
      and held.kin == standing.kin
      and (held.is_fixed or held.depth == standing.depth) {
    (standing.depth, standing.since, standing.is_fixed) = (held.depth, held.since, held.is_fixed)
  }

  if now - standing.since > blink and not standing.has_launcher { standing.is_fixed = true }
  standing
}

// The frame at `index`, whose members are added oldest first. `kins` has the kin of those so far,
// and `programs` that of the ones among them that ran exec.
type Look {
  run: read Recording,
  index: Int,
  kinds: read Map<Text, Kind>,
  by_pid: Map<Int, Standing> = Map(),
  kins: Set<Text> = Set(),
  programs: Set<Text> = Set(),
}

fn Look.add(edit self, take standing: Standing) {
  @kins.add(standing.kin)
  if standing.member.has_run_exec { @programs.add(standing.kin) }
  @by_pid[standing.member.id.pid] = standing
}

// The standing that this look alone would give a member.
fn Look.standing_of(self, member: Frozen<Member>) -> Standing {
  kind = @kinds[member.command]
  parent = @by_pid.get(member.parent_pid)
  in_tree = depth_below(parent, member, kind.kin)
  by_ancestors = if @index == 0 { max(in_tree, @inherited_depth(member, kind)) } else { in_tree }
  Standing {
    member,
    kin: kind.kin,
    depth: if by_ancestors == 0 and @is_stray(member, kind) { 1 } else { by_ancestors },
    since: @run.frames[@index].first,
    is_fixed: @index == 0,
    has_launcher: in_tree > 0
      and parent is some(forker)
      and (forker.has_launcher or is_launcher(forker.member.has_run_exec, kind)),
  }
}

fn is_launcher(has_run_exec: Bool, kind: Kind) -> Bool { has_run_exec and kind.usage is :daemon }

// A fork that has started a session of its own has detached itself.
fn depth_below(parent: Standing?, member: Member, kin: Str) -> Int {
  above = parent else return 0
  is_copy = above.kin == kin and above.member.session == member.session
  if is_copy { above.depth + 1 } else { 0 }
}

// The depth that a member had before the first look, if it has since lost its parent. That's 0 if
// it was below a launcher, since it then follows the tree.
fn Look.inherited_depth(self, member: Member, kind: Kind) -> Int {
  for at, forebear in member.forebears {
    if @kinds[forebear.command].kin != kind.kin or forebear.session != member.session { return at }
    if is_launcher(forebear.has_run_exec, kind) { return 0 }
    if @by_pid.get(forebear.id.pid) is some(above)
        and above.member.id == forebear.id
        and above.kin == kind.kin {
      return above.depth + at + 1
    }
  }

  member.forebears.size
}

// Whether a member is a fork, though its ancestors don't show that.
fn Look.is_stray(self, member: Member, kind: Kind) -> Bool {
  (kind.usage is :job or @is_new_copy(member, kind.kin))
    and has_yet_to_exec(member, @run.frames.get(@index + 1))
}

// A fork on its way to an exec may already have lost its parent, or left its session. But one that
// has a title which isn't its parent's, and which only forks have, chose that itself.
fn Look.is_new_copy(self, member: Member, kin: Str) -> Bool {
  if member.id.age_at(@run.origin + @run.frames[@index].last) > blink { return false }
  is_renamed =
    @by_pid.get(member.parent_pid) is some(above) and above.kin != kin and not @programs.has(kin)
  @kins.has(kin) and not is_renamed
}

// A look may read a process's status before its exec, and its command line after.
fn has_yet_to_exec(member: Member, next: Frame?) -> Bool {
  if member.has_run_exec { return false }
  later = next?.members.first_where(one => one.id == member.id) else return true
  not (later.has_run_exec and later.command == member.command)
}

// Returns the families that only forks had once the stack had started, and those of jobs.
pub fn usages_in(runs: [Recording], titles: Titles) -> Map<Text, Usage> {
  var of_forks = Set<Text>(), of_programs = Set<Text>(), of_jobs = Set<Text>()
  for run in runs {
    for member in run.frames[0].members {
      edit families = if member.has_run_exec { of_programs } else { of_forks }
      families.add(titles.names_of(member.command).family)
    }

    for command in job_commands(run) { of_jobs.add(titles.names_of(command).family) }
  }

  var usages = Map.of(of_forks.difference(of_programs).keys(), family => (family, Usage.daemon))
  for family in of_jobs { usages[family] = :job }
  usages
}

// The command lines of the processes that ran exec, grew older than a blink, and left.
fn job_commands(run: Recording) -> Set<Text> {
  staying = Set.of(run.frames[run.frames.size - 1].members.map(member => member.id))
  var commands = Set<Text>()
  for frame in run.frames {
    for member in frame.members {
      is_old = member.id.age_at(run.origin + frame.last) > blink
      if member.has_run_exec and is_old and not staying.has(member.id) {
        commands.add(member.command)
      }
    }
  }

  commands
}
