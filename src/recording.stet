// What was seen of one launch of the stack, before any of it is interpreted.
import ./lineage { ProcessId }

// How long to wait between two looks at the stack.
pub const look_interval = 20ms

// If two looks are further apart than this, too much may have been missed to judge by.
pub const longest_gap = 2s

// Whether anything this short is seen at all depends on luck, and on the machine's load.
pub const glimpse = 50ms

// A process that's gone within this time may only be a fork on its way to an exec, which one run
// happens to catch and another doesn't.
pub const blink = 250ms

pub data PipeId { device: Int, inode: Int }
pub type Side = reading | writing
pub data PipeEnd { pipe: PipeId, side: Side }

pub fn Side.opposite(self) -> Side {
  if self is :reading { :writing } else { :reading }
}

// An ancestor of a member, as it was early in that member's life.
pub data Forebear { id: ProcessId, session: Int, command: Text, has_run_exec: Bool }

// One living process of the stack.
pub data Member {
  id: ProcessId,
  parent_pid: Int,
  session: Int,
  command: Text,
  is_blank: Bool = false,  // If the command line is empty, `command` is the kernel's name.
  has_run_exec: Bool,  // This is false from a fork until its first exec.
  pipe_ends: List<PipeEnd>?,  // This is none if the kernel won't show them.
  forebears: List<Frozen<Forebear>> = [],  // From its parent up, if the look doesn't show that one.
}

// A series of looks that all found the same members, oldest first. The times are those of the first
// look and the last, and count from the start of the recording.
pub data Frame { first: Duration, last: Duration, members: List<Frozen<Member>> }

pub spec fn Frame.has(self, id: ProcessId) -> Bool {
  any member in @members { member.id == id }
}

pub spec fn Frame.shows(self, id: ProcessId, command: Str) -> Bool {
  any member in @members { member.id == id and member.command == command }
}

pub spec fn are_in_order(frames: [Frame]) -> Bool {
  every at in 0..frames.size {
    frames[at].first <= frames[at].last
      and every earlier in 0..at { frames[earlier].last <= frames[at].first }
  }
}

// `origin` is the machine's uptime at the start.
pub type Recording { pub readonly origin: Duration, pub readonly frames: List<Frame> }
  where frames.size > 0
  claim are_in_order(@frames)

pub fn Recording.new(origin: Duration, members: [Member]) -> Recording {
  Recording {
    origin,
    frames: [Frame { first: 0s, last: 0s, members: members.map(member => Frozen.of(member)) }],
  }
}

pub fn Recording.length(self) -> Duration { @frames[@frames.size - 1].last }

pub fn Recording.commands(self) -> Set<Text> {
  var commands = Set<Text>()
  for frame in @frames {
    for member in frame.members { commands.add(member.command) }
  }

  commands
}

// Adds a look. Frames share the members that haven't changed, so that a long watch stays small.
pub fn Recording.add(edit self, at: Duration, members: [Member]) {
  require at >= @length()
  proved require at - @length() <= longest_gap

  // The look is kept as it was, and so are all the earlier ones.
  claim @length() == at and @frames[@frames.size - 1].members.map(member => member.value) == members
  claim every index, frame in old @frames {
    index < @frames.size
      and @frames[index].first == frame.first
      and @frames[index].last >= frame.last
      and @frames[index].members == frame.members
  }

  latest = @frames.size - 1
  known = Map.of(@frames[latest].members, member => (member.id, member))
  shared_members = members.map(member => {
    if known.get(member.id) is some(same) and same.value == member {
      same
    } else {
      Frozen.of(member)
    }
  })

  if shared_members == @frames[latest].members {
    @frames[latest].last = at
  } else {
    @frames.push(Frame { first: at, last: at, members: shared_members })
  }
}

// Leaves out each process that was younger than a glimpse when it was last seen with its command.
pub fn Recording.without_glimpses(self) -> Recording {
  // It adds nothing, and leaves out no process that's older.
  claim result.frames.size == @frames.size
  claim every at, frame in @frames {
    result.frames[at].first == frame.first
      and result.frames[at].last == frame.last
      and (every member in result.frames[at].members { frame.members.has(member) })
      and every member in frame.members {
        member.id.age_at(@origin + frame.last) < 50ms or result.frames[at].members.has(member)
      }
  }

  var kept = Set<(ProcessId, Str)>()
  for frame in @frames {
    for member in frame.members {
      if member.id.age_at(@origin + frame.last) >= glimpse { kept.add((member.id, member.command)) }
    }
  }

  frames = @frames.map(frame => {
    Frame {
      ..frame,
      members: frame.members.filter(member => kept.has((member.id, member.command[..]))),
    }
  })

  Recording { origin: @origin, frames }
}

// Leaves out these processes wherever they have no command line.
pub fn Recording.without_blanks_of(self, ids: Set<ProcessId>) -> Recording {
  claim result.frames.size == @frames.size
  claim every at, frame in @frames {
    every member in frame.members { member.is_blank or result.frames[at].members.has(member) }
  }

  frames = @frames.map(frame => {
    Frame {
      ..frame,
      members: frame.members.filter(member => not member.is_blank or not ids.has(member.id)),
    }
  })

  Recording { origin: @origin, frames }
}

// A time, from `first` to `last`, in which a process is taken to have had `command`.
pub data Alias { id: ProcessId, command: Text, first: Duration, last: Duration }

// Whether this is a part of `whole`'s time, with the same processes and pipes. Only their command
// lines may differ.
pub spec fn Frame.is_part_of(self, whole: Frame) -> Bool {
  whole.first <= @first <= @last <= whole.last
    and @members.size == whole.members.size
    and every at, member in @members {
      member.value
        == Member { ..whole.members[at].value, command: member.command, is_blank: member.is_blank }
    }
}

// Whether `frames` has all that was `seen` and nothing else, apart from command lines.
pub spec fn is_retitling(frames: [Frame], seen: [Frame]) -> Bool {
  (every frame in frames {
    any whole in seen { frame.is_part_of(whole) }
  }) and every whole in seen { has_parts_until(frames, whole, whole.last) }
}

pub spec fn has_parts_until(frames: [Frame], whole: Frame, end: Duration) -> Bool {
  every time: Duration {
    if whole.first <= time <= end {
      any frame in frames {
        frame.is_part_of(whole) and frame.first <= time <= frame.last
      }
    }
  }
}

// Whether each command line that differs from `whole`'s does so within an alias's time.
pub spec fn Frame.follows(self, whole: Frame, aliases: [Alias]) -> Bool {
  @is_part_of(whole) and every at, member in @members {
    member.command == whole.members[at].command or any alias in aliases {
      alias.id == member.id and alias.first <= @first and @last <= alias.last
    }
  }
}

// A frame is split where an alias ends. One has to begin with a frame, as any change does.
pub fn Recording.with_aliases(self, aliases: [Alias]) -> Recording {
  claim is_retitling(result.frames, @frames)
  claim every frame in result.frames {
    any whole in @frames { frame.follows(whole, aliases) }
  }

  var frames = List<Frame>()
  for frame in @frames { frames.append(frame.with_aliases(aliases)) }

  Recording { origin: @origin, frames }
}

fn Frame.with_aliases(self, aliases: [Alias]) -> List<Frame> {
  proved require @first <= @last
  claim result.size > 0 and are_in_order(result) and has_parts_until(result, self, @last)
  claim every part in result { part.follows(self, aliases) }

  var current = aliases.filter(alias => alias.first <= @first <= alias.last)
  var parts = List<Frame>(), first = @first
  loop {
    invariant @first <= first <= @last
    invariant every alias in current { aliases.has(alias) and alias.first <= first <= alias.last }
    invariant are_in_order(parts)
      and every part in parts { part.last <= first and part.follows(self, aliases) }
    invariant first == @first or has_parts_until(parts, self, first)

    last = min(@last, current.map(alias => alias.last).min() else @last)
    commands = Map.of(current, alias => (alias.id, alias.command))
    members = @members.map(member => {
      if commands.get(member.id) is some(command) {
        Frozen.of(Member { ..member.value, command, is_blank: false })
      } else {
        member
      }
    })

    parts.push(Frame { first, last, members })
    if last == @last { return parts }
    current.retain(alias => alias.last > last)
    first = last
  }
}
