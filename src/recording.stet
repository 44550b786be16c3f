// What was seen of one launch of the stack, before any of it is interpreted.
import ./lineage { ProcessId }

// How long to wait between two looks at the stack.
pub const look_interval = 20ms

// Whether anything this short is seen at all depends on luck, and on the machine's load.
pub const glimpse = 50ms

// A process that's gone within this time may only be a fork on its way to an exec, which one run
// happens to catch and another doesn't.
pub const blink = 250ms

pub data PipeId { device: Int, inode: Int }
pub type Side = reading | writing
pub data PipeEnd { pipe: PipeId, side: Side }

pub fn Side.opposite(self) -> Side {
  if self is :reading { :writing } else { :reading }
}

// One living process of the stack.
pub data Member {
  id: ProcessId,
  parent_pid: Int,
  session: Int,
  command: Text,
  is_blank: Bool = false,     // If the command line is empty, `command` is the kernel's name.
  has_run_exec: Bool,         // This is false from a fork until its first exec.
  pipe_ends: List<PipeEnd>?,  // This is none if the kernel won't show them.
}

// A series of looks that all found the same members, oldest first. The times are those of the first
// look and the last, and count from the start of the recording.
pub data Frame { first: Duration, last: Duration, members: List<Frozen<Member>> }

// `origin` is the machine's uptime at the start.
pub type Recording { pub readonly origin: Duration, pub readonly frames: List<Frame> }
  where frames.size > 0

pub fn Recording.new(origin: Duration, members: [Member]) -> Recording {
  Recording {
    origin,
    frames: [Frame { first: 0s, last: 0s, members: members.map(member => Frozen.of(member)) }],
  }
}

pub fn Recording.length(self) -> Duration { @frames[@frames.size - 1].last }

// Adds a look. Frames share the members that haven't changed, so that a long watch stays small.
pub fn Recording.add(edit self, at: Duration, members: [Member]) {
  latest = @frames.size - 1
  known = Map.of(@frames[latest].members, member => (member.id, member))
  shared_members = members.map(member => {
    if known.get(member.id) is some(same) and same.value == member {
      same
    } else {
      Frozen.of(member)
    }
  })

  if shared_members == @frames[latest].members {
    @frames[latest].last = at
  } else {
    @frames.push(Frame { first: at, last: at, members: shared_members })
  }
}

// Leaves out each process that was younger than a glimpse when it was last seen with its command.
pub fn Recording.without_glimpses(self) -> Recording {
  var kept = Set<(ProcessId, Str)>()
  for frame in @frames {
    for member in frame.members {
      if member.id.age_at(@origin + frame.last) >= glimpse { kept.add((member.id, member.command)) }
    }
  }

  frames = @frames.map(frame => {
    Frame {
      ..frame,
      members: frame.members.filter(member => kept.has((member.id, member.command[..]))),
    }
  })

  Recording { origin: @origin, frames }
}

// A time, from `first` to `last`, in which a process is taken to have had `command`.
pub data Alias { id: ProcessId, command: Text, first: Duration, last: Duration }

// A frame is split where an alias ends. One has to begin with a frame, as any change does.
pub fn Recording.with_aliases(self, aliases: [Alias]) -> Recording {
  var frames = List<Frame>()
  for frame in @frames {
    var current = aliases.filter(alias => alias.first <= frame.first <= alias.last)
    var first = frame.first
    loop {
      last = min(frame.last, current.map(alias => alias.last).min() else frame.last)
      commands = Map.of(current, alias => (alias.id, alias.command))
      members = frame.members.map(member => {
        if commands.get(member.id) is some(command) {
          Frozen.of(Member { ..member.value, command })
        } else {
          member
        }
      })

      frames.push(Frame { first, last, members })
      if last == frame.last { break }
      current.retain(alias => alias.last > last)
      first = last
    }
  }

  Recording { origin: @origin, frames }
}
