// Gives each member a role, so that a replacement is recognized although its pid and its parent are
// new.
import ./forks { Kind, Usage }
import ./lineage { ProcessId }
import ./listing { Listing }
import ./numbers { Telltale }
import ./recording { Frame, Member, Recording }
import ./titles { CommandNames, Titles }
import ./vocabulary { Vocabulary }
import ./words { without_numbers }

// `name` is a command line with its changing parts masked, or the main one of several titles.
// `depth` is as src/forks.stet has it.
pub data Role { name: Text, depth: Int }

// A position in a list of roles. Those of the undisturbed runs come first in every such list.
pub type RoleId = Int

// A stand-in has a role whose command line differs from its own, though only in the numbers.
pub data Actor { member: Frozen<Member>, role: RoleId, is_stand_in: Bool }

// A frame whose members have their roles.
pub data Scene { first: Duration, last: Duration, actors: List<Actor> }

pub data Play { origin: Duration, roles: List<Role>, scenes: List<Scene> }

pub fn Play.last_scene(self) -> read Scene { @scenes[@scenes.size - 1] }

// The scenes without their roles.
pub spec fn frames_of(scenes: [Scene]) -> [Frame] {
  scenes.map(scene => Frame {
    first: scene.first,
    last: scene.last,
    members: scene.actors.map(actor => actor.member),
  })
}

// The two roles that a member could have: with its numbers kept, and with them masked.
data RoleChoice { exact: Role, family: Role }

// A role that was filled at every look keeps its numbers, so that `shard 1` and `shard 2` are told
// apart. `count` is the fewest members that it had.
data Seat { role: RoleId, count: Int }

// The roles of the undisturbed runs, in the order in which they first appeared. `telltales` has one
// for each title of a family that has seats.
pub type Roster {
  titles: Titles,
  usages: Map<Text, Usage>,
  listing: Listing,
  ids: Map<Role, RoleId>,
  seats_by_family: Map<Role, List<Seat>>,
  titles_by_role: Map<RoleId, List<Text>>,
  families: Map<RoleId, Role>,
  telltales: Map<Role, Telltale>,
}

pub fn Roster.learn(runs: [Recording]) -> Roster {
  titles = Titles.learn(runs, Vocabulary.learn(runs.map(run => run.commands())))
  usages = forks.usages_in(runs, titles)
  var fewest: Map<Role, Int>? = none, seen = Map<RoleChoice, Set<Text>>()
  for run in runs {
    each_named_frame(titles, usages, titles.with_grace(run), (frame, names) => {
      var counts = Map<Role, Int>()
      for at, one in names {
        counts.increment(one.exact)
        seen.get_or_insert(one, Set()).add(frame.members[at].command)
      }

      fewest = if fewest is some(so_far) { lower_of(so_far, counts) } else { counts }
    })
  }

  always_filled = fewest else Map()
  var ids = Map<Role, RoleId>(), seats_by_family = Map<Role, List<Seat>>()
  var titles_by_role = Map<RoleId, List<Text>>(), families = Map<RoleId, Role>()
  var sightings = Map<Role, List<(RoleId, Text)>>()
  for names in parents_first(seen.keys()) {
    role = id_of(edit ids, if always_filled.has(names.exact) { names.exact } else { names.family })
    if always_filled.get(names.exact) is some(count) {
      seats_by_family.get_or_insert(names.family, []).push_unique(Seat { role, count })
      titles_by_role[role] = titles.known_as(names.exact.name)
    } else {
      titles_by_role[role] = titles.families_known_as(names.family.name)
    }

    families[role] = names.family
    sightings.get_or_insert(names.family, []).append(seen[names].map(command => (role, command)))
  }

  telltales = learn_telltales(titles, seats_by_family, sightings)
  listing = Listing.learn(Set.of(runs.flat_map(run => run.commands().keys())), titles)
  Roster { titles, usages, listing, ids, seats_by_family, titles_by_role, families, telltales }
}

// An orphan may be seen before any job, and its role still goes after its parent's.
fn parents_first(all: [RoleChoice]) -> List<RoleChoice> {
  var first_at = Map<Role, Int>(), places = Map<RoleChoice, Int>()
  for at, names in all { _ = first_at.get_or_insert(names.family, at) }
  for at, names in all {
    family = names.family
    above = List.filled_by(family.depth, depth => first_at.get(Role { ..family, depth }) else at)
    places[names] = max(at, above.max() else at)
  }

  all.sorted_by(names => (places[names], names.family.depth))
}

// A title that some of a family's roles never showed can't tell which of them has it.
fn learn_telltales(
  titles: Titles,
  seats_by_family: Map<Role, List<Seat>>,
  sightings: Map<Role, List<(RoleId, Text)>>,
) -> Map<Role, Telltale> {
  var telltales = Map<Role, Telltale>()
  for family, seats in seats_by_family {
    all_roles = Set.of(sightings[family].map(one => one.0))
    for form, alike in sightings[family].group_by(one => titles.vocabulary.family_name(one.1)) {
      if Set.of(alike.map(one => one.0)) != all_roles { continue }
      telltales[Role { ..family, name: form }] =
        Telltale.learn(form, alike, Set.of(seats.map(seat => seat.role)))
    }
  }

  telltales
}

pub fn Roster.roles(self) -> List<Role> { @listed(@ids.keys()) }

fn Roster.listed(self, all: [Role]) -> List<Role> {
  all.map(role => Role { ..role, name: @listing.show(role.name) })
}

// Whether the undisturbed runs had this role.
pub fn Roster.knows(self, role: RoleId) -> Bool { role < @ids.size }

// Returns what fills a role: its name, and then any other titles.
pub fn Roster.titles_of(self, role: RoleId) -> List<Text> {
  @titles_by_role[role].map(title => @listing.show(title))
}

// Whether `fork` is for the forks of `role`'s members, at any depth.
pub fn Roster.is_fork_of(self, fork: RoleId, role: RoleId) -> Bool {
  @families[fork].name == @families[role].name and @families[fork].depth > @families[role].depth
}

// Gives a role to each member of each frame. A member that fits no known role gets a new one.
pub fn Roster.cast(self, run: Recording) -> Play {
  // Every process that was seen has one role at each moment, and keeps its pipes.
  claim recording.is_retitling(frames_of(result.scenes), run.frames)
  claim result.scenes.size > 0 and recording.are_in_order(frames_of(result.scenes))

  // An unfamiliar title is excused for 250 ms at most.
  claim titles.excuses_briefly(frames_of(result.scenes), run.frames, @titles.familiar_in(run))

  graced = @titles.with_grace(run)
  var ids = copy @ids, strangers = Strangers {}, scenes = List<Scene>()
  var parts = Map<(Text, Int), Part?>()
  each_named_frame(@titles, @usages, graced, (frame, names) => {
    invariant scenes.size <= graced.frames.size
      and identical(frames_of(scenes), graced.frames[..scenes.size])

    known = List.filled_by(names.size, at => {
      command = frame.members[at].command
      parts.get_or_insert_by((command, names[at].exact.depth), () => @part_for(command, names[at]))
    })

    var filled = Map<RoleId, Int>(), actors = List<Actor>()
    for found in known.filter_map(found => found) { filled.increment(found.role) }

    for at, member in frame.members {
      invariant identical(actors.map(actor => actor.member), frame.members[..at])

      if known[at] is some(Part { role, is_stand_in }) {
        actors.push(Actor { member, role, is_stand_in })
      } else if @seats_by_family.get(names[at].family) is some(seats) {
        // With no seat vacant, it's a duplicate.
        seat = seats.first_where(one => (filled.get(one.role) else 0) < one.count) else seats[0]
        filled.increment(seat.role)
        actors.push(Actor { member, role: seat.role, is_stand_in: true })
      } else {
        role = strangers.role_of(member, names[at].exact.depth, edit ids)
        actors.push(Actor { member, role, is_stand_in: false })
      }
    }

    scenes.push(Scene { first: frame.first, last: frame.last, actors })
  })

  Play { origin: run.origin, roles: @listed(ids.keys()), scenes }
}

data Part { role: RoleId, is_stand_in: Bool }

// Returns the role that a command line has, whichever seats are vacant.
fn Roster.part_for(self, command: Str, names: RoleChoice) -> Part? {
  if names.exact != names.family and @ids.get(names.exact) is some(role) {
    return Part { role, is_stand_in: false }
  }

  of_family = @ids.get(names.family)
  telltale = @telltales.get(Role { ..names.family, name: @titles.vocabulary.family_name(command) })
  role = try (telltale?.role_of(command) else of_family)
  Part { role, is_stand_in: role != of_family }
}

// The roles of the members that fit no known one. A stranger keeps its first role, and shares it
// with those that differ only in their numbers. Otherwise something that stayed could pass for a
// series of unrelated brief things.
data Strangers { by_process: Map<ProcessId, RoleId> = Map(), by_kind: Map<Role, RoleId> = Map() }

fn Strangers.role_of(edit self, member: Member, depth: Int, edit ids: Map<Role, RoleId>) -> RoleId {
  if @by_process.get(member.id) is some(role) { return role }
  kind = Role { name: without_numbers(member.command), depth }
  role =
    @by_kind.get_or_insert_by(kind, () => id_of(edit ids, Role { name: member.command, depth }))
  @by_process[member.id] = role
  role
}

// Returns the members that have this role, oldest first.
pub fn Scene.playing(self, role: RoleId) -> List<Frozen<Member>> {
  claim result.size == @actors.count(actor => actor.role == role)
  claim every member in result {
    any actor in @actors { actor.role == role and actor.member == member }
  }

  @actors.filter(actor => actor.role == role).map(actor => actor.member)
}

fn id_of(edit ids: Map<Role, RoleId>, role: Role) -> RoleId {
  next = ids.size
  ids.get_or_insert(role, next)
}

// Passes each frame to `visit`, along with the names of its members.
fn each_named_frame(
  titles: Titles,
  usages: Map<Text, Usage>,
  run: Recording,
  visit: fn(Frame, [RoleChoice]),
) {
  var commands = run.commands()
  for member in run.frames[0].members { commands.extend(member.forebears.map(one => one.command)) }
  named = Map.of_pairs(commands.map(command => (command, titles.names_of(command))))
  kinds = Map.of_pairs(named.map((command, names) => {
    (command, Kind { kin: names.kin, usage: usages.get(names.family) else :other })
  }))

  for index, depths in forks.depths(run, kinds) {
    frame = run.frames[index]
    var names = List<RoleChoice>()
    for at, member in frame.members {
      CommandNames { exact, family, .. } = named[member.command]
      depth = depths[at]
      names.push(RoleChoice {
        exact: Role { name: exact, depth },
        family: Role { name: family, depth },
      })
    }

    visit(frame, names)
  }
}

// Returns the roles that are in both, each with the lower of its counts.
fn lower_of(a: Map<Role, Int>, b: Map<Role, Int>) -> Map<Role, Int> {
  Map.of_pairs(a.filter_map((role, count) => (role, min(count, try b.get(role)))))
}
