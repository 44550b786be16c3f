// Gives each member a role, so that a replacement is recognized although its pid and its parent are
// new.
import ./forks { Kind, Usage }
import ./lineage { ProcessId }
import ./listing { Listing }
import ./numbers { Telltale }
import ./recording { Frame, Member, Recording }
import ./titles { CommandNames, Titles }
import ./vocabulary { Vocabulary }
import ./words { without_numbers }

// `name` is a command line with its changing parts masked, or the main one of several titles.
// `depth` is as src/forks.stet has it.
pub data Role { name: Text, depth: Int }

// A position in a list of roles. Those of the undisturbed runs come first in every such list.
pub type RoleId = Int

// A stand-in has a role whose command line differs from its own, though only in the numbers.
pub data Actor { member: Frozen<Member>, role: RoleId, is_stand_in: Bool }

// A frame whose members have their roles.
pub data Scene { first: Duration, last: Duration, actors: List<Actor> }

pub data Play { origin: Duration, roles: List<Role>, scenes: List<Scene> }

pub fn Play.last_scene(self) -> read Scene { @scenes[@scenes.size - 1] }

// The scenes without their roles.
pub spec fn frames_of(scenes: [Scene]) -> [Frame] {
  scenes.map(scene => Frame {
    first: scene.first,
    last: scene.last,
    members: scene.actors.map(actor => actor.member),
  })
}

// The two roles that a member could have: with its numbers kept, and with them masked.
data RoleChoice { exact: Role, family: Role }

// A role that was filled at every look keeps its numbers, so that `shard 1` and `shard 2` are told
// apart. `count` is the fewest members that it had.
data Seat { role: RoleId, count: Int }

// A family's seats, and what tells them apart under each of its titles.
data Seating { seats: List<Seat>, telltales: Map<Text, Telltale> }

// `titles` is what fills the role, as it's listed.
data Profile { family: Role, titles: List<Text> }

// The roles of the undisturbed runs, in the order in which they first appeared.
pub type Roster {
  titles: Titles,
  usages: Map<Text, Usage>,
  listing: Listing,
  ids: Map<Role, RoleId>,
  profiles: Map<RoleId, Profile>,
  seatings: Map<Role, Seating>,  // For each family that has seats.
}

pub fn Roster.learn(runs: [Recording]) -> Roster {
  commands = runs.map(run => run.commands())
  titles = Titles.learn(runs, Vocabulary.learn(commands))
  usages = forks.usages_in(runs, titles)
  listing = Listing.learn(Set.of(commands.flat_map(run => run.keys())), titles)

  seen = appearances_in(runs, titles, usages)
  var ids = Map<Role, RoleId>()
  for one in seen { _ = id_of(edit ids, one.role()) }

  profiles = Map.of(seen, one => (ids[one.role()], one.profile(titles, listing)))
  seatings = seen
    .group_by(one => one.choice.family)
    .filter_map((family, alike) => { (family, try Seating.learn(alike, ids, titles.vocabulary)) })

  Roster { titles, usages, listing, ids, profiles, seatings: Map.of_pairs(seatings) }
}

// The command lines that had one choice of roles in the undisturbed runs. `fewest` is the lowest
// count of the exact role, and is none unless every look found it.
data Appearance { choice: RoleChoice, commands: List<Text>, fewest: Int? }

fn Appearance.role(self) -> Role {
  if @fewest is none { @choice.family } else { @choice.exact }
}

fn Appearance.profile(self, titles: Titles, listing: Listing) -> Profile {
  names = if @fewest is none {
    titles.families_known_as(@choice.family.name)
  } else {
    titles.known_as(@choice.exact.name)
  }

  Profile { family: @choice.family, titles: names.map(name => listing.show(name)) }
}

fn appearances_in(runs: [Recording], titles: Titles, usages: Map<Text, Usage>) -> List<Appearance> {
  var fewest: Map<Role, Int>? = none, seen = Map<RoleChoice, Set<Text>>()
  for run in runs {
    each_frame_with_choices(titles, usages, titles.with_grace(run), (frame, choices) => {
      var counts = Map<Role, Int>()
      for at, choice in choices {
        counts.increment(choice.exact)
        seen.get_or_insert(choice, Set()).add(frame.members[at].command)
      }

      fewest = if fewest is some(so_far) { lower_of(so_far, counts) } else { counts }
    })
  }

  parents_first(seen.keys()).map(choice => {
    Appearance { choice, commands: seen[choice].keys(), fewest: fewest?.get(choice.exact) }
  })
}

// An orphan may be seen before any job, and its role still goes after its parent's.
fn parents_first(all: [RoleChoice]) -> List<RoleChoice> {
  var first_at = Map<Role, Int>(), places = Map<RoleChoice, Int>()
  for at, choice in all { _ = first_at.get_or_insert(choice.family, at) }
  for at, choice in all {
    family = choice.family
    above = List.filled_by(family.depth, depth => first_at.get(Role { ..family, depth }) else at)
    places[choice] = max(at, above.max() else at)
  }

  all.sorted_by(choice => (places[choice], choice.family.depth))
}

// Returns none if the family has no seats.
fn Seating.learn(family: [Appearance], ids: Map<Role, RoleId>, vocabulary: Vocabulary) -> Seating? {
  seats = Set.of(family.filter_map(one => Seat { role: ids[one.role()], count: try one.fewest }))
  if seats.is_empty() { return none }

  sightings = family.flat_map(one => one.commands.map(command => (ids[one.role()], command)))
  (all_roles, seated) = (Set.of(sightings.map(one => one.0)), Set.of(seats.map(seat => seat.role)))
  var telltales = Map<Text, Telltale>()
  for title, alike in sightings.group_by(one => vocabulary.family_name(one.1)) {
    // A title that some of the family's roles never showed can't tell which of them has it.
    if Set.of(alike.map(one => one.0)) == all_roles {
      telltales[title] = Telltale.learn(title, alike, seated)
    }
  }

  Seating { seats: seats.keys(), telltales }
}

pub fn Roster.roles(self) -> List<Role> { @listed(@ids.keys()) }

fn Roster.listed(self, all: [Role]) -> List<Role> {
  all.map(role => Role { ..role, name: @listing.show(role.name) })
}

// Whether the undisturbed runs had this role.
pub fn Roster.knows(self, role: RoleId) -> Bool { role < @ids.size }

// Returns what fills a role: its name, and then any other titles.
pub fn Roster.titles_of(self, role: RoleId) -> [Text] { @profiles[role].titles }

// Whether `fork` is for the forks of `role`'s members, at any depth.
pub fn Roster.is_fork_of(self, fork: RoleId, role: RoleId) -> Bool {
  (below, above) = (@profiles[fork].family, @profiles[role].family)
  below.name == above.name and below.depth > above.depth
}

// Gives a role to each member of each frame. A member that fits no known role gets a new one.
pub fn Roster.cast(self, run: Recording) -> Play {
  // Every process that was seen has one role at each moment, and keeps its pipes.
  claim recording.is_retitling(frames_of(result.scenes), run.frames)
  claim result.scenes.size > 0 and recording.are_in_order(frames_of(result.scenes))

  // An unfamiliar title is excused for 250 ms at most.
  claim titles.excuses_briefly(frames_of(result.scenes), run.frames, @titles.familiar_in(run))

  graced = @titles.with_grace(run)
  var ids = copy @ids, strangers = Strangers {}, scenes = List<Scene>()
  var parts = Map<(Text, Int), Part?>()
  each_frame_with_choices(@titles, @usages, graced, (frame, choices) => {
    invariant scenes.size <= graced.frames.size
      and identical(frames_of(scenes), graced.frames[..scenes.size])

    known = List.filled_by(choices.size, at => {
      command = frame.members[at].command
      parts.get_or_insert_by(
        (command, choices[at].exact.depth),
        () => @part_for(command, choices[at]),
      )
    })

    var filled = Map<RoleId, Int>(), actors = List<Actor>()
    for found in known.filter_map(found => found) { filled.increment(found.role) }

    for at, member in frame.members {
      invariant identical(actors.map(actor => actor.member), frame.members[..at])

      if known[at] is some(Part { role, is_stand_in }) {
        actors.push(Actor { member, role, is_stand_in })
      } else if @seatings.get(choices[at].family) is some(Seating { seats, .. }) {
        // With no seat vacant, it's a duplicate.
        seat = seats.first_where(one => (filled.get(one.role) else 0) < one.count) else seats[0]
        filled.increment(seat.role)
        actors.push(Actor { member, role: seat.role, is_stand_in: true })
      } else {
        role = strangers.role_of(member, choices[at].exact.depth, edit ids)
        actors.push(Actor { member, role, is_stand_in: false })
      }
    }

    scenes.push(Scene { first: frame.first, last: frame.last, actors })
  })

  Play { origin: run.origin, roles: @listed(ids.keys()), scenes }
}

data Part { role: RoleId, is_stand_in: Bool }

// Returns the role that a command line has, whichever seats are vacant.
fn Roster.part_for(self, command: Str, choice: RoleChoice) -> Part? {
  if choice.exact != choice.family and @ids.get(choice.exact) is some(role) {
    return Part { role, is_stand_in: false }
  }

  of_family = @ids.get(choice.family)
  telltale = @seatings.get(choice.family)?.telltales.get(@titles.vocabulary.family_name(command))
  role = try (telltale?.role_of(command) else of_family)
  Part { role, is_stand_in: role != of_family }
}

// The roles of the members that fit no known one. A stranger keeps its first role, and shares it
// with those that differ only in their numbers. Otherwise something that stayed could pass for a
// series of unrelated brief things.
data Strangers { by_process: Map<ProcessId, RoleId> = Map(), by_kind: Map<Role, RoleId> = Map() }

fn Strangers.role_of(edit self, member: Member, depth: Int, edit ids: Map<Role, RoleId>) -> RoleId {
  if @by_process.get(member.id) is some(role) { return role }
  kind = Role { name: without_numbers(member.command), depth }
  role =
    @by_kind.get_or_insert_by(kind, () => id_of(edit ids, Role { name: member.command, depth }))
  @by_process[member.id] = role
  role
}

// Returns the members that have this role, oldest first.
pub fn Scene.playing(self, role: RoleId) -> List<Frozen<Member>> {
  claim result.size == @actors.count(actor => actor.role == role)
  claim every member in result {
    any actor in @actors { actor.role == role and actor.member == member }
  }

  @actors.filter(actor => actor.role == role).map(actor => actor.member)
}

fn id_of(edit ids: Map<Role, RoleId>, role: Role) -> RoleId {
  next = ids.size
  ids.get_or_insert(role, next)
}

// Passes each frame to `visit`, along with the roles that each of its members could have.
fn each_frame_with_choices(
  titles: Titles,
  usages: Map<Text, Usage>,
  run: Recording,
  visit: fn(Frame, [RoleChoice]),
) {
  var commands = run.commands()
  for member in run.frames[0].members { commands.extend(member.forebears.map(one => one.command)) }
  named = Map.of_pairs(commands.map(command => (command, titles.names_of(command))))
  kinds = Map.of_pairs(named.map((command, names) => {
    (command, Kind { kin: names.kin, usage: usages.get(names.family) else :other })
  }))

  for index, depths in forks.depths(run, kinds) {
    frame = run.frames[index]
    var choices = List<RoleChoice>()
    for at, member in frame.members {
      CommandNames { exact, family, .. } = named[member.command]
      depth = depths[at]
      choices.push(RoleChoice {
        exact: Role { name: exact, depth },
        family: Role { name: family, depth },
      })
    }

    visit(frame, choices)
  }
}

// Returns the roles that are in both, each with the lower of its counts.
fn lower_of(a: Map<Role, Int>, b: Map<Role, Int>) -> Map<Role, Int> {
  Map.of_pairs(a.filter_map((role, count) => (role, min(count, try b.get(role)))))
}
