// Words the results.
import printf
import unicode
import ./averages { Shortage }
import ./baseline { Baseline }
import ./census { Feature, Measure }
import ./checks { Sample }
import ./habit { Habit }
import ./leftovers { Duplicate, Stranding }
import ./losses { Loss }
import ./recording { blink }
import ./roles { Role, RoleId, Roster }
import ./strangers { Overstay }
import ./trial { Findings, Obstacle, Target, Trial }
import ./verdict { Lapse }

const label_width = 36

// The roles and connections of the undisturbed runs.
pub fn normal_state(normal: Baseline) -> Text {
  roles = normal.roster.roles()
  var text = role_table(normal, roles) + "\n" + link_table(normal, roles)
  if normal.habits.any((feature, habit) => feature is :role(_) and habit.usual() == 0) {
    text.add("\nWhat's rare or brief isn't killed, and isn't missed if it stays away.\n")
  }

  for id in normal.hidden {
    text.add("The pipes of {label(roles, id)} can't be read by this user, and aren't checked.\n")
  }

  text
}

fn role_table(normal: Baseline, roles: [Role]) -> Text {
  var rows: List<List<Text>> = [["ROLE", "COUNT", "BEHAVIOR", "COMMAND"]]
  for id, role in roles {
    habit = normal.habit(:role(id))
    command = titles_text(normal.roster.titles_of(id)) + fork_note(role)
    rows.push([tag(id), count_text(habit), behavior(habit), command])
  }

  unicode.format_table(rows, [])
}

// Each role's COMMAND as the list of roles shows it, but with each of its titles by itself. A table
// changes the characters that aren't safe to print, so these go through one too.
pub fn listed_commands(roster: Roster) -> List<List<Text>> {
  roles = roster.roles()
  List.filled_by(roles.size, id => {
    rows: List<List<Text>> = roster.titles_of(id).map(title => [title + fork_note(roles[id])])
    unicode.format_table(rows, []).lines().map(line => copy line)
  })
}

fn titles_text(titles: [Text]) -> Text {
  titles.join(" | ") + if titles.size > 1 { " ({titles.size} titles)" } else { "" }
}

fn link_table(normal: Baseline, roles: [Role]) -> Text {
  links = normal.habits.filter_map((feature, habit) => {
    if feature is :link(link, :connections) and habit.usual() > 0 { link } else { none }
  })

  if links.is_empty() { return "No pipes connect the members.\n" }
  var rows: List<List<Text>> = [["WRITER", "READER", "CONNECTIONS", "BEHAVIOR"]]
  for link in links.sorted_by(one => (one.from, one.to)) {
    habit = normal.habit(:link(link, :connections))
    rows.push([label(roles, link.from), label(roles, link.to), count_text(habit), behavior(habit)])
  }

  unicode.format_table(rows, [])
}

// A row for each trial, then what happened in each, the spared roles, and a summary.
pub fn results(
  normal: Baseline,
  trials: [Trial],
  has_check: Bool = false,
  spared: [RoleId] = [],
) -> Text {
  roles = normal.roster.roles()
  spared_lines = spared.map(id => "Spared: {label(roles, id)}\n").join("")
  if trials.is_empty() { return "{spared_lines}{why_no_trials(normal, spared)}\n" }

  var rows: List<List<Text>> = [["KILLED", "RECOVERY", "KNOCK-ON", "DUPLICATES", "STRANDED"]]
  if has_check { rows[0].push("BAD-CHECKS") }
  var details = ""
  for trial in trials {
    killed = target_label(normal, trial.target)
    (row, lines): (List<Text>, List<Text>) = match trial.conclusion {
      :tested(findings) => (cells(findings), story(normal, findings))
      :not_tested(obstacle) => (["not tested"], [why_untested(obstacle)])
    }

    rows.push([killed] + row)
    details.add("\nKilling {killed}:\n  {lines.join("\n  ")}\n")
  }

  recovered = trials.count(trial => trial.has_recovered())
  summary = "The stack recovered in {recovered} of {trials.size.with_noun("trial", "trials")}."
  "{unicode.format_table(rows, [])}{details}\n{spared_lines}{summary}\n"
}

fn why_no_trials(normal: Baseline, spared: [RoleId]) -> Text {
  if spared.any(id => normal.habit(:role(id)).usual() > 0) {
    "Sparing left no trial to run."
  } else {
    "No member stays long enough, or often enough, to be killed."
  }
}

fn why_untested(obstacle: Obstacle) -> Text {
  match obstacle {
    :never_normal =>
      "nothing was killed, since this launch never looked normal with that member present"
    :no_passing_check(none) =>
      "nothing was killed, since no check had finished when this launch looked normal"
    :no_passing_check(some(outcome)) =>
      "nothing was killed, since the latest check {outcome.description()}"
    :held_up => "there's no verdict, since this program was paused or held up"
  }
}

pub fn target_label(normal: Baseline, target: Target) -> Text {
  name = label(normal.roster.roles(), target.role)
  count = normal.habit(:role(target.role)).usual()
  if count == 1 { name } else { "{name}, {target.place + 1} of {count}" }
}

fn cells(findings: Findings) -> List<Text> {
  var row: List<Text> = [
    if findings.verdict is :recovered(after) { seconds(after) } else { "FAILED" },
    "{findings.losses.sum(loss => loss.casualties)}",
    "{findings.duplicates.sum(duplicate => duplicate.extra)}",
    "{Set.of(findings.stranded.values().flat_map(ids => ids.keys())).size}",
  ]

  if findings.samples is some(samples) { row.push("{checks.failures(samples).size}") }
  row
}

fn story(normal: Baseline, findings: Findings) -> List<Text> {
  roles = findings.roles
  var lines = findings.losses.map(loss => loss_line(roles, loss))
  for stand_in in findings.stand_ins {
    command = printf.replace_control_chars(stand_in.command)
    lines.push("renumbered: `{command}` is counted as {label(roles, stand_in.role)}")
  }

  for duplicate in findings.duplicates { lines.push(duplicate_line(roles, duplicate)) }
  for stranding, ids in findings.stranded { lines.push(stranded_line(roles, stranding, ids.size)) }
  for role, ids in findings.unfamiliar { lines.push(unfamiliar_line(roles, role, ids.size)) }
  if findings.verdict is :not_recovered(faults) {
    for lapse in worth_telling(faults.lapses) { lines.push(lapse_line(normal, roles, lapse)) }
    for (role, shortage) in faults.shortages { lines.push(shortage_line(roles, role, shortage)) }
    if faults.overstay is some(overstay) { lines.push(overstay_line(overstay)) }
  }

  if findings.samples is some(samples) { lines.append(check_lines(samples)) }
  if findings.verdict is :not_working(normal_at) {
    lines.push("only the checks failed: the processes were back to normal at {seconds(normal_at)}")
  }

  lines
}

fn check_lines(samples: [Sample]) -> List<Text> {
  bad = checks.failures(samples)
  (some(first), some(last)) = (bad.first(), bad.last()) else return []
  times = "the first ended at {seconds(first.ended)} and the last at {seconds(last.ended)}"
  [
    "bad checks: {bad.size} of {samples.size}; {times}",
    "the last bad check {last.outcome.description()}",
    if checks.working_from(samples) is some(time) {
      "the stack worked again at {seconds(time)}"
    } else {
      "the stack never worked again"
    },
  ]
}

fn loss_line(roles: [Role], loss: Loss) -> Text {
  fate = if loss.back_at is some(time) { "back at {seconds(time)}" } else { "never came back" }
  name = label(roles, loss.role)
  if loss.casualties == 0 { return "killed: {name}, {fate}" }
  "fell with it: {loss.casualties} of {name} by {seconds(loss.fell_at)}, {fate}"
}

fn duplicate_line(roles: [Role], duplicate: Duplicate) -> Text {
  fate = if duplicate.left == 0 { "for a while" } else { "{duplicate.left} still there at the end" }
  "duplicated: {duplicate.extra} extra of {label(roles, duplicate.role)}, {fate}"
}

fn stranded_line(roles: [Role], stranding: Stranding, count: Int) -> Text {
  action = if stranding.side is :reading { "reading from" } else { "writing to" }
  "stranded: {count} of {label(roles, stranding.role)}, {action} a dead {label(roles, stranding.partner)}"
}

// The list of roles doesn't have this one, so its command is given in full.
fn unfamiliar_line(roles: [Role], id: RoleId, count: Int) -> Text {
  command = printf.replace_control_chars(roles[id].name)
  "unfamiliar after the deadline: {count} of {tag(id)} {command}{fork_note(roles[id])}"
}

// Roles come first. If a link's connections are wrong, its writers and readers add nothing.
fn worth_telling(lapses: [Lapse]) -> List<Lapse> {
  lapsed = Set.of(lapses.map(lapse => lapse.feature))
  lapses
    .filter(lapse => match lapse.feature {
      :link(link, :writers | :readers) => not lapsed.has(:link(link, :connections))
      else => true
    })
    .sorted_by(lapse => lapse.feature is :link(_, _))
}

fn lapse_line(normal: Baseline, roles: [Role], lapse: Lapse) -> Text {
  subject = feature_label(roles, lapse.feature)
  if lapse.settled_at is some(time) { return "unsettled: {subject}, until {seconds(time)}" }
  usual = normal.habit(lapse.feature).usual()
  "not normal: {subject}, {lapse.final_count} at the end and usually {usual}"
}

fn shortage_line(roles: [Role], id: RoleId, shortage: Shortage) -> Text {
  (average, usual) = (shortage.average.members(), shortage.usual.members())
  "not normal: {label(roles, id)}, {average.to_fixed(1)} on average and usually {usual.to_fixed(1)}"
}

fn overstay_line(overstay: Overstay) -> Text {
  fault = match overstay {
    :too_long(from, until) => "stayed from {seconds(from)} to {seconds(until)}"
    :came_back(at) => "came back at {seconds(at)}"
  }

  "not normal: unfamiliar processes {fault}; after the deadline they get one stay of {blink}"
}

table measure_words(measure: Measure) -> Str {
  :connections => "pipes"
  :writers     => "writers on the pipes"
  :readers     => "readers on the pipes"
}

fn feature_label(roles: [Role], feature: Feature) -> Text {
  match feature {
    :role(id) => label(roles, id)
    :link(link, measure) =>
      "{measure_words(measure)} from {label(roles, link.from)} to {label(roles, link.to)}"
  }
}

fn seconds(time: Duration) -> Text { "{time.float_seconds().to_fixed(2)}s" }

fn count_text(habit: Habit) -> Text {
  if habit.usual() == 0 { "up to {habit.most()}" } else { "{habit.usual()}" }
}

fn behavior(habit: Habit) -> Text {
  if habit.bounds.floor > 0 {
    "steady"
  } else if habit.comes_and_goes() {
    "comes and goes"
  } else {
    "rare or brief"
  }
}

fn tag(id: RoleId) -> Text { "[{id + 1}]" }

// A role's number and a short form of its command. Folders are the first thing to go.
fn label(roles: [Role], id: RoleId) -> Text {
  name = roles[id].name
  var words = List<Str>()
  for word in name.words() {
    keeps_folder = not words.is_empty() and name.size <= label_width
    words.push(if keeps_folder { word } else { word.cut_last('/').1 else word })
  }

  "{tag(id)} {shortened(words.join(" "))}{fork_note(roles[id])}"
}

fn shortened(command: Str) -> Text {
  safe = printf.replace_control_chars(command)
  if safe.size <= label_width { safe } else { "{safe.first_bytes(label_width - 3)}..." }
}

fn fork_note(role: Role) -> Text {
  match role.depth {
    0 => ""
    1 => " (fork)"
    else => " (fork, {role.depth} deep)"
  }
}
