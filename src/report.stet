// Words the results.
import printf
import unicode
import ./baseline { Baseline }
import ./habit { Habit }
import ./roles { Role, RoleId }

const label_width = 36

// The roles and connections of the undisturbed runs.
pub fn normal_state(normal: Baseline) -> Text {
  roles = normal.roster.roles()
  var text = role_table(normal, roles) + "\n" + link_table(normal, roles)
  for id in normal.hidden {
    text.add("The pipes of {label(roles, id)} can't be read by this user, and aren't checked.\n")
  }

  text
}

fn role_table(normal: Baseline, roles: [Role]) -> Text {
  var rows: List<List<Text>> = [["ROLE", "COUNT", "BEHAVIOR", "COMMAND"]]
  for id, role in roles {
    habit = normal.habit(:role(id))
    rows.push([tag(id), count_text(habit), behavior(habit), role.name + fork_note(role)])
  }

  unicode.format_table(rows, [])
}

fn link_table(normal: Baseline, roles: [Role]) -> Text {
  links = normal.habits.filter_map((feature, habit) => {
    if feature is :link(link, :connections) and habit.usual() > 0 { link } else { none }
  })

  if links.is_empty() { return "No pipes connect the members.\n" }
  var rows: List<List<Text>> = [["WRITER", "READER", "CONNECTIONS", "BEHAVIOR"]]
  for link in links.sorted_by(one => (one.from, one.to)) {
    habit = normal.habit(:link(link, :connections))
    rows.push([label(roles, link.from), label(roles, link.to), count_text(habit), behavior(habit)])
  }

  unicode.format_table(rows, [])
}

fn count_text(habit: Habit) -> Text {
  if habit.usual() == 0 { "up to {habit.most()}" } else { "{habit.usual()}" }
}

fn behavior(habit: Habit) -> Text {
  if habit.bounds.floor > 0 {
    "steady"
  } else if habit.usual() > 0 {
    "comes and goes"
  } else {
    "rare or brief"
  }
}

fn tag(id: RoleId) -> Text { "[{id + 1}]" }

// A role's number and a short form of its command, without folders.
fn label(roles: [Role], id: RoleId) -> Text {
  words = roles[id].name.words().map(word => word.cut_last('/').1 else word)
  "{tag(id)} {shortened(words.join(" "))}{fork_note(roles[id])}"
}

fn shortened(command: Str) -> Text {
  safe = printf.replace_control_chars(command)
  if safe.size <= label_width { safe } else { "{safe.first_bytes(label_width - 3)}..." }
}

fn fork_note(role: Role) -> Text {
  match role.depth {
    0 => ""
    1 => " (fork)"
    else => " (fork, {role.depth} deep)"
  }
}
