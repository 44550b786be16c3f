// Which roles the user's patterns spare from their trials.
import glob
import system
import ./roles { RoleId }

pub data Unmatched { patterns: List<Text> }

pub Unmatched is Shown {
  fn text(self) -> LogLine {
    quoted = @patterns.map(pattern => "`{pattern}`").join(" or ")
    "--spare: no role's whole COMMAND matches {system.unquoted_line(quoted)}"
  }
}

// Returns the spared roles, in order, or fails if a pattern matches none. `listed` has each role's
// commands.
pub fn roles_matching(listed: [List<Text>], patterns: [Text]) -> List<RoleId> {
  unmatched = patterns.filter(pattern => not listed.any(commands => spares(pattern, commands)))
  if not unmatched.is_empty() { fail Unmatched { patterns: unmatched } }
  ids = List.filled_by(listed.size, id => id)
  ids.filter(id => patterns.any(pattern => spares(pattern, listed[id])))
}

pub fn spares(pattern: Str, commands: [Text]) -> Bool {
  commands.any(command => matches(pattern, command))
}

// Only `*` is special, so the library's other two special characters are escaped.
fn matches(pattern: Str, command: Str) -> Bool {
  glob.matches_wildcard(pattern.replace(`\`, `\\`).replace("?", `\?`), command)
}
