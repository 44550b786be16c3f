// Which roles the user's patterns spare from their trials.
import glob
import system
import ./roles { RoleId }

pub data Unmatched { patterns: List<Text> }

pub Unmatched is Shown {
  fn text(self) -> LogLine {
    quoted = @patterns.map(pattern => "`{pattern}`").join(" or ")
    "--spare: no role's whole COMMAND matches {system.unquoted_line(quoted)}"
  }
}

// Returns the spared roles, in order, or fails if a pattern matches none. `listed` has each role's
// commands.
pub fn roles_matching(listed: [List<Text>], patterns: [Text]) -> List<RoleId> {
  claim if succeeds { are_spared(result, listed, patterns) }
  claim succeeds == every pattern in patterns {
    any commands in listed {
      any command in commands { matches(pattern, command) }
    }
  }

  unmatched = patterns.filter(pattern => not listed.any(commands => spares(pattern, commands)))
  if not unmatched.is_empty() { fail Unmatched { patterns: unmatched } }
  ids = List.filled_by(listed.size, id => id)
  ids.filter(id => patterns.any(pattern => spares(pattern, listed[id])))
}

// Whether `spared` has just the roles of which some pattern matches some command.
pub spec fn are_spared(spared: [RoleId], listed: [List<Text>], patterns: [Text]) -> Bool {
  every id: RoleId {
    spared.has(id)
      == (0 <= id < listed.size and any pattern in patterns {
        any command in listed[id] { matches(pattern, command) }
      })
  }
}

pub fn spares(pattern: Str, commands: [Text]) -> Bool {
  commands.any(command => matches(pattern, command))
}

// Only `*` is special, so the library's other two special characters are escaped.
fn matches(pattern: Str, command: Str) -> Bool {
  glob.matches_wildcard(pattern.replace(`\`, `\\`).replace("?", `\?`), command)
}
