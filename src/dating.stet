// A count changes somewhere between two looks. If every change were put at the later look, a gap of
// 2 ms between two jobs would count as 20 ms or as nothing, and averages would vary by luck.
import ./habit { Span }
import ./roles { RoleId, Scene }

// When each role's members started in one watch, in order.
pub type Starts { by_role: Map<RoleId, List<Duration>> }

pub fn Starts.new(origin: Duration, scenes: [Scene]) -> Starts {
  var times = Map<RoleId, Set<Duration>>()
  for scene in scenes {
    for actor in scene.actors {
      times.get_or_insert(actor.role, Set()).add(-actor.member.id.age_at(origin))
    }
  }

  Starts { by_role: Map.of_pairs(times.map((role, all) => (role, all.keys().sorted()))) }
}

// Returns a role's spans, with each beginning when its count most likely did. A rise is put at the
// latest start, and a fall halfway between the looks.
pub fn Starts.dated(self, role: RoleId, spans: [Span]) -> List<Span> {
  // No count is changed, and no change is moved past a look.
  claim result.size == spans.size
  claim every at, span in spans {
    result[at] == Span { ..span, first: result[at].first }
      and (result[at].first == span.first
        or (at > 0 and spans[at - 1].last <= result[at].first <= span.first))
  }

  List.filled_by(spans.size, at => {
    span = spans[at]
    before = spans.get(at - 1) else return span
    likely = if span.count > before.count and @latest(role, span.first) is some(start) {
      start
    } else {
      (before.last + span.first) / 2
    }

    Span { ..span, first: min(max(likely, before.last), span.first) }
  })
}

// The kernel rounds a start time down to 10 ms, so this is the middle of those.
fn Starts.latest(self, role: RoleId, time: Duration) -> Duration? {
  starts = try @by_role.get(role)
  (try starts.get(starts.partition_point(start => start <= time) - 1)) + 5ms
}
