// A pool that has lost a worker may still keep coming back to its usual count, so that none of its
// dips is long. Its average count is lower, though.
//
// Averages over equal times are compared exactly, by the time that members have *served*: the sum
// of the microseconds that each was there. A look's count holds until the next look.
import ./habit { Span }

pub spec fn served_by(spans: [Span], time: Duration) -> Int {
  span = spans.last() else return 0
  earlier = spans[..spans.size - 1]
  if time < span.first { return served_by(earlier, time) }
  served_by(earlier, span.first) + span.count * (time - span.first).micros()
}

pub spec fn served_in(spans: [Span], from: Duration, length: Duration) -> Int {
  served_by(spans, from + length) - served_by(spans, from)
}

// Whether this much was served in some stretch of this length, within one of the runs.
pub spec fn was_served(served: Int, runs: [[Span]], length: Duration) -> Bool {
  any spans in runs {
    spans.size > 0 and any from: Duration {
      spans[0].first <= from
        and from + length <= spans[spans.size - 1].last
        and served == served_in(spans, from, length)
    }
  }
}

// Whether the average from `from` on, for `length`, is no further below the lowest such average in
// `runs` than their range and half a member. That's so if it holds for any two of them.
pub spec fn keeps_up(spans: [Span], runs: [[Span]], from: Duration, length: Duration) -> Bool {
  any low: Int {
    was_served(low, runs, length) and any high: Int {
      was_served(high, runs, length)
        and 2 * (low - served_in(spans, from, length)) <= 2 * (high - low) + length.micros()
    }
  }
}
