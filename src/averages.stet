// A pool that has lost a worker may still keep coming back to its usual count, so that none of its
// dips is long. Its average count is lower, though.
//
// Averages over equal times are compared exactly, by the time that members have *served*: the sum
// of the microseconds that each was there. A span's count holds until the next span begins.
import ./habit { Span }

pub data Average { served: Int, time: Duration }

pub fn Average.members(self) -> F64 { F64(@served) / F64(@time.micros()) }

// `usual` is the average of the whole undisturbed runs.
pub data Shortage { average: Average, usual: Average }

// Finds whether a count's average from `from` on, for `length`, is below the lowest such average in
// the undisturbed `runs` by more than their range and half a member.
pub fn shortage(spans: [Span], runs: [List<Span>], from: Duration, length: Duration) -> Shortage? {
  claim if result is none { keeps_up(spans, runs, from, length) }

  var undisturbed = List<Int>()
  for run in runs {
    invariant every served in undisturbed { was_served(served, runs, length) }

    undisturbed.append(Service.new(run).turning_points(length))
  }

  (some(low), some(high)) = (undisturbed.min(), undisturbed.max())
    else panic("an undisturbed run is longer than the settling period")
  served = Service.new(spans).within(from, length)
  if 2 * (low - served) <= 2 * (high - low) + length.micros() { return none }

  var usual = Average { served: 0, time: 0s }
  for run in runs {
    (first, last) = (run[0].first, run[run.size - 1].last)
    usual.served += Service.new(run).within(first, last - first)
    usual.time += last - first
  }

  Shortage { average: Average { served, time: length }, usual }
}

// `totals` has what was served before each span.
type Service { spans: List<Span>, totals: List<Int> }
  claim @totals.size == @spans.size and begin_in_order(@spans)
  claim every at, span in @spans { @totals[at] == served_by(@spans[..at], span.first) }

fn Service.new(spans: [Span]) -> Service {
  require every at in 1..spans.size { spans[at - 1].first <= spans[at].first }
  claim result.spans == spans

  var totals = List<Int>()
  for at, span in spans {
    totals.push(if at == 0 { 0 } else { totals[at - 1] + served_since(spans[at - 1], span.first) })
  }

  Service { spans: copy spans, totals }
}

fn served_since(span: Span, time: Duration) -> Int { span.count * (time - span.first).micros() }

fn Service.by(self, time: Duration) -> Int {
  claim result == served_by(@spans, time)

  begun = @spans.partition_point(span => span.first <= time)
  if begun == 0 { 0 } else { @totals[begun - 1] + served_since(@spans[begun - 1], time) }
}

fn Service.within(self, from: Duration, length: Duration) -> Int {
  claim result == served_in(@spans, from, length)

  @by(from + length) - @by(from)
}

// Returns what was served in the stretches that begin or end where the run does or the count
// changes. Between those it only rises or only falls, so they include the least and the most.
fn Service.turning_points(self, length: Duration) -> List<Int> {
  claim every served in result { was_served(served, [@spans], length) }

  (first, last) = (@spans[0].first, @spans[@spans.size - 1].last)
  starts = @spans.flat_map(span => [span.first, span.first - length]) + [last - length]
  starts.filter(from => first <= from and from + length <= last).map(from => @within(from, length))
}

pub spec fn served_by(spans: [Span], time: Duration) -> Int {
  span = spans.last() else return 0
  earlier = spans[..spans.size - 1]
  if time < span.first { return served_by(earlier, time) }
  served_by(earlier, span.first) + span.count * (time - span.first).micros()
}

pub spec fn served_in(spans: [Span], from: Duration, length: Duration) -> Int {
  served_by(spans, from + length) - served_by(spans, from)
}

// Whether this much was served in some stretch of this length, within one of the runs.
pub spec fn was_served(served: Int, runs: [[Span]], length: Duration) -> Bool {
  any spans in runs {
    spans.size > 0 and any from: Duration {
      spans[0].first <= from
        and from + length <= spans[spans.size - 1].last
        and served == served_in(spans, from, length)
    }
  }
}

// Whether the average from `from` on, for `length`, is no further below the lowest such average in
// `runs` than their range and half a member. That's so if it holds for any two of them.
pub spec fn keeps_up(spans: [Span], runs: [[Span]], from: Duration, length: Duration) -> Bool {
  any low: Int {
    was_served(low, runs, length) and any high: Int {
      was_served(high, runs, length)
        and 2 * (low - served_in(spans, from, length)) <= 2 * (high - low) + length.micros()
    }
  }
}

spec fn begin_in_order(spans: [Span]) -> Bool {
  every at in 1..spans.size { spans[at - 1].first <= spans[at].first }
}
