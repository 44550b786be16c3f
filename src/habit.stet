// Learns how one count behaves when the stack is left alone, and finds where a trial departs from
// that. A range wouldn't do: a pool of three that recycles its workers often has two, but it never
// has two for long.
import ./recording { blink, glimpse }

part proofs/habit

// A dip or a peak is unusual once it has lasted this many times the longest undisturbed one, and a
// blink more.
const margin = 3

// A series of looks that all gave the same count, with the times of the first and the last.
pub data Span { count: Int, first: Duration, last: Duration }

pub spec fn are_in_order(spans: [Span]) -> Bool {
  every at in 0..spans.size {
    spans[at].first <= spans[at].last
      and every earlier in 0..at { spans[earlier].last <= spans[at].first }
  }
}

// Joins each series of looks that gave the same count.
pub spec fn merged(looks: [Span]) -> [Span] {
  claim result.size <= looks.size and (result.size == 0) == (looks.size == 0)

  look = looks.last() else return []
  with_look(merged(looks[..looks.size - 1]), look)
}

pub spec fn with_look(spans: [Span], look: Span) -> [Span] {
  if spans.last() is some(span) and span.count == look.count {
    spans[..spans.size - 1] + [Span { ..span, last: look.last }]
  } else {
    spans + [look]
  }
}

pub fn add_look(edit spans: List<Span>, look: Span) {
  claim spans == with_look(old spans, look)

  if edit spans.last() is some(span) and span.count == look.count {
    span.last = look.last
  } else {
    spans.push(look)
  }
}

// A count below `floor` or above `ceiling` is never normal, however briefly.
pub data Bounds { floor: Int = 0, ceiling: Int? = none }

pub fn Bounds.allow(self, count: Int) -> Bool {
  claim result == (@floor <= count and if @ceiling is some(top) { count <= top })

  @floor <= count and count <= (@ceiling else count)
}

// `dips[n]` is the longest time that the count spent at n or below, for each n below the count that
// it keeps returning to. `peaks[n]` is the longest time above n, for each n below the most seen.
// It `swings` if it was seen both to rise and to fall.
pub data Habit {
  bounds: Bounds = Bounds {},
  dips: List<Duration> = [],
  peaks: List<Duration> = [],
  swings: Bool = false,
}

// The count that it keeps returning to. That's 0 for something rare or very brief.
pub fn Habit.usual(self) -> Int {
  claim result >= @dips.size and result >= @bounds.floor
  claim result == @dips.size or result == @bounds.floor

  max(@dips.size, @bounds.floor)
}

pub fn Habit.comes_and_goes(self) -> Bool {
  claim result == (@bounds.floor <= 0 and @dips.size > 0)

  @bounds.floor <= 0 and @usual() > 0
}

pub fn Habit.most(self) -> Int { @peaks.size }

// `runs` has the spans of each undisturbed run.
pub fn Habit.learn(runs: [List<Span>], bounds: Bounds) -> Habit {
  claim result.bounds == bounds
  claim if every spans in runs { are_in_order(spans) } { result.is_learned_from(runs) }

  most = runs.filter_map(spans => highest_count(spans)).max() else 0
  counts = runs.map(spans => spans.map(span => span.count))
  swings =
    counts.any(run => not run.is_sorted()) and counts.any(run => not run.reversed().is_sorted())
  var habit = Habit { bounds, swings }
  for level in 0..most {
    invariant habit.bounds == bounds and habit.dips.size <= habit.peaks.size == level
    invariant if every spans in runs { are_in_order(spans) } {
      (every done, time in habit.dips { is_longest(time, runs, Bounds { ceiling: done }) })
        and (every done, time in habit.peaks { is_longest(time, runs, Bounds { floor: done + 1 }) })
        and (habit.dips.size == level
          or any spans in runs { not stays_above(spans, habit.dips.size) })
    }

    invariant every done in 0..habit.dips.size {
      every spans in runs {
        any span in spans { span.count > done }
      }
    }

    habit.peaks.push(longest_in_any(runs, above(level)))
    if habit.dips.size == level and runs.all(spans => keeps_rising_above(spans, level)) {
      habit.dips.push(longest_in_any(runs, up_to(level)))
    }
  }

  habit
}

pub spec fn Habit.is_learned_from(self, runs: [[Span]]) -> Bool {
  // Each dip and peak is the longest that there was, and no count was higher than the last peak.
  (every level, time in @dips { is_longest(time, runs, Bounds { ceiling: level }) })
    and (every level, time in @peaks { is_longest(time, runs, Bounds { floor: level + 1 }) })
    and (every spans in runs {
      every span in spans { span.count <= @peaks.size }
    })
    // Every run reached the usual count, and some run didn't stay above it.
    and (every level in 0..@dips.size {
      every spans in runs {
        any span in spans { span.count > level }
      }
    })
    and (runs.size == 0 or any spans in runs { not stays_above(spans, @dips.size) })
}

pub spec fn stays_above(spans: [Span], level: Int) -> Bool {
  spans.size > 0
    and spans[0].first >= 0s
    and spans[spans.size - 1].last - spans[0].first >= 50ms
    and every span in spans { span.count > level }
}

// Whether no stay in `band` was seen to last longer than `time`, and one may have lasted so long.
pub spec fn is_longest(time: Duration, runs: [[Span]], band: Bounds) -> Bool {
  (every spans in runs { has_no_longer_stay(spans, band, time) })
    and (time == 0s or any spans in runs { may_have_stayed(spans, band, time) })
}

pub spec fn has_no_longer_stay(spans: [Span], band: Bounds, time: Duration) -> Bool {
  every stay: Stretch {
    if stay.is_within(spans, band) { spans[stay.end - 1].last - spans[stay.start].first <= time }
  }
}

// A stay began after the look before it, and ended before the look after it.
pub spec fn may_have_stayed(spans: [Span], band: Bounds, time: Duration) -> Bool {
  any stay: Stretch {
    stay.is_within(spans, band)
      and time
        <= (if stay.end < spans.size { spans[stay.end].first } else { spans[stay.end - 1].last })
          - if stay.start > 0 { spans[stay.start - 1].last } else { spans[0].first }
  }
}

fn keeps_rising_above(spans: [Span], level: Int) -> Bool {
  claim if result {
    any span in spans { span.count > level }
  }

  claim if are_in_order(spans) and stays_above(spans, level) { result } by {
    prove Stretch { start: 0, end: spans.size }.is_within(spans, Bounds { floor: level + 1 })
  }

  length = (spans.last() else return false).last
  longest(spans, up_to(level)) * margin <= length
    and stretches(spans, above(level)).any(stretch => stretch.at_least(spans) >= glimpse)
}

// Returns the time from which the count stays normal, or none if it isn't normal at the end.
pub fn Habit.normal_from(self, spans: [Span]) -> Duration? {
  // Every look that breaks the bounds is over by then.
  claim if result is some(time) { @bounds.hold_from(spans, time) }

  // So is every dip and every peak that lasts too long.
  claim if result is some(time) and are_in_order(spans) { @holds_from(spans, time) }

  var time = try @bounds.held_from(spans)
  for level in 0..@dips.size {
    invariant if are_in_order(spans) {
      every done in 0..level { @long_dips_end_by(spans, done, time) }
    }

    time = max(time, try end_of_long_stays(spans, up_to(level), @dips[level]))
  }

  highest = highest_count(spans) else 0
  for level in @usual()..highest {
    invariant if are_in_order(spans) {
      (every done in 0..@dips.size { @long_dips_end_by(spans, done, time) })
        and every done in @usual()..level { @long_peaks_end_by(spans, done, time) }
    }

    time = max(time, try end_of_long_stays(spans, above(level), @peaks.get(level) else 0s))
  }

  time
}

// Whether all that's abnormal in a count is over by `time`.
pub spec fn Habit.holds_from(self, spans: [Span], time: Duration) -> Bool {
  @bounds.hold_from(spans, time)
    and (every level in 0..@dips.size { @long_dips_end_by(spans, level, time) })
    and every level in @usual()..Int.max_value() { @long_peaks_end_by(spans, level, time) }
}

pub spec fn Habit.long_dips_end_by(self, spans: [Span], level: Int, time: Duration) -> Bool {
  require 0 <= level < @dips.size

  long_stays_end_by(spans, Bounds { ceiling: level }, @dips[level], time)
}

pub spec fn Habit.long_peaks_end_by(self, spans: [Span], level: Int, time: Duration) -> Bool {
  require 0 <= level < Int.max_value()

  long_stays_end_by(spans, Bounds { floor: level + 1 }, @peaks.get(level) else 0s, time)
}

// Whether each stay in `band` that lasts far longer than `undisturbed` has ended by `time`.
pub spec fn long_stays_end_by(
  spans: [Span],
  band: Bounds,
  undisturbed: Duration,
  time: Duration,
) -> Bool {
  every stay: Stretch {
    if stay.is_long_stay(spans, band, undisturbed) {
      stay.end < spans.size and spans[stay.end].first <= time
    }
  }
}

// Returns none if such a stay lasts to the end.
fn end_of_long_stays(spans: [Span], band: Bounds, undisturbed: Duration) -> Duration? {
  claim if result is some(time) and are_in_order(spans) {
    long_stays_end_by(spans, band, undisturbed, time)
  }

  overlong = stretches_beyond(spans, band, undisturbed)
  var time = 0s
  for at, stretch in overlong {
    invariant every done in overlong[..at] {
      done.end < spans.size and spans[done.end].first <= time
    }

    time = max(time, (try spans.get(stretch.end)).first)
  }

  time
}

// A dip or a peak that's still going on at the end may be for good. This finds those that had
// already outlasted every undisturbed one by `time`, and returns how long a watch it takes to tell.
// A count that doesn't swing is left out, since it didn't turn back in the undisturbed runs either.
pub fn Habit.overdue_until(self, spans: [Span], time: Duration) -> Duration? {
  claim if result is none and are_in_order(spans) { @has_nothing_overdue(spans, time) }

  if not @swings { return none }
  dips = List.filled_by(@dips.size, level => overdue_limit(spans, up_to(level), @dips[level], time))
  peaks = List.filled_by(@peaks.size, level => {
    if level < @usual() { none } else { overdue_limit(spans, above(level), @peaks[level], time) }
  })

  (dips + peaks).filter_map(limit => limit).max()
}

pub spec fn Habit.has_nothing_overdue(self, spans: [Span], time: Duration) -> Bool {
  if not @swings { return true }
  (every level, dip in @dips {
    not ends_overdue(spans, Bounds { ceiling: level }, dip, time)
  })
    and every level, peak in @peaks {
      level < @usual() or not ends_overdue(spans, Bounds { floor: level + 1 }, peak, time)
    }
}

// Whether the count ends in a stay in `band` that was 250 ms longer than `undisturbed` by `time`.
pub spec fn ends_overdue(
  spans: [Span],
  band: Bounds,
  undisturbed: Duration,
  time: Duration,
) -> Bool {
  any stay: Stretch {
    stay.is_within(spans, band)
      and stay.end == spans.size
      and time - spans[stay.start].first > undisturbed + 250ms
  }
}

// Returns when such a stay will have lasted too long, or none if there isn't one.
fn overdue_limit(spans: [Span], band: Bounds, undisturbed: Duration, time: Duration) -> Duration? {
  claim if result is none and are_in_order(spans) {
    not ends_overdue(spans, band, undisturbed, time)
  }

  overdue = stretches(spans, band).filter(stretch => {
    stretch.end == spans.size and time - spans[stretch.start].first > undisturbed + blink
  })

  spans[(try overdue.first()).start].first + undisturbed * margin + blink
}

fn Bounds.held_from(self, spans: [Span]) -> Duration? {
  claim if result is some(time) { @hold_from(spans, time) }
  claim (result is none) == (spans.last() is some(span) and not @allow(span.count))

  var time = 0s
  for at, span in spans {
    if not @allow(span.count) { time = max(time, (try spans.get(at + 1)).first) }
  }

  time
}

// Whether each span that's out of bounds has given way to the next by `time`.
pub spec fn Bounds.hold_from(self, spans: [Span], time: Duration) -> Bool {
  every at in 0..spans.size {
    @allow(spans[at].count) or (at + 1 < spans.size and spans[at + 1].first <= time)
  }
}

// Returns the lowest count that it fell to in a way that it never did undisturbed.
pub fn Habit.unusual_low(self, spans: [Span]) -> Int? {
  claim if result is some(level) { @is_evidence_of_fall(spans, level) }

  for level in 0..@usual() {
    if level < @bounds.floor and spans.any(span => span.count <= level) { return level }
    if level < @dips.size and not @unusual_dips(spans, level).is_empty() { return level }
  }

  none
}

// Whether the count broke its floor, or stayed at `level` or below for far longer than it ever did
// in the undisturbed runs.
pub spec fn Habit.is_evidence_of_fall(self, spans: [Span], level: Int) -> Bool {
  (level < @bounds.floor and any span in spans { span.count <= level })
    or (0 <= level < @dips.size and any stretch: Stretch {
      stretch.is_long_stay(spans, Bounds { ceiling: level }, @dips[level])
    })
}

// Returns when the count began its longest stay at `level` or below. It has to have had one.
pub fn start_of_longest_dip(spans: [Span], level: Int) -> Duration {
  dips = stretches(spans, up_to(level))
  dip = dips.max_by(stretch => stretch.at_least(spans)) else panic("the count never fell so low")
  spans[dip.start].first
}

// Returns the highest count that it rose to in a way that it never did undisturbed.
pub fn Habit.unusual_high(self, spans: [Span]) -> Int? {
  highest = try highest_count(spans)
  if @bounds.ceiling is some(top) and highest > top { return highest }
  for level in reverse @usual()..highest {
    if not @unusual_peaks(spans, level).is_empty() { return level + 1 }
  }

  none
}

fn Habit.unusual_dips(self, spans: [Span], level: Int) -> List<Stretch> {
  stretches_beyond(spans, up_to(level), @dips[level])
}

fn Habit.unusual_peaks(self, spans: [Span], level: Int) -> List<Stretch> {
  stretches_beyond(spans, above(level), @peaks.get(level) else 0s)
}

fn stretches_beyond(spans: [Span], band: Bounds, undisturbed: Duration) -> List<Stretch> {
  claim every stretch in result { stretch.is_long_stay(spans, band, undisturbed) }
  claim if are_in_order(spans) {
    every stay: Stretch {
      if stay.is_long_stay(spans, band, undisturbed) {
        any stretch in result { stretch.covers(stay) }
      }
    }
  }

  stretches(spans, band).filter(stretch => stretch.at_least(spans) > undisturbed * margin + blink)
}

fn highest_count(spans: [Span]) -> Int? { spans.map(span => span.count).max() }
fn up_to(level: Int) -> Bounds { Bounds { ceiling: level } }
fn above(level: Int) -> Bounds { Bounds { floor: level + 1 } }

// The spans from `start` up to `end`, which isn't included.
pub data Stretch { start: Size, end: Size }

pub spec fn Stretch.is_within(self, spans: [Span], band: Bounds) -> Bool {
  @start < @end <= spans.size and every at in @start..@end { band.allow(spans[at].count) }
}

pub spec fn Stretch.is_long_stay(self, spans: [Span], band: Bounds, undisturbed: Duration) -> Bool {
  @is_within(spans, band) and spans[@end - 1].last - spans[@start].first > undisturbed * 3 + 250ms
}

spec fn Stretch.covers(self, other: Stretch) -> Bool { @start <= other.start and other.end <= @end }

// It began and ended between two looks, so its length is only known to lie between these two.
fn Stretch.at_least(self, spans: [Span]) -> Duration { spans[@end - 1].last - spans[@start].first }

fn Stretch.at_most(self, spans: [Span]) -> Duration {
  (spans.get(@end)?.first else spans[@end - 1].last)
    - (spans.get(@start - 1)?.last else spans[@start].first)
}

// Returns each longest series of spans whose counts are in `band`.
fn stretches(spans: [Span], band: Bounds) -> List<Stretch> {
  claim every stretch in result { stretch.is_within(spans, band) }

  claim every stay: Stretch {
    if stay.is_within(spans, band) {
      any stretch in result { stretch.covers(stay) }
    }
  }

  var found = List<Stretch>(), start = 0
  for at, span in spans {
    invariant 0 <= start <= at and every done in start..at { band.allow(spans[done].count) }

    // No stay runs across `start`, so each that began before it has been found.
    invariant every stay: Stretch {
      if stay.is_within(spans, band) and stay.start < start {
        any stretch in found { stretch.covers(stay) }
      }
    }

    if not band.allow(span.count) {
      if start < at { found.push(Stretch { start, end: at }) }
      start = at + 1
    }
  }

  if start < spans.size { found.push(Stretch { start, end: spans.size }) }
  found
}

fn longest(spans: [Span], band: Bounds) -> Duration {
  claim if are_in_order(spans) { has_no_longer_stay(spans, band, result) }
  claim result == 0s or may_have_stayed(spans, band, result)

  stretches(spans, band).map(stretch => stretch.at_most(spans)).max() else 0s
}

fn longest_in_any(runs: [List<Span>], band: Bounds) -> Duration {
  claim if every spans in runs { are_in_order(spans) } { is_longest(result, runs, band) }

  runs.map(spans => longest(spans, band)).max() else 0s
}
