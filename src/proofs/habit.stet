// Merging looks into spans loses nothing that a habit is judged by.
part of habit

pub proof fn merged_zeros(looks: [Span]) {
  require every look in looks { look.count == 0 }
  claim if looks.last() is some(look) {
    merged(looks) == [Span { count: 0, first: looks[0].first, last: look.last }]
  }

  if looks.size > 0 { merged_zeros(looks[..looks.size - 1]) }
}

pub proof fn merging_keeps_order(looks: [Span]) {
  require are_in_order(looks)
  claim are_in_order(merged(looks))
  claim if looks.last() is some(look) { merged(looks)[merged(looks).size - 1].last == look.last }

  if looks.size > 0 { merging_keeps_order(looks[..looks.size - 1]) }
}

// The position of the span that a look is merged into.
spec fn span_of(looks: [Span], at: Int) -> Int {
  require 0 <= at < looks.size
  claim 0 <= result <= at

  merged(looks[..at + 1]).size - 1
}

proof fn look_is_in_its_span(looks: [Span], at: Int) {
  require are_in_order(looks), 0 <= at < looks.size

  spec spans = merged(looks)
  spec own = span_of(looks, at)
  claim own < spans.size and spans[own].count == looks[at].count
  claim spans[own].first <= looks[at].first and looks[at].last <= spans[own].last
  claim if own + 1 < spans.size {
    at + 1 < looks.size and looks[at + 1].first <= spans[own + 1].first
  }

  earlier = looks[..looks.size - 1]
  if at < earlier.size { look_is_in_its_span(earlier, at) }
}

proof fn stay_is_in_its_spans(looks: [Span], band: Bounds, start: Int, end: Int) {
  require are_in_order(looks), 0 <= start < end <= looks.size
  require every at in start..end { band.allow(looks[at].count) }
  decreases end
  claim span_of(looks, start) <= span_of(looks, end - 1) < merged(looks).size
  claim every at in span_of(looks, start)..=span_of(looks, end - 1) {
    band.allow(merged(looks)[at].count)
  }

  look_is_in_its_span(looks, end - 1)
  if start < end - 1 { stay_is_in_its_spans(looks, band, start, end - 1) }
}

proof fn merging_hides_no_stay(looks: [Span], band: Bounds, undisturbed: Duration, time: Duration) {
  require are_in_order(looks), long_stays_end_by(merged(looks), band, undisturbed, time)
  claim long_stays_end_by(looks, band, undisturbed, time)

  prove every stay: Stretch {
    if stay.is_long_stay(looks, band, undisturbed) {
      stay.end < looks.size and looks[stay.end].first <= time
    }
  } by {
    stay_is_in_its_spans(looks, band, stay.start, stay.end)
    look_is_in_its_span(looks, stay.start)
    look_is_in_its_span(looks, stay.end - 1)
    prove Stretch {
      start: span_of(looks, stay.start),
      end: span_of(looks, stay.end - 1) + 1,
    }.is_long_stay(merged(looks), band, undisturbed)
  }
}

pub proof fn merging_hides_nothing(usually: Habit, looks: [Span], time: Duration) {
  require are_in_order(looks), usually.holds_from(merged(looks), time)
  claim usually.holds_from(looks, time)

  prove every at in 0..looks.size {
    usually.bounds.allow(looks[at].count) or (at + 1 < looks.size and looks[at + 1].first <= time)
  } by {
    look_is_in_its_span(looks, at)
  }

  prove every level in 0..usually.dips.size { usually.long_dips_end_by(looks, level, time) } by {
    merging_hides_no_stay(looks, Bounds { ceiling: level }, usually.dips[level], time)
  }

  // A peak is a stay in a band, just as a dip is.
  prove every level in usually.usual()..Int.max_value() {
    usually.long_peaks_end_by(looks, level, time)
  } by {
    spec undisturbed = usually.peaks.get(level) else 0s
    merging_hides_no_stay(looks, Bounds { floor: level + 1 }, undisturbed, time)
  }
}

pub proof fn merging_keeps_counts(looks: [Span]) {
  claim every look in looks {
    any span in merged(looks) { span.count == look.count }
  }

  claim every span in merged(looks) {
    any look in looks { span.count == look.count }
  }

  if looks.size > 0 { merging_keeps_counts(looks[..looks.size - 1]) }
}
