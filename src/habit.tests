// Each digit is the count at one look, and the looks are 100 ms apart.
fn spans_of(digits: Str) -> List<Span> {
  var spans = List<Span>()
  for at, digit in digits.bytes {
    count = Int(digit - '0')
    if edit spans.last() is some(span) and span.count == count {
      span.last = 100ms * at
    } else {
      spans.push(Span { count, first: 100ms * at, last: 100ms * at })
    }
  }

  spans
}

fn learned(runs: [Str], bounds: Bounds = Bounds {}) -> Habit {
  Habit.learn(runs.map(run => spans_of(run)), bounds)
}

fn pool() -> Habit { learned(["3332333343333233", "3233333333233333"]) }
fn steady() -> Habit { learned(["2222", "2222"], Bounds { floor: 2, ceiling: 2 }) }

test "a steady count is abnormal at any look that differs" {
  expect steady().normal_from(spans_of("22222")) == 0s
  expect steady().normal_from(spans_of("21222")) == 200ms
  expect steady().normal_from(spans_of("21232")) == 400ms
  expect steady().normal_from(spans_of("22221")) is none
  expect steady().unusual_low(spans_of("21022")) == 0
  expect steady().unusual_high(spans_of("21232")) == 3
}

test "a pool's routine dips and peaks are normal, even if they go a little further" {
  expect pool().usual() == 3 and pool().most() == 4
  trial = spans_of("3222223313334445332")
  expect pool().normal_from(trial) == 0s
  expect pool().unusual_low(trial) is none and pool().unusual_high(trial) is none
}

test "a pool that stays one short isn't normal, though it often has that count" {
  trial = spans_of("3222212222222122")
  expect pool().normal_from(trial) is none
  expect pool().unusual_low(trial) == 2
  expect pool().normal_from(spans_of("3222222222222333")) == 1300ms
}

test "a pool that stays one over isn't normal" {
  trial = spans_of("3444444444444444")
  expect pool().normal_from(trial) is none
  expect pool().unusual_high(trial) == 4
}

test "something rare or very brief isn't missed" {
  habit = learned([each("0000000111000000", "0100010001000100"), "0100010001000100"])
  expect habit.usual() == 0
  expect habit.normal_from(spans_of("0000000000000000")) == 0s
}

test "a count is only usual if it's never away for more than a third of a run" {
  expect learned(["1100011111111"]).usual() == 1
  expect learned(["1100001111111"]).usual() == 0
}

test "something never seen is abnormal once it outlasts a blink" {
  expect Habit {}.normal_from(spans_of("0011100")) == 0s
  expect Habit {}.normal_from(spans_of("0011110")) == 600ms
}

test "a dip that's late in ending is watched until it's too long, or ends" {
  habit = learned(["1110001111000111"])
  expect habit.dips == [400ms]
  expect habit.overdue_until(spans_of("1111111110000000"), 1500ms) is none
  expect habit.overdue_until(spans_of("1111111100000000"), 1500ms) == 2250ms
  expect habit.overdue_until(spans_of("11111111000000000001"), 1500ms) is none
}

test "a count that only ever fell isn't waited for" {
  expect learned(["1111111111111000"]).overdue_until(spans_of("1111111100000000"), 1500ms) is none
}

type Digit = u8 where '0' <= it <= '3'

test "an undisturbed run is normal by its own habit" (first: List<Digit>, second: List<Digit>) {
  runs = [first, second].map(run => spans_of(run.map(digit => u8(digit)).utf8_lossy()))
  habit = Habit.learn(runs, Bounds {})
  for spans in runs {
    expect habit.normal_from(spans) == 0s
    expect habit.unusual_low(spans) is none and habit.unusual_high(spans) is none
    expect habit.overdue_until(spans, spans.last()?.last else 0s) is none
  }
}
