import ./census
import ./faithful
import ./scripted { Life, lanes, life }
import ./shortcut

test "a rise is dated by the newcomer's start, and a fall halfway between two looks" {
  run = shortcut.recorded([life(2, "job", until: 290ms), life(3, "job", 320ms)])
  play = roles.Roster.learn([run]).cast(run)
  spans = Starts.new(play.origin, play.scenes).dated(0, census.timelines(play.scenes)[:role(0)])
  expect spans.map(span => (span.count, span.first)) == [(1, 0s), (0, 250ms), (1, 325ms)]
}

// Three lanes that take turns, so that one job starts 2 ms after another has ended.
fn shards(lost: Int, shift: Duration) -> List<Life> {
  all = lanes(3, 200ms, 398ms, 202ms)[lost..].flat_map(lane => lane)
  all.map(job => Life { ..job, from: job.from + shift, until: job.until + shift })
}

test "a lost worker isn't hidden by looks that happen to fall between two jobs" {
  normal = faithful.baseline_beside([shards(0, 0ms), shards(0, 1ms)])
  expect faithful.ledger_trial(normal, shards(0, 1ms)).verdict == :recovered(20ms)
  expect faithful.ledger_trial(normal, shards(1, 0ms)).verdict is :not_recovered(faults)
    and faults.shortages.size == 1
}
