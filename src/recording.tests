fn started_at(time: Duration, command: Str) -> Member {
  Member {
    id: ProcessId { pid: 5, started: time / 10ms },
    parent_pid: 4,
    session: 4,
    command,
    has_run_exec: true,
    pipe_ends: none,
  }
}

test "looks that find the same members share a frame" {
  api = started_at(0s, "api")
  var recording = Recording.new(1h, [api])
  recording.add(20ms, [api])
  recording.add(40ms, [Member { ..api, command: "api: busy" }])
  recording.add(60ms, [])
  recording.add(80ms, [])
  expect recording.frames.map(frame => (frame.first, frame.last, frame.members.size))
    == [(0s, 20ms, 1), (40ms, 40ms, 1), (60ms, 80ms, 0)]
  expect recording.length() == 80ms
}

test "a glimpse is left out, but a process that lasts counts from its first look" {
  api = started_at(0s, "api")
  var recording = Recording.new(1s, [api])
  recording.add(20ms, [started_at(1010ms, "sh"), started_at(1020ms, "true")])
  recording.add(40ms, [started_at(1010ms, "job")])
  recording.add(60ms, [started_at(1010ms, "job")])
  expect recording.without_glimpses().frames.map(frame => frame.members.map(one => one.command))
    == [["api"], [], ["job"]]
}
