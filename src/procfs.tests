fn stat_line(name: Str, state: Str, flags: Int = 0x400000) -> Text {
  "2324 ({name}) {state} 2321 2321 1426 0 -1 {flags} 100 0 0 0 0 0 0 0 20 0 3 0 9270 2990080 420\n"
}

test "a stat line is read, whatever the name holds" {
  name = each("sleep", "a b", "x) Z 1 (y", "", "two\nlines")
  expect parse_status(stat_line(name, "S")) == Status {
    entry: Entry { id: ProcessId { pid: 2324, started: 9270 }, parent_pid: 2321 },
    name,
    session: 1426,
    has_run_exec: true,
    has_exited: false,
    threads: 3,
  }
}

test "a zombie has exited, and so has a process that's on its way out" {
  expect parse_status(stat_line("api", "Z"))?.has_exited == true
  expect parse_status(stat_line("api", "R", 0x400004))?.has_exited == true
  expect parse_status(stat_line("api", "T"))?.has_exited == false
}

test "a fork is known for one until its exec" {
  expect parse_status(stat_line("sh", "R", 0x400040))?.has_run_exec == false
}

test "a stat line that's cut short is refused" {
  expect parse_status(each("", "12 (api", "12 (api) S 1 1 1 0 -1 0 0")) is none
}

test parse_command {
  "python3\0api.py\0"       => "python3 api.py"
  "nginx: worker  \0\0\0\0" => "nginx: worker"
  ""                        => ""
}

test "a descriptor's flags give its sides" {
  expect parse_sides("pos:\t0\nflags:\t02004000\nmnt_id:\t20\n") == [Side.reading]
  expect parse_sides("pos:\t0\nflags:\t01\n") == [Side.writing]
  expect parse_sides("pos:\t0\nflags:\t0100002\n") == [Side.reading, :writing]
  expect parse_sides("pos:\t0\nflags:\t010000000\n")?.size == 0
  expect parse_sides("pos:\t0\n") is none
}
