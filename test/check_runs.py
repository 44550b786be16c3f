#!/usr/bin/env python3
"""How real checks are run, and what's said of one that fails before any kill."""
import os
import signal
import sys

sys.dont_write_bytecode = True
from harness import QUICK, Run, table, wait_until

STACK = ["sleep", "310"]

# It leaves a daemon in a session of its own, and one that ignores SIGTERM.
ESCAPING = "(setsid sleep 311 &); (trap '' TERM; sleep 312 &)"


def refusal(check, *options, stack=STACK):
    """Returns the message for a check that fails in an undisturbed run."""
    run = Run(*QUICK, "--warmup", "100ms", "--check", check, *options, *stack).finish(2)
    message = run.err.splitlines()[-1]
    assert run.out == "" and message.endswith("; the warm-up may be too short"), run.err
    return message


def untested(in_trials, *options):
    """Returns the report if the check passes in three launches, and then runs `in_trials`."""
    with open("story", "w"):
        pass
    stack = "echo launched >> story; sleep 310 & trap 'echo stopped >> story; exit' TERM; wait"
    check = f"test $(grep -c launched story) -le 3 || {{ {in_trials}; }}"
    times = ["--warmup", "1s", "--deadline", "500ms", "--settle", "500ms"]
    report = Run(*times, "--check", check, *options, "sh", "-c", stack).finish(2).out
    assert [row[1] for row in table(report)] == ["not tested"] * 2, report
    assert open("story").read() == "launched\nstopped\n" * 5
    return report


def stopped_in_a_check(number):
    check = f"{ESCAPING}; sleep 313"
    run = Run("--warmup", "100ms", "--check", check, "--check-timeout", "60s", *STACK)
    wait_until(lambda: {"sleep 311", "sleep 312", "sleep 313"} <= set(run.marked()))
    run.process.send_signal(number)
    if number == signal.SIGKILL:
        wait_until(lambda: run.marked() == [])
    assert run.finish(-number).out == "" and "killwatch:" not in run.err, run.err


assert "undisturbed run 1, the check ended with exit code 1;" in refusal("false")
assert "was killed by signal 15;" in refusal(f"{ESCAPING}; kill 0")
kills_keeper = "setsid sleep 311 & sleep 313 & sleep 1; kill -9 $PPID; wait"
assert "was killed by signal 9;" in refusal(kills_keeper, "--check-timeout", "60s")
assert "timed out;" in refusal(f"{ESCAPING}; setsid sleep 313; exit 0")
assert "timed out, and last wrote `y" in refusal("yes", "--check-timeout", "300ms")
assert "timed out;" in refusal("exec > /dev/null 2>&1; kill -STOP $$", "--check-timeout", "300ms")

# It has the tool's folder and environment, and no input.
message = refusal('cat; test -n "$KILLWATCH_TEST" && pwd -P; echo; exit 3')
assert f"exit code 3, and last wrote `{os.getcwd()}`" in message, message

# More than a pipe holds, and then the other output. Both go to the log.
message = refusal(r"seq 100000; printf 'no \033[2Jledger\r\n' >&2; exit 7", "--log", "both.log")
assert "last wrote `no \ufffd[2Jledger`" in message, message
numbers = "".join(f"{number}\n" for number in range(1, 100001))
assert open("both.log", newline="").read() == numbers + "no \033[2Jledger\r\n"

# On a busy machine, a check may be over before any of its output has been read.
crowd = [Run("--warmup", "10ms", "--check", "echo refused; exit 7", *STACK) for _ in range(30)]
for run in crowd:
    assert "last wrote `refused`" in run.finish(2).err, run.err

# The log may be a named pipe.
os.mkfifo("pipe.log")
reader = os.open("pipe.log", os.O_RDWR | os.O_NONBLOCK)
refusal("echo refused; exit 7", "--log", "pipe.log")
assert os.read(reader, 100) == b"refused\n"

# One that's under way when the watch ends is waited for, and counts.
slow_second = "mkdir checked 2> /dev/null || { sleep 3; exit 4; }"
assert "run 1, the check ended with exit code 4;" in refusal(slow_second, "--check-timeout", "60s")

# So is a first one that's longer than the watch.
assert "exit code 4;" in refusal("sleep 3; exit 4", "--check-timeout", "60s")

# The stack adds a line at each launch, and the check fails in the second.
counting = ["sh", "-c", "echo >> launches; exec sleep 310"]
message = refusal("test $(wc -l < launches) = 1", "--warmup", "1s", stack=counting)
assert "undisturbed run 2," in message, message

report = untested("echo no funds; exit 5")
assert "the latest check ended with exit code 5, and last wrote `no funds`" in report, report
assert "no check had finished" in untested("sleep 313", "--check-timeout", "1h")

for number in [signal.SIGINT, signal.SIGTERM, signal.SIGHUP, signal.SIGKILL]:
    stopped_in_a_check(number)
