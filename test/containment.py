#!/usr/bin/env python3
"""The program kills all that it launched, however it ends, and nothing else."""
import os
import signal
import subprocess
import sys

sys.dont_write_bytecode = True
from harness import QUICK, Run, wait_until

# The first process exits at once. It leaves a daemon, and one that ignores SIGTERM.
ESCAPING = ["sh", "-c", "(setsid sleep 301 &); (trap '' TERM; sleep 302 &)"]


def stopped_by(number):
    run = Run("--warmup", "60s", *ESCAPING)
    wait_until(lambda: {"sleep 301", "sleep 302"} <= set(run.marked()))
    run.process.send_signal(number)
    if number == signal.SIGKILL:
        wait_until(lambda: run.marked() == [])
    assert run.finish(-number).out == ""


def whole_group_is_killed():
    # This is how a CI runner ends a job that has timed out.
    run = Run("--warmup", "60s", *ESCAPING, prefix=["setsid"])
    wait_until(lambda: {"sleep 301", "sleep 302"} <= set(run.marked()))
    os.killpg(run.process.pid, signal.SIGKILL)
    wait_until(lambda: run.marked() == [])
    run.finish(-signal.SIGKILL)


def lookalikes_are_spared():
    # One stranger is a neighbor. The other is the program's own child, from before an exec.
    neighbor = subprocess.Popen(["sleep", "301"])
    before_exec = 'env -u KILLWATCH_TEST sleep 302 > /dev/null 2>&1 & echo $! > pid; exec "$@"'
    try:
        run = Run(*QUICK, *ESCAPING, prefix=["sh", "-c", before_exec, "sh"]).finish(1)
        assert "recovered in 0 of 2 trials" in run.out, run.out
        assert neighbor.poll() is None
        with open(f"/proc/{int(open('pid').read())}/cmdline") as command:
            assert command.read() == "sleep\0" "302\0"
    finally:
        neighbor.kill()
        os.kill(int(open("pid").read()), signal.SIGKILL)


def keeper_is_killed(warmup):
    run = Run("--warmup", warmup, "--deadline", "1s", "--settle", "1s", "sh", "-c", """
        (trap '' TERM; exec sleep 301) &
        sleep 1
        kill -9 $PPID
    """)
    for line in run.process.stderr:
        if line.startswith("undisturbed run 2"):
            assert run.marked().count("sleep 301") <= 1, run.marked()
            break
    run.process.terminate()
    run.finish(-signal.SIGTERM)


def missing_command():
    run = Run("./no-such-stack").finish(2)
    assert "couldn't be started" in run.err, run.err


for number in [signal.SIGINT, signal.SIGTERM, signal.SIGHUP, signal.SIGKILL]:
    stopped_by(number)
whole_group_is_killed()
lookalikes_are_spared()
keeper_is_killed("100ms")
keeper_is_killed("2s")
missing_command()
