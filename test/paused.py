#!/usr/bin/env python3
"""Time in which the program wasn't looking, as after Ctrl-Z, is no evidence of anything."""
import signal
import sys
import time

sys.dont_write_bytecode = True
from harness import QUICK, Run, stack_file, table, wait_until

# After the kill, the worker is doubled for a part of the settling period.
STACK = stack_file("doubling_stack.py")


def pause(run, seconds=3):
    run.process.send_signal(signal.SIGSTOP)
    time.sleep(seconds)
    run.process.send_signal(signal.SIGCONT)


def paused_in_a_trial():
    run = Run(*QUICK, "--log", "boss.log", sys.executable, STACK)
    for line in run.process.stderr:
        if line.startswith("trial 2"):
            break
    wait_until(lambda: "restarted" in open("boss.log").read())
    time.sleep(0.3)
    pause(run)
    report = run.finish(1).out
    assert table(report)[1] == ("tail -f /dev/null", "not tested"), report
    assert "was paused" in report, report


def paused_in_an_undisturbed_run():
    run = Run("--warmup", "10ms", "--deadline", "30s", "sleep", "308")
    wait_until(lambda: "sleep 308" in run.marked())
    time.sleep(2)
    pause(run)
    assert "was paused" in run.finish(2).err, run.err


def paused_past_a_timeout():
    # The check is too slow, but it exits with 0 before the program can see that.
    check = ["--check", "sleep 1.3", "--check-timeout", "1s"]
    run = Run("--warmup", "10ms", *check, "sleep", "308")
    wait_until(lambda: "sleep 1.3" in run.marked())
    time.sleep(0.1)
    pause(run, 1.5)
    assert "was paused" in run.finish(2).err, run.err


paused_in_a_trial()
paused_past_a_timeout()
paused_in_an_undisturbed_run()
