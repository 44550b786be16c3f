#!/usr/bin/env python3
"""Real workers that rewrite their command lines to show their state."""
import os
import re
import sys

sys.dont_write_bytecode = True
from harness import BRISK, Run, details, outcomes, roles, stack_file, table

STACK = stack_file("titled_stack.py")
TITLES = "worker: idle | worker: busy (2 titles)\n"


def start(*arguments):
    return Run(*BRISK, sys.executable, STACK, *arguments)


def habits(report):
    return [(role.count, role.behavior) for role in roles(report)]


def check_quick_recoveries(report, name, count):
    rows = [row for row in table(report) if row[0].startswith(name)]
    assert len(rows) == count, report
    for _, recovery, *harm in rows:
        assert re.fullmatch(r"0\.[0-4]\ds", recovery) and harm == ["0", "0", "0"], report


def check_healthy(run, workers):
    report = run.finish(1).out
    assert habits(report) == [("1", "steady"), (str(workers), "steady")], report
    check_quick_recoveries(report, "worker", workers)
    assert outcomes(report)[0][1:] == ("FAILED", 0, 0, 0), report
    complaints = details(report, 1).splitlines()
    assert [line.split(" [1] ")[0] for line in complaints] == ["  killed:", "  not normal:"], report
    assert f"recovered in {workers} of {workers + 1} trials" in report, report
    return report


# The stacks mostly sleep, so they all run at once.
singles = [start(times) for times in ["0.6,0.1", "0.55,0.3", "1.5,0.4"]]
flickering = start("0.5,0.02")
three = start("0.3,0.2", "0.5,0.2", "0.7,0.2")
disconnected = start("0.6,0.1", "--ledger", "--pipe")
doubled = start("0.6,0.1", "--double")
stuck = start("0.6,0.1", "--ledger", "--reconnect", "0,1000")
blip = start("0.6,0.1", "--ledger", "--reconnect", "2.4,0.1")
slow_start = start("--api")
restoring = start("--ledger", "--restore")

# These change their titles by exec, during which a command line is empty.
with open("by_exec.sh", "w") as file:
    file.write("""
    [ $STATE = idle ] && STATE=busy || STATE=idle
    read -t 0.01 <> nap
    exec -a "$NAME: $STATE" bash < by_exec.sh
    """)
os.mkfifo("nap")
by_exec = Run(*BRISK, "sh", "-c", """
    export STATE=idle
    NAME=mailer bash < by_exec.sh &
    NAME=billing bash < by_exec.sh
""")

for single in singles:
    assert TITLES in check_healthy(single, 1), single.out
assert TITLES in check_healthy(three, 3), three.out

# On a busy machine, every undisturbed look may miss a title this brief.
check_healthy(flickering, 1)

report = disconnected.finish(1).out
assert re.search(r"\] worker: \w+ +\[\d\] ledger +1 +steady", report), report
assert outcomes(report)[1][1:] == ("FAILED", 0, 0, 1), report

report = doubled.finish(1).out
assert outcomes(report)[1][1:] == ("FAILED", 0, 1, 0), report

report = stuck.finish(1).out
assert outcomes(report)[2] == ("ledger", "FAILED", 0, 0, 0), report

check_quick_recoveries(blip.finish(1).out, "ledger", 1)

report = restoring.finish(1).out
assert outcomes(report)[1] == ("ledger", "FAILED", 0, 0, 0), report
assert re.search(r"not normal: \[\d+\] restore: \d+ rows, 1 at the end and usually 0", report), report

report = by_exec.finish(1).out
assert habits(report) == [("1", "steady")] * 3 and report.count("(2 titles)") == 2, report

slow_start.finish(2)
assert slow_start.out == "" and "try a longer --warmup" in slow_start.err, slow_start.err
