#!/usr/bin/env python3
"""Spared members of a real stack get no trial, and the rest are judged as ever."""
import os
import shutil
import signal
import sys

sys.dont_write_bytecode = True
from harness import BRISK, Run, outcomes, roles, stack_file

TITLED_STACK = stack_file("titled_stack.py")

os.mkdir("programs")
os.environ["PATH"] += ":" + os.path.abspath("programs")
for name in ["tailer", "ledger"]:
    os.symlink(shutil.which("sleep"), f"programs/{name}")

with open("stack.sh", "w") as file:
    file.write("""
    echo launch
    tailer 999 &
    while :; do
      ledger 999
      test $? = 137 && echo ledger killed
      test -z "$1" || kill $!
    done 2> /dev/null
    """)


def start(*patterns, options=(), stack=("sh", "stack.sh")):
    return Run(*BRISK, *options, *(f"--spare={pattern}" for pattern in patterns), *stack)


def ending(report):
    return report.split("\n\n")[-1].splitlines()


def progress(run):
    return [line for line in run.err.splitlines() if line.startswith("trial")]


# The stacks mostly sleep, so they all run at once.
stopped = start("tailer*")
both = start("sh stack.sh", "tailer*", options=["--log", "both.log"])
twice = start("sh stack.sh", "*.sh")
unmatched = {pattern: start("sh stack.sh", pattern) for pattern in ["tailer", "tailer 99?"]}
blank = start(" ", options=["--log", "blank.log"])
everyone = start("*")
fragile = start("sh *", "tailer*", stack=["sh", "stack.sh", "fragile"])
orphaning = start(
    "* boss",
    "* job (fork)",
    options=["--log", "orphaning.log"],
    stack=[sys.executable, "-S", stack_file("orphaning_stack.py"), "boss"],
)
titled = [
    start("*titled_stack.py*", title, stack=[sys.executable, TITLED_STACK, "0.6,0.1", "--ledger"])
    for title in ["worker: busy", "worker: idle"]
]

# What's printed after Ctrl-C doesn't count the spared members either.
for line in stopped.process.stderr:
    if line.startswith("trial 2 of 2"):
        stopped.process.send_signal(signal.SIGINT)
        break
assert ending(stopped.finish(-signal.SIGINT).out) == [
    "Spared: [2] tailer 999",
    "The stack recovered in 0 of 1 trial.",
    "The run was stopped after 1 of its 2 trials.",
], stopped.out

report = both.finish(0).out
assert len(roles(report)) == 3 and outcomes(report) == [("ledger 999", "ok", 0, 0, 0)], report
assert progress(both) == ["trial 1 of 1: [3] ledger 999"], both.err
assert ending(report) == [
    "Spared: [1] sh stack.sh",
    "Spared: [2] tailer 999",
    "The stack recovered in 1 of 1 trial.",
], report
assert open("both.log").read() == "launch\n" * 4 + "ledger killed\n"

report = twice.finish(1).out
assert outcomes(report) == [("tailer 999", "FAILED", 0, 0, 0), ("ledger 999", "ok", 0, 0, 0)], report
assert ending(report) == ["Spared: [1] sh stack.sh", "The stack recovered in 1 of 2 trials."], report

for pattern, run in unmatched.items():
    report = run.finish(2).out
    assert len(roles(report)) == 3 and ending(report) == ["No pipes connect the members."], report
    assert progress(run) == [] and run.err.endswith(f" matches `{pattern}`\n"), run.err

assert blank.finish(2).out == "" and not os.path.exists("blank.log"), blank.err

assert ending(everyone.finish(2).out) == [
    "Spared: [1] sh stack.sh",
    "Spared: [2] tailer 999",
    "Spared: [3] ledger 999",
    "Sparing left no trial to run.",
], everyone.out
assert progress(everyone) == [] and "KILLED" not in everyone.out, everyone.out

# A spared member that falls with another, and stays away, still fails that one's trial.
assert outcomes(fragile.finish(1).out) == [("ledger 999", "FAILED", 1, 0, 0)], fragile.out

# A spared fork that has lost its parent isn't killed in the parent's place.
orphaning.finish(0)
assert open("orphaning.log").read() == "killed a job\n", orphaning.out

for run in titled:
    report = run.finish(0).out
    assert "worker: idle | worker: busy (2 titles)\n" in report, report
    assert outcomes(report) == [("ledger", "ok", 0, 0, 0)], report
    assert ending(report)[1] == "Spared: [2] worker: idle", report
