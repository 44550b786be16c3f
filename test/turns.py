#!/usr/bin/env python3
"""The stack's own log shows that each trial killed one member of a fresh launch, each in turn."""
import sys

sys.dont_write_bytecode = True
from harness import QUICK, Run, stack_file

# The three workers look alike, so only their supervisor can tell which of them was killed.
STACK = stack_file("triplet_stack.py")

report = Run(*QUICK, "--warmup", "2s", "--log", "boss.log", sys.executable, STACK).finish(1).out
assert "recovered in 3 of 4 trials" in report, report

# There are two undisturbed runs, and then the supervisor's own trial.
launches = [text.strip() for text in open("boss.log").read().split("launch")[1:]]
assert launches == ["", "", "", "killed 1", "killed 2", "killed 3"], launches
