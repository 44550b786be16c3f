#!/usr/bin/env python3
"""A job that's late at the end of a trial is waited for, to see whether it has stopped."""
import sys

sys.dont_write_bytecode = True
from harness import Run, outcomes, stack_file

STACK = stack_file("resting_stack.py")

# The first job ends 2.5 s into a trial of 5.5 s, and the next is missed 4.5 s after that.
OPTIONS = ["--runs", "2", "--warmup", "2s", "--deadline", "3500ms", "--settle", "2s"]
slow, stopped = (Run(*OPTIONS, sys.executable, STACK, gap) for gap in ["3.6", "1000"])

report = slow.finish(1).out
assert ("tail -f /dev/null", "ok", 0, 0, 0) in outcomes(report), report

# These jobs have no regular life, so the last one counts as fallen when its role stays empty.
report = stopped.finish(1).out
assert ("tail -f /dev/null", "FAILED", 1, 0, 0) in outcomes(report), report
