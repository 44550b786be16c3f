#!/usr/bin/env python3
"""The kernel shows no command line for a process that's starting or ending. That's no role."""
import sys

sys.dont_write_bytecode = True
from harness import QUICK, Run, outcomes, roles, stack_file

STACK = stack_file("retrying_stack.py")
jobs = Run(*QUICK, "--runs", "5", sys.executable, STACK, "--jobs", "8")
nameless = Run(*QUICK, sys.executable, stack_file("nameless_stack.py"))

report = nameless.finish(1).out
assert outcomes(report)[1] == ("[cat]", "ok", 0, 0, 0), report

report = jobs.finish(1).out
assert "[sleep]" not in report and "unfamiliar" not in report, report
assert len(roles(report)) == 3, report
assert [row[1] for row in outcomes(report)] == ["FAILED"] + ["ok"] * 9, report
