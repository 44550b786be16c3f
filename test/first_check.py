#!/usr/bin/env python3
"""What the first check makes a real stack start is a member. What a later one starts is refused."""
import sys

sys.dont_write_bytecode = True
from harness import BRISK, Run, outcomes, roles, stack_file, table

SCRIPT = stack_file("lazy_stack.py")
BACKEND = ("backend 999", "ok", 0, 0, 0, 0)


def start(name, *options, request=1, delay=0):
    check = f"sleep {delay}; bash -c 'read answer < /dev/tcp/127.0.0.1/$(< {name})'"
    stack = [sys.executable, "-S", SCRIPT, name, str(request)]
    return Run(*BRISK, "--check", check, *options, *stack)


# The stacks mostly sleep, so they all run at once.
whole = start("whole")
spared = start("spared", "--spare", "*lazy_stack.py*")
slow = start("slow", "--spare", "*lazy_stack.py*", "--check-timeout", "5s", delay=0.5)
second = start("second", request=2)

report = whole.finish(1).out
assert roles(report)[1] == (2, "1", "steady", "backend 999"), report
assert outcomes(report)[0][1] == "FAILED" and outcomes(report)[1:] == [BACKEND], report
assert float(table(report)[1][1][:-1]) < 0.6, report

for run in [spared, slow]:
    assert outcomes(run.finish(0).out) == [BACKEND], run.out

assert second.finish(2).out == "" and "started after the warm-up and stayed" in second.err, second.err
