#!/usr/bin/env python3
"""Two supervisors start together, each with a ledger. Each ledger gets its own turn in every run.

An operand gives the number of runs.
"""
import os
import shlex
import shutil
import sys

sys.dont_write_bytecode = True
from harness import BRISK, Run, outcomes, stack_file

STACK = stack_file("lane_stack.py")

os.symlink(shutil.which("sleep"), "ledger")


def start(log, wait):
    lane = shlex.join([sys.executable, "-S", STACK])
    stack = f"LANE=a WAIT={wait} {lane} & LANE=b WAIT=0 {lane} & wait"
    return Run(*BRISK, "--log", log, "--spare=*lane_stack.py*", "sh", "-c", stack)


waits = [0.2] + [0] * int(sys.argv[1] if len(sys.argv) > 1 else 2)
runs = {f"{at}.log": start(f"{at}.log", wait) for at, wait in enumerate(waits)}
for log, run in runs.items():
    assert outcomes(run.finish(1).out) == [
        ("ledger 999, 1 of 2", "ok", 0, 0, 0),
        ("ledger 999, 2 of 2", "FAILED", 0, 0, 0),
    ], run.out
    assert open(log).read() == "a\nb\n", open(log).read()
