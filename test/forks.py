#!/usr/bin/env python3
"""A job's trial kills a job, and not the fork that an earlier job left behind."""
import sys

sys.dont_write_bytecode = True
from harness import BRISK, Run, outcomes, stack_file

STACK = stack_file("orphaning_stack.py")


def start(log, *boss):
    spare = f"--spare=* {' '.join(boss)}"
    return Run(*BRISK, "--log", log, spare, sys.executable, "-S", STACK, *boss)


runs = {"exec.log": start("exec.log", "boss"), "fork.log": start("fork.log", "boss", "forking")}
for log, run in runs.items():
    assert [row[1] for row in outcomes(run.finish(0).out)] == ["ok"] * 3, run.out
    killed = open(log).read().splitlines()
    assert killed == ["killed a job", "killed a fork", "killed a fork"], (killed, run.out)
