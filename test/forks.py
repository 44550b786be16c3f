#!/usr/bin/env python3
"""A job's trial kills a job, and not the fork that an earlier job left behind."""
import os
import sys

sys.dont_write_bytecode = True
from harness import BRISK, Run, outcomes

STACK = os.path.join(os.path.dirname(os.path.abspath(__file__)), "orphaning_stack.py")

runs = {
    log: Run(*BRISK, "--log", log, f"--spare=* {' '.join(boss)}", sys.executable, "-S", STACK, *boss)
    for log, boss in {"exec.log": ["boss"], "fork.log": ["boss", "forking"]}.items()
}

for log, run in runs.items():
    assert [row[1] for row in outcomes(run.finish(0).out)] == ["ok"] * 3, run.out
    killed = open(log).read().splitlines()
    assert killed == ["killed a job", "killed a fork", "killed a fork"], (killed, run.out)
