#!/usr/bin/env python3
"""Workers that are numbered in their first word replace one another."""
import sys

sys.dont_write_bytecode = True
from harness import BRISK, Run, outcomes, roles


def start(life):
    stack = f"while :; do n=$((n+1)); (exec -a worker-$n sleep {life}); done"
    return Run(*BRISK, "--spare=bash -c *", "bash", "-c", stack)


steady, passing = start("inf"), start("0.7")

report = steady.finish(0).out
assert outcomes(report) == [("worker-1 inf", "ok", 0, 0, 0)], report
assert "renumbered: `worker-2 inf` is counted as [2] worker-1 inf\n" in report, report

report = passing.finish(0).out
assert roles(report)[1] == (2, "1", "comes and goes", "worker-# #.#"), report
assert outcomes(report) == [("worker-# #.#", "ok", 0, 0, 0)], report
