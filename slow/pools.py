#!/usr/bin/env python3
"""A real pool that never replaces a dead worker fails, and one that does recovers.

This has the default times, and takes 90 s: stet build && PROGRAM=tmp/main slow/pools.py
"""
import os
import re
import sys

TESTS = os.path.join(os.path.dirname(os.path.abspath(__file__)), "..", "test")
sys.path.insert(0, TESTS)
sys.dont_write_bytecode = True
from harness import Run, outcomes, stack_file


def start(*arguments):
    stack = stack_file("pool_stack.py")
    return Run("--spare=*pool_stack.py*", sys.executable, stack, *arguments)


def check_short(run, average, usual):
    """Checks that every trial failed for about this average. Returns how many there were."""
    report = run.finish(1).out
    found = re.findall(r"not normal: \[2\] .*, ([\d.]+) on average and usually ([\d.]+)\n", report)
    assert [row[1] for row in outcomes(report)] == ["FAILED"] * len(found), report
    for pair in found:
        assert abs(float(pair[0]) - average) < 0.15 and abs(float(pair[1]) - usual) < 0.15, report
    return len(found)


fragile = start("8", "0.125", "0.8", "0.2", "--fragile")
healthy = start("8", "0.125", "0.8", "0.2")
shards = [start("3", "0.2", "0.4", "0.2", "--fragile", "--shards") for _ in range(3)]

assert check_short(fragile, 5.6, 6.4) == 6, fragile.out
assert [row[1] for row in outcomes(healthy.finish(0).out)] == ["ok"] * 6, healthy.out
for run in shards:
    check_short(run, 1.3, 2.0)
