#!/usr/bin/env python3
"""Shards keep their roles when a stamp that they share changes after the undisturbed runs."""
import re
import sys

sys.dont_write_bytecode = True
from harness import BRISK, Run, outcomes, stack_file

STACK = stack_file("sharded_stack.py")


def start(way, *options):
    spare = "--spare=*sharded_stack.py*"
    return Run(*BRISK, spare, "--log", f"{way}.log", *options, sys.executable, STACK, way)


def killed(way):
    return re.findall(r"killed (\d)", open(f"{way}.log").read())


FIRST, SECOND = "shard 1 --started 1447 inf", "shard 2 --started 1447 inf"
doubling, swapped, piped = start("doubling"), start("swapped", "--spare=shard 1 *"), start("piped")

report = doubling.finish(1).out
assert outcomes(report) == [(FIRST, "FAILED", 0, 1, 0), (SECOND, "ok", 0, 0, 0)], report
assert f"killed: [2] {FIRST}, never came back" in report, report
assert f"duplicated: 1 extra of [3] {SECOND}" in report, report

report = swapped.finish(0).out
assert outcomes(report) == [(SECOND, "ok", 0, 0, 0)] and killed("swapped") == ["2"], report
assert f"renumbered: `shard 2 --started 1448 inf` is counted as [3] {SECOND}" in report, report

report = piped.finish(0).out
assert outcomes(report) == [(FIRST, "ok", 0, 0, 0), (SECOND, "ok", 0, 0, 0)], report
assert re.search(r"\[2\] shard 1 .* \[3\] shard 2 .* 1 +steady", report), report
assert killed("piped") == ["1", "2"], report
