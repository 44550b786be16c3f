#!/usr/bin/env python3
"""After the deadline, real unfamiliar processes get one brief stay between them."""
import re
import sys

sys.dont_write_bytecode = True
from harness import BRISK, Run, details, roles, stack_file, table

STACK = stack_file("retrying_stack.py")


def start(*arguments):
    return Run(*BRISK, "--settle", "2s", sys.executable, STACK, *arguments)


def check(run, recovers):
    """Checks the ledger's trial. Returns how many of each unfamiliar program its details name."""
    report = run.finish(1).out
    [recovery] = [row[1] for row in table(report) if row[0] == "ledger 309"]
    [number] = [role.number for role in roles(report) if role.command == "ledger 309"]
    story = details(report, number)
    if recovers:
        assert f"ledger 309, back at {recovery}" in story, report
    else:
        assert recovery == "FAILED" and "they get one stay of 250ms" in story, report
    named = re.findall(r"unfamiliar after the deadline: (\d+) of \[\d+\] (\S+)", story)
    return {name: int(count) for count, name in named}


# The stacks mostly sleep, so they all run at once.
endless = start("--retry", "restart")
turns = start("--turns")
three_tries = start("--retry", "restart", "--retries", "3")
once = start("--notify", "2.5")
twice = start("--notify", "2.5", "3.2")
routine = start("--retry", "launch")
probed = start("--probe")

assert set(check(endless, recovers=False)) == {"reconnect"}, endless.out
assert set(check(turns, recovers=False)) == {"resolve", "connect"}, turns.out
assert check(three_tries, recovers=True) == {}, three_tries.out
assert check(once, recovers=True) == {"notify": 1}, once.out
assert check(twice, recovers=False) == {"notify": 2}, twice.out
assert check(routine, recovers=True) == {}, routine.out
assert check(probed, recovers=True) == {}, probed.out
