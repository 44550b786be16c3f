#!/usr/bin/env python3
"""A real stack whose processes all come back is only called recovered once it does its work."""
import os
import re
import sys

sys.dont_write_bytecode = True
from harness import BRISK, Run, details, roles, stack_file, table

SCRIPT = stack_file("paying_stack.py")
STACK = [sys.executable, "-S", SCRIPT]


def start(fault, *options):
    return Run(*BRISK, "--settle", "2s", *options, *STACK, fault)


def paying(fault, *options):
    pay = f"read answer < /dev/tcp/127.0.0.1/$(< {fault}/gateway)"
    check = f"bash -c '{pay}' || {{ echo ledger unreachable; exit 7; }}"
    return start(fault, "--check", check, *options)


def trial(run, role="ledger"):
    """Returns that role's recovery time, or None if it failed, its counts and its details."""
    report = run.out if hasattr(run, "out") else run.finish(1).out
    [number] = [
        one.number
        for one in roles(report)
        if (one.count, one.behavior) == ("1", "steady") and one.command.endswith(f" {role}")
    ]
    recovery, *counts = table(report)[number - 1][1:]
    story = details(report, number)
    return None if recovery == "FAILED" else float(recovery[:-1]), list(map(int, counts)), story


def time_of(words, story):
    return float(re.search(rf"{words} at ([\d.]+)s", story)[1])


# The stacks mostly sleep, so they all run at once.
slow = paying("slow")
stale = paying("stale")
hung = paying("hung", "--check-timeout", "300ms")
late = paying("late")
early = paying("early")
printing = paying("printing")
doubled = start("doubled", "--check", "true")
unchecked = start("unchecked")

# Each check notes if the last one's `sleep 999` is still there.
littered = start("littered", "--check", """
    test -e litter && kill -0 $(cat litter) && touch outlived
    sleep 999 & echo $! > litter; sleep 0.4
""")

# The first check after the restart lasts until after the watch, and any later one fails.
straggling = start("straggling", "--settle", "500ms", "--check-timeout", "5s", "--check", """
    test -e straggling/restarted || exit 0
    mkdir straggled && sleep 3
""")

recovery, counts, story = trial(slow)
assert 1 <= recovery < 1.6 and 3 <= counts[3] <= 10, slow.out
assert time_of("worked again", story) == recovery, slow.out

recovery, counts, story = trial(stale)
assert recovery is None and "never worked again" in story, stale.out
assert "exit code 7, and last wrote `ledger unreachable`" in story, stale.out
assert time_of("back to normal", story) == time_of("back", story), stale.out
assert trial(stale, "gateway")[0] is not None, stale.out

recovery, counts, story = trial(hung)
assert recovery is None and 7 <= counts[3] <= 11 and "check timed out" in story, hung.out

recovery, counts, story = trial(late)
assert recovery is None and 3.2 <= time_of("worked again", story) < 3.8, late.out
assert 1.2 <= trial(early)[0] < 1.8, early.out

# What the gateway starts for each payment is a member.
assert roles(printing.finish(1).out)[3].command == "receipt #.#", printing.out

assert trial(doubled)[:2] == (None, [0, 1, 0, 0]), doubled.out

recovery, counts, story = trial(littered)
assert recovery < 0.5 and counts == [0, 0, 0, 0] and "unfamiliar" not in littered.out, littered.out
assert len(roles(littered.out)) == 3, littered.out
assert not os.path.exists("outlived")

recovery, counts, story = trial(straggling)
assert recovery is None and counts[3] == 1 and "never worked again" in story, straggling.out

recovery, counts, story = trial(unchecked)
assert recovery < 0.5 and counts == [0, 0, 0] and "BAD-CHECKS" not in unchecked.out, unchecked.out
