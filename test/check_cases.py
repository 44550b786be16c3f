#!/usr/bin/env python3
"""A real stack whose processes all come back is only called recovered once it does its work."""
import os
import re
import sys

sys.dont_write_bytecode = True
from harness import Run, table

SCRIPT = os.path.join(os.path.dirname(os.path.abspath(__file__)), "paying_stack.py")
STACK = [sys.executable, "-S", SCRIPT]
OPTIONS = ["--warmup", "1s", "--deadline", "2s", "--settle", "2s"]


def start(fault, *options):
    return Run(*OPTIONS, *options, *STACK, fault)


def paying(fault, *options):
    pay = f"read answer < /dev/tcp/127.0.0.1/$(< {fault}/gateway)"
    check = f"bash -c '{pay}' || {{ echo ledger unreachable; exit 7; }}"
    return start(fault, "--check", check, *options)


def trial(run, role="ledger"):
    """Returns that role's recovery time, or None if it failed, its counts and its details."""
    report = run.out if hasattr(run, "out") else run.finish(1).out
    number = re.search(rf"^\[(\d+)\] +1 +steady .* {role}$", report, re.M)[1]
    recovery, *counts = table(report)[int(number) - 1][1:]
    details = re.search(rf"\nKilling \[{number}\] .*?\n\n", report, re.S)[0]
    return None if recovery == "FAILED" else float(recovery[:-1]), list(map(int, counts)), details


def time_of(words, details):
    return float(re.search(rf"{words} at ([\d.]+)s", details)[1])


# The stacks mostly sleep, so they all run at once.
slow = paying("slow")
stale = paying("stale")
hung = paying("hung", "--check-timeout", "300ms")
late = paying("late")
early = paying("early")
printing = paying("printing")
doubled = start("doubled", "--check", "true")
unchecked = start("unchecked")

# Each check notes if the last one's `sleep 999` is still there.
littered = start("littered", "--check", """
    test -e litter && kill -0 $(cat litter) && touch outlived
    sleep 999 & echo $! > litter; sleep 0.4
""")

# The first check after the restart lasts until after the watch, and any later one fails.
straggling = start("straggling", "--settle", "500ms", "--check-timeout", "5s", "--check", """
    test -e straggling/restarted || exit 0
    mkdir straggled && sleep 3
""")

recovery, counts, details = trial(slow)
assert 1 <= recovery < 1.6 and 3 <= counts[3] <= 10, slow.out
assert time_of("worked again", details) == recovery, slow.out

recovery, counts, details = trial(stale)
assert recovery is None and "never worked again" in details, stale.out
assert "exit code 7, and last wrote `ledger unreachable`" in details, stale.out
assert time_of("back to normal", details) == time_of("back", details), stale.out
assert trial(stale, "gateway")[0] is not None, stale.out

recovery, counts, details = trial(hung)
assert recovery is None and 7 <= counts[3] <= 11 and "check timed out" in details, hung.out

recovery, counts, details = trial(late)
assert recovery is None and 3.2 <= time_of("worked again", details) < 3.8, late.out
assert 1.2 <= trial(early)[0] < 1.8, early.out

# What the gateway starts for each payment is a member.
assert re.search(r"^\[4\] .*  receipt #.#$", printing.finish(1).out, re.M), printing.out

assert trial(doubled)[:2] == (None, [0, 1, 0, 0]), doubled.out

recovery, counts, details = trial(littered)
assert recovery < 0.5 and counts == [0, 0, 0, 0] and "unfamiliar" not in littered.out, littered.out
assert len(littered.out.split("\n\n")[0].splitlines()[1:]) == 3, littered.out
assert not os.path.exists("outlived")

recovery, counts, details = trial(straggling)
assert recovery is None and counts[3] == 1 and "never worked again" in details, straggling.out

recovery, counts, details = trial(unchecked)
assert recovery < 0.5 and counts == [0, 0, 0] and "BAD-CHECKS" not in unchecked.out, unchecked.out
