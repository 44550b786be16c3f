#!/usr/bin/env python3
"""Stacks that change while /proc is being read aren't blamed for that."""
import re
import sys

sys.dont_write_bytecode = True
from harness import QUICK, Run, outcomes

SUPERVISOR = "while :; do tail -f /dev/null; done"


def check_tail_recovers(name, script):
    with open(name, "w") as file:
        file.write(script)
    report = Run(*QUICK, "sh", name).finish(1).out
    assert ("tail -f /dev/null", "ok", 0, 0, 0) in outcomes(report), report
    return report


# For each redirection, the shell moves its end of the pipe to another descriptor and back.
report = check_tail_recovers("juggling.sh", f"""
sh -c 'while :; do : > /dev/null; done' | cat &
{SUPERVISOR}
""")
assert re.search(r"done +\[\d\] cat +1 ", report), report

# Descriptors that open and close all the time don't hide a pipe that stays.
report = check_tail_recovers("churning.sh", f"""
sh -c 'while :; do : 5< churning.sh; done' | cat &
{SUPERVISOR}
""")
assert re.search(r"\] cat +1 +steady", report), report

# Until its exec, each orphan has the command line of the shell that started it.
check_tail_recovers("orphans.sh", f"""
sh -c 'while :; do (/bin/true &); done' &
{SUPERVISOR}
""")
