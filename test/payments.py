#!/usr/bin/env python3
"""The example stack's two bugs are found, and nothing else is blamed."""
import os
import sys

sys.dont_write_bytecode = True
from harness import QUICK, Run, outcomes

stack = os.path.join(os.path.dirname(os.path.abspath(__file__)), "..", "examples", "payments.py")
report = Run(*QUICK, "--warmup", "2s", sys.executable, stack).finish(1).out
found = [(killed.split("payments.py")[1].strip(), *rest) for killed, *rest in outcomes(report)]
assert sorted(found) == [
    ("", "FAILED", 0, 0, 0),
    ("gateway", "FAILED", 0, 0, 1),
    ("ledger", "ok", 1, 0, 0),
    ("mailer", "FAILED", 0, 2, 0),
    ("mailer (fork), 1 of 2", "ok", 0, 0, 0),
    ("mailer (fork), 2 of 2", "ok", 0, 0, 0),
    ("reconcile #", "ok", 0, 0, 0),
], report
