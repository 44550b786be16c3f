#!/usr/bin/env python3
"""A stack of a thousand processes is measured, and Ctrl-C keeps the trials that were finished."""
import re
import signal
import sys

sys.dont_write_bytecode = True
from harness import QUICK, Run, outcomes, take_turn

take_turn()  # This much load would disturb payments.py.

# When the first process dies, the end of input passes down the whole pipeline.
pipeline = "exec sleep 306 > >(cat" + " | cat" * 997 + ")"
run = Run(*QUICK, "--warmup", "6s", "--deadline", "4s", "bash", "-c", pipeline)
for line in run.process.stderr:
    if line.startswith("trial 2 of 1000"):
        run.process.send_signal(signal.SIGINT)
        break

report = run.finish(-signal.SIGINT).out
assert re.search(r"\] cat +\[\d\] cat +997 +steady", report), report
assert outcomes(report) == [("sleep 306", "FAILED", 999, 0, 0)], report
assert report.endswith("stopped after 1 of its 1000 trials.\n"), report
