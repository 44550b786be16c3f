"""A supervisor of ./ledger, which prints its LANE if that's killed. It's for twins.py.

It starts the first ledger after WAIT seconds. Lane a restarts its ledger, and lane b doesn't.
"""
import os
import subprocess
import time

lane = os.environ["LANE"]
time.sleep(float(os.environ["WAIT"]))
while subprocess.call(["./ledger", "999"]) == -9:
    print(lane, flush=True)
    if lane == "b":
        time.sleep(999)
