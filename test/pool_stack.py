"""A supervisor whose lanes each run a job and rest, over and over. It's for slow/pools.py.

Its operands are the number of lanes, the time between their starts, and the lengths of a job and
of a rest. With --fragile, a lane ends for good if its job is killed. With --shards, each lane's
jobs have its number.
"""
import shutil
import subprocess
import sys
import threading
import time

count, stagger, work, rest = sys.argv[1:5]
SLEEP = shutil.which("sleep")


def lane(number):
    name = f"reconcile --shard {number + 1}" if "--shards" in sys.argv else "job"
    time.sleep(number * float(stagger))
    while subprocess.call([name, work], executable=SLEEP) == 0 or "--fragile" not in sys.argv:
        time.sleep(float(rest))


for number in range(int(count)):
    threading.Thread(target=lane, args=[number]).start()
