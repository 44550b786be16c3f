"""A supervisor whose two shards have a new stamp from its fourth launch on. It's for shards.py.

`sharded_stack.py WAY` counts its launches in WAY.log, which has to be its output. If WAY is `piped`,
the shards share a pipe. If it's `swapped`, they start in the other order once the stamp is new. If
it's `doubling`, either is replaced by shard 2.
"""
import os
import subprocess
import sys
import threading
import time

way = sys.argv[1]
print("launch", flush=True)
is_late = open(f"{way}.log").read().count("launch") > 3
reading, writing = os.pipe() if way == "piped" else (None, None)


def supervise(number):
    while True:
        name = f"shard {number} --started {1448 if is_late else 1447}"
        ends = {"stdout": writing} if number == 1 else {"stdin": reading}
        if subprocess.call([name, "inf"], executable="sleep", **ends) == -9:
            print("killed", number, flush=True)
        if way == "doubling":
            number = 2


for number in [2, 1] if way == "swapped" and is_late else [1, 2]:
    threading.Thread(target=supervise, args=[number]).start()
    time.sleep(0.1)
