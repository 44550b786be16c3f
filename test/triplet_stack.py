"""A supervisor with three workers that look alike. It says which was killed. It's for turns.py."""
import os
import signal
import time

print("launch", flush=True)
workers = {}
for number in [1, 2, 3]:
    workers[os.spawnlp(os.P_NOWAIT, "sleep", "sleep", "307")] = number
    time.sleep(0.05)
while True:
    pid, status = os.wait()
    if status == signal.SIGKILL:
        print("killed", workers[pid], flush=True)
        workers[os.spawnlp(os.P_NOWAIT, "sleep", "sleep", "307")] = workers[pid]
