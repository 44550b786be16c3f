"""A supervisor whose jobs each leave a fork behind. It's for forks.py and sparing.py.

It says who was killed. With `forking`, the jobs are forks of the supervisor themselves.
"""
import ctypes
import os
import signal
import sys
import time

PR_SET_CHILD_SUBREAPER = 36


def work():
    time.sleep(0.6 if os.fork() else 1.1)
    os._exit(0)


def start():
    if "forking" in sys.argv:
        return os.fork() or work()
    return os.spawnl(os.P_NOWAIT, sys.executable, sys.executable, "-S", __file__, "job")


if sys.argv[1] == "job":
    work()

ctypes.CDLL(None).prctl(PR_SET_CHILD_SUBREAPER, 1)
job = ended = None
while True:
    if ended == job:
        job = start()
    ended, status = os.wait()
    if status == signal.SIGKILL:
        print("killed", "a job" if ended == job else "a fork", flush=True)
