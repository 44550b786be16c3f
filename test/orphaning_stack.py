"""A supervisor whose jobs each leave a fork behind. It says who was killed, for sparing.py."""
import ctypes
import os
import signal
import sys
import time

PR_SET_CHILD_SUBREAPER = 36

if sys.argv[1] == "boss":
    ctypes.CDLL(None).prctl(PR_SET_CHILD_SUBREAPER, 1)
    job = ended = None
    while True:
        if ended == job:
            job = os.spawnl(os.P_NOWAIT, sys.executable, sys.executable, "-S", __file__, "job")
        ended, status = os.wait()
        if status == signal.SIGKILL:
            print("killed", "a job" if ended == job else "a fork", flush=True)

time.sleep(0.6 if os.fork() else 1.1)
