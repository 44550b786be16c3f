"""A supervisor with an api, and a job that has gaps of 1.4 s. It's for jobs.py.

The gap that follows the api's death is as long as the operand says.
"""
import subprocess
import sys
import threading
import time

gaps = [1.4]


def api():
    while True:
        subprocess.run(["tail", "-f", "/dev/null"])
        gaps.append(float(sys.argv[1]))


threading.Thread(target=api).start()
for seconds in ["4.5"] + ["1.0"] * 100:
    subprocess.run(["sleep", seconds])
    time.sleep(gaps.pop() if len(gaps) > 1 else gaps[0])
