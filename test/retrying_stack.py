"""A supervisor that restarts its ledger at once. It's a stack for blanks.py.

Every member but the supervisor is the program sleep, under another name.
"""
import argparse
import subprocess
import threading

parser = argparse.ArgumentParser()
parser.add_argument("--jobs", type=int, default=0, help="keep this many of `job 0.3` going")
options = parser.parse_args()


def run(name, seconds):
    subprocess.run([name, seconds], executable="sleep")


def in_background(work):
    threading.Thread(target=work).start()


def jobs():
    while True:
        run("job", "0.3")


for _ in range(options.jobs):
    in_background(jobs)
while True:
    run("ledger", "309")
