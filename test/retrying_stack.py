"""A supervisor that restarts its ledger at once. It's for blanks.py and retries.py.

Every member but the supervisor is the program sleep, under another name.
"""
import argparse
import itertools
import subprocess
import threading
import time

parser = argparse.ArgumentParser()
parser.add_argument("--jobs", type=int, default=0, help="keep this many of `job 0.3` going")
parser.add_argument("--retry", choices=["restart", "launch"], help="when the retries begin")
parser.add_argument("--retries", type=int, help="give up after this many")
parser.add_argument("--turns", action="store_true", help="run two programs in turn after a restart")
parser.add_argument("--notify", type=float, nargs="*", default=[], help="when, after a restart")
parser.add_argument("--probe", action="store_true", help="run a check that a restart slows down")
options = parser.parse_args()
restarted = threading.Event()


def run(name, seconds):
    subprocess.run([name, seconds], executable="sleep")


def in_background(work):
    threading.Thread(target=work).start()


def jobs():
    while True:
        run("job", "0.3")


def retry():
    for _ in itertools.islice(itertools.count(), options.retries):
        run("reconnect", "0.2")
        time.sleep(0.3)


def turns():
    for name in itertools.cycle(["resolve", "connect"]):
        run(name, "0.2")


def probes():
    while True:
        probe = subprocess.Popen(["probe", "1"], executable="sleep")
        time.sleep(0.12 if restarted.is_set() else 0.03)
        probe.kill()
        probe.wait()
        time.sleep(0.25)


for _ in range(options.jobs):
    in_background(jobs)
if options.retry == "launch":
    in_background(retry)
if options.probe:
    in_background(probes)
while True:
    run("ledger", "309")
    restarted.set()
    if options.retry == "restart":
        in_background(retry)
    if options.turns:
        in_background(turns)
    for delay in options.notify:
        threading.Timer(delay, run, ["notify", "0.12"]).start()
