"""A supervisor whose workers show their state in their titles. It's for sparing.py and titles.py.

Each operand is one worker's idle and busy times, as in 0.6,0.1.
"""
import argparse
import itertools
import os
import signal
import time

parser = argparse.ArgumentParser()
parser.add_argument("workers", nargs="*")
parser.add_argument("--ledger", action="store_true", help="supervise a ledger too")
parser.add_argument("--pipe", action="store_true", help="connect the first worker to the ledger")
parser.add_argument("--double", action="store_true", help="replace a worker with two")
parser.add_argument("--reconnect", help="when the workers react to the ledger's death, and how long")
parser.add_argument("--api", action="store_true", help="add a member that's slow to start")
parser.add_argument("--restore", action="store_true", help="start an endless job after a death")
options = parser.parse_args()


def show(title):
    """Overwrites the command line in place, as setproctitle does."""
    with open("/proc/self/stat") as stat:
        start, end = map(int, stat.read().rsplit(")")[-1].split()[45:47])
    with open("/proc/self/mem", "r+b", buffering=0) as memory:
        memory.seek(start)
        memory.write(title.encode().ljust(end - start, b"\0"))


def times(text):
    return map(float, text.split(","))


def worker(idle, busy):
    def reconnect(*_):
        show("worker: reconnecting")
        time.sleep(length)
        show(title)

    if options.reconnect:
        _, length = times(options.reconnect)
        signal.signal(signal.SIGALRM, reconnect)
    while True:
        for title, seconds in [("worker: idle", idle), ("worker: busy", busy)]:
            show(title)
            time.sleep(seconds)


def ledger():
    show("ledger")
    signal.pause()


def api():
    show("api: starting")
    time.sleep(1.7)
    show("api: ready")
    signal.pause()


def restore():
    for rows in itertools.count():
        show(f"restore: {rows} rows")
        time.sleep(0.05)


def start(job, *arguments, keeps=None):
    pid = os.fork()
    if pid == 0:
        for end in pipe:
            if end != keeps:
                os.close(end)
        job(*arguments)
    children[pid] = (job, *arguments)


children = {}
pipe = os.pipe() if options.pipe else ()
reading, writing = pipe or (None, None)
for spec in options.workers:
    start(worker, *times(spec), keeps=writing)
if options.ledger:
    start(ledger, keeps=reading)
if options.api:
    start(api)
for end in pipe:
    os.close(end)
pipe = ()

while True:
    job, *arguments = children.pop(os.wait()[0])
    for _ in range(2 if options.double else 1):
        start(job, *arguments)
    if options.restore:
        start(restore)
    if job is ledger and options.reconnect:
        delay, _ = times(options.reconnect)
        time.sleep(delay)
        for pid, (other, *_) in children.items():
            if other is worker:
                os.kill(pid, signal.SIGALRM)
