"""A small stack to try killwatch on. It repairs itself, apart from two bugs that are marked."""
import itertools
import os
import signal
import subprocess
import sys
import time


def start(*arguments, **streams):
    return subprocess.Popen([sys.executable, __file__, *arguments], **streams)


def supervisor():
    gateway = ledger = mailer = job = None
    batches = itertools.count(1)
    while True:
        if is_down(ledger):
            if gateway:
                gateway.wait()  # Its next write ends it.
            gateway = start("gateway", stdout=subprocess.PIPE)
            ledger = start("ledger", stdin=gateway.stdout)
            gateway.stdout.close()
        elif is_down(gateway) and not is_down(ledger):
            gateway = start("gateway")  # Bug: the ledger still reads the old pipe.
        if is_down(mailer):
            mailer = start("mailer")  # Bug: the old mailer's senders are still running.
        if is_down(job):
            job = start("reconcile", str(next(batches)))
        time.sleep(0.1)


def is_down(process):
    return process is None or process.poll() is not None


def gateway():
    signal.signal(signal.SIGPIPE, signal.SIG_DFL)
    while True:
        print("charge", flush=True)
        time.sleep(0.1)


def ledger():
    while True:
        if not sys.stdin.readline():
            time.sleep(0.1)


def mailer():
    for started in itertools.count():
        if started >= 2:
            os.wait()
        if os.fork() == 0:
            signal.pause()


def reconcile():
    time.sleep(0.4)


globals()[sys.argv[1] if len(sys.argv) > 1 else "supervisor"]()
