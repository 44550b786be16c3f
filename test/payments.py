#!/usr/bin/env python3
"""The example stack's two bugs are found, and nothing else is blamed, whoever is spared."""
import os
import sys

sys.dont_write_bytecode = True
from harness import HERE, QUICK, Run, outcomes, take_turn

# Beside large.py, the jobs' lives are irregular, and one that ends on time then counts as a casualty
# if no other follows it.
take_turn()

stack = os.path.join(HERE, "..", "examples", "payments.py")


def start(*patterns):
    spares = [f"--spare={pattern}" for pattern in patterns]
    return Run(*QUICK, "--warmup", "2s", *spares, sys.executable, stack)


def role(label):
    return label.split("payments.py")[1].strip()


def check(run, rows, spared=()):
    report = run.finish(1).out
    assert sorted((role(killed), *rest) for killed, *rest in outcomes(report)) == rows, report
    lines = [line for line in report.splitlines() if line.startswith("Spared: ")]
    assert list(map(role, lines)) == list(spared), report


supervisor = ("", "FAILED", 0, 0, 0)
gateway = ("gateway", "FAILED", 0, 0, 1)
ledger = ("ledger", "ok", 1, 0, 0)
mailer = ("mailer", "FAILED", 0, 2, 0)
forks = [("mailer (fork), 1 of 2", "ok", 0, 0, 0), ("mailer (fork), 2 of 2", "ok", 0, 0, 0)]
job = ("reconcile #", "ok", 0, 0, 0)

whole = start()
without_mailer = start("*payments.py", "*mailer")
without_mailers = start("*payments.py", "*mailer*")
without_forks = start("*mailer (fork)")

check(whole, [supervisor, gateway, ledger, mailer, *forks, job])
check(without_mailer, [gateway, ledger, *forks, job], ["", "mailer"])
check(without_mailers, [gateway, ledger, job], ["", "mailer", "mailer (fork)"])
check(without_forks, [supervisor, gateway, ledger, mailer, job], ["mailer (fork)"])
