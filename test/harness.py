"""What the scripts share: running the program, reading its report, and finding what it left."""
import collections
import fcntl
import os
import re
import signal
import subprocess
import time
import uuid

PROGRAM = os.path.abspath(os.environ["PROGRAM"])
HERE = os.path.dirname(os.path.abspath(__file__))
QUICK = ["--runs", "2", "--warmup", "1s", "--deadline", "1500ms", "--settle", "1s"]
BRISK = ["--warmup", "1s", "--deadline", "2s", "--settle", "1s"]

# A script in the background may start with these signals ignored, and would pass that on.
signal.signal(signal.SIGINT, signal.default_int_handler)
signal.signal(signal.SIGHUP, signal.SIG_DFL)


class Run:
    """One run of the program. All that it launches inherits a mark in its environment."""

    def __init__(self, *arguments, prefix=(), folder=None):
        self.mark = uuid.uuid4().hex
        self.process = subprocess.Popen(
            [*prefix, PROGRAM, *arguments],
            cwd=folder,
            env={**os.environ, "KILLWATCH_TEST": self.mark},
            stdout=subprocess.PIPE,
            stderr=subprocess.PIPE,
            text=True,
        )

    def marked(self):
        """Returns the command lines of this run's living processes."""
        found = []
        for pid in filter(str.isdigit, os.listdir("/proc")):
            try:
                with open(f"/proc/{pid}/environ", "rb") as environment:
                    if self.mark.encode() in environment.read():
                        with open(f"/proc/{pid}/cmdline") as command:
                            found.append(command.read().replace("\0", " ").strip())
            except OSError:
                continue
        return found

    def finish(self, exit_code, leaves=()):
        self.out, self.err = self.process.communicate(timeout=240)
        assert self.process.returncode == exit_code, (self.process.returncode, self.out, self.err)
        assert self.marked() == list(leaves), self.marked()
        return self


def stack_file(name):
    """Returns the path of one of the Python stacks, which are the files here named *_stack.py."""
    return os.path.join(HERE, name)


def take_turn():
    """Waits until any other script that has called this has ended."""
    fcntl.flock(os.open(PROGRAM, os.O_RDONLY), fcntl.LOCK_EX)


def wait_until(condition):
    give_up = time.monotonic() + 20
    while not condition():
        assert time.monotonic() < give_up, "it never happened"
        time.sleep(0.02)


Role = collections.namedtuple("Role", "number count behavior command")


def roles(report):
    """Returns the list of roles."""
    rows = report.split("\n\n")[0].splitlines()[1:]
    fields = (re.fullmatch(r"\[(\d+)\]  +(.+?)  +(.+?)  +(.*)", row).groups() for row in rows)
    return [Role(int(number), *rest) for number, *rest in fields]


def details(report, number):
    """Returns the lines about the first trial of the role that has this number."""
    return re.search(rf"\nKilling \[{number}\] [^\n]*\n(.*?)\n\n", report, re.S)[1]


def table(report):
    """Returns each trial's row, as (killed, recovery, knock-on, duplicates, stranded)."""
    rows = report.split("\nKILLED")[1].split("\n\n")[0].splitlines()[1:]
    return [tuple(re.split(r"  +", re.sub(r"^\[\d+\] ", "", row))) for row in rows]


def outcomes(report):
    """Like `table`, with "ok" in place of each recovery time."""
    return [
        (killed, re.sub(r"^[\d.]+s$", "ok", recovery), *map(int, counts))
        for killed, recovery, *counts in table(report)
    ]


def check_recovery_beside(name, noise):
    """Checks that a supervised process recovers cleanly while `noise` runs. Returns the report."""
    with open(name, "w") as file:
        file.write(f"{noise} &\nwhile :; do tail -f /dev/null; done\n")
    report = Run(*QUICK, "sh", name).finish(1).out
    assert ("tail -f /dev/null", "ok", 0, 0, 0) in outcomes(report), report
    return report
