#!/usr/bin/env python3
"""Corners of the command line, the refusals, the list of roles and the end of a launch."""
import os
import sys

sys.dont_write_bytecode = True
from harness import Run

HASTY = ["--runs", "2", "--warmup", "500ms", "--deadline", "500ms", "--settle", "500ms"]


def start(folder, script, *arguments):
    """Runs the program in a new folder, which has the script as stack.sh."""
    os.mkdir(folder)
    with open(f"{folder}/stack.sh", "w") as file:
        file.write(script)
    return Run(*HASTY, *arguments, folder=folder)


def check_refused(run, message):
    assert run.finish(2).out == "" and message in run.err, (run.out, run.err)


def check_only_spared(run, command):
    assert run.finish(2).out == f"""\
ROLE  COUNT  BEHAVIOR  COMMAND
[1]   1      steady    {command}

No pipes connect the members.

Spared: [1] {command}
Sparing left no trial to run.
""", run.out


# What follows the command is the stack's, even if it looks like one of the program's options.
with_options = start("with_options", """
exec sleep "$#0$2"
""", "--spare", "*", "sh", "stack.sh", "--runs", "1", "--help")

# The second launch has one more member than the first.
uneven = start("uneven", """
echo >> launches
test $(wc -l < launches) = 2 && { sleep 999 & }
sleep 999 &
wait
""", "sh", "stack.sh")

late_pipe = start("late_pipe", """
rm -f queue nap
mkfifo queue nap
sleep 999 <> queue &
read -t 1.5 <> nap
exec 3> queue
wait
""", "--deadline", "1s", "--settle", "1s", "bash", "stack.sh")

deep_fork = start("deep_fork", """
( (sleep 999; :) & sleep 999; : ) &
wait
""", "--spare", "*.sh", "--spare", "*(fork)", "--spare", "sleep *", "bash", "stack.sh")

full_log = Run(*HASTY, "--log", "/dev/full", "--check", "echo paid", "sleep", "999")

# After SIGTERM, it saves in one second, and would take two more to leave.
slow_to_stop = start("slow_to_stop", """
rm -f nap
mkfifo nap
exec 3<> nap
trap 'sleep 1; echo saved; sleep 2; echo late; exit' TERM
while :; do read -t 0.1 -u 3; done
""", "--log", "stack.log", "--spare", "*", "bash", "stack.sh")

check_only_spared(with_options, "sleep 301")

check_refused(
    uneven, "the stack has no one normal state: it kept 1 of `sleep 999` in one run and 2 in another"
)

check_refused(
    late_pipe,
    "a pipe from `bash stack.sh` to `sleep 999` was opened after the warm-up and stayed; "
    "try a longer --warmup",
)

assert deep_fork.finish(1).out == """\
ROLE  COUNT  BEHAVIOR  COMMAND
[1]   1      steady    bash stack.sh
[2]   1      steady    bash stack.sh (fork)
[3]   1      steady    bash stack.sh (fork, 2 deep)
[4]   2      steady    sleep 999

No pipes connect the members.

KILLED                            RECOVERY  KNOCK-ON  DUPLICATES  STRANDED
[3] bash stack.sh (fork, 2 deep)  FAILED    0         0           0

Killing [3] bash stack.sh (fork, 2 deep):
  killed: [3] bash stack.sh (fork, 2 deep), never came back
  not normal: [3] bash stack.sh (fork, 2 deep), 0 at the end and usually 1

Spared: [1] bash stack.sh
Spared: [2] bash stack.sh (fork)
Spared: [4] sleep 999
The stack recovered in 0 of 1 trial.
""", deep_fork.out

check_refused(full_log, "the disk is full")

check_only_spared(slow_to_stop, "bash stack.sh")
assert open("slow_to_stop/stack.log").read() == "saved\n" * 2
