#!/usr/bin/env python3
"""Small real stacks, each of which shows one thing that only the kernel can."""
import re
import sys

sys.dont_write_bytecode = True
from harness import QUICK, Run, outcomes, table


def start(name, script, *options):
    with open(name, "w") as file:
        file.write(script)
    return Run(*QUICK, *options, "sh", name)


# Two daemons that restart each other. Neither is left with a parent in the stack.
mutual = start("mutual.sh", """
if [ $# = 0 ]; then
  folder=$(mktemp -d ./run.XXXXXXXX)
  mkfifo $folder/nap
  setsid bash mutual.sh left right $folder &
  exit
fi
echo $$ > $3/$1
until_dead() { while grep -qs '^State:.[^Z]' /proc/$1/status; do read -t 0.1 <> $2/nap; done; }
while :; do
  [ -e $3/$2 ] && until_dead $(< $3/$2) $3
  rm -f $3/$2
  (setsid bash mutual.sh $2 $1 $3 &)
  until [ -s $3/$2 ]; do read -t 0.1 <> $3/nap; done
done
""")

# The supervisor holds a named pipe open, so a replacement joins its partner. It takes 0.5 s.
named_pipe = start("fifo.sh", """
rm -f queue; mkfifo queue
exec 3<> queue
echo started
cat queue 3>&- &
while :; do sleep 303 > queue 3>&-; timeout 0.5 tail -f /dev/null 3>&-; done
""", "--log", "fifo.log")

# The parent never collects its child, which stays in /proc as a zombie.
zombie = start("zombie.sh", "tail -f /dev/null & exec sleep 304")

report = mutual.finish(0).out
assert outcomes(report) == [
    ("bash mutual.sh left right ./*", "ok", 0, 0, 0),
    ("bash mutual.sh right left ./*", "ok", 0, 0, 0),
], report

report = named_pipe.finish(1).out
assert re.search(r"sleep 303 +\[\d\] cat queue +1 +steady", report), report
[writer] = [row for row in table(report) if row[0] == "sleep 303"]
assert 0.5 <= float(writer[1].rstrip("s")) <= 1.5 and writer[2:] == ("0", "0", "0"), report

# Without the supervisor, those two still have each other. Without the reader, both others are stuck.
assert outcomes(report)[0] == ("sh fifo.sh", "FAILED", 0, 0, 0), report
assert ("cat queue", "FAILED", 0, 0, 2) in outcomes(report), report
assert open("fifo.log").read().count("started") == 2 + 3

report = zombie.finish(1).out
assert re.search(r"killed: \[2\] tail -f /dev/null, never came back", report), report

assert "ended by itself" in Run(*QUICK, "true").finish(2).err
late = start("late.sh", "timeout 1.7 tail -f /dev/null; sleep 305")
assert "`sleep #` started after the warm-up" in late.finish(2).err
