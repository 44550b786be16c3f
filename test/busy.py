#!/usr/bin/env python3
"""Descriptors that change while /proc is being read don't hide a pipe, or fail a good stack."""
import re
import sys

sys.dont_write_bytecode = True
from harness import check_recovery_beside

# For each redirection, the shell moves its end of the pipe to another descriptor and back.
report = check_recovery_beside("juggling.sh", "sh -c 'while :; do : > /dev/null; done' | cat")
assert re.search(r"done +\[\d\] cat +1 ", report), report

# Another descriptor opens and closes all the time, while the pipe stays.
report = check_recovery_beside("churning.sh", "sh -c 'while :; do : 5< churning.sh; done' | cat")
assert re.search(r"\] cat +1 +steady", report), report
