#!/usr/bin/env python3
"""A storm of short-lived orphans doesn't fail a good stack."""
import sys

sys.dont_write_bytecode = True
from harness import check_recovery_beside

# Until its exec, each orphan has the command line of the shell that started it.
check_recovery_beside("orphans.sh", "sh -c 'while :; do (/bin/true &); done'")
