# killwatch

Gives evidence of whether a test stack repairs itself after any one of its processes dies. It
launches the stack a few times and learns its normal roles, counts and pipe connections from /proc.
Then it launches it once more for each member, kills that member with SIGKILL, and reports who fell
with it, who came back, and what never returned to normal. It's for Linux.

## Running it

    stet build
    tmp/main --warmup 1s --deadline 2s --settle 1s python3 examples/payments.py

That takes about 40 seconds. The example has two bugs on purpose, and nothing restarts its
supervisor. This is part of the report:

    KILLED                                         RECOVERY  KNOCK-ON  DUPLICATES  STRANDED
    [1] python3 payments.py                        FAILED    0         0           0
    [2] python3 payments.py gateway                FAILED    0         0           1
    [3] python3 payments.py ledger                 0.11s     1         0           0
    [4] python3 payments.py mailer                 FAILED    0         2           0
    [5] python3 payments.py mailer (fork), 1 of 2  0.02s     0         0           0
    [5] python3 payments.py mailer (fork), 2 of 2  0.02s     0         0           0
    [6] python3 payments.py reconcile #            0.02s     0         0           0

    Killing [3] python3 payments.py ledger:
      killed: [3] python3 payments.py ledger, back at 0.11s
      fell with it: 1 of [2] python3 payments.py gateway by 0.02s, back at 0.11s

- RECOVERY is the time from the kill until the stack was normal and stayed so.
- KNOCK-ON counts the other members that died, and DUPLICATES the members too many at the worst.
- STRANDED counts the survivors that still hold a pipe to a dead partner.

A member that shows its state in its command line has one role for all of the titles that it goes
back and forth between. The list of roles shows it as `worker: idle | worker: busy (2 titles)`, and
the rest of the report uses the first of them.

Options go before the command. Each launch takes the warm-up, the deadline and the settling period.

| Option | Default | Meaning |
|-|-|-|
| `--runs N` | 3 | How many undisturbed runs to learn from, at least 2 |
| `--warmup TIME` | 2s | How long the stack needs to start |
| `--deadline TIME` | 5s | How long it has to get back to normal after a kill |
| `--settle TIME` | 2s | How long it then has to stay normal |
| `--log PATH` | | Append the stack's output to this file, in place of discarding it |

It exits with 0 if every trial recovered, 1 if any didn't, and 2 if it couldn't tell. Ctrl-C stops
the stack and prints the trials that were finished.

## What it can't see
- It sees processes and pipes, named or not. It doesn't see sockets, or whether a process does its
  work, or processes that another daemon starts for the stack, as Docker and systemd do.
- It doesn't reset the stack's files between launches, so have the command do that if it matters.
- It looks every 20 ms, and about every 100 ms for a thousand processes.
- A worker that's recycled less often than the deadline and settling period together looks steady,
  so lengthen those to cover its life.
- A command line that first appears after the warm-up and then stays is refused, with the advice to
  lengthen the warm-up. A title that changes too seldom to be seen changing back looks like this.
  For that, lengthen the deadline or the settling period until a run sees it change back.

NOTES.md has the other rules by which it judges.

## What's proved, and what's tested
Proved, for any snapshots of /proc:
- A process only joins a launch if a snapshot shows it as the child of the launch or of one of its
  descendants, and no older than that parent. That the process being signaled has joined is checked
  on every call, and each such signal names its start time as well as its pid.
- The step that picks a victim kills at most one, and only after the stack has passed the check for
  being normal.
- A reported recovery is within the deadline, and a whole settling period was watched after it. From
  then on, the counts stayed within the bounds that were learned for steady roles and their pipes.
- In a role that comes and goes, a casualty died younger than the limit learned for that role, or
  else the role's count fell for far longer than the longest undisturbed dip that was learned.
- The trials give exit code 0 only if there was at least one, and all of them recovered.

Only tested, on made-up recordings and on real stacks of up to a thousand processes:
- Reading /proc, finding the launch in it, and leaving nothing running.
- Matching processes to roles, counting them and their pipes, and learning the bounds, limits and
  dips that the proofs start from. That includes learning a role's titles, and the time for which
  a member keeps its role under an unfamiliar one.
- That every member gets a trial, that a good stack passes, and the rest of the report.

A process whose pipes this user may not read is named in the report. That's only tested on a made-up
recording.
