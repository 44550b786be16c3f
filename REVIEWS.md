# Reviews

## 2027-01-09, at 116ebea
Every run had `--warmup 1s --deadline 2s --settle 1s`, and used the built program on real processes.
`ledger` is a copy of `sleep`.

These held: sparing on the payments example and on README.md's web server with its check; patterns
and commands with control characters, `?`, `\`, `[`, and bytes that aren't UTF-8; 1,001 spared roles
(17 s); checks that hang, leave a child or kill their own group; a log that's a folder or a full
disk; the tool inside itself; and SIGTERM and SIGKILL during a check, which left nothing running. I
didn't try pipes that the user may not read, or a killed keeper.

### Bugs, worst first

**1. If a number in the command lines changes after the undisturbed runs, members get each other's
roles. A broken stack exits with 0, and a spared member is killed.** I saw all of this with a real
`%H%M` stamp, when the minute turned during the run. This shards.sh does the same on demand. Remove
the file `launches` before each run.

    echo >> launches; at=1447 order="1 2"
    if (( $(wc -l < launches) > 3 )); then at=1448 order=${ORDER:-1 2}; fi
    shard() { (exec -a "shard $1 --started $at" sleep inf); echo "shard $1 ended with $?"; }
    for n in $order; do { shard $n; shard ${AGAIN:-$n}; } & sleep 0.1; done; wait

- `AGAIN=2 tmp/main --spare 'bash shards.sh*' bash shards.sh` replaces shard 1 with a second shard 2.
  That trial has to fail, by rules 3 and 7, and does if the stamp stays the same. The program said
  `shard 1 … back at 0.02s`, no duplicates, and `recovered in 2 of 2 trials`, and exited with 0. Its
  details count the surviving shard 2, which is no newcomer, as a renumbered shard 1.
- `ORDER='2 1' tmp/main --log log --spare 'bash shards.sh*' --spare 'shard 1 *' bash shards.sh`
  starts the shards in the other order, as a race would. Shard 2 has to be the victim, by rules 2
  and 13. The log says `shard 1 ended with 137`, and shard 2 was never killed. The report says
  `Killing [4] shard 2` and `Spared: [3] shard 1`, and the exit code is 0.
- With a pipe from shard 1 to shard 2, and a supervisor that restarts each correctly on that pipe,
  shard 1's trial has to recover, and does if the stamp stays the same. It was FAILED, with 2
  stranded.

**2. A healthy pool of Python's standard library fails.** The stack is this pool.py, under Python
3.11, with `--spare '*pool.py' --spare '*resource_tracker*'`:

    import multiprocessing, time
    if __name__ == "__main__":
        pool = multiprocessing.get_context("spawn").Pool(3)
        time.sleep(999)

The workers differ only in a descriptor's number, `pipe_handle=12`, `14` and `16`, and the pool
replaces each at once. All three trials should recover, since the count and the pipes are back, and
NOTES.md gives a vacant role to a newcomer that differs from it only in its numbers. But the first
worker's replacement happens to get `pipe_handle=14`. That trial was FAILED, with `never came back`,
1 duplicate and 2 stranded, and the exit code was 1. The second's got `15`, and recovered. A second
`shard 2` looks much the same and has to fail, so the owner may have to choose a rule.

**3. Workers that are numbered in their first word are failed or refused.** The stack is
`bash -c 'while :; do n=$((n+1)); (exec -a worker-$n sleep inf); done'`, with `--spare 'bash -c *'`.
`worker-2` differs from the vacant `worker-1` only in its number, so by NOTES.md it takes that role,
and the exit code is 0. That's what happens with `"worker $n"`. The program said FAILED and
`never came back`, called `worker-2` unfamiliar, and exited with 1. With `sleep 0.7`, these workers
routinely come and go, but the stack was refused: `` `worker-6 #.#` started after the warm-up and
stayed``.

**4. A pool with random hex ids is refused, or split into roles, by chance.** The stack is
`bash -c 'for i in $(seq 40); do (exec -a "worker --id $(printf %08x $SRANDOM)" sleep inf) & done;
wait'`. Words that differ between runs are masked as `*`, so that's 40 of `worker --id * inf` every
time. Just 2 of 10 runs said so. Three exited with 2 and `no one normal state: it kept 38 of … in
one run and 39 in another`, though it always has 40. Five listed extra roles, such as one of
`worker --id #c# inf`.

**5. The same `--spare` on the same stack is accepted or refused by chance.** The stack is
`sh -c 'while :; do ledger 999; done & while :; do sleep 0.7; done'`, with `--spare 'sh -c *' --spare
'sleep #.#'`. NOTES.md says that numbers are masked for members that come and go, so the role is
`sleep #.#`, and the exit code is 0. That held in 5 of 10 runs. The other five listed
`comes and goes  sleep 0.7`, refused the pattern, and exited with 2. So a pattern that's copied from
the list of roles makes CI flaky.

### For the owner to decide
I saw each of these. README.md or NOTES.md names or allows them, but they could hurt a user.
- **A crash loop in a role that comes and goes is a recovery.** After the ledger's kill, every job
  that had lived for 0.8 s was killed at 0.1 s and replaced at once, to the end of the watch. The
  report had 1 knock-on and `back at 0.02s`, and the exit code was 0. README.md's limits omit this.
- **A job's trial can kill its orphaned fork, and still count as the job's recovery.** With
  test/orphaning_stack.py and only the boss spared, no job was killed in either of two runs, but the
  job's row said `0.02s`. One fork's trial was "not tested" both times, so this good stack exits
  with 2. That falls short of rule 2.
- **A replacement with a wrong number is a recovery.** `ledger --port 0` for `ledger --port 8000`
  exits with 0, with only a `renumbered` line. So does a replacement that's stopped by SIGSTOP, with
  no line at all. Only a check would catch either.
- **Three kinds of endless retry loop exit with 0:** one whose processes live for 10 ms, one with
  gaps of 2 s, and `python3 app.py reconnect` after one undisturbed run had `python3 app.py cron`.
  Only the second is mentioned in the details.
- **A spared tailer that falls with the ledger fails the ledger's trial,** though the ticket says
  that a spared member "isn't held against the stack". This is NOTES.md's first open question.

## 2027-01-09, at 0a801f1
This one left the naming of roles alone, and looked at who is killed, at pools whose members come
and go, and at launching and stopping. The bugs had the default times unless others are given.
`ledger` and `job` are copies of `sleep`.

These held: the stack's arguments, environment and limits; its two seconds after SIGTERM;
`kill -9 0` in the stack; `nohup`, closed streams and an ignored SIGCHLD; Ctrl-C, Ctrl-\ and a
hang-up on a real terminal, which left nothing running; a log behind a link; odd descriptors, such
as a dead process's /proc files; pipes that can't be read (as root without CAP_SYS_PTRACE); short
jobs that could end before their kill (71 trials, each a real kill); 1,000 members, or 300 roles, on
one named pipe (under a minute); and healthy stacks of `make -j`, `xargs -P`, Perl, Java and
Python's forking pool. I didn't try a stack that changes its user.

### Bugs, worst first

**1. A pool that never replaces a dead worker exits with 0.** Each thread of this pool.py ends for
good when its job is killed:

    import subprocess, threading, time
    def lane():
        while True:
            subprocess.run(["job", "0.8"], check=True); time.sleep(0.2)
    for _ in range(8):
        threading.Thread(target=lane).start(); time.sleep(0.125)

Run `tmp/main --log log --spare '*pool.py' python3 pool.py`. Every trial has to fail, since SPEC.md
and rules 3 and 7 require the original counts. The pool goes back and forth between 6 and 7 jobs
undisturbed, and between 5 and 6 from the kill on. The log has a dead thread for each trial, but the
program said `back at 0.05s` or sooner and `recovered in 6 of 6 trials`, and exited with 0, in 5 of
5 runs. `--runs 5 --deadline 10s --settle 10s` gave the same.

It doesn't take even timing, or a large pool. With 16 threads, jobs of 0.3 to 1.5 s and rests of up
to 0.5 s at random, 21 of 29 such trials passed, and one of the two runs exited with 0. With three
threads that start 0.2 s apart, and run `reconcile --shard N` for 0.4 s with rests of 0.2 s, shard 3
was killed and never ran again, and 2 of 3 runs exited with 0.

**2. Where members of one role start at the same time, one is killed twice and another never. A
broken stack exits with 0 by chance.** This lane.py restarts its ledger in lane a, but not in b:

    import os, subprocess, time
    while subprocess.run(["ledger", "999"]).returncode == -9:
        print("killed in", os.environ["LANE"], flush=True)
        if os.environ["LANE"] == "b": time.sleep(999)

    tmp/main --warmup 1s --deadline 2s --settle 1s --log log --spare '*lane.py*' \
      sh -c 'LANE=a python3 lane.py & LANE=b python3 lane.py & wait'

By SPEC.md and rule 2, each ledger gets its turn, so the log has `a` and `b`, one trial fails, and
the exit code is 1. That happened in just 7 of 20 runs, on an idle machine. Three killed a's ledger
twice, said `recovered in 2 of 2 trials`, and exited with 0. Ten killed b's twice, and said
`0 of 2`. Each report has the rows `1 of 2` and `2 of 2`, and no warning. The ledgers are steady,
and their role is right.

### For the owner to decide
I saw each of these. README.md or NOTES.md allows them or is silent, but they could hurt a user.
- **A healthy pool fails if the kill shifts its workers' timing.** Two threads start 0.5 s apart,
  and each runs `job 1` and rests for 0.4 s, however the job ended. After one kill their rests
  overlap, which they never did undisturbed. With `--warmup 1500ms` that trial was FAILED, as
  `unsettled`, in 7 of 7 runs, three of them with `--deadline 10s --settle 5s`. With the default
  warm-up, 7 of 7 passed. A stricter rule for bug 1 could make this worse.
- **A job that hangs for good is a recovery.** Each job had taken 0.3 s. After the ledger's kill the
  next one never ended, and the exit code was 0, with no line about it.
- **A job that rests can miss its turn.** Three shards that each run for 0.8 s and rest for 0.4 s
  usually have two jobs, and so got two trials. Shard 3 wasn't killed in any of 6 runs.
- **A killed keeper is blamed on the stack.** SIGKILL to `stet-exec` during a trial also ended the
  launched command, which was reported as `fell with it`. The trial was FAILED, and not "not
  tested".
- **A second Ctrl-C loses the finished trials,** if it comes while a member is slow to stop.
- **`--log /dev/stderr` and `--log >(…)` are refused,** with
  `the command couldn't be started, or its log opened` and a line of advice that's meant for a
  programmer.
