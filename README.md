# killwatch

killwatch tells you whether a test stack repairs itself after any one of its processes dies. You
give it the command that starts the stack, and it calls each of the stack's processes a *member*.

It first launches the stack a few times and leaves it alone, to learn its normal roles, counts and
pipe connections from /proc. Then it runs one *trial* for each member: it launches the stack again,
kills that member with SIGKILL, and watches. The report says who fell with it, who came back, and
what never returned to normal. It runs on Linux, and only kills processes that it launched.

## Running it
Build the program, and try it on the example stack:

    stet build
    tmp/main --warmup 1s --deadline 2s --settle 1s python3 examples/payments.py

That takes about 40 seconds, and exits with 1, because the example has two bugs on purpose and
nothing restarts its supervisor. The report lists the roles and the pipes, and then gives a row and
some details for each trial. This is a part of it, and your times will differ a little:

    KILLED                                         RECOVERY  KNOCK-ON  DUPLICATES  STRANDED
    [1] python3 payments.py                        FAILED    0         0           0
    [2] python3 payments.py gateway                FAILED    0         0           1
    [3] python3 payments.py ledger                 0.11s     1         0           0
    [4] python3 payments.py mailer                 FAILED    0         2           0
    [5] python3 payments.py mailer (fork), 1 of 2  0.02s     0         0           0
    [5] python3 payments.py mailer (fork), 2 of 2  0.02s     0         0           0
    [6] python3 payments.py reconcile #            0.02s     0         0           0

    Killing [3] python3 payments.py ledger:
      killed: [3] python3 payments.py ledger, back at 0.11s
      fell with it: 1 of [2] python3 payments.py gateway by 0.02s, back at 0.11s

- RECOVERY is the time from the kill until the stack was normal and stayed so.
- KNOCK-ON counts the other members that died, and DUPLICATES the members too many at the worst.
- STRANDED counts the survivors that still hold a pipe to a dead partner. A supervisor that only
  kept both ends open isn't one, for members that still have each other.
- "1 of 2" says which of a role's members was killed.

The exit code is 0 if there were trials and every one recovered, 1 if any didn't, and 2 if the
program couldn't tell. Ctrl-C stops the stack and prints the trials that were finished.

### Options
Options go before the command, and all that follows the command is passed to it.

| Option | Default | Meaning |
|-|-|-|
| `--runs N` | 3 | How many undisturbed runs to learn from, at least 2 |
| `--warmup TIME` | 2s | How long the stack needs to start |
| `--deadline TIME` | 5s | How long it has to get back to normal after a kill |
| `--settle TIME` | 2s | How long it then has to stay normal |
| `--log PATH` | | Append the stack's and the checks' output to this file, in place of discarding it |
| `--check COMMAND` | | A line for `sh -c` that exits with 0 if the stack does its work |
| `--check-timeout TIME` | 1s | How long a check may take |
| `--spare PATTERN` | | Give no trial to the roles that match. It may be given several times |

Each launch takes the warm-up, and then a *watch* as long as the deadline and the settling period
together. A trial takes longer if a job is overdue at the end, to see whether it's slow or has
stopped. With a check, a launch also waits for the first one. The stack's files aren't reset between
launches, so have the command do that if it matters.

## Sparing the members that nothing restarts
The launched command is a member too, so a supervisor that nothing restarts always fails its own
trial. Spare it, and the run can exit with 0, as this one does:

    tmp/main --warmup 1s --deadline 2s --settle 1s --spare 'sh -c *' \
      sh -c 'while :; do python3 -m http.server -b 127.0.0.1 -d examples 8642; done'

The report ends like this:

    KILLED                                    RECOVERY  KNOCK-ON  DUPLICATES  STRANDED
    [2] python3 -m http.server -b 127.0.0...  0.07s     0         0           0

    Killing [2] python3 -m http.server -b 127.0.0...:
      killed: [2] python3 -m http.server -b 127.0.0..., back at 0.07s

    Spared: [1] sh -c while :; do python3 -m http...
    The stack recovered in 1 of 1 trial.

- A pattern spares all of a role's members if it matches the whole COMMAND in the list of roles, and
  not the shortened label. `*` stands for any run of characters, or none, and any other character
  stands for itself.
- A `(fork)` note is a part of the COMMAND. In the payments example, `'*mailer'` spares the mailer,
  `'*mailer (fork)'` its two forks, and `'*mailer*'` all three.
- A role with titles is matched by each title with that note, and one is enough.
- A blank pattern is refused before any launch, and one that matches no role before any trial. Both
  exit with 2, and so does sparing that leaves no trial.
- A spared member is still watched. If it falls with another trial's victim and doesn't come back,
  that trial fails.

## Checking that the stack does its work
A stack can have all its processes back and still serve nobody. To catch that, give a check, such as
a test payment. This one asks a supervised web server for a page:

    tmp/main --warmup 1s --deadline 2s --settle 1s \
      --check 'curl -fsS -o /dev/null http://127.0.0.1:8642/' \
      sh -c 'while :; do python3 -m http.server -b 127.0.0.1 -d examples 8642; done'

The table gains a column, and the details say what went wrong:

    KILLED                                    RECOVERY  KNOCK-ON  DUPLICATES  STRANDED  BAD-CHECKS
    [1] sh -c while :; do python3 -m http...  FAILED    0         0           0         0
    [2] python3 -m http.server -b 127.0.0...  0.22s     0         0           0         1

    Killing [2] python3 -m http.server -b 127.0.0...:
      killed: [2] python3 -m http.server -b 127.0.0..., back at 0.08s
      bad checks: 1 of 25; the first ended at 0.11s and the last at 0.11s
      the last bad check ended with exit code 7, and last wrote `curl: (7) Failed to connect ...`
      the stack worked again at 0.22s

- Checks run in the tool's folder and environment, with no input, from the end of each warm-up to
  the end of the watch. Each starts 100 ms after the last one ended.
- One passes if its shell exits with 0 within the timeout. When it ends or times out, all that it
  started is killed. Its processes aren't members, but what the stack starts to serve it is.
- An undisturbed run's watch begins when its first check ends, so a process that this check makes
  the stack start, and that stays, is an ordinary member.
- A check that's under way when the watch ends is waited for. If a trial then has none that began at
  the deadline or after, one more is run.
- If one fails in an undisturbed run, there are no trials. A kill waits until the latest finished
  check has passed, and if it can't, that trial is "not tested".
- The stack works again at the end of the first passing check after the last failed one. The trial
  fails if that's never, or past the deadline. Otherwise RECOVERY is the later of that time and the
  processes' own. A passing check excuses nothing.

## How it judges
A *look* is one reading of the stack from /proc. The program looks every 20 ms, and about every
100 ms for a thousand processes. A stack has recovered if its counts of members and of pipe
connections are normal again by the deadline, and stay so for the settling period. NOTES.md has the
finer rules.

### Roles
A replacement has a new pid, so members are matched by their *roles*, which are their command lines
with the changing parts masked as `*` or `#`. A fork that keeps its parent's command line has a role
of its own, which is marked `(fork)`. The list of roles gives each one of three behaviors:
- A role is *steady* if its members lasted through every undisturbed run. In the settling period it
  may never be short or doubled, or have a member replaced, though a brief extra fork is allowed.
- It *comes and goes* if any member left, but it kept returning to some count. Its dips and peaks
  are compared with the undisturbed ones.
- Any other role is *rare or brief*, and is neither killed nor missed.

A steady role's members take their turns by descent. Where two members' lines of ancestors part, the
branch that started first goes first, so one parent's children go oldest first.

### Titles
A member that shows its state in its command line has one role for all of the titles that it goes
back and forth between. The list of roles shows it as `worker: idle | worker: busy (2 titles)`, and
the rest of the report uses the first of them.

### Unfamiliar processes
Processes that the undisturbed runs never had are *unfamiliar*, and are taken all together. A *stay*
is an unbroken stretch of looks that each find at least one of them. From the deadline to the end of
the watch they get one stay, of 250 ms at most, and one that's under way at the deadline is that
one. A longer stay or a second fails the trial, so an endless retry loop is no recovery:

    Killing [2] ledger 309:
      killed: [2] ledger 309, back at 0.02s
      unfamiliar after the deadline: 4 of [3] reconnect 0.2
      not normal: unfamiliar processes came back at 2.53s; after the deadline they get one stay of 250ms

The details name and count them in a trial that passes too. A helper that an undisturbed look
caught, such as a quick health check, is left out of this.

### Averages
A role that comes and goes also has to keep up its average count, by time. That's taken over every
stretch of an undisturbed run that's as long as the settling period. A trial fails if its average
over the settling period is below the lowest of those by more than their range plus half a member.
The details give that average, and then that of the whole undisturbed runs:

    not normal: [2] job 0.8, 5.6 on average and usually 6.4

## Limits
### A broken stack can pass
Only a check shows whether work gets done, so giving one is the best way around these.
- The program sees processes and pipes, named or not. It doesn't see sockets, or processes that
  another daemon starts for the stack, as Docker and systemd do.
- A member that's there but stuck counts as healthy, such as a replacement that's stopped by
  SIGSTOP, or a job that hangs for good while no other is started.
- A replacement with a wrong number, such as `ledger --port 0` for `ledger --port 8000`, takes the
  vacant role. Look for a `renumbered` line in the details.
- A crash loop passes in a role that comes and goes, if each job is replaced at once.
- Two kinds of worker that share an idle title are one role, so one can stand in for the other. Put
  the kind in each of their titles.
- A title that's only an id is learned as `worker: *`, and a worker that's stuck in
  `worker: reconnecting` then passes. Put a word before the id, as in `worker: job ID`.
- A rare role's masked word can hide a retry loop. If only some undisturbed runs have `python3
  app.py cron`, its role is `python3 app.py *`, and a loop of `python3 app.py reconnect` is then
  familiar.
- A retry loop can also pass if its gaps are long beside the settling period, so lengthen that. One
  whose processes are gone before they're 50 ms old isn't seen at all.
- A role that comes and goes is only missed once it has been short for three times its longest
  undisturbed gap, and 250 ms more. It's waited for if it's already late when the settling period
  ends, so make that period longer than its gaps.
- Uneven timing can hide a pool's lost worker, since it widens the range of the averages.
- Shards keep their roles when a number that they all share changes, such as the time of the launch.
  But if the numbers that tell them apart change too, they can be mistaken for each other. So can
  they if the shared number changes partway through an undisturbed launch. That can also fail a good
  stack, or kill the wrong shard.
- An outage between two checks is missed.

### A good stack can fail, or be refused
- A command line that first appears after the warm-up and then stays is refused, with the advice to
  lengthen the warm-up. A title that changes too seldom to be seen changing back looks like this.
  For that, lengthen the deadline or the settling period until a run sees it change back.
- A process that a later check than the first makes the stack start, and that then stays, is refused
  in the same way. So is one that only appears over 50 ms after the first check has ended. Have the
  command start it, or have the first check cause it and wait for it.
- A worker that's recycled less often than the deadline and settling period together looks steady,
  so lengthen those to cover its life.
- A kill that shifts a healthy pool's timing can fail it, as when two workers' rests come to
  overlap. Longer times may not help, but you can spare the pool's role.
- Where workers differ only in a number, a replacement that gets another worker's number is a
  duplicate of that one. This fails the `spawn` pool of Python's multiprocessing, whose workers
  differ in `pipe_handle=14`. Use its `fork` pool in the test stack, or spare the workers.
- Steady workers with random hex ids, as in `worker --id 3fa9c2d1`, are split into several roles or
  refused, by chance. Number them in order, or keep the ids out of their command lines.
- A job that's replaced at once is listed as `sleep 0.7` or as `sleep #.#` by chance, and a pattern
  that's copied from the list is then sometimes refused. Spare it by `sleep *`.
- Sparing a member doesn't excuse it. If it falls with a victim and stays away, that trial fails, so
  leave such a member out of the test stack.
- If the program is held up for over two seconds, as by Ctrl-Z, that trial is "not tested". In an
  undisturbed run, it gives up. The same goes if it's held up past a check's timeout, and can't tell
  whether the check passed in time.
- A keeper process, `stet-exec`, tracks each launch and each check. If a launch's keeper is killed,
  the launched command dies with it, and the stack is blamed for that. Run the trials again.

### A member can miss its turn
- A job that's away for over a third of a run at a time is "rare or brief", and is neither killed
  nor missed. Lengthen the deadline or the settling period to have it checked.
- A role only gets a trial for each member that it usually has. If three shards rest between their
  jobs, and two are usually running, one shard may never be killed.
- Like members can't be told apart if their branches themselves start in a changing order. One may
  then be killed twice, and another never. Start them in a fixed order, or give them different
  command lines.
- If a job is itself a fork, and ends within 250 ms of forking, its own fork looks like a daemon and
  takes its place in the tree. The job's trial may then kill that fork, unless the forks are spared.

### Other rough edges
- A shortened label can lose what tells two roles apart. Look up its number, such as `[3]`, in the
  list of roles, which has the whole command.
- A check that leaves a process behind puts a line from the runtime on standard error, which begins
  with `Exec:`. It doesn't change the verdict, and you can avoid it by having the check wait.
- `--log /dev/stderr` and `--log >(…)` are refused, with a line of advice that's meant for a
  programmer. Give a file or a named pipe.
- A second Ctrl-C loses the finished trials, if it comes while a member is slow to stop. Press it
  once, and wait a few seconds.
- If a keeper is killed with SIGKILL, a process that's orphaned before a look has found it is left
  running. If this program is killed too, all of them are.

## What's proved, and what's tested
In short, the rules for who may be killed and for what's called a recovery are proved, given what
was recorded. Reading /proc, giving each process its role, stopping the stack and wording the report
are only tested. `stet prove` checks the proofs, and `stet test --scripts` runs the tests.

The proofs say nothing of what happened between two looks, and they take each process's role as
given. The limits above say where giving it the right role can go wrong. Then a spared member can be
killed, another can miss its turn, and a broken stack can pass.

**Who is killed**
- A process only joins a launch if /proc shows it as the child of the launch or of one of its
  descendants, and no older than that parent. A signal to a member names its start time as well as
  its pid.
- Each role that isn't spared gets one trial for each member that it usually has, unless the run is
  cut short. It usually has at least its steady members, and at least the fewest that any
  undisturbed look found, if those runs lasted 50 ms or more. Each trial has a launch of its own.
- A role is spared if a pattern matches it, and only then, and no trial is begun for it. The
  patterns are refused if one matches no role, and only then. Whether a pattern matches a role is
  only tested.
- A trial kills at most one member, and has no verdict if it kills none. It only kills after a look
  that found no steady member or connection missing, and no more of anything than an undisturbed run
  had.
- The victim has the trial's role at that look. The trial "2 of 3" kills the second member in that
  role, unless the role comes and goes and its forks are spared.
- That counts a steady role's members in the order of the lines of ancestors that were recorded for
  them, with any beyond its steady ones last. Recording those lines is only tested.
- With a check, a trial only kills while the latest recorded check is one that passed.
- The trials give exit code 0 only if there was at least one, and all of them recovered.

**What's counted**
- No look is recorded more than two seconds after the one before it.
- A process that was 50 ms old or more is never left out as too brief. One that's caught with no
  command line may still be left out, by a rule that's only tested.
- The rules for titles and roles never add or drop a process or a pipe. A member that shows
  unfamiliar titles is excused for their first 250 ms at most.
- The counts of members, connections, writers and readers are those of the processes and pipes that
  were seen. No dip or peak in a count is lost.

**What's normal**
- A role's *minimum* is the number of members that lasted through each undisturbed run, or 0 if any
  left after more than 250 ms in the role. A role is *steady* if its minimum is above 0.
- That's a steady role's *maximum* too, unless it's a role of forks or some look found another
  number. Nothing else has a maximum.
- The minimum for the connections between two steady roles is the fewest that any look found.
- The longest dips and peaks that are learned are those of the undisturbed runs, to within a look at
  each end.

**What's called a recovery**
- It's within the deadline, and a whole settling period was watched after it. By then the victim's
  role was back to its count from before the kill, or to its usual one.
- From then on, no look found a count below its minimum or above its maximum, and no steady member
  was replaced. Other members may be replaced at any rate, so a crash loop among them can pass.
- Nor did a count stay below or above its usual one for more than three times its longest
  undisturbed dip or peak, plus 250 ms. No unfamiliar role stayed filled for more than 250 ms.
- No role that comes and goes was short on average in the settling period, by the rule above. Each
  change in its count is dated between the two looks around it, and just where is only tested.
- If the settling period ended in a dip or peak that was already 250 ms longer than any undisturbed
  one, the count was then seen to turn back. This is only for counts that normally rise and fall.
- From the deadline on, the unfamiliar processes had one stay at most, of 250 ms at most. A trial is
  only said to break that rule if they had more.
- A process counts as unfamiliar if it never has a role of the undisturbed runs or a helper's
  command line, and it never counts at a look at which it has either.

**What checks do to that,** given the times and endings that were recorded for them
- With a check, there's no recovery unless one that began at the deadline or after passed, and none
  that ended then or later failed.
- A trial that the processes fail stays failed. If no check failed, the verdict is unchanged.
- Checks only put a recovery off to the end of the one that followed the last failure, and they only
  fail a trial if that's never, or past the deadline.

**Who is blamed**
- A role that comes and goes only has casualties if a member was gone at a younger age than any that
  left undisturbed, or if its count stayed low for longer than a recovery allows.

**Checked at run time:** that the process being signaled has joined the launch, that looks are
recorded in order, and that a trial was watched for its full length. With a check, also that checks
are recorded in order, and that a trial's last one began at the deadline or after.

**Only tested,** on made-up recordings and on real stacks of up to a thousand processes:
- Reading /proc, finding the launch in it, and working out a process's age.
- That the proved code is handed what was really seen, in the undisturbed runs and in the trials,
  and the deadline and settling period that you gave.
- That nothing is left running. It's proved only that the step which stops a launch or a check is
  called, unless the program panics or is killed.
- When checks run, how they're timed and how they ended, which of them count in a trial, their
  output, that their processes aren't taken for members, that one which fails undisturbed stops the
  run, and that an undisturbed watch begins after the first.
- That a fork which has lost its parent keeps its role, and isn't killed in that parent's place.
- That a member has the same number in each launch, and that shards keep their roles when a number
  that they share changes.
- That a pool only fails for its average if it's short by the rule, and the averages that are shown.
- Which role a process gets. That includes learning titles, which of them are familiar, that they
  never fail a good stack, and that an unfamiliar process keeps one role as its title changes.
- Which command lines are helpers', and that a member that's caught as it starts or ends isn't
  taken for something unfamiliar.
- Which stacks are refused, which counts rise and fall, and that an overdue job is given its time.
- The usual count of a role that's sometimes below it, and that each place in a role is a different
  member.
- That a good stack passes, that real casualties are found, the duplicates, the stranded survivors,
  the unfamiliar processes that the details name, and the rest of the report.

A process whose pipes this user may not read is named in the report. That's only tested on a made-up
recording.

slow/pools.py tries real pools with the default times. It takes 90 seconds, so `stet test` leaves it
out. Run it with `stet build && PROGRAM=tmp/main slow/pools.py`.
