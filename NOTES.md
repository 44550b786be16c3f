# Notes

## Rules that must always hold
1. Nothing is killed but processes that descend from the tool's own launch of the stack or of a
   check, even if a process ID is reused.
2. Each trial kills the one member that its row names, in a fresh, normal launch, and never one that
   I spared. Every other member gets its turn, within README.md's limits.
3. My stack isn't called recovered unless its original role counts and connections held for the
   whole settling period. So a missing, doubled or disconnected member fails the trial, whichever
   title it shows, and so does a pool that's short on average, by README.md's rule.
4. A worker that routinely comes and goes isn't called a casualty without evidence from the
   undisturbed runs.
5. Nothing that the tool launched, for the stack or for a check, is left running when it ends,
   however it ends. A check's processes are never taken for members.
6. My stack is never failed or refused because a member moves between titles that it also moved
   between undisturbed.
7. My stack isn't called recovered if unfamiliar processes come back again, or stay for over 250 ms
   between them, after the deadline. It never fails this rule for a job or helper that the
   undisturbed runs also showed, or for a member that's caught as it starts or ends.
8. With a check, my stack isn't called recovered unless one that began at the deadline or after
   passed, and none that ended then or later failed. A passing check excuses nothing else.
9. The exit code is 0 only if at least one trial was run, and all of them recovered.
10. A change in a number that my shards all share changes no victim and no verdict, within
    README.md's limits.

## Other rules
Roles
- Words that differed between the undisturbed runs are masked as `*`. Where every run had a word of
  its own, an unfamiliar word is `*` even if it's a number.
- A role that's filled at every undisturbed look keeps its numbers, even if its members come and go.
  In any other role, numbers are masked as `#`.
- Numbers in the first word count like any others. But a first word that never varied undisturbed is
  listed as it is, so `python3` keeps its 3.
- A fork keeps its role if it's orphaned. So a master and its forks have separate roles, even if
  they share a title, and even if the master left during the warm-up. But where only forks had a
  command line undisturbed, a process that gets it by exec is a daemon's launcher, and its forks
  move up when it leaves.
- Any other fork also moves up if its parent leaves within 250 ms, or if it starts a session in that
  time. But none becomes a job: where undisturbed processes got a command line by exec, and left
  when they were over 250 ms old, one that has it without an exec is always a fork.
- Among roles that differ only in their numbers, one that they all share says nothing about which is
  which, and nor does one that changed within a role undisturbed. A member whose other numbers are
  those of one role has that role, vacant or not, and is reported as renumbered.
- A shared number that changes between the undisturbed runs is masked, but a number in the same word
  that tells the members apart isn't, as in `shard-1-#`.
- Any other newcomer whose command line differs from a vacant role's only in its numbers takes that
  role, and the report says so. If none is vacant, it's a duplicate.
- Where `worker 1` is steady among other `worker #` that come and go, a renumbered replacement is
  taken for one of the others, and fails the trial.
- Unfamiliar processes share a role if they differ only in words that have digits. It's named for
  the first of them.
- A process that changes its command line changes its role, unless it moves between that role's
  titles, or from one unfamiliar command line to another. A zombie is dead.
- A process that's younger than 50 ms when it's last seen is ignored.
- A process that has no command line for up to 250 ms as it starts or ends is counted under the one
  that it gets next, or else the one that it had. Longer is a change of command line like any other.
- A process that never has a command line gets a role in brackets, such as `[sleep]`. But it's
  ignored if just one look found it, or just those in a watch's first or last 250 ms, unless others
  of that name were seen for longer and left. A trial's first look is taken as it is.

Titles
- A role's *titles* are the command lines that an undisturbed member went back and forth between.
  One that it only started with, or only ended up in, isn't among them, and nor is a command line
  that's empty for a moment.
- A member that lives through a run, and changes the numbers in its command line at least twice, has
  those as titles too.
- If the members live through their runs, one may show a change and another the change back. A
  member that comes and goes has to show both itself.
- Any of the titles fills the role, and members that share a title share a role. The role is named
  for the one that was shown the longest.
- A number in a title is masked as `#`, unless all of the member's titles have it, as in
  `shard 1: idle`, or the member came back to that very title.
- A word that only some runs caught in a title isn't masked as `*`, unless it has a digit, or some
  process showed it all its life, or every run had a word of its own there.
- A member with titles keeps its role for the first 250 ms of a stay in titles that no undisturbed
  run had. A title that was only seen in a run's first or last 250 ms, and wasn't seen to change
  back, counts as one of those. Another role's command line takes effect at once.
- Any other member keeps its role through an unfamiliar title that's seen for under 50 ms, if it
  then changes back or the watch ends. The undisturbed runs may have missed one so brief.

Unfamiliar processes
- Before the deadline, an unfamiliar role that stays filled for over 250 ms only delays the
  recovery.
- A stay lasts from its first look to its last, and counts if that last look is at the deadline or
  after it. So one from 1.8s to 2.1s fails a deadline of 2s.
- A *helper* has a command line that an undisturbed look caught in a process too young to count.
  It's in no stay and isn't named, but its role may still not stay filled for over 250 ms.
- A helper's numbers may differ, unless several runs caught it and it never had others. So may a
  word that differs from launch to launch. What a process shows between its fork and its own command
  line makes no helper.
- A process that's familiar at some look is in no stay, if it's otherwise only a fork that hasn't
  run exec, or is seen under other command lines for less than 50 ms.

What's normal
- There are no trials if the stack ends by itself, if a role or a connection between steady roles
  first appears after the warm-up and stays, or if a steady role's count differs between runs. Nor
  are there if a member lasts through one run and is gone for good in another, and its role never
  gains one. With a check, read "after the first check" for "after the warm-up".
- A connection is one writer and one other reader of one pipe. The number of connections between
  two roles has to hold, and so do the numbers of writers and of readers in them.
- A connection that only some undisturbed runs have isn't required.
- A restarted supervisor has to hold both ends of a kept pipe again.
- For an average, a rise in a count is dated by the newcomer's start time, and a fall is put halfway
  between two looks. Only the settling period counts, even if the watch goes on.

Trials
- When a steady role's members are numbered by descent, a process's parent is the one that it has
  when it's 50 ms old, even if that later leaves. So daemons whose launchers leave at once go oldest
  first, as the members of any other role do.
- A launch gets the deadline and the settling period to look normal with its victim present, and
  with no more of anything than an undisturbed run had. Otherwise the trial is "not tested".
- The watch ends with the settling period, unless a dip or a surplus is by then 250 ms longer than
  any undisturbed one. It then goes on until that would be abnormal. This is only for a count that
  both rose and fell undisturbed. So a job that stops just before the settling period ends can pass.
- In a role that comes and goes, if at least three undisturbed exits came at about the same age, a
  casualty is a member that died well below that age. One that died well above it, or at any age if
  there's no such pattern, is a casualty if the role was abnormally short of it.
- A survivor is stranded if it holds the pipe through the settling period with nobody of the dead
  partner's role on the other side. If the dead one held both ends, any member that holds only the
  other side will do.
- A stranded survivor alone doesn't fail a trial.
- After each launch, every member gets SIGTERM, and SIGKILL two seconds later.

Sparing
- A pattern is matched against what the list of roles shows, so a masked number is `#`, and a
  control character is U+FFFD. Capitals and spaces count.
- The refusal quotes every pattern that matches no role.
- A rare or brief role can be spared, and gets its line. But if no undisturbed run catches it, its
  pattern is refused.
- A fork that has moved up can look like its parent. So if a role comes and goes and its forks are
  spared, its victims are taken from the members that have run exec or start after the trial's first
  look, and weren't seen as those forks. If there are too few in time, the trial is "not tested".

Checks
- A check that can't be started has failed. Like the stack, it gets no `STET_` variables.
- An undisturbed run's first look is 50 ms after its first check ends, and so before the second
  check, to let what was just started get its own command line.
- An undisturbed run ends at its first failed check.
- The tool can't tell whether a check passed in time if it finds exit code 0 over 50 ms after the
  timeout.
- A check that outlasts the deadline and the settling period together leaves every trial "not
  tested". One that's under way when the tool gives up is killed.
- A check that's under way at the kill counts in the trial.
- Checks go on while a watch is lengthened for an overdue job. The looks end with the watch, even if
  a check is still waited for.
- A check whose keeper is killed has failed, by signal 9.
- A check's two outputs are read as one. Its last line is shown without the spaces around it.
- If a check's output can't be added to the log, the tool stops with exit code 2.
