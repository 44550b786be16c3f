# Notes

## Open questions about the spec
- **Does a survivor that holds a dead partner's pipe spoil a recovery?** The spec only asks that
  counts and connections hold. So such a survivor is always reported, but by itself it doesn't fail
  the trial.
- **Is a supervisor that keeps both ends of a pipe a partner of the members that use it?** Its
  connections are counted, so a replacement has to hold both ends again. But its death strands no
  member that still has another across from it, unless that one holds both ends too.
- **Is a process that the undisturbed runs never showed a fault?** It's taken to be one, since its
  original count is zero.
- **May a trial pass while a role that comes and goes is away?** It may, if at the end of the
  settling period it's no more than 250 ms later than it ever was undisturbed. So a job that stops
  just before then can pass. The alternative is to wait for every such role to return, in every
  trial.
- **May a run exit with 0 though a rare or brief role was never killed or missed?** It may, and the
  report says so. That includes a job that's away for over a third of a run at a time. The
  alternative is exit code 2 for every stack that has one.
- **Is an endless retry loop a fault, if its processes are brief?** It's taken to be one only if an
  unfamiliar role stays filled for over 250 ms. A loop with gaps, or of different programs, passes.
  The alternative is to fail any unfamiliar process in the settling period.
- **Whose replacement is `worker 9`, if `worker 1` is steady and other `worker #` come and go?**
  It's taken for one of the others, so the trial of `worker 1` fails. Otherwise a passing job could
  hide a missing member.
- **Should a connection that only some undisturbed runs have be required?** It isn't, since a stack
  may choose its partners at random. The alternative is to refuse the stack, as for a role.
- **Is the launched command itself a member?** It's taken to be one, so a stack whose top
  supervisor has nobody to restart it fails that one trial.
- **Do a master and its forks share a role if they share a title?** They're taken not to, as with
  any other command line, or an extra worker could hide a missing master.

## Rules that must always hold
1. Nothing is killed but processes that descend from the tool's own launch, even if a process ID is
   reused.
2. Each trial kills one member of a fresh, normal launch, and every member gets its turn.
3. My stack isn't called recovered unless its original role counts and connections held for the
   whole settling period.
4. A worker that routinely comes and goes isn't called a casualty without evidence from the
   undisturbed runs.
5. Nothing that the tool launched is left running when it ends, however it ends.
6. My stack is never failed or refused because a member moves between titles that it also moved
   between undisturbed.
7. A missing, doubled or disconnected member fails the trial, whichever title it shows.

## Other rules
Roles
- A role is a command line. Words that differed between the undisturbed runs are masked as `*`, and
  for members that come and go, numbers are masked as `#`. Where every run had a word of its own, an
  unfamiliar word is `*` even if it's a number.
- A fork that keeps its parent's command line has a role of its own, and keeps it if it's orphaned.
  But where only forks had a command line undisturbed, a process that gets it by exec is a daemon's
  launcher, and its forks move up when it leaves.
- A newcomer whose command line differs from a vacant role's only in its numbers takes that role,
  and the report says so. If none is vacant, it's a duplicate.
- Unfamiliar processes share a role if they differ only in words that have digits. It's named for
  the first of them.
- A process that changes its command line changes its role, unless it moves between that role's
  titles, or from one unfamiliar command line to another. A zombie is dead.
- A process that's younger than 50 ms when it's last seen is ignored.

Titles
- A role's *titles* are the command lines that an undisturbed member went back and forth between.
  One that it only started with, or only ended up in, isn't among them, and nor is a command line
  that's empty for a moment.
- A member that lives through a run, and changes the numbers in its command line at least twice, has
  those as titles too.
- If the members live through their runs, one may show a change and another the change back. A
  member that comes and goes has to show both itself.
- Any of the titles fills the role, and members that share a title share a role. The role is named
  for the one that was shown the longest.
- A number in a title is masked as `#`, unless all of the member's titles have it, as in
  `shard 1: idle`, or the member came back to that very title.
- A word that only some runs caught in a title isn't masked as `*`, unless it has a digit, or some
  process showed it all its life, or every run had a word of its own there.
- A member with titles keeps its role for the first 250 ms of a stay in titles that no undisturbed
  run had. A title that was only seen in a run's first or last 250 ms, and wasn't seen to change
  back, counts as one of those. Another role's command line takes effect at once.
- Any other member keeps its role through an unfamiliar title that's seen for under 50 ms, if it
  then changes back or the watch ends. The undisturbed runs may have missed one so brief.

What's normal
- A role is *steady* if its members lasted through every undisturbed run. It *comes and goes* if
  any left but it kept returning to some count, and is otherwise *rare or brief*.
- There are no trials if the stack ends by itself, if a role or a connection between steady roles
  first appears after the warm-up and stays, or if a steady role's count differs between runs. Nor
  are there if a member lasts through one run and is gone for good in another, and its role never
  gains one.
- A connection is one writer and one other reader of one pipe. The number of connections between
  two roles has to hold, and so do the numbers of writers and of readers in them.
- A steady role may never be short or doubled, and a steady connection may never be missing. Any
  other dip or surplus, such as extra forks or an unfamiliar process, is abnormal once it has lasted
  three times as long as the longest undisturbed one, and 250 ms more.

Trials
- A role gets a trial for each member that it usually has, oldest first. A rare or brief one gets
  none.
- A launch gets the deadline and the settling period to look normal with its victim present, and
  with no more of anything than an undisturbed run had. Otherwise the trial is "not tested".
- The stack has to be normal from the deadline to the end of the watch, with no steady member
  replaced in that time. The victim's role has to have made up for it by the deadline.
- The watch ends with the settling period, unless a dip or a surplus is by then 250 ms longer than
  any undisturbed one. It then goes on until that would be abnormal. This is only for a count that
  both rose and fell undisturbed.
- In a role that comes and goes, if at least three undisturbed exits came at about the same age, a
  casualty is a member that died well below that age. One that died well above it, or at any age if
  there's no such pattern, is a casualty if the role was abnormally short of it.
- A survivor is stranded if it holds the pipe through the settling period with nobody of the dead
  partner's role on the other side. If the dead one held both ends, any member that holds only the
  other side will do.
- After each launch, every member gets SIGTERM, and SIGKILL two seconds later.
