# Notes

## Open questions about the spec
- **Does a survivor that holds a dead partner's pipe spoil a recovery?** The spec only asks that
  counts and connections hold. So such a survivor is always reported, but by itself it doesn't fail
  the trial.
- **Is a process that the undisturbed runs never showed a fault?** It's taken to be one, since its
  original count is zero.
- **Is the launched command itself a member?** It's taken to be one, so a stack whose top
  supervisor has nobody to restart it fails that one trial.

## Rules that must always hold
1. Nothing is killed but processes that descend from the tool's own launch, even if a process ID is
   reused.
2. Each trial kills one member of a fresh, normal launch, and every member gets its turn.
3. My stack isn't called recovered unless its original role counts and connections held for the
   whole settling period.
4. A worker that routinely comes and goes isn't called a casualty without evidence from the
   undisturbed runs.
5. Nothing that the tool launched is left running when it ends, however it ends.
