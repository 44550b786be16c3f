// Follows a trial's unfamiliar processes, all together.
