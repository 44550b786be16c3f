// Runs the stack, either undisturbed or with one kill, and records it.
import cores
import tasks
import unix
import ./baseline { Baseline }
import ./checker { Checker, MissedTimeout }
import ./checks { Sample }
import ./killing
import ./launch { Launch, Stack, uptime }
import ./lineage { ProcessId }
import ./recording { Member, Recording, glimpse, longest_gap, look_interval }
import ./roles { RoleId, Scene }
import ./schedule { CheckSchedule, Schedule }
import ./trial { Findings, Obstacle, Target, Trial }
import ./verdict { Allowance, Observation }
import ./victims { Chooser }
import ./waiting { Interrupted }

// Undisturbed runs are watched for as long as trials are, so that the two can be compared.
pub data Experiment { stack: Stack, warmup: Duration, allowance: Allowance, checker: Checker? }

pub fn Experiment.has_check(self) -> Bool { @checker is not none }

pub fn Experiment.undisturbed_run(self) -> Recording {
  with CheckSchedule = Schedule.new(@has_check()) {
    @with_launch(running => @beside_checks(must_pass: true, () => {
      if @has_check() { await_first_check(time => warm_up(edit running, time)) }
      var watch = Watch.new(running.look(), victim: none)
      seen = watch.until(@allowance.watch(), edit running)
      finish_checks(edit running, last_from: none)
      seen
    }))
  }
}

// Each trial has a launch of its own, so that it can't inherit an earlier one's damage.
pub fn Experiment.run_trial(self, normal: Baseline, target: Target, spared: [RoleId]) -> Trial {
  claim if succeeds { result.target == target and Launch.start.calls.size == 1 }
  claim Experiment.kill_when_normal.calls.size <= 1
  claim before Experiment.kill_when_normal(plan, _, _, chooser) {
    chooser.target == target
      and chooser.spared_forks == victims.spared_forks(normal, spared, target.role)
      and plan.has_check() == @has_check()
  }

  claim if succeeds and result.conclusion is :tested(_) { Experiment.kill_when_normal returned _ }

  // With a check, there's no recovery unless the checks show that the stack works.
  claim if succeeds
      and @has_check()
      and result.conclusion is :tested(found)
      and found.verdict is :recovered(_) {
    found.samples is some(all) and checks.show_work_after(all, @allowance.deadline)
  }

  (seen, samples) = @disturbed_run(normal, target, spared) catch e {
    obstacle: Obstacle = match e {
      Obstacle(met) => met
      HeldUp(_) | MissedTimeout(_) => :held_up
      else => fail e
    }

    return Trial { target, conclusion: :not_tested(obstacle) }
  }

  findings = Findings.new(normal, seen, @allowance, @checker.map(_ => samples))
  Trial { target, conclusion: :tested(findings) }
}

fn Experiment.disturbed_run(
  self,
  normal: Baseline,
  target: Target,
  spared: [RoleId],
) -> (Observation, List<Sample>) {
  with CheckSchedule = Schedule.new(@has_check()) {
    @with_launch(running => @beside_checks(must_pass: false, () => {
      chooser = Chooser.new(normal, target, spared)
      (before, victim) = @kill_when_normal(edit running, normal, chooser)
      killed_at = Clock.monotonic()
      seen = @observe(edit running, normal, before, victim)
      finish_checks(edit running, last_from: killed_at + @allowance.deadline)
      (seen, checks.since(killed_at, CheckSchedule.finished()))
    }))
  }
}

// Watches from the kill to the end of the settling period, and for longer if that leaves a doubt.
fn Experiment.observe(
  self,
  edit running: Launch,
  normal: Baseline,
  before: [Member],
  victim: ProcessId,
) -> Observation {
  var watch = Watch.new(before, victim)
  seen = interpret(normal, watch.until(@allowance.watch(), edit running), victim)
  length = verdict.overtime(normal, seen, @allowance) else return seen
  interpret(normal, watch.until(length, edit running), victim)
}

// This can take seconds after a long watch of a large stack, and a check still has to be timed.
fn interpret(normal: Baseline, run: Recording, victim: ProcessId) -> Observation {
  cores.compute(() => Observation.from_looks(normal, run, victim)) else fail Interrupted {}
}

// Returns the last look before the kill, and who was killed. Fails with an Obstacle if there was no
// chance in the time that a watch takes.
fn Experiment.kill_when_normal(
  self,
  edit running: Launch,
  normal: Baseline,
  take chooser: Chooser,
) -> (List<Member>, ProcessId) {
  // At most one member is killed, and it's the one that was chosen from the latest look.
  claim before killing.signal(_, _, _) { killing.signal never returned true }
  claim before killing.signal(_, id, _) {
    last Chooser.choose(asked, learned, _, _) returned some(chosen)
      and chosen == id
      and asked.target == (old chooser).target
      and asked.spared_forks == (old chooser).spared_forks
      and identical(learned, normal)
  }

  // No victim is reported unless it was sent SIGKILL.
  claim if succeeds and result is (_, id) { killing.signal(_, id, :kill) returned true }

  // Nobody is killed unless the latest finished check is one that passed.
  claim before killing.signal(_, _, _) {
    not @has_check()
      or (last CheckSchedule.latest returned some(check) and check.outcome.ending is :exited(0))
  }

  give_up = Clock.monotonic() + @allowance.watch()
  var obstacle = Obstacle.never_normal
  while Clock.monotonic() < give_up {
    members = running.look()
    if chooser.choose(normal, scene_of(normal, members), running.ancestry) is some(victim) {
      latest = CheckSchedule.latest()?.outcome
      if @has_check() and latest?.has_passed() != true {
        obstacle = :no_passing_check(latest)
      } else if running.signal(victim, :kill) {
        return (members, victim)
      }
    }

    pause(look_interval)
  }

  fail obstacle
}

// Gives roles to the members of a look that has just been taken.
fn scene_of(normal: Baseline, members: [Member]) -> Scene {
  normal.roster.cast(Recording.new(uptime(), members).without_glimpses()).scenes[0]
}

// A recording in progress. A victim can take a while to die, and is left out so that its
// replacement doesn't seem a duplicate.
type Watch { start: MonotonicTime, seen: Recording, victim: ProcessId? }

fn Watch.new(first_look: [Member], victim: ProcessId?) -> Watch {
  Watch { start: Clock.monotonic(), seen: Recording.new(uptime(), first_look), victim }
}

// Looks until the recording is `length` long, and returns all of it.
fn Watch.until(edit self, length: Duration, edit running: Launch) -> Recording {
  while @seen.length() < length {
    pause(look_interval)
    members = running.look().filter(member => member.id != @victim)
    at = Clock.monotonic() - @start
    if at - @seen.length() > longest_gap { fail HeldUp {} }
    @seen.add(at, members)
  }

  @seen
}

// Calls `work` with a fresh launch that has warmed up, and stops the launch however that ends.
fn Experiment.with_launch<R: Owned, E>(self, work: fn(edit Launch) -> R fails E) -> R {
  claim after Launch.start returned _ { Launch.stop called }

  var running = Launch.start(@stack)
  outcome = {
    warm_up(edit running, @warmup)
    work(edit running)
  } catch e {
    as_cleanup(() => running.stop())
    fail e
  }

  as_cleanup(() => running.stop())
  outcome
}

// Runs the checks, if there are any, while `work` runs. If either side fails, the other is
// canceled.
fn Experiment.beside_checks<R: Owned, E>(self, must_pass: Bool, work: fn() -> R fails E) -> R {
  checker = @checker else return work()
  tasks.all(() => work(), () => checker.repeat(must_pass)).0
}

// What the first check makes the stack start is a part of its normal state. The stack may answer
// before that has run exec, so the wait ends a glimpse after the check, and before the next begins.
fn await_first_check<E>(wait: fn(Duration) fails E) {
  loop {
    if CheckSchedule.latest() is some(first) {
      return wait(first.ended + glimpse - Clock.monotonic())
    }

    wait(look_interval)
  }
}

// Waits for the check that's under way, and for one more if none has begun at `last_from` or after.
fn finish_checks(edit running: Launch, last_from: MonotonicTime?) {
  CheckSchedule.close(last_from)
  while not CheckSchedule.has_ended() {
    running.follow()
    pause(look_interval)
  }
}

fn warm_up(edit running: Launch, length: Duration) {
  end = Clock.monotonic() + length
  while Clock.monotonic() < end {
    running.follow()
    pause(min(look_interval, end - Clock.monotonic()))
  }
}

pub data HeldUp {}

pub HeldUp is Shown {
  fn text(self) -> LogLine {
    "this program was paused, or held up for over {longest_gap}, while it watched"
  }
}

fn pause(time: Duration) {
  // A launch is never left alone for long, or its members could be lost with its keeper.
  proved require time <= look_interval

  waiting.sleep(time)
}
