// Which members get a trial, and what a trial found.
import ./baseline { Baseline }
import ./checks { Outcome, Sample }
import ./leftovers { Duplicate, StandIn, Stranding }
import ./lineage { ProcessId }
import ./losses { Loss }
import ./roles { Role, RoleId }
import ./strangers
import ./verdict { Allowance, Observation, Verdict }

// A member, by its role and by its place in that role from 0, as src/ancestry.stet numbers them.
pub data Target { role: RoleId, place: Int }

// `roles` has the undisturbed runs' roles, and then any that only this trial saw.
pub data Findings {
  roles: List<Role>,
  verdict: Verdict,
  losses: List<Loss>,
  duplicates: List<Duplicate>,
  stand_ins: List<StandIn>,
  stranded: Map<Stranding, Set<ProcessId>>,
  unfamiliar: Map<RoleId, Set<ProcessId>>,  // Those that were seen from the deadline on.
  samples: List<Sample>?,                   // This is none if there's no check.
}

// Why a trial has no findings.
pub type Obstacle =
  | never_normal                // The launch never looked normal with its target present.
  | no_passing_check(Outcome?)  // When it did, the latest check had failed, or none had finished.
  | held_up                     // This program was held up while it watched.

pub type Conclusion = tested(Findings) | not_tested(Obstacle)

pub data Trial { target: Target, conclusion: Conclusion }

// Returns one target for each member that the stack usually has, unless its role is spared.
pub fn targets(normal: Baseline, spared: [RoleId]) -> List<Target> {
  claim every target: Target {
    result.count_of(target) == Int(
      0 <= target.role < normal.roster.roles().size
        and not spared.has(target.role)
        and 0 <= target.place < normal.habit(:role(target.role)).usual()
    )
  }

  var all = List<Target>()
  for role in 0..normal.roster.roles().size {
    invariant every target: Target {
      all.count_of(target) == Int(
        0 <= target.role < role
          and not spared.has(target.role)
          and 0 <= target.place < normal.habit(:role(target.role)).usual()
      )
    }

    if spared.has(role) { continue }
    spec before = all
    for place in 0..normal.habit(:role(role)).usual() {
      invariant every target: Target {
        all.count_of(target)
          == before.count_of(target) + Int(target.role == role and 0 <= target.place < place)
      }

      all.push(Target { role, place })
    }
  }

  all
}

pub fn Findings.new(
  normal: Baseline,
  seen: Observation,
  allowance: Allowance,
  take samples: List<Sample>? = none,
) -> Findings {
  claim result.samples == old samples
  claim result.verdict
    == if result.samples is some(all) {
      checks.judge(verdict.judge(normal, seen, allowance), all, allowance.deadline)
    } else {
      verdict.judge(normal, seen, allowance)
    }

  processes = verdict.judge(normal, seen, allowance)
  lost = losses.find(normal, seen)
  unfamiliar = strangers.only(normal, seen.roles, seen.scenes)
  Findings {
    roles: seen.roles,
    verdict: if samples is some(all) {
      checks.judge(processes, all, allowance.deadline)
    } else {
      processes
    },
    losses: lost,
    duplicates: leftovers.duplicates(normal, seen),
    stand_ins: leftovers.stand_ins(seen),
    stranded: leftovers.stranded(normal, seen, lost, allowance.settle),
    unfamiliar: strangers.seen_from(unfamiliar, allowance.deadline),
    samples,
  }
}

pub fn Trial.has_recovered(self) -> Bool {
  @conclusion is :tested(findings) and findings.verdict is :recovered(_)
}

pub fn Trial.has_failed(self) -> Bool {
  @conclusion is :tested(findings) and findings.verdict is :not_recovered(_) | :not_working(_)
}

// 0 if the stack repaired itself every time, 1 if it didn't, and 2 if the evidence is incomplete.
pub fn exit_code(trials: [Trial]) -> u8 {
  claim (result == 0)
    == (trials.size > 0 and every trial in trials {
      trial.conclusion is :tested(findings) and findings.verdict is :recovered(_)
    })

  if trials.any(trial => trial.has_failed()) { return 1 }
  if trials.is_empty() or trials.any(trial => trial.conclusion is :not_tested(_)) { 2 } else { 0 }
}
