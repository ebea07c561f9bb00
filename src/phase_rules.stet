// The rules for phases, in the team's terms, proved of every Schedule. A Schedule's own claims are
// about one trench at a time, and these say what that means when a phase ends.
import ./budget { Budget }
import ./phase_terms {
  budgets_up_to, cost_of_phases_up_to, cost_of_trenches_up_to, phase_of, trenches_up_to,
}
import ./plan { Plan, Trench }
import ./rules { is_dug_path, path_to }
import ./schedule { Schedule }
import ./survey { Applicant }

pub proof fn no_phase_overspends(schedule: Schedule, phase: Size) {
  require phase <= schedule.budgets.size
  claim cost_of_phases_up_to(schedule, phase) <= budgets_up_to(schedule.budgets, phase)

  charges_add_up(schedule, phase)
}

// The phases and `later` together cost just what the plan does.
pub proof fn each_trench_is_charged_once(schedule: Schedule) {
  claim cost_of_phases_up_to(schedule, schedule.later()) == schedule.plan.cost.units

  charges_add_up(schedule, schedule.later())
}

// Trenches that are already dug lead from the main to the end of each one.
pub proof fn every_dug_trench_has_gas(schedule: Schedule, phase: Size, trench: Trench) {
  require trenches_up_to(schedule, phase).has(trench)

  spec plan = schedule.plan
  claim is_dug_path(
    plan.survey,
    trenches_up_to(schedule, phase),
    path_to(plan.trenches, trench.to),
    trench.to,
  )

  rules.path_is_dug(plan.survey, plan.trenches, trench.to)
  path_is_dug_first(plan.trenches, schedule.phase_at, trench.to)
}

// Each trench is on the path of an applicant who is connected in the phase that digs it.
pub proof fn every_dug_trench_serves_someone(schedule: Schedule, at: Size) {
  require at < schedule.plan.trenches.size
  claim serves_someone_at_once(schedule, schedule.plan.trenches[at])

  leads_to_an_applicant(schedule, at, schedule.plan.trenches[at])
}

pub spec fn serves_someone_at_once(schedule: Schedule, trench: Trench) -> Bool {
  any applicant in schedule.plan.survey.applicants {
    path_to(schedule.plan.trenches, applicant.junction).has(trench)
      and phase_of(schedule.phase_at, applicant.junction) == phase_of(schedule.phase_at, trench.to)
  }
}

// A trench is in one of the earlier phases just if it was in that phase without the last budget.
pub proof fn one_more_budget_changes_no_phase(plan: Plan, budgets: [Budget], junction: Size) {
  require budgets.size > 0, junction < plan.survey.junctions.size

  claim if Schedule.of(plan, budgets) succeeds {
    Schedule.of(plan, budgets[..budgets.size - 1]).phase_at[junction]
      == min(Schedule.of(plan, budgets).phase_at[junction], budgets.size)
  }
}

// Unless they're under "Not connected", phase 1's trenches lead from the main to a promised
// applicant.
pub proof fn promises_are_kept(schedule: Schedule, applicant: Applicant) {
  require schedule.plan.survey.applicants.has(applicant), applicant.is_promised
  require not schedule.plan.unconnected.has(applicant)

  spec plan = schedule.plan
  claim is_dug_path(
    plan.survey,
    trenches_up_to(schedule, 1),
    path_to(plan.trenches, applicant.junction),
    applicant.junction,
  )

  rules.path_is_dug(plan.survey, plan.trenches, applicant.junction)
  path_is_dug_first(plan.trenches, schedule.phase_at, applicant.junction)
}

// The rest are the lemmas that those proofs use.

pub proof fn charges_add_up(schedule: Schedule, phase: Int) {
  require phase >= 0
  claim cost_of_phases_up_to(schedule, phase)
    == cost_of_trenches_up_to(schedule.plan, schedule.phase_at, phase)

  if phase > 0 { charges_add_up(schedule, phase - 1) }
}

proof fn path_is_dug_first(trenches: [Trench], phase_at: [Size], junction: Int) {
  require every trench in trenches {
    phase_of(phase_at, trench.from) <= phase_of(phase_at, trench.to)
  }

  claim every step in path_to(trenches, junction) {
    phase_of(phase_at, step.to) <= phase_of(phase_at, junction)
  }

  if trenches.last() is some(last) {
    path_is_dug_first(
      trenches[..trenches.size - 1],
      phase_at,
      if last.to == junction { last.from } else { junction },
    )
  }
}

// Following the gas downstream, through one phase's trenches, has to end at an applicant.
proof fn leads_to_an_applicant(schedule: Schedule, at: Size, upstream: Trench) {
  require at < schedule.plan.trenches.size
  require path_to(schedule.plan.trenches, schedule.plan.trenches[at].to).has(upstream)
  require phase_of(schedule.phase_at, schedule.plan.trenches[at].to)
    == phase_of(schedule.phase_at, upstream.to)
  decreases schedule.plan.trenches.size - at
  claim serves_someone_at_once(schedule, upstream)

  trenches = schedule.plan.trenches
  phase = phase_of(schedule.phase_at, upstream.to)
  next = trenches[at + 1..].find_where(
    trench => trench.from == trenches[at].to and phase_of(schedule.phase_at, trench.to) == phase
  )
  if next is some(offset) {
    rules.path_ends_with(schedule.plan.survey, trenches, at + 1 + offset)
    leads_to_an_applicant(schedule, at + 1 + offset, upstream)
  }
}
