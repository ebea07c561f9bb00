// The terms in which claims speak of phases. None of this runs. Amounts are in paise, and "up to" a
// phase means that phase and all those before it.
import ./budget { Budget }
import ./plan { Plan, Trench, charge, segments_of }
import ./schedule { Phase, Schedule }
import ./survey { Segment }

pub spec fn phase_of(phase_at: [Phase], junction: Int) -> Int { phase_at.get(junction) else 0 }

pub spec fn trenches_up_to(schedule: Schedule, phase: Int) -> [Trench] {
  schedule.plan.trenches.filter(trench => phase_of(schedule.phase_at, trench.to) <= phase)
}

pub spec fn segments_of_phase(schedule: Schedule, phase: Int) -> [Segment] {
  segments_of(
    schedule.plan.survey,
    schedule.plan.trenches.filter(trench => phase_of(schedule.phase_at, trench.to) == phase),
  )
}

pub spec fn budgets_up_to(budgets: [Budget], phase: Int) -> Int {
  require 0 <= phase <= budgets.size

  budgets[..phase].sum(budget => budget.amount.units)
}

pub spec fn cost_of_phase(schedule: Schedule, phase: Int) -> Int {
  schedule.plan.trenches
    .filter(trench => phase_of(schedule.phase_at, trench.to) == phase)
    .sum(trench => charge(schedule.plan.survey, trench).units)
}

// What's been spent can be added up in two ways. This one goes trench by trench, as the check on a
// new Schedule does. So it takes a Schedule's parts, and plainly counts no trench twice.
pub spec fn cost_of_trenches_up_to(plan: Plan, phase_at: [Phase], phase: Int) -> Int {
  plan.trenches
    .filter(trench => phase_of(phase_at, trench.to) <= phase)
    .sum(trench => charge(plan.survey, trench).units)
}

// This one goes phase by phase, as a reader of the report would. `phase_rules.charges_add_up`
// proves that the two agree, which is why the printed phases charge each trench exactly once.
pub spec fn cost_of_phases_up_to(schedule: Schedule, phase: Int) -> Int {
  if phase <= 0 { return 0 }
  cost_of_phases_up_to(schedule, phase - 1) + cost_of_phase(schedule, phase)
}

pub spec fn cost_of_later_trenches(schedule: Schedule, among: [Trench]) -> Int {
  among
    .filter(trench => phase_of(schedule.phase_at, trench.to) == schedule.later())
    .sum(trench => charge(schedule.plan.survey, trench).units)
}
