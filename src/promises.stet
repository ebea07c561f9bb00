// Finds what has to be dug for the applicants who were promised gas in the first phase.
import ./plan { Plan, Trench, charge }
import ./rules { path_to }
import ./walk

pub spec fn serves_a_promise(plan: Plan, trench: Trench) -> Bool {
  any applicant in plan.survey.applicants {
    applicant.is_promised and path_to(plan.trenches, applicant.junction).has(trench)
  }
}

// What the promises cost, in paise, with each trench charged once.
pub spec fn cost(plan: Plan) -> Int {
  plan.trenches
    .filter(trench => serves_a_promise(plan, trench))
    .sum(trench => charge(plan.survey, trench).units)
}

pub fn trenches(plan: Plan) -> List<Trench> {
  claim result == plan.trenches.filter(trench => serves_a_promise(plan, trench))

  promised_beyond = walk.count_passing(plan, applicant => applicant.is_promised)

  // The prover is slow to find this by itself.
  prove every trench in plan.trenches {
    (promised_beyond[trench.to] > 0) == serves_a_promise(plan, trench)
  }

  plan.trenches.filter(trench => promised_beyond[trench.to] > 0)
}
