// Finds what has to be dug for the applicants who were promised gas in the first phase.
import ./plan { Plan, Trench, charge }
import ./rules { path_to }
import ./serves { traced_back }

pub spec fn serves_a_promise(plan: Plan, trench: Trench) -> Bool {
  any applicant in plan.survey.applicants {
    applicant.is_promised and path_to(plan.trenches, applicant.junction).has(trench)
  }
}

// What the promises cost, in paise, with each trench charged once.
pub spec fn cost(plan: Plan) -> Int {
  plan.trenches
    .filter(trench => serves_a_promise(plan, trench))
    .sum(trench => charge(plan.survey, trench).units)
}

pub fn trenches(plan: Plan) -> List<Trench> {
  claim result == plan.trenches.filter(trench => serves_a_promise(plan, trench))

  var needs_gas = List.filled(plan.survey.junctions.size, false)
  for at, applicant in plan.survey.applicants {
    invariant every junction in 0..needs_gas.size {
      needs_gas[junction] == any other in plan.survey.applicants[..at] {
        other.is_promised and other.junction == junction
      }
    }

    if applicant.is_promised { needs_gas[applicant.junction] = true }
  }

  for at, trench in reverse plan.trenches {
    invariant every junction in 0..needs_gas.size {
      if every done in at..plan.trenches.size { plan.trenches[done].to != junction } {
        needs_gas[junction] == is_reached(plan, at, junction)
      }
    }

    invariant every done in at..plan.trenches.size {
      needs_gas[plan.trenches[done].to] == serves_a_promise(plan, plan.trenches[done])
    }

    proof reached_is_served(plan, at)
    proof one_trench_further(plan, at)
    if needs_gas[trench.to] { needs_gas[trench.from] = true }
  }

  plan.trenches.filter(trench => needs_gas[trench.to])
}

// The rest is for that proof.

// Whether a promised applicant's walk towards the main, by the trenches from `first` on, stops
// here.
spec fn is_reached(plan: Plan, first: Int, junction: Int) -> Bool {
  any applicant in plan.survey.applicants {
    applicant.is_promised and traced_back(plan.trenches, first, applicant.junction) == junction
  }
}

proof fn one_trench_further(plan: Plan, at: Int) {
  require 0 <= at < plan.trenches.size

  spec trench = plan.trenches[at]
  claim every junction in 0..plan.survey.junctions.size {
    if junction != trench.to {
      is_reached(plan, at, junction)
        == (is_reached(plan, at + 1, junction)
          or (junction == trench.from and is_reached(plan, at + 1, trench.to)))
    }
  }

  prove every applicant in plan.survey.applicants {
    stop = traced_back(plan.trenches, at + 1, applicant.junction)
    traced_back(plan.trenches, at, applicant.junction)
      == if stop == trench.to { trench.from } else { stop }
  } by {
    serves.walk_goes_on(plan.trenches, at, applicant.junction)
  }
}

proof fn reached_is_served(plan: Plan, at: Int) {
  require 0 <= at < plan.trenches.size

  spec trench = plan.trenches[at]
  claim is_reached(plan, at + 1, trench.to) == serves_a_promise(plan, trench)

  prove every applicant in plan.survey.applicants {
    path_to(plan.trenches, applicant.junction).has(trench)
      == (traced_back(plan.trenches, at + 1, applicant.junction) == trench.to)
  } by {
    serves.walk_follows_path(plan.trenches, at, applicant.junction)
  }
}
