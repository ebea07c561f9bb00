// Walks from the applicants' houses towards the main, all at once, to find whose gas passes through
// each trench. Both the Serves column and the promises' trenches come from this.
import ./plan { Plan, Trench }
import ./rules { path_to }
import ./survey { Applicant }

// How many of the chosen applicants have this trench on their path to the main.
pub spec fn passing(plan: Plan, is_chosen: fn(Applicant) -> Bool, trench: Trench) -> Int {
  plan.survey.applicants.count(
    applicant => is_chosen(applicant) and path_to(plan.trenches, applicant.junction).has(trench)
  )
}

// Returns a count for each junction, which is that of the trench that feeds it.
pub fn count_passing(plan: Plan, is_chosen: fn(Applicant) -> Bool) -> List<Int> {
  claim result.size == plan.survey.junctions.size
  claim every trench in plan.trenches { result[trench.to] == passing(plan, is_chosen, trench) }

  var counts = List.filled(plan.survey.junctions.size, 0)
  for at, applicant in plan.survey.applicants {
    invariant every junction in 0..counts.size {
      counts[junction] == plan.survey.applicants[..at].count(
        other => is_chosen(other) and other.junction == junction
      )
    }

    if is_chosen(applicant) { counts[applicant.junction] += 1 }
  }

  for at, trench in reverse plan.trenches {
    // The junctions that the remaining trenches touch have the houses that were traced back to
    // them.
    invariant every junction in 0..counts.size {
      if every done in at..plan.trenches.size { plan.trenches[done].to != junction } {
        counts[junction] == gathered(plan, is_chosen, at, junction)
      }
    }

    invariant every done in at..plan.trenches.size {
      counts[plan.trenches[done].to] == passing(plan, is_chosen, plan.trenches[done])
    }

    prove every junction in 0..counts.size {
      if junction != trench.to {
        gathered(plan, is_chosen, at, junction)
          == gathered(plan, is_chosen, at + 1, junction)
            + if junction == trench.from { gathered(plan, is_chosen, at + 1, trench.to) } else { 0 }
      }
    } by {
      one_trench_further(plan, is_chosen, at, junction)
    }

    proof gathered_are_passing(plan, is_chosen, at)
    counts[trench.from] += counts[trench.to]
  }

  counts
}

// The rest is for that proof.

// Where a walk towards the main stops, if it only takes the trenches from `first` on.
spec fn traced_back(trenches: [Trench], first: Int, junction: Int) -> Int {
  if not 0 <= first < trenches.size { return junction }
  last = trenches[trenches.size - 1]
  traced_back(
    trenches[..trenches.size - 1],
    first,
    if last.to == junction { last.from } else { junction },
  )
}

// How many of the chosen applicants' walks stop at a junction.
spec fn gathered(plan: Plan, is_chosen: fn(Applicant) -> Bool, first: Int, junction: Int) -> Int {
  plan.survey.applicants.count(
    applicant => is_chosen(applicant)
      and traced_back(plan.trenches, first, applicant.junction) == junction
  )
}

proof fn one_trench_further(plan: Plan, is_chosen: fn(Applicant) -> Bool, at: Int, junction: Int) {
  require 0 <= at < plan.trenches.size

  spec trench = plan.trenches[at]
  claim if junction != trench.to {
    gathered(plan, is_chosen, at, junction)
      == gathered(plan, is_chosen, at + 1, junction)
        + if junction == trench.from { gathered(plan, is_chosen, at + 1, trench.to) } else { 0 }
  }

  prove every applicant in plan.survey.applicants {
    stop = traced_back(plan.trenches, at + 1, applicant.junction)
    traced_back(plan.trenches, at, applicant.junction)
      == if stop == trench.to { trench.from } else { stop }
  } by {
    walk_goes_on(plan.trenches, at, applicant.junction)
  }
}

proof fn gathered_are_passing(plan: Plan, is_chosen: fn(Applicant) -> Bool, at: Int) {
  require 0 <= at < plan.trenches.size

  spec trench = plan.trenches[at]
  claim gathered(plan, is_chosen, at + 1, trench.to) == passing(plan, is_chosen, trench)

  prove every applicant in plan.survey.applicants {
    path_to(plan.trenches, applicant.junction).has(trench)
      == (traced_back(plan.trenches, at + 1, applicant.junction) == trench.to)
  } by {
    walk_follows_path(plan.trenches, at, applicant.junction)
  }
}

proof fn walk_goes_on(trenches: [Trench], at: Int, junction: Int) {
  require 0 <= at < trenches.size

  spec stop = traced_back(trenches, at + 1, junction)
  claim traced_back(trenches, at, junction)
    == if stop == trenches[at].to { trenches[at].from } else { stop }

  last = trenches[trenches.size - 1]
  if at < trenches.size - 1 {
    walk_goes_on(
      trenches[..trenches.size - 1],
      at,
      if last.to == junction { last.from } else { junction },
    )
  }
}

proof fn walk_follows_path(trenches: [Trench], at: Int, junction: Int) {
  require 0 <= at < trenches.size
  require every other in 0..trenches.size { other == at or trenches[other] != trenches[at] }
  claim path_to(trenches, junction).has(trenches[at])
    == (traced_back(trenches, at + 1, junction) == trenches[at].to)

  last = trenches[trenches.size - 1]
  if at < trenches.size - 1 {
    walk_follows_path(
      trenches[..trenches.size - 1],
      at,
      if last.to == junction { last.from } else { junction },
    )
  }
}
