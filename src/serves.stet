// Counts the houses downstream of each trench, which is what the engineers size its pipe by.
import ./plan { Plan, Trench }
import ./rules { path_to }

// How many applicants have this trench on their one path to the main.
pub spec fn houses_served(plan: Plan, trench: Trench) -> Int {
  plan.survey.applicants.count(applicant => path_to(plan.trenches, applicant.junction).has(trench))
}

// Returns a count for each junction, which is that of the trench that feeds it.
pub fn by_junction(plan: Plan) -> List<Int> {
  claim result.size == plan.survey.junctions.size
  claim every trench in plan.trenches { result[trench.to] == houses_served(plan, trench) }

  var served = List.filled(plan.survey.junctions.size, 0)
  for at, applicant in plan.survey.applicants {
    invariant every junction in 0..served.size {
      served[junction] == plan.survey.applicants[..at].count(other => other.junction == junction)
    }

    served[applicant.junction] += 1
  }

  for at, trench in reverse plan.trenches {
    // The junctions that the remaining trenches touch have the houses that were traced back to
    // them.
    invariant every junction in 0..served.size {
      if every done in at..plan.trenches.size { plan.trenches[done].to != junction } {
        served[junction] == gathered(plan, at, junction)
      }
    }

    invariant every done in at..plan.trenches.size {
      served[plan.trenches[done].to] == gathered(plan, done + 1, plan.trenches[done].to)
    }

    prove every junction in 0..served.size {
      if junction != trench.to {
        gathered(plan, at, junction)
          == gathered(plan, at + 1, junction)
            + if junction == trench.from { gathered(plan, at + 1, trench.to) } else { 0 }
      }
    } by {
      one_trench_further(plan, at, junction)
    }

    served[trench.from] += served[trench.to]
  }

  prove every at, trench in plan.trenches {
    gathered(plan, at + 1, trench.to) == houses_served(plan, trench)
  } by {
    gathered_are_served(plan, at)
  }

  served
}

// No pipe is sized for nobody, or for fewer houses than a pipe that it feeds.
pub proof fn no_pipe_is_undersized(plan: Plan, upstream: Size, downstream: Size) {
  require upstream < plan.trenches.size, downstream < plan.trenches.size

  spec feeder = plan.trenches[upstream]
  spec fed = plan.trenches[downstream]
  claim houses_served(plan, fed) >= 1
  claim if feeder.to == fed.from { houses_served(plan, feeder) >= houses_served(plan, fed) }

  rules.every_trench_serves_someone(plan, downstream)
  if feeder.to == fed.from {
    prove every applicant in plan.survey.applicants {
      path = path_to(plan.trenches, applicant.junction)
      if path.has(fed) { path.has(feeder) }
    } by {
      path_has_feeder(plan.trenches, upstream, downstream, applicant.junction)
    }
  }
}

// The rest is for those proofs.

proof fn path_has_feeder(trenches: [Trench], upstream: Int, downstream: Int, junction: Int) {
  require 0 <= upstream < downstream < trenches.size
  require trenches[upstream].to == trenches[downstream].from
  require every a in 0..trenches.size {
    every b in 0..a { trenches[a].to != trenches[b].to }
  }

  spec path = path_to(trenches, junction)
  claim if path.has(trenches[downstream]) { path.has(trenches[upstream]) }

  last = trenches[trenches.size - 1]
  before = trenches[..trenches.size - 1]
  if downstream < before.size {
    path_has_feeder(
      before,
      upstream,
      downstream,
      if last.to == junction { last.from } else { junction },
    )
  } else {
    path_has_own_trench(before, upstream)
  }
}

proof fn path_has_own_trench(trenches: [Trench], at: Int) {
  require 0 <= at < trenches.size
  require every later in at + 1..trenches.size { trenches[later].to != trenches[at].to }
  claim path_to(trenches, trenches[at].to).has(trenches[at])

  if at < trenches.size - 1 { path_has_own_trench(trenches[..trenches.size - 1], at) }
}

// Where a walk towards the main stops, if it only takes the trenches from `first` on.
pub spec fn traced_back(trenches: [Trench], first: Int, junction: Int) -> Int {
  if not 0 <= first < trenches.size { return junction }
  last = trenches[trenches.size - 1]
  traced_back(
    trenches[..trenches.size - 1],
    first,
    if last.to == junction { last.from } else { junction },
  )
}

// How many applicants' walks stop at a junction.
spec fn gathered(plan: Plan, first: Int, junction: Int) -> Int {
  plan.survey.applicants.count(
    applicant => traced_back(plan.trenches, first, applicant.junction) == junction
  )
}

pub proof fn walk_goes_on(trenches: [Trench], at: Int, junction: Int) {
  require 0 <= at < trenches.size

  spec stop = traced_back(trenches, at + 1, junction)
  claim traced_back(trenches, at, junction)
    == if stop == trenches[at].to { trenches[at].from } else { stop }

  last = trenches[trenches.size - 1]
  if at < trenches.size - 1 {
    walk_goes_on(
      trenches[..trenches.size - 1],
      at,
      if last.to == junction { last.from } else { junction },
    )
  }
}

proof fn one_trench_further(plan: Plan, at: Int, junction: Int) {
  require 0 <= at < plan.trenches.size

  spec trench = plan.trenches[at]
  claim if junction != trench.to {
    gathered(plan, at, junction)
      == gathered(plan, at + 1, junction)
        + if junction == trench.from { gathered(plan, at + 1, trench.to) } else { 0 }
  }

  prove every applicant in plan.survey.applicants {
    stop = traced_back(plan.trenches, at + 1, applicant.junction)
    traced_back(plan.trenches, at, applicant.junction)
      == if stop == trench.to { trench.from } else { stop }
  } by {
    walk_goes_on(plan.trenches, at, applicant.junction)
  }
}

pub proof fn walk_follows_path(trenches: [Trench], at: Int, junction: Int) {
  require 0 <= at < trenches.size
  require every other in 0..trenches.size { other == at or trenches[other] != trenches[at] }
  claim path_to(trenches, junction).has(trenches[at])
    == (traced_back(trenches, at + 1, junction) == trenches[at].to)

  last = trenches[trenches.size - 1]
  if at < trenches.size - 1 {
    walk_follows_path(
      trenches[..trenches.size - 1],
      at,
      if last.to == junction { last.from } else { junction },
    )
  }
}

proof fn gathered_are_served(plan: Plan, at: Int) {
  require 0 <= at < plan.trenches.size

  spec trench = plan.trenches[at]
  claim gathered(plan, at + 1, trench.to) == houses_served(plan, trench)

  prove every applicant in plan.survey.applicants {
    path_to(plan.trenches, applicant.junction).has(trench)
      == (traced_back(plan.trenches, at + 1, applicant.junction) == trench.to)
  } by {
    walk_follows_path(plan.trenches, at, applicant.junction)
  }
}
