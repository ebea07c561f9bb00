// Counts the houses downstream of each trench, which is what the engineers size its pipe by.
import ./plan { Plan, Trench }
import ./rules { path_to }
import ./walk

// How many applicants have this trench on their one path to the main.
pub spec fn houses_served(plan: Plan, trench: Trench) -> Int {
  plan.survey.applicants.count(applicant => path_to(plan.trenches, applicant.junction).has(trench))
}

// Returns a count for each junction, which is that of the trench that feeds it.
pub fn by_junction(plan: Plan) -> List<Int> {
  claim result.size == plan.survey.junctions.size
  claim every trench in plan.trenches { result[trench.to] == houses_served(plan, trench) }

  walk.count_passing(plan, _ => true)
}

// No pipe is sized for nobody, or for fewer houses than a pipe that it feeds.
pub proof fn no_pipe_is_undersized(plan: Plan, upstream: Size, downstream: Size) {
  require upstream < plan.trenches.size, downstream < plan.trenches.size

  spec feeder = plan.trenches[upstream]
  spec fed = plan.trenches[downstream]
  claim houses_served(plan, fed) >= 1
  claim if feeder.to == fed.from { houses_served(plan, feeder) >= houses_served(plan, fed) }

  rules.every_trench_serves_someone(plan, downstream)
  if feeder.to == fed.from {
    prove every applicant in plan.survey.applicants {
      path = path_to(plan.trenches, applicant.junction)
      if path.has(fed) { path.has(feeder) }
    } by {
      path_has_feeder(plan.trenches, upstream, downstream, applicant.junction)
    }
  }
}

// The rest is for that proof.

proof fn path_has_feeder(trenches: [Trench], upstream: Int, downstream: Int, junction: Int) {
  require 0 <= upstream < downstream < trenches.size
  require trenches[upstream].to == trenches[downstream].from
  require every a in 0..trenches.size {
    every b in 0..a { trenches[a].to != trenches[b].to }
  }

  spec path = path_to(trenches, junction)
  claim if path.has(trenches[downstream]) { path.has(trenches[upstream]) }

  last = trenches[trenches.size - 1]
  before = trenches[..trenches.size - 1]
  if downstream < before.size {
    path_has_feeder(
      before,
      upstream,
      downstream,
      if last.to == junction { last.from } else { junction },
    )
  } else {
    path_has_own_trench(before, upstream)
  }
}

proof fn path_has_own_trench(trenches: [Trench], at: Int) {
  require 0 <= at < trenches.size
  require every later in at + 1..trenches.size { trenches[later].to != trenches[at].to }
  claim path_to(trenches, trenches[at].to).has(trenches[at])

  if at < trenches.size - 1 { path_has_own_trench(trenches[..trenches.size - 1], at) }
}
