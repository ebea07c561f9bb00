// Finds what has to be dug for the applicants who were promised gas in the first phase.
import ./plan { Plan, Trench }

// The plan's trenches that are on a promised applicant's path to the main, each once.
pub fn trenches(plan: Plan) -> List<Trench> {
  var needs_gas = List.filled(plan.survey.junctions.size, false)
  for applicant in plan.survey.applicants {
    if applicant.is_promised { needs_gas[applicant.junction] = true }
  }

  for trench in reverse plan.trenches {
    if needs_gas[trench.to] { needs_gas[trench.from] = true }
  }

  plan.trenches.filter(trench => needs_gas[trench.to])
}
