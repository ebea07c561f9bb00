// The spec's rules, in its own terms, proved of every Plan. A Plan's own claims are about one
// trench at a time, and these say what that means for an applicant.
import ./plan { Plan, Trench, follows_open_street, grows_from_main, has_gas, is_cut_off, is_path }
import ./survey { Applicant, Survey }

// A path from the main that keeps to dug segments, in either direction, and takes none twice.
pub spec fn is_dug_path(survey: Survey, trenches: [Trench], steps: [Trench], end: Int) -> Bool {
  is_path(survey, steps, end)
    and (every step in steps {
      any trench in trenches { trench.segment == step.segment }
    })
    and has_no_segment_twice(steps)
}

pub spec fn has_no_segment_twice(steps: [Trench]) -> Bool {
  every later in 0..steps.size {
    every earlier in 0..later { steps[earlier].segment != steps[later].segment }
  }
}

// The trenches that bring gas to a junction.
pub spec fn path_to(trenches: [Trench], junction: Int) -> [Trench] {
  claim every step in result { trenches.has(step) }

  last = trenches.last() else return []
  before = trenches[..trenches.size - 1]
  if last.to == junction { path_to(before, last.from) + [last] } else { path_to(before, junction) }
}

// An applicant who isn't listed as unconnected has a path to the main, and no other.
pub proof fn exactly_one_path(plan: Plan, applicant: Applicant, other: [Trench]) {
  require plan.survey.applicants.has(applicant), not plan.unconnected.has(applicant)

  spec path = path_to(plan.trenches, applicant.junction)
  claim is_dug_path(plan.survey, plan.trenches, path, applicant.junction)
  claim if is_dug_path(plan.survey, plan.trenches, other, applicant.junction) { other == path }

  path_is_dug(plan.survey, plan.trenches, applicant.junction)
  if is_dug_path(plan.survey, plan.trenches, other, applicant.junction) {
    follows_the_flow(plan.survey, plan.trenches, other, applicant.junction)
    is_only_path(plan.survey, plan.trenches, other, applicant.junction)
  }
}

// An applicant is never listed as unconnected if any open streets lead there from the main.
pub proof fn nobody_is_left_out(plan: Plan, applicant: Applicant, steps: List<Trench>) {
  require is_path(plan.survey, steps, applicant.junction)
  claim not plan.unconnected.has(applicant)

  // The prover is slow to find this by itself.
  prove not is_cut_off(plan.survey, applicant.junction)
}

pub proof fn no_forbidden_street_is_dug(plan: Plan) {
  claim every trench in plan.trenches { plan.survey.segments[trench.segment].status is :open }
}

pub proof fn every_trench_serves_someone(plan: Plan, at: Size) {
  require at < plan.trenches.size
  claim serves_someone(plan.survey, plan.trenches, plan.trenches[at])

  leads_to_an_applicant(plan, at, plan.trenches[at])
}

pub spec fn serves_someone(survey: Survey, trenches: [Trench], trench: Trench) -> Bool {
  any applicant in survey.applicants { path_to(trenches, applicant.junction).has(trench) }
}

// A Plan's cost is the sum of its trenches' prices, so no segment is in that sum twice.
pub proof fn each_segment_is_charged_once(plan: Plan) { claim has_no_segment_twice(plan.trenches) }

// The rest are the lemmas that those proofs use.

pub spec fn is_tree(survey: Survey, trenches: [Trench]) -> Bool {
  grows_from_main(survey, trenches)
    and every trench in trenches { follows_open_street(survey, trench) }
}

pub proof fn path_is_dug(survey: Survey, trenches: [Trench], junction: Int) {
  require is_tree(survey, trenches), has_gas(survey, trenches, junction)
  claim is_dug_path(survey, trenches, path_to(trenches, junction), junction)

  if trenches.last() is some(last) {
    before = trenches[..trenches.size - 1]
    if last.to == junction {
      path_is_dug(survey, before, last.from)
    } else {
      path_is_dug(survey, before, junction)
    }
  }
}

// To go against the gas, a path would have to leave a junction by the trench that brought it there.
proof fn follows_the_flow(survey: Survey, trenches: [Trench], steps: [Trench], end: Int) {
  require is_tree(survey, trenches), is_dug_path(survey, trenches, steps, end)
  claim every step in steps { trenches.has(step) }

  if steps.last() is some(last) {
    before = steps[..steps.size - 1]
    follows_the_flow(survey, trenches, before, last.from)
  }
}

pub proof fn path_ends_with(survey: Survey, trenches: [Trench], at: Int) {
  require is_tree(survey, trenches), 0 <= at < trenches.size
  claim path_to(trenches, trenches[at].to) == path_to(trenches, trenches[at].from) + [trenches[at]]

  before = trenches[..trenches.size - 1]
  if at < before.size { path_ends_with(survey, before, at) }
}

proof fn is_only_path(survey: Survey, trenches: [Trench], steps: [Trench], end: Int) {
  require is_tree(survey, trenches), is_path(survey, steps, end)
  require every step in steps { trenches.has(step) }
  claim steps == path_to(trenches, end)

  if steps.last() is some(last) {
    is_only_path(survey, trenches, steps[..steps.size - 1], last.from)
    if trenches.find(last) is some(at) { path_ends_with(survey, trenches, at) }
  }
}

// Following the gas downstream from a trench has to end at an applicant.
proof fn leads_to_an_applicant(plan: Plan, at: Size, upstream: Trench) {
  require at < plan.trenches.size, path_to(plan.trenches, plan.trenches[at].to).has(upstream)
  decreases plan.trenches.size - at
  claim serves_someone(plan.survey, plan.trenches, upstream)

  junction = plan.trenches[at].to
  if plan.trenches[at + 1..].find_where(trench => trench.from == junction) is some(offset) {
    path_ends_with(plan.survey, plan.trenches, at + 1 + offset)
    leads_to_an_applicant(plan, at + 1 + offset, upstream)
  }
}
