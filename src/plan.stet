// A trench plan that keeps the rules. Whoever proposes the segments to dig, whether the old module
// or the rerouting, they only become a Plan by passing the checks here.
import ./old_module { Rupees }
import ./survey { Applicant, Junction, Segment, SegmentId, Survey }

// A segment that's dug, with the direction in which the gas flows.
pub data Trench { segment: SegmentId, from: Junction, to: Junction }

pub type Plan {
  pub readonly survey: read Survey,
  pub readonly trenches: List<Trench>,  // Each comes after the one that feeds it.
  pub readonly unconnected: List<Applicant>,
  pub readonly cost: Rupees,
}
  claim every trench in @trenches { follows_open_street(@survey, trench) }
  claim grows_from_main(@survey, @trenches)
  claim every at in 0..@trenches.size { is_needed(@survey, @trenches, at + 1, @trenches[at].to) }
  claim @unconnected
    == @survey.applicants.filter(applicant => not has_gas(@survey, @trenches, applicant.junction))
  claim every applicant in @unconnected { is_cut_off(@survey, applicant.junction) }
  claim @cost == @trenches.sum(trench => charge(@survey, trench))

pub spec fn follows_open_street(survey: Survey, trench: Trench) -> Bool {
  segment = survey.segments.get(trench.segment) else return false
  segment.status is :open
    and ((segment.from == trench.from and segment.to == trench.to)
      or (segment.from == trench.to and segment.to == trench.from))
}

pub spec fn charge(survey: Survey, trench: Trench) -> Rupees {
  segment = survey.segments.get(trench.segment) else return 0
  segment.price
}

pub spec fn segments_of(survey: Survey, trenches: [Trench]) -> [Segment] {
  require every trench in trenches { trench.segment < survey.segments.size }

  trenches.map(trench => survey.segments[trench.segment])
}

pub spec fn is_on_main(survey: Survey, junction: Int) -> Bool {
  0 <= junction < survey.on_main.size and survey.on_main[junction]
}

pub spec fn has_gas(survey: Survey, trenches: [Trench], junction: Int) -> Bool {
  is_on_main(survey, junction) or any trench in trenches { trench.to == junction }
}

// Each trench takes gas from a junction that has it by then, to one that doesn't.
pub spec fn grows_from_main(survey: Survey, trenches: [Trench]) -> Bool {
  every at in 0..trenches.size {
    has_gas(survey, trenches[..at], trenches[at].from)
      and not has_gas(survey, trenches[..at], trenches[at].to)
  }
}

// The junction has an applicant, or feeds one of the trenches from `first` on.
pub spec fn is_needed(survey: Survey, trenches: [Trench], first: Size, junction: Int) -> Bool {
  (any applicant in survey.applicants { applicant.junction == junction })
    or any at in first..trenches.size { trenches[at].from == junction }
}

// The steps, which needn't be dug, lead along open streets from the main to `end`.
pub spec fn is_path(survey: Survey, steps: [Trench], end: Int) -> Bool {
  last = steps.last() else return is_on_main(survey, end)
  last.to == end
    and follows_open_street(survey, last)
    and is_path(survey, steps[..steps.size - 1], last.from)
}

pub spec fn is_cut_off(survey: Survey, junction: Int) -> Bool {
  every steps: List<Trench> { not is_path(survey, steps, junction) }
}

pub table Flaw       | message: Str {
  closed_street      | "a trench isn't on an open street"
  not_a_tree         | "the trenches form a loop, or don't all lead to the main"
  dead_end           | "a trench serves nobody"
  applicant_left_out | "an applicant who can be reached has no gas"
  wrong_price        | "a segment's price isn't its length at the one rate for its surface"
  wrong_cost         | "a cost isn't the sum of its trenches' prices"
  costs_more         | "the new plan costs more than the old one"
  phase_cut_off      | "a trench is dug in an earlier phase than the one that feeds it"
  phase_dead_end     | "a trench is dug in an earlier phase than anyone needs it"
  overspent          | "the phases cost more than their budgets"
  broken_promise     | "a promised applicant isn't connected in the first phase"
}

pub fn Plan.of(survey: Survey, dug: [SegmentId]) -> Plan {
  claim if succeeds { identical(result.survey, survey) }

  if not dug.all(id => id < survey.segments.size) { fail Flaw.closed_street }
  trenches = outward_from_main(survey, dug)
  if trenches.size != dug.size { fail Flaw.not_a_tree }
  Plan.checked(survey, trenches, survey.reachable_by(status => status is :open))
}

// Follows each branch to its ends before it starts the next, as a reader of the plan would. A
// segment that closes a loop, or that the main doesn't lead to, is left out.
fn outward_from_main(survey: Survey, dug: [SegmentId]) -> List<Trench> {
  is_dug = Set.of(dug)
  exits = survey.exits(id => is_dug.has(id))
  var trenches = List<Trench>(), is_fed = survey.on_main, waiting = List<Trench>()
  for tap, is_tap in survey.on_main {
    if not is_tap { continue }
    var from = tap
    loop {
      for segment in reverse exits[from] {
        to = survey.segments[segment].other_end(from)
        if is_fed[to] { continue }
        is_fed[to] = true
        waiting.push(Trench { segment, from, to })
      }

      trench = waiting.pop() else break
      trenches.push(trench)
      from = trench.to
    }
  }

  trenches
}

fn Plan.checked(survey: Survey, take trenches: List<Trench>, is_reachable: [Bool]) -> Plan {
  claim if succeeds { identical(result.survey, survey) }

  if not trenches.all(trench => is_on_open_street(survey, trench)) { fail Flaw.closed_street }
  is_fed = fed_junctions(survey, trenches) else fail Flaw.not_a_tree
  if not has_no_dead_end(survey, trenches) { fail Flaw.dead_end }

  unconnected = survey.applicants.filter(applicant => not is_fed[applicant.junction])
  if not holds_all_routes(survey, is_reachable)
      or unconnected.any(applicant => is_reachable[applicant.junction]) {
    fail Flaw.applicant_left_out
  }

  prove every applicant in unconnected { is_cut_off(survey, applicant.junction) } by {
    prove every steps: List<Trench> { not is_path(survey, steps, applicant.junction) } by {
      paths_stay_inside(survey, is_reachable, steps, applicant.junction)
    }
  }

  cost = trenches.sum(trench => survey.segments[trench.segment].price)
  Plan { survey, trenches, unconnected, cost }
}

fn is_on_open_street(survey: Survey, trench: Trench) -> Bool {
  claim result == follows_open_street(survey, trench)

  segment = survey.segments.get(trench.segment) else return false
  segment.status is :open
    and segment.touches(trench.from)
    and segment.other_end(trench.from) == trench.to
}

// Returns none unless each trench takes gas from a junction that has it to one that doesn't.
fn fed_junctions(survey: Survey, trenches: [Trench]) -> List<Bool>? {
  claim if result is some(is_fed) {
    grows_from_main(survey, trenches)
      and is_fed.size == survey.on_main.size
      and every junction in 0..is_fed.size {
        is_fed[junction] == has_gas(survey, trenches, junction)
      }
  }

  var is_fed = survey.on_main
  for at, trench in trenches {
    invariant every junction in 0..is_fed.size {
      is_fed[junction] == has_gas(survey, trenches[..at], junction)
    }

    if not is_fed[trench.from] or is_fed[trench.to] { return none }
    is_fed[trench.to] = true
  }

  is_fed
}

fn has_no_dead_end(survey: Survey, trenches: [Trench]) -> Bool {
  claim if result {
    every at in 0..trenches.size { is_needed(survey, trenches, at + 1, trenches[at].to) }
  }

  var needs_gas = List.filled(survey.junctions.size, false)
  for applicant in survey.applicants { needs_gas[applicant.junction] = true }
  for at, trench in reverse trenches {
    invariant every junction in 0..needs_gas.size {
      if needs_gas[junction] { is_needed(survey, trenches, at, junction) }
    }

    if not needs_gas[trench.to] { return false }
    needs_gas[trench.from] = true
  }

  true
}

// Whether a region has all of the main, and no open street leads out of it.
fn holds_all_routes(survey: Survey, region: [Bool]) -> Bool {
  region.size == survey.junctions.size and survey.segments.all(segment => match segment.status {
    :main => region[segment.from] and region[segment.to]
    :open => region[segment.from] == region[segment.to]
    :forbidden => true
  })
}

proof fn paths_stay_inside(survey: Survey, region: [Bool], steps: [Trench], end: Int) {
  require region.size <= 1 << 48, holds_all_routes(survey, region)
  claim if is_path(survey, steps, end) { 0 <= end < region.size and region[end] }

  if steps.last() is some(last) {
    paths_stay_inside(survey, region, steps[..steps.size - 1], last.from)
  }
}
