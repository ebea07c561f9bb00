// Adds up a plan's metres and rupees, by surface, by phase and in all.
import ./design { Design, is_priced_by }
import ./old_module { Metres, Rate, Rupees }
import ./phase_terms { cost_of_later_trenches, cost_of_phase, segments_of_phase }
import ./plan { Plan, Trench, segments_of }
import ./rules { path_to }
import ./schedule { Phase, Schedule }
import ./survey { Segment, Survey }

pub data Total { length: Metres = 0, cost: Rupees = 0 }

// The segments that a plan digs.
pub spec fn dug(plan: Plan) -> [Segment] { segments_of(plan.survey, plan.trenches) }

pub spec fn centimetres(segments: [Segment]) -> Int {
  segments.sum(segment => segment.length.units)
}

pub spec fn paise(segments: [Segment]) -> Int { segments.sum(segment => segment.price.units) }

pub spec fn of_surface(segments: [Segment], surface: Str) -> [Segment] {
  segments.filter(segment => segment.surface == surface)
}

pub fn in_all(plan: Plan) -> Total {
  claim result.length.units == centimetres(dug(plan))
  claim result.cost.units == paise(dug(plan)) and result.cost == plan.cost

  add_up(plan.survey, plan.trenches, _ => true)
}

pub fn on_surface(plan: Plan, surface: Str) -> Total {
  claim result.length.units == centimetres(of_surface(dug(plan), surface))
  claim result.cost.units == paise(of_surface(dug(plan), surface))

  add_up(plan.survey, plan.trenches, segment => segment.surface == surface)
}

pub fn in_phase(schedule: Schedule, phase: Phase) -> Total {
  claim result.length.units == centimetres(segments_of_phase(schedule, phase))
  claim result.cost.units == cost_of_phase(schedule, phase)

  add_up(schedule.plan.survey, schedule.trenches_in(phase), _ => true)
}

pub fn in_phase_on_surface(schedule: Schedule, phase: Phase, surface: Str) -> Total {
  claim result.length.units == centimetres(of_surface(segments_of_phase(schedule, phase), surface))

  add_up(schedule.plan.survey, schedule.trenches_in(phase), segment => segment.surface == surface)
}

// For each junction, the cost of the `later` trenches on its path to the main.
pub fn still_to_dig(schedule: Schedule) -> List<Rupees> {
  spec trenches = schedule.plan.trenches
  claim result.size == schedule.plan.survey.junctions.size
  claim every junction, cost in result {
    cost.units == cost_of_later_trenches(schedule, path_to(trenches, junction))
  }

  survey = schedule.plan.survey
  var to_dig = List<Rupees>.filled(survey.junctions.size, 0)
  for at, trench in schedule.plan.trenches {
    invariant every junction, cost in to_dig {
      cost.units == cost_of_later_trenches(schedule, path_to(trenches[..at], junction))
    }

    is_later = schedule.phase_at[trench.to] == schedule.later()
    price: Rupees = if is_later { survey.segments[trench.segment].price } else { 0 }
    to_dig[trench.to] = to_dig[trench.from] + price
  }

  to_dig
}

fn add_up(survey: Survey, trenches: [Trench], is_chosen: fn(Segment) -> Bool) -> Total {
  proved require every trench in trenches { trench.segment < survey.segments.size }

  spec segments = segments_of(survey, trenches)
  claim result.length.units == centimetres(segments.filter(is_chosen))
  claim result.cost.units == paise(segments.filter(is_chosen))

  var total = Total {}
  for at, trench in trenches {
    invariant total.length.units == centimetres(segments[..at].filter(is_chosen))
    invariant total.cost.units == paise(segments[..at].filter(is_chosen))

    segment = survey.segments[trench.segment]
    if not is_chosen(segment) { continue }
    total.length += segment.length
    total.cost += segment.price
  }

  total
}

// The report's rows, one for each rate, add up to its total. Each row, and each segment in it,
// costs its length at that rate.
pub proof fn both_plans_add_up(design: Design, plan: Plan, rate: Rate) {
  require identical(plan, design.new_plan) or identical(plan, design.old_plan)
  require design.rates.has(rate)

  spec all = dug(plan)
  spec row = of_surface(all, rate.surface)
  claim design.rates.sum(each => centimetres(of_surface(all, each.surface))) == centimetres(all)
  claim design.rates.sum(each => paise(of_surface(all, each.surface))) == plan.cost.units
  claim 100 * paise(row) == centimetres(row) * rate.per_metre.units
  claim every segment in row {
    100 * segment.price.units == segment.length.units * rate.per_metre.units
  }

  surfaces_add_up(design.rates, all)
  surface_costs_its_length_at_its_rate(design.rates, all, rate)
}

// The rest are the lemmas that it uses.

proof fn surfaces_add_up(rates: [Rate], segments: [Segment]) {
  require every segment in segments { is_priced_by(rates, segment) }
  claim rates.sum(rate => centimetres(of_surface(segments, rate.surface))) == centimetres(segments)
  claim rates.sum(rate => paise(of_surface(segments, rate.surface))) == paise(segments)

  if segments.last() is some(last) {
    before = segments[..segments.size - 1]
    surfaces_add_up(rates, before)
    one_more_segment(rates, before, last)
  }
}

proof fn surface_costs_its_length_at_its_rate(rates: [Rate], segments: [Segment], rate: Rate) {
  require rates.has(rate), every segment in segments { is_priced_by(rates, segment) }

  spec chosen = of_surface(segments, rate.surface)
  claim 100 * paise(chosen) == centimetres(chosen) * rate.per_metre.units

  if segments.size > 0 {
    surface_costs_its_length_at_its_rate(rates, segments[..segments.size - 1], rate)
  }
}

proof fn one_more_segment(rates: [Rate], before: [Segment], segment: Segment) {
  spec row_count = rates.count(rate => rate.surface == segment.surface)
  claim rates.sum(rate => centimetres(of_surface(before + [segment], rate.surface)))
    == rates.sum(rate => centimetres(of_surface(before, rate.surface)))
      + row_count * segment.length.units
  claim rates.sum(rate => paise(of_surface(before + [segment], rate.surface)))
    == rates.sum(rate => paise(of_surface(before, rate.surface))) + row_count * segment.price.units

  if rates.size > 0 { one_more_segment(rates[..rates.size - 1], before, segment) }
}
