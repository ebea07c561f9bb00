// Makes the plans that the report compares.
import ./old_module { OldModule, Rate, Street }
import ./plan { Flaw, Plan }
import ./reroute
import ./survey { Segment, Survey }

pub type Design {
  pub readonly rates: List<Rate>,
  pub readonly old_plan: Plan,
  pub readonly new_plan: Plan,
}
  claim @new_plan.cost <= @old_plan.cost
  claim identical(@new_plan.survey, @old_plan.survey)
  claim every segment in @new_plan.survey.segments { is_priced_by(@rates, segment) }

// The segment's surface has exactly one rate, and its price is its length at that rate, unrounded.
pub spec fn is_priced_by(rates: [Rate], segment: Segment) -> Bool {
  rates.count(rate => rate.surface == segment.surface) == 1 and every rate in rates {
    if rate.surface == segment.surface {
      100 * segment.price.units == segment.length.units * rate.per_metre.units
    }
  }
}

pub fn Design.of(survey: Survey) -> Design {
  claim if succeeds { identical(result.new_plan.survey, survey) }

  // The old module gives the rates and the prices separately, so they could disagree.
  rates = OldModule.rates()
  if not survey.segments.all(segment => has_listed_price(rates, segment)) { fail Flaw.wrong_price }

  old_plan = house_by_house(survey)
  new_plan = Plan.of(survey, reroute.improve(old_plan))
  if new_plan.cost > old_plan.cost { fail Flaw.costs_more }
  Design { rates, old_plan, new_plan }
}

fn has_listed_price(rates: [Rate], segment: Segment) -> Bool {
  claim result == is_priced_by(rates, segment)

  rate = rates.first_where(rate => rate.surface == segment.surface) else return false
  rates.count(other => other.surface == segment.surface) == 1
    and i128(segment.length.units) * rate.per_metre.units == i128(segment.price.units) * 100
}

// The old module's plan. Nothing is proved of its C, so its answer is checked like any other.
fn house_by_house(survey: Survey) -> Plan {
  streets = survey.segments.map(segment => Street {
    from: segment.from,
    to: segment.to,
    price: segment.price,
    can_dig: segment.status is :open,
  })

  houses = survey.applicants.map(applicant => applicant.junction)
  extensions = OldModule.extend(survey.on_main, streets, houses)
  plan = Plan.of(survey, extensions.dug)
  if plan.cost != extensions.cost { fail Flaw.wrong_cost }
  plan
}
