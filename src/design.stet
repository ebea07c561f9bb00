// Makes the plans that the report compares.
import ./old_module { OldModule, Street }
import ./plan { Flaw, Plan }
import ./reroute
import ./survey { Survey }

pub type Design { pub readonly old_plan: Plan, pub readonly new_plan: Plan }
  claim @new_plan.cost <= @old_plan.cost
  claim identical(@new_plan.survey, @old_plan.survey)

pub fn Design.of(survey: Survey) -> Design {
  claim if succeeds { identical(result.new_plan.survey, survey) }

  old_plan = house_by_house(survey)
  new_plan = Plan.of(survey, reroute.improve(old_plan))
  if new_plan.cost > old_plan.cost { fail Flaw.costs_more }
  Design { old_plan, new_plan }
}

// The old module's plan. Nothing is proved of its C, so its answer is checked like any other.
fn house_by_house(survey: Survey) -> Plan {
  streets = survey.segments.map(segment => Street {
    from: segment.from,
    to: segment.to,
    price: segment.price,
    can_dig: segment.status is :open,
  })

  houses = survey.applicants.map(applicant => applicant.junction)
  extensions = OldModule.extend(survey.on_main, streets, houses)
  plan = Plan.of(survey, extensions.dug)
  if plan.cost != extensions.cost { fail Flaw.wrong_cost }
  plan
}
