// Makes the plans that the report compares.
import ./old_module { OldModule, Street }
import ./plan { Flaw, Plan }
import ./survey { Survey }

// The old module's plan. Nothing is proved of its C, so its answer is checked like any other.
fn house_by_house(survey: Survey) -> Plan {
  streets = survey.segments.map(segment => Street {
    from: segment.from,
    to: segment.to,
    price: segment.price,
    can_dig: segment.status is :open,
  })

  houses = survey.applicants.map(applicant => applicant.junction)
  extensions = OldModule.extend(survey.on_main, streets, houses)
  plan = Plan.of(survey, extensions.dug)
  if plan.cost != extensions.cost { fail Flaw.wrong_cost }
  plan
}
