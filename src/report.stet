// Writes a Design, and the Schedule of its new plan, for people to read.
import ./design { Design }
import ./phase_sheets
import ./plan { Plan }
import ./schedule { Schedule, names_phase }
import ./serves
import ./sheet { Sheet, grouped, shows }
import ./survey { Segment }
import ./totals { Total, centimetres, dug, of_surface, paise }

pub fn write(design: Design, schedule: Schedule) -> Text {
  proved require identical(schedule.plan, design.new_plan)
  claim result.contains(trenches(schedule).text())
  claim result.contains(unconnected(design.new_plan).text())
  claim result.contains(lengths_by_surface(design).text())
  claim result.contains(costs(design).text())
  claim if not schedule.budgets.is_empty() {
    result.contains(phase_sheets.phases(schedule).text())
      and result.contains(phase_sheets.metres_by_phase(schedule, design.rates).text())
      and result.contains(phase_sheets.waiting(schedule).text())
  }

  plan = design.new_plan
  var sections: List<Text> = [
    heading(schedule),
    trenches(schedule).text(),
    on_the_main(plan).text(),
    unconnected(plan).text(),
    lengths_by_surface(design).text(),
    costs(design).text(),
  ]

  if not schedule.budgets.is_empty() {
    sections.push(phase_sheets.phases(schedule).text())
    sections.push(phase_sheets.metres_by_phase(schedule, design.rates).text())
    sections.push(phase_sheets.waiting(schedule).text())
  }

  joined(sections)
}

fn joined(sections: [Text]) -> Text {
  claim every section in sections { result.contains(section) }

  sections.filter(section => not section.is_empty()).join("\n")
}

fn heading(schedule: Schedule) -> Text {
  applicants = schedule.plan.survey.applicants
  var text = """
    Preliminary trench plan. Pipe sizes are left to the engineers.
    Applicants connected: {applicants.size - schedule.plan.unconnected.size} of {applicants.size}

    """

  if not schedule.budgets.is_empty() {
    with_gas = applicants.count(applicant => schedule.has_gas(applicant.junction))
    text.add("Connected within the budgets: {with_gas} of {applicants.size}\n")
  }

  text
}

fn trenches(schedule: Schedule) -> Sheet {
  spec plan = schedule.plan
  claim result.rows.size == plan.trenches.size
  claim every row, trench in plan.trenches {
    segment = plan.survey.segments[trench.segment]
    mark = if plan.survey.on_main[trench.from] { " (main)" } else { "" }
    result.cell(row, "Segment") == segment.name.bytes
      and result.cell(row, "From") == plan.survey.junctions[trench.from].bytes + mark.bytes
      and result.cell(row, "To") == plan.survey.junctions[trench.to].bytes
      and result.cell(row, "Surface") == segment.surface.bytes
      and shows(result.cell(row, "Metres"), segment.length.units)
      and shows(result.cell(row, "Rupees"), segment.price.units)
      and result.cell(row, "Serves") == signed_decimal(serves.houses_served(plan, trench))
  }

  claim if not schedule.budgets.is_empty() {
    every row, trench in plan.trenches {
      names_phase(result.cell(row, "Phase"), schedule, schedule.phase_at[trench.to])
    }
  }

  survey = schedule.plan.survey
  has_phases = not schedule.budgets.is_empty()
  var applicants_at = List.filled(survey.junctions.size, List<Text>())
  for applicant in survey.applicants { applicants_at[applicant.junction].push(applicant.name) }

  served = serves.by_junction(schedule.plan)
  var rows = List<List<Text>>()
  for trench in schedule.plan.trenches {
    segment = survey.segments[trench.segment]
    var cells: List<Text> = [
      segment.name,
      survey.junctions[trench.from] + if survey.on_main[trench.from] { " (main)" } else { "" },
      survey.junctions[trench.to],
      segment.surface,
      grouped(segment.length),
      grouped(segment.price),
      "{served[trench.to]}",
    ]

    if has_phases { cells.push(schedule.name_of(schedule.phase_at[trench.to])) }
    cells.push(applicants_at[trench.to].join(", "))
    rows.push(cells)
  }

  var header: List<Text> = ["Segment", "From", "To", "Surface", "Metres", "Rupees", "Serves"]
  if has_phases { header.push("Phase") }
  header.push("Applicants at its end")

  Sheet {
    title: "Trenches, outward from the main",
    header,
    rows,
    alignments: [:left, :left, :left, :left, :right, :right, :right],
  }
}

fn on_the_main(plan: Plan) -> Sheet {
  survey = plan.survey
  var rows = List<List<Text>>()
  for applicant in survey.applicants {
    if survey.on_main[applicant.junction] {
      rows.push([applicant.name, survey.junctions[applicant.junction]])
    }
  }

  Sheet { title: "On the existing main, with no trench", header: ["Applicant", "Junction"], rows }
}

table why_unconnected(is_on_a_street: Bool, has_any_route: Bool) -> Str {
  false | _     => "no segment has this junction"
  true  | true  => "every route uses a forbidden street"
  true  | false => "its streets don't lead to the main"
}

fn unconnected(plan: Plan) -> Sheet {
  claim result.rows.size == plan.unconnected.size
  claim every row, applicant in plan.unconnected {
    result.cell(row, "Applicant") == applicant.name.bytes
  }

  survey = plan.survey
  exits = survey.exits(_ => true)
  has_any_route = survey.reachable_by(_ => true)
  var rows = List<List<Text>>()
  for applicant in plan.unconnected {
    at = applicant.junction
    reason = why_unconnected(not exits[at].is_empty(), has_any_route[at])
    rows.push([applicant.name, survey.junctions[at], reason])
  }

  Sheet { title: "Not connected", header: ["Applicant", "Junction", "Reason"], rows }
}

fn totals_row(surface: Str, rate: Str, new_total: Total, old_total: Total) -> List<Text> {
  [
    surface,
    rate,
    grouped(new_total.length),
    grouped(new_total.cost),
    grouped(old_total.length),
    grouped(old_total.cost),
  ]
}

// The row has the metres and the rupees of these segments, from the new plan and from the old.
spec fn shows_totals(sheet: Sheet, row: Int, new_dug: [Segment], old_dug: [Segment]) -> Bool {
  shows(sheet.cell(row, "Metres"), centimetres(new_dug))
    and shows(sheet.cell(row, "Rupees"), paise(new_dug))
    and shows(sheet.cell(row, "Old metres"), centimetres(old_dug))
    and shows(sheet.cell(row, "Old rupees"), paise(old_dug))
}

fn lengths_by_surface(design: Design) -> Sheet {
  spec new_dug = dug(design.new_plan)
  spec old_dug = dug(design.old_plan)
  claim result.rows.size == design.rates.size + 1
  claim every row, rate in design.rates {
    result.cell(row, "Surface") == rate.surface.bytes
      and shows(result.cell(row, "Rupees/m"), rate.per_metre.units)
      and shows_totals(
        result,
        row,
        of_surface(new_dug, rate.surface),
        of_surface(old_dug, rate.surface),
      )
  }

  claim result.cell(design.rates.size, "Surface") == "Total".bytes
    and shows_totals(result, design.rates.size, new_dug, old_dug)

  var rows = design.rates.map(
    rate => totals_row(
      rate.surface,
      grouped(rate.per_metre),
      totals.on_surface(design.new_plan, rate.surface),
      totals.on_surface(design.old_plan, rate.surface),
    )
  )

  rows.push(totals_row("Total", "", totals.in_all(design.new_plan), totals.in_all(design.old_plan)))
  Sheet {
    title: "Lengths by surface",
    header: ["Surface", "Rupees/m", "Metres", "Rupees", "Old metres", "Old rupees"],
    rows,
    alignments: [:left, :right, :right, :right, :right, :right],
  }
}

fn costs(design: Design) -> Sheet {
  claim result.rows.size == 3
  claim result.cell(0, "Plan") == "Old, house by house".bytes
    and shows(result.cell(0, "Rupees"), design.old_plan.cost.units)
  claim result.cell(1, "Plan") == "New, shared trenches".bytes
    and shows(result.cell(1, "Rupees"), design.new_plan.cost.units)
  claim result.cell(2, "Plan") == "Saving".bytes
    and shows(result.cell(2, "Rupees"), design.old_plan.cost.units - design.new_plan.cost.units)

  (old_cost, new_cost) = (design.old_plan.cost, design.new_plan.cost)
  Sheet {
    title: "Costs",
    header: ["Plan", "Rupees"],
    rows: [
      ["Old, house by house", grouped(old_cost)],
      ["New, shared trenches", grouped(new_cost)],
      ["Saving", grouped(old_cost - new_cost)],
    ],
    alignments: [:left, :right],
  }
}
