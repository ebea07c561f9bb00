// Writes a Design for people to read.
import unicode
import ./design { Design }
import ./plan { Plan }
import ./serves
import ./totals { Total }

pub fn write(design: Design) -> Text {
  plan = design.new_plan
  applicant_count = plan.survey.applicants.size
  heading = """
    Preliminary trench plan. Pipe sizes are left to the engineers.
    Applicants connected: {applicant_count - plan.unconnected.size} of {applicant_count}

    """

  sections: List<Text> = [
    heading,
    trenches(plan),
    on_the_main(plan),
    unconnected(plan),
    lengths_by_surface(design),
    costs(design),
  ]

  sections.filter(section => not section.is_empty()).join("\n")
}

// A table under a title, or nothing if it has no rows.
fn section(
  title: Str,
  take header: List<Text>,
  take rows: List<List<Text>>,
  alignments: [unicode.Align] = [],
) -> Text {
  if rows.is_empty() { return "" }
  rows.insert(0, header)
  "{title}\n{unicode.format_table(rows, alignments)}"
}

fn trenches(plan: Plan) -> Text {
  survey = plan.survey
  var applicants_at = List.filled(survey.junctions.size, List<Text>())
  for applicant in survey.applicants { applicants_at[applicant.junction].push(applicant.name) }

  served = serves.by_junction(plan)
  var rows = List<List<Text>>()
  for trench in plan.trenches {
    segment = survey.segments[trench.segment]
    rows.push([
      segment.name,
      survey.junctions[trench.from] + if survey.on_main[trench.from] { " (main)" } else { "" },
      survey.junctions[trench.to],
      segment.surface,
      grouped(segment.length),
      grouped(segment.price),
      "{served[trench.to]}",
      applicants_at[trench.to].join(", "),
    ])
  }

  section(
    "Trenches, outward from the main",
    ["Segment", "From", "To", "Surface", "Metres", "Rupees", "Serves", "Applicants at its end"],
    rows,
    [:left, :left, :left, :left, :right, :right, :right],
  )
}

fn on_the_main(plan: Plan) -> Text {
  survey = plan.survey
  var rows = List<List<Text>>()
  for applicant in survey.applicants {
    if survey.on_main[applicant.junction] {
      rows.push([applicant.name, survey.junctions[applicant.junction]])
    }
  }

  section("On the existing main, with no trench", ["Applicant", "Junction"], rows)
}

table why_unconnected(is_on_a_street: Bool, has_any_route: Bool) -> Str {
  false | _     => "no segment has this junction"
  true  | true  => "every route uses a forbidden street"
  true  | false => "its streets don't lead to the main"
}

fn unconnected(plan: Plan) -> Text {
  survey = plan.survey
  exits = survey.exits(_ => true)
  has_any_route = survey.reachable_by(_ => true)
  var rows = List<List<Text>>()
  for applicant in plan.unconnected {
    at = applicant.junction
    reason = why_unconnected(not exits[at].is_empty(), has_any_route[at])
    rows.push([applicant.name, survey.junctions[at], reason])
  }

  section("Not connected", ["Applicant", "Junction", "Reason"], rows)
}

fn cells(total: Total) -> List<Text> { [grouped(total.length), grouped(total.cost)] }

fn lengths_by_surface(design: Design) -> Text {
  var rows = List<List<Text>>()
  for rate in design.rates {
    var row: List<Text> = [rate.surface, grouped(rate.per_metre)]
    row += cells(totals.on_surface(design.new_plan, rate.surface))
    row += cells(totals.on_surface(design.old_plan, rate.surface))
    rows.push(row)
  }

  label: List<Text> = ["Total", ""]
  rows.push(label + cells(totals.in_all(design.new_plan)) + cells(totals.in_all(design.old_plan)))
  section(
    "Lengths by surface",
    ["Surface", "Rupees/m", "Metres", "Rupees", "Old metres", "Old rupees"],
    rows,
    [:left, :right, :right, :right, :right, :right],
  )
}

fn costs(design: Design) -> Text {
  (old_cost, new_cost) = (design.old_plan.cost, design.new_plan.cost)
  section(
    "Costs",
    ["Plan", "Rupees"],
    [
      ["Old, house by house", grouped(old_cost)],
      ["New, shared trenches", grouped(new_cost)],
      ["Saving", grouped(old_cost - new_cost)],
    ],
    [:left, :right],
  )
}

// Groups the digits in thousands, lakhs and crores, as in 1,23,45,678.00.
fn grouped<D: Decimal>(amount: D) -> Text {
  require amount.units >= 0

  var text = amount.text(), at = text.size - "000.00".size
  while at > 0 {
    text.insert(at, ",")
    at -= 2
  }

  text
}
