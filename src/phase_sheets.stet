// The tables that the report only has if there are budgets.
import ./old_module { Rate }
import ./phase_rules
import ./phase_terms {
  budgets_up_to, cost_of_later_trenches, cost_of_phase, cost_of_phases_up_to, segments_of_phase,
}
import ./rules { path_to }
import ./schedule { Phase, Schedule, names_phase }
import ./sheet { Sheet, grouped, shows }
import ./survey { Segment }
import ./totals { Total, centimetres, dug, of_surface }

pub fn phases(schedule: Schedule) -> Sheet {
  spec later = schedule.later()
  claim result.rows.size == later + 1
  claim every row in 0..later {
    names_phase(result.cell(row, "Phase"), schedule, row + 1)
      and shows(result.cell(row, "Rupees"), cost_of_phase(schedule, row + 1))
  }

  claim every row, budget in schedule.budgets {
    shows(result.cell(row, "Budget"), budget.amount.units)
      and shows(
        result.cell(row, "Left over"),
        budgets_up_to(schedule.budgets, row + 1) - cost_of_phases_up_to(schedule, row + 1),
      )
  }

  claim result.cell(later, "Phase") == "Total".bytes
    and shows(result.cell(later, "Rupees"), schedule.plan.cost.units)

  var rows = List.filled_by(schedule.later(), row => phase_row(schedule, row + 1))
  served =
    schedule.plan.survey.applicants.count(applicant => schedule.phase_at[applicant.junction] > 0)
  rows.push(["Total", "", grouped(schedule.plan.cost), "", "{served}"])
  Sheet {
    title: "Phases",
    header: ["Phase", "Budget", "Rupees", "Left over", "Applicants"],
    rows,
    alignments: [:left, :right, :right, :right, :right],
  }
}

fn phase_row(schedule: Schedule, phase: Phase) -> List<Text> {
  claim if phase < schedule.later() {
    shows(
      result[3].bytes,
      budgets_up_to(schedule.budgets, phase) - cost_of_phases_up_to(schedule, phase),
    )
  }

  proof phase_rules.charges_add_up(schedule, phase)
  is_later = phase == schedule.later()
  [
    schedule.name_of(phase),
    if is_later { "" } else { schedule.budgets[phase - 1].text() },
    grouped(totals.in_phase(schedule, phase).cost),
    if is_later { "" } else { grouped(schedule.left_over(phase)) },
    "{schedule.applicants_in(phase).size}",
  ]
}

// After its name, the row has the metres of these segments in each surface, and then in all.
spec fn shows_metres(cells: [Text], rates: [Rate], segments: [Segment]) -> Bool {
  cells.size == rates.size + 2
    and shows(cells[rates.size + 1].bytes, centimetres(segments))
    and every at, rate in rates {
      shows(cells[at + 1].bytes, centimetres(of_surface(segments, rate.surface)))
    }
}

pub fn metres_by_phase(schedule: Schedule, rates: [Rate]) -> Sheet {
  spec later = schedule.later()
  claim result.rows.size == later + 1 and result.header.size == rates.size + 2
  claim every at, rate in rates { result.header[at + 1] == rate.surface }
  claim every row in 0..later {
    names_phase(result.cell(row, "Phase"), schedule, row + 1)
      and shows_metres(result.rows[row], rates, segments_of_phase(schedule, row + 1))
  }

  claim result.cell(later, "Phase") == "Total".bytes
    and shows_metres(result.rows[later], rates, dug(schedule.plan))

  var rows = List.filled_by(
    schedule.later(),
    row => metres_row(
      schedule.name_of(row + 1),
      rates.map(rate => totals.in_phase_on_surface(schedule, row + 1, rate.surface)),
      totals.in_phase(schedule, row + 1),
    ),
  )

  rows.push(
    metres_row(
      "Total",
      rates.map(rate => totals.on_surface(schedule.plan, rate.surface)),
      totals.in_all(schedule.plan),
    )
  )

  Sheet {
    title: "Metres by phase",
    header: framed("Phase", rates.map(rate => rate.surface), "Total"),
    rows,
    alignments: [:left] + List.filled(rates.size + 1, :right),
  }
}

fn metres_row(name: Str, by_surface: [Total], in_all: Total) -> List<Text> {
  framed(name, by_surface.map(total => grouped(total.length)), grouped(in_all.length))
}

fn framed(first: Str, take cells: List<Text>, last: Str) -> List<Text> {
  cells.insert(0, first)
  cells.push(last)
  cells
}

pub fn waiting(schedule: Schedule) -> Sheet {
  spec plan = schedule.plan
  spec left_waiting = plan.survey.applicants.filter(
    applicant => schedule.phase_at[applicant.junction] == schedule.later()
  )
  claim result.rows.size == left_waiting.size
  claim every row, applicant in left_waiting {
    result.cell(row, "Applicant") == applicant.name.bytes
      and (schedule.budgets.is_empty() or not applicant.is_promised)
      and result.cell(row, "Junction") == plan.survey.junctions[applicant.junction].bytes
      and shows(
        result.cell(row, "Rupees still to dig"),
        cost_of_later_trenches(schedule, path_to(plan.trenches, applicant.junction)),
      )
  }

  survey = schedule.plan.survey
  to_dig = totals.still_to_dig(schedule)
  rows: List<List<Text>> = schedule.applicants_in(schedule.later()).map(applicant => [
    applicant.name,
    survey.junctions[applicant.junction],
    grouped(to_dig[applicant.junction]),
  ])

  Sheet {
    title: "Waiting for a later budget",
    header: ["Applicant", "Junction", "Rupees still to dig"],
    rows,
    alignments: [:left, :left, :right],
  }
}
