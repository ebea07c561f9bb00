// The tables that the report only has if there are budgets.
import ./old_module { Rate }
import ./schedule { Phase, Schedule }
import ./sheet { Sheet, grouped }
import ./totals

pub fn phases(schedule: Schedule) -> Sheet {
  var rows = List.filled_by(schedule.later(), row => phase_row(schedule, row + 1))
  served =
    schedule.plan.survey.applicants.count(applicant => schedule.phase_at[applicant.junction] > 0)
  rows.push(["Total", "", grouped(schedule.plan.cost), "", "{served}"])
  Sheet {
    title: "Phases",
    header: ["Phase", "Budget", "Rupees", "Left over", "Applicants"],
    rows,
    alignments: [:left, :right, :right, :right, :right],
  }
}

fn phase_row(schedule: Schedule, phase: Phase) -> List<Text> {
  is_later = phase == schedule.later()
  [
    schedule.name_of(phase),
    if is_later { "" } else { schedule.budgets[phase - 1].text() },
    grouped(totals.in_phase(schedule, phase).cost),
    if is_later { "" } else { grouped(schedule.left_over(phase)) },
    "{schedule.applicants_in(phase).size}",
  ]
}

pub fn metres_by_phase(schedule: Schedule, rates: [Rate]) -> Sheet {
  var rows = List.filled_by(
    schedule.later(),
    row => metres_row(
      schedule.name_of(row + 1),
      rates.map(rate => totals.in_phase_on_surface(schedule, row + 1, rate.surface)),
      totals.in_phase(schedule, row + 1),
    ),
  )

  rows.push(
    metres_row(
      "Total",
      rates.map(rate => totals.on_surface(schedule.plan, rate.surface)),
      totals.in_all(schedule.plan),
    )
  )

  Sheet {
    title: "Metres by phase",
    header: framed("Phase", rates.map(rate => rate.surface), "Total"),
    rows,
    alignments: [:left] + List.filled(rates.size + 1, :right),
  }
}

fn metres_row(name: Str, by_surface: [totals.Total], in_all: totals.Total) -> List<Text> {
  framed(name, by_surface.map(total => grouped(total.length)), grouped(in_all.length))
}

fn framed(first: Str, take cells: List<Text>, last: Str) -> List<Text> {
  cells.insert(0, first)
  cells.push(last)
  cells
}

pub fn waiting(schedule: Schedule) -> Sheet {
  survey = schedule.plan.survey
  to_dig = totals.still_to_dig(schedule)
  rows: List<List<Text>> = schedule.applicants_in(schedule.later()).map(applicant => [
    applicant.name,
    survey.junctions[applicant.junction],
    grouped(to_dig[applicant.junction]),
  ])

  Sheet {
    title: "Waiting for a later budget",
    header: ["Applicant", "Junction", "Rupees still to dig"],
    rows,
    alignments: [:left, :left, :right],
  }
}
