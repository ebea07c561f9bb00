import random
import ./budget { Budget }
import ./helpers { random_town, sketch, with_promises }
import ./old_module { Metres, OldModule, Rupees }
import ./schedule { Shortfall }
import ./survey { Applicant, Survey }

fn report_on(survey: Survey, budgets: List<Budget> = []) -> Text {
  design = Design.of(survey)
  write(design, Schedule.of(design.new_plan, budgets))
}

test "a report has the trenches, the other applicants, the lengths and both costs" {
  survey = sketch("M=N, N-A 10, N-X 8, X-A 3, X-B 3.5, B#C, D-E", "ABBMCDZ")
  expect report_on(survey) == """
    Preliminary trench plan. Pipe sizes are left to the engineers.
    Applicants connected: 4 of 7

    Trenches, outward from the main
    Segment  From      To  Surface  Metres    Rupees  Serves  Applicants at its end
    NX       N (main)  X   earth      8.00  3,600.00       3
    XA       X         A   earth      3.00  1,350.00       1  house 1
    XB       X         B   earth      3.50  1,575.00       2  house 2, house 3

    On the existing main, with no trench
    Applicant  Junction
    house 4    M

    Not connected
    Applicant  Junction  Reason
    house 5    C         every route uses a forbidden street
    house 6    D         its streets don't lead to the main
    house 7    Z         no segment has this junction

    Lengths by surface
    Surface   Rupees/m  Metres    Rupees  Old metres  Old rupees
    earth       450.00   14.50  6,525.00       16.50    7,425.00
    gravel      800.00    0.00      0.00        0.00        0.00
    paver     1,500.00    0.00      0.00        0.00        0.00
    bitumen   2,600.00    0.00      0.00        0.00        0.00
    concrete  4,200.00    0.00      0.00        0.00        0.00
    Total                14.50  6,525.00       16.50    7,425.00

    Costs
    Plan                    Rupees
    Old, house by house   7,425.00
    New, shared trenches  6,525.00
    Saving                  900.00

    """
}

test "with no applicants, there are only the totals" {
  report = report_on(sketch("M=N, N-A", ""))
  expect report.contains("Applicants connected: 0 of 0\n\nLengths by surface\n")
}

test "a name can't add a line to the report, or send an escape to the terminal" {
  survey = sketch("M=N, N-A", "")
  applicant = Applicant { name: "Asha\nSaving\u{1b}[2J", junction: each(0, 2) }
  report = report_on(Survey.new(survey.junctions, survey.segments, [applicant]))
  expect report.contains("Asha Saving\u{fffd}[2J")
}

// The town with each name followed by more words, which have these gaps before them.
fn with_longer_names(survey: Survey, gap: fn() -> Text) -> Survey {
  var junctions = survey.junctions, segments = survey.segments, applicants = survey.applicants
  for edit name in junctions { name.add("{gap()}Old  Well") }
  for edit segment in segments { segment.name.add("{gap()}Lane{gap()}\u{7} 2") }
  for edit applicant in applicants { applicant.name.add("{gap()}बी{gap()}2") }
  Survey.new(junctions, segments, applicants)
}

// A line break or a tab, with any more of them, or spaces, on either side.
fn any_break(edit rng: random.Rng) -> Text {
  parts = ["\n", "\r", "\r\n", "\t", " "]
  var run = List.filled_by(rng.below(4), _ => parts[rng.below(5)])
  run.insert(rng.below(run.size + 1), parts[rng.below(4)])
  run.join("")
}

test "every table prints a run of line breaks or tabs in a name as one space" (seed: u64) {
  var rng = random.new(seed)
  town = random_town(seed, junction_count: 20, segment_count: 22, house_count: 25, longest: 99)
  budgets: List<Budget> = [Budget { amount: 100_000 }]
  report = report_on(with_longer_names(town, () => any_break(edit rng)), budgets)
  expect report == report_on(with_longer_names(town, () => " "), budgets)

  // Other spaces, and other control characters, are left as they were.
  expect report.contains(" Old  Well")
  expect report.contains(" Lane \u{fffd} 2") == report.contains("Trenches, outward")
}

test "every applicant is named exactly once" (seed: u64) {
  survey = random_town(seed, junction_count: 20, segment_count: 25, house_count: 12, longest: 99)
  report = report_on(survey).replace(",", " ")
  for applicant in survey.applicants {
    expect report.words().list().count(word => word == applicant.name) == 1
  }
}

// The rows of a printed table, as words, without commas or the mark on the main.
fn printed_rows(report: Str, title: Str) -> List<List<Text>> {
  plain = report.replace(",", "").replace(" (main)", "")
  section =
    plain.split_text("\n\n").first_where(section => section.starts_with(title)) else return []
  section.lines()[2..].map(line => line.words().map(word => Text(word)))
}

// Walks from each house back to the main, by the printed From and To alone.
fn houses_downstream(survey: Survey, rows: [List<Text>]) -> List<Int> {
  var counts = List.filled(rows.size, 0)
  for applicant in survey.applicants {
    var junction = survey.junctions[applicant.junction]
    while rows.find_where(row => row[2] == junction) is some(at) {
      counts[at] += 1
      junction = rows[at][1]
    }
  }

  counts
}

test "Serves counts the houses whose gas passes through a trench" (seed: u64, house_count: u8) {
  survey = random_town(seed, junction_count: 40, segment_count: 50, house_count, longest: 99)
  rows = printed_rows(report_on(survey), "Trenches")
  expect rows.map(row => row[6]) == houses_downstream(survey, rows).map(count => "{count}")
}

test "a trunk serves thousands, and not those on the main or cut off" {
  houses = "A".repeat(7) + "B".repeat(1200) + "C".repeat(300) + "NNZD"
  rows = printed_rows(report_on(sketch("M=N, N-A, A-X, X-B, X-C, C#D", houses)), "Trenches")
  expect rows.map(row => "{row[0]} {row[6]}") == ["NA 1507", "AX 1500", "XB 1200", "XC 300"]
}

fn hundredths(cell: Str) -> Int { cell.replace(".", "").to_int() else panic("that's a number") }

fn column_sum(rows: [List<Text>], column: Size) -> Int { rows.sum(row => hundredths(row[column])) }

// This is what a reader could check with a calculator, and the list of streets.
test "the printed metres and rupees agree with the streets, and add up" (seed: u64) {
  survey = random_town(seed, junction_count: 30, segment_count: 55, house_count: 14, longest: 9999)
  report = report_on(survey)
  trenches = printed_rows(report, "Trenches")
  for row in trenches {
    segment =
      survey.segments.first_where(segment => segment.name == row[0]) else panic("it's there")
    expect row[1..3].sorted()
      == [survey.junctions[segment.from], survey.junctions[segment.to]].sorted()
    expect row[3] == segment.surface and hundredths(row[4]) == segment.length.units
  }

  var surfaces = printed_rows(report, "Lengths")
  total = surfaces.pop() else panic("there's a total")
  expect surfaces.map(row => row[..2].join(" "))
    == OldModule.rates().map(rate => "{rate.surface} {rate.per_metre}")
  for row in surfaces {
    (rate, dug) = (hundredths(row[1]), trenches.filter(trench => trench[3] == row[0]))
    expect dug.all(trench => 100 * hundredths(trench[5]) == hundredths(trench[4]) * rate)
    expect hundredths(row[2]) == column_sum(dug, 4) and hundredths(row[3]) == column_sum(dug, 5)
    expect 100 * hundredths(row[5]) == hundredths(row[4]) * rate
  }

  // The total has no rate, so its words are one place to the left.
  for column in 2..6 {
    expect hundredths(total[column - 1]) == column_sum(surfaces, column)
  }

  (new_cost, old_cost) = (hundredths(total[2]), hundredths(total[4]))
  expect printed_rows(report, "Costs").map(row => hundredths(row[row.size - 1]))
    == [old_cost, new_cost, old_cost - new_cost]
}

test "the largest plan that can be priced is printed exactly" {
  report = report_on(sketch("M=N 0.01, N-A 204963823041217.22, A-B 0.01", "B"))
  expect report.contains("  20,49,63,82,30,41,217.23  92,23,37,20,36,85,47,753.50  ")
}

// Spreads from the main along the segments that can be used, until it gets no further.
fn leads_to_main(survey: Survey, junction: Size, can_use_forbidden: Bool) -> Bool {
  var reached = Set<Size>()
  for _ in survey.segments {
    for segment in survey.segments {
      if segment.status is :forbidden and not can_use_forbidden { continue }
      if segment.status is :main or reached.has(segment.from) or reached.has(segment.to) {
        reached.extend([segment.from, segment.to])
      }
    }
  }

  reached.has(junction)
}

test "each applicant is printed where they belong, with the right reason" (seed: u64) {
  survey = random_town(seed, junction_count: 20, segment_count: 22, house_count: 25, longest: 99)
  report = report_on(survey)
  var on_main = List<Text>(), cut_off = List<Text>(), on_trenches = List<Text>()
  for applicant in survey.applicants {
    at = applicant.junction
    place = "{applicant.name} {survey.junctions[at]}"
    streets = survey.segments.filter(segment => segment.from == at or segment.to == at)
    if streets.any(segment => segment.status is :main) {
      on_main.push(place)
    } else if leads_to_main(survey, at, can_use_forbidden: false) {
      on_trenches.push(place)
    } else if leads_to_main(survey, at, can_use_forbidden: true) {
      cut_off.push("{place} every route uses a forbidden street")
    } else if streets.is_empty() {
      cut_off.push("{place} no segment has this junction")
    } else {
      cut_off.push("{place} its streets don't lead to the main")
    }
  }

  expect report.contains("Applicants connected: {on_main.size + on_trenches.size} of 25\n")
  expect printed_rows(report, "On the existing main").map(row => row.join(" ")) == on_main
  expect printed_rows(report, "Not connected").map(row => row.join(" ")) == cut_off
  at_ends =
    printed_rows(report, "Trenches").flat_map(row => row[7..].map(name => "{name} {row[2]}"))
  expect at_ends.sorted() == on_trenches.sorted()
}

test "with budgets, each trench has its phase, and the heading counts those who get gas" {
  survey = sketch("M=N, N-X 8, X-A 3, X-B 3.5, N-C 20, B#D", "ABBCMD")
  report = report_on(survey, [Budget { amount: 5175 }, Budget { amount: 1350 }])
  expect report.starts_with("""
    Preliminary trench plan. Pipe sizes are left to the engineers.
    Applicants connected: 5 of 6
    Connected within the budgets: 4 of 6

    Trenches, outward from the main
    Segment  From      To  Surface  Metres    Rupees  Serves  Phase  Applicants at its end
    NX       N (main)  X   earth      8.00  3,600.00       3  1
    XA       X         A   earth      3.00  1,350.00       1  2      house 1
    XB       X         B   earth      3.50  1,575.00       2  1      house 2, house 3
    NC       N (main)  C   earth     20.00  9,000.00       1  later  house 4

    """)
}

type Budgets = List<u32> where 1 <= it.size <= 12

fn town_with_budgets(seed: u64, amounts: Budgets) -> (Survey, List<Budget>) {
  survey = random_town(seed, junction_count: 40, segment_count: 50, house_count: 30, longest: 99)

  // A trench costs about a lakh, and a budget is up to about four.
  budgets =
    amounts.map(amount => Budget { amount: Rupees.units(Int(amount) * 999_983 % 40_000_000) })
  (survey, budgets)
}

test "the phases' printed figures agree with the trenches' rows" (seed: u64, amounts: Budgets) {
  (survey, budgets) = town_with_budgets(seed, amounts)
  report = report_on(survey, budgets)
  trenches = printed_rows(report, "Trenches")
  names = List.filled_by(budgets.size, index => "{index + 1}") + ["later", "Total"]
  var money = List<Text>(), metres = List<Text>(), left_over = 0
  for index, name in names {
    dug = trenches.filter(row => name == "Total" or row[7] == name)
    (cost, served) = (Rupees.units(column_sum(dug, 5)), dug.sum(row => row.size - 8))
    if budgets.get(index) is some(budget) {
      left_over += budget.amount.units - cost.units
      expect left_over >= 0
      money.push("{name} {budget.amount} {cost} {Rupees.units(left_over)} {served}")
    } else {
      money.push("{name} {cost} {served}")
    }

    lengths =
      OldModule.rates().map(rate => column_sum(dug.filter(row => row[3] == rate.surface), 4))
    cells = (lengths + [column_sum(dug, 4)]).map(length => "{Metres.units(length)}")
    metres.push("{name} {cells.join(" ")}")
  }

  expect printed_rows(report, "Phases").map(row => row.join(" ")) == money
  expect printed_rows(report, "Metres by phase").map(row => row.join(" ")) == metres
}

test "budgets never change the whole plan" (seed: u64, amounts: Budgets) {
  (survey, budgets) = town_with_budgets(seed, amounts)
  (plain, phased) = (report_on(survey), report_on(survey, budgets))
  expect printed_rows(phased, "Trenches").map(row => row[..7] + row[8..])
    == printed_rows(plain, "Trenches")
  for section in plain.split_text("\n\n") {
    expect section.starts_with("Trenches") or phased.contains(section)
  }
}

test "one more budget never changes an earlier phase" (seed: u64, amounts: Budgets) {
  (survey, budgets) = town_with_budgets(seed, amounts)
  before = Schedule.of(Design.of(survey).new_plan, budgets[..budgets.size - 1]).phase_at
  after = Schedule.of(Design.of(survey).new_plan, budgets).phase_at
  expect after.map(phase => min(phase, budgets.size)) == before
}

test "those who wait are listed with their paths' later trenches" (seed: u64, amounts: Budgets) {
  (survey, budgets) = town_with_budgets(seed, amounts)
  report = report_on(survey, budgets)
  trenches = printed_rows(report, "Trenches")
  var waiting = List<Text>()
  for applicant in survey.applicants {
    home = survey.junctions[applicant.junction]
    var junction = home, to_dig = 0
    while trenches.first_where(row => row[2] == junction) is some(row) {
      if row[7] == "later" { to_dig += hundredths(row[5]) }
      junction = row[1]
    }

    if to_dig > 0 {
      waiting.push("{applicant.name} {home} {Rupees.units(to_dig)}")
    }
  }

  expect printed_rows(report, "Waiting").map(row => row.join(" ")) == waiting
  expect report.contains("Waiting") == not waiting.is_empty()
  with_gas = 30 - waiting.size - printed_rows(report, "Not connected").size
  expect report.contains("Connected within the budgets: {with_gas} of 30\n")
}

test "without a budget, promises never change the report" (seed: u64, promised: List<u8>) {
  survey = random_town(seed, junction_count: 40, segment_count: 50, house_count: 30, longest: 99)
  expect report_on(with_promises(survey, promised)) == report_on(survey)
}

test "promises to those on the main or cut off never change the report" (
  seed: u64,
  amounts: Budgets,
) {
  (survey, budgets) = town_with_budgets(seed, amounts)
  var promised = List<u8>()
  for at, applicant in survey.applicants {
    is_cut_off = not leads_to_main(survey, applicant.junction, can_use_forbidden: false)
    if is_cut_off or survey.on_main[applicant.junction] { promised.push(u8(at)) }
  }

  expect report_on(with_promises(survey, promised), budgets) == report_on(survey, budgets)
}

test "no promised applicant waits, and the whole plan is the same" (
  seed: u64,
  amounts: Budgets,
  promised: List<u8>,
) {
  (town, drawn) = town_with_budgets(seed, amounts)
  survey = with_promises(town, promised)

  // If the first budget is refused, it's raised to what the refusal asks for.
  var budgets = drawn
  report = report_on(survey, budgets) catch Shortfall(shortfall) {
    budgets[0] = Budget { amount: shortfall.needed }
    report_on(survey, budgets)
  }

  (trenches, waiting) = (printed_rows(report, "Trenches"), printed_rows(report, "Waiting"))
  for applicant in survey.applicants.filter(applicant => applicant.is_promised) {
    expect trenches.all(row => row[7] == "1" or not row[8..].has(applicant.name))
    expect waiting.all(row => row[0] != applicant.name)
  }

  expect trenches.map(row => row[..7] + row[8..]) == printed_rows(report_on(town), "Trenches")
}
