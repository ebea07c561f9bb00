import ./design { Design }
import ./helpers { junctions, model_phase, random_town, random_tree, sketch }

fn rupees(amount: Int) -> Budget { Budget { amount: Rupees.units(100 * amount) } }

// The phase of each trench, in the plan's order. A metre costs 450.
fn phases(streets: Str, houses: Str, budgets: [Budget]) -> List<Phase> {
  survey = sketch(streets, houses)
  design = Design.of(survey)
  schedule = Schedule.of(design.new_plan, budgets)
  design.new_plan.trenches.map(trench => schedule.phase_at[trench.to])
}

test "what a phase leaves over is spent by a later one, to the last paisa" {
  streets = "M=N, N-A 1, A-B 2"
  expect phases(streets, "AB", [rupees(800), rupees(0), rupees(550)]) == [1, 3]
  expect phases(streets, "AB", [rupees(800), Budget { amount: 549.99 }]) == [1, 3]
  expect phases(streets, "AB", [rupees(800), rupees(550)]) == [1, 2]
}

test "a phase is settled without regard to later budgets" {
  // Saving the first budget would have connected the three at B.
  expect phases("M=N, M-A 1, N-B 2", "ABBB", [rupees(450), rupees(450)]) == [1, 3]
}

test "a trench that's already dug isn't paid for again" {
  expect phases("M=N, N-X 9, X-A 1, X-B 1", "BA", [rupees(4500), rupees(450)]) == [1, 2, 1]
}

test "a phase that breaks a rule is refused" {
  survey = sketch("M=N, N-X 1, X-A 1, X-B 1", "AB")
  design = Design.of(survey)
  start = Schedule.of(design.new_plan, [])
  expect start.with_phase(rupees(900), Set.of(junctions(survey, "XA"))).left_over(1) == 0
  expect start.with_phase(rupees(900), Set.of(junctions(survey, "A"))) fails :phase_cut_off
  expect start.with_phase(rupees(900), Set.of(junctions(survey, "X"))) fails :phase_dead_end
  expect start.with_phase(
    Budget { amount: 899.99 },
    Set.of(junctions(survey, "XA")),
  ) fails :overspent
}

type Shares = List<u8> where it.size <= 5

// Each budget is up to half of the plan's cost, and is often just the price of some trenches.
fn expect_model_agrees(plan: Plan, shares: Shares) {
  budgets = shares.map(share => rupees(Int(share) * 450 % (plan.cost.units / 200 + 1)))
  schedule = Schedule.of(plan, budgets)
  var has_gas = copy plan.survey.on_main, paise = 0
  for index, budget in budgets {
    paise += budget.amount.units
    after = model_phase(plan, has_gas, paise)
    for trench in plan.trenches {
      is_dug_now = after[trench.to] and not has_gas[trench.to]
      expect (schedule.phase_at[trench.to] == index + 1) == is_dug_now
      if is_dug_now { paise -= plan.survey.segments[trench.segment].price.units }
    }

    expect schedule.left_over(index + 1).units == paise
    has_gas = after
  }

  expect List.filled_by(has_gas.size, junction => schedule.has_gas(junction)) == has_gas
}

test "among many ties, each phase agrees with trying every set" (seed: u64, shares: Shares) {
  survey = random_tree(seed, segment_count: 11, house_count: 14, longest: 2)
  expect_model_agrees(Design.of(survey).new_plan, shares)
}

test "in any town, each phase agrees with trying every set" (seed: u64, shares: Shares) {
  survey = random_town(seed, junction_count: 13, segment_count: 18, house_count: 12, longest: 4)
  expect_model_agrees(Design.of(survey).new_plan, shares)
}
