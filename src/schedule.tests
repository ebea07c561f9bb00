import ./design { Design }
import ./helpers { junctions, model_phase, random_town, random_tree, sketch, with_promises }

fn rupees(amount: Int) -> Budget { Budget { amount: Rupees.units(100 * amount) } }

// The phase of each trench, in the plan's order. A metre costs 450.
fn phases(streets: Str, houses: Str, budgets: [Budget], promised: [u8] = []) -> List<Phase> {
  survey = with_promises(sketch(streets, houses), promised)
  design = Design.of(survey)
  schedule = Schedule.of(design.new_plan, budgets)
  design.new_plan.trenches.map(trench => schedule.phase_at[trench.to])
}

test "what a phase leaves over is spent by a later one, to the last paisa" {
  streets = "M=N, N-A 1, A-B 2"
  expect phases(streets, "AB", [rupees(800), rupees(0), rupees(550)]) == [1, 3]
  expect phases(streets, "AB", [rupees(800), Budget { amount: 549.99 }]) == [1, 3]
  expect phases(streets, "AB", [rupees(800), rupees(550)]) == [1, 2]
}

test "a phase is settled without regard to later budgets" {
  // Saving the first budget would have connected the three at B.
  expect phases("M=N, M-A 1, N-B 2", "ABBB", [rupees(450), rupees(450)]) == [1, 3]
}

test "a trench that's already dug isn't paid for again" {
  expect phases("M=N, N-X 9, X-A 1, X-B 1", "BA", [rupees(4500), rupees(450)]) == [1, 2, 1]
}

test "a phase that breaks a rule is refused" {
  survey = sketch("M=N, N-X 1, X-A 1, X-B 1", "AB")
  design = Design.of(survey)
  start = Schedule.of(design.new_plan, [])
  expect start.with_phase(rupees(900), Set.of(junctions(survey, "XA"))).left_over(1) == 0
  expect start.with_phase(rupees(900), Set.of(junctions(survey, "A"))) fails :phase_cut_off
  expect start.with_phase(rupees(900), Set.of(junctions(survey, "X"))) fails :phase_dead_end
  expect start.with_phase(
    Budget { amount: 899.99 },
    Set.of(junctions(survey, "XA")),
  ) fails :overspent
}

test "a promised applicant comes before a lane of houses" {
  expect phases("M=N, M-A 1, N-B 2", "AAAB", [rupees(900), rupees(450)], promised: [3]) == [2, 1]
}

test "promised applicants share a trench, and the rest of the money may branch off it" {
  streets = "M=N, M-D 2, N-X 9, X-A 1, X-B 1, X-C 1"
  expect phases(streets, "DABC", [rupees(4950)], promised: [1, 2]) == [2, 1, 1, 1, 2]
  expect phases(streets, "DABC", [rupees(5400)], promised: [1, 2]) == [2, 1, 1, 1, 1]
}

test "a first budget that can't keep the promises is refused, whatever comes later" {
  short = Budget { amount: each(0, 450, 1349.99) }
  budgets = [short] + List.filled(each(0, 1, 11), rupees(9000))
  expect phases("M=N, N-A 1, A-B 2", "AB", budgets, promised: [0, 1]) fails Shortfall {
    needed: 1350,
    ..,
  }
}

test "a promise on the main, or to someone who's cut off, needs no money" {
  expect phases("M=N, N-A 1, A#B 1", "NBZA", [rupees(0)], promised: [0, 1, 2]) == [2]
}

test "a phase that breaks a promise is refused" {
  survey = with_promises(sketch("M=N, N-A 1, N-B 1", "AB"), [1])
  design = Design.of(survey)
  start = Schedule.of(design.new_plan, [])
  expect start.with_phase(rupees(450), Set.of(junctions(survey, "A"))) fails :broken_promise
}

type Shares = List<u8> where it.size <= 5

// Each budget is up to half of the plan's cost, and is often just the price of some trenches.
fn expect_model_agrees(plan: Plan, shares: Shares) {
  budgets = shares.map(share => rupees(Int(share) * 450 % (plan.cost.units / 200 + 1)))
  if budgets.first() is some(first)
      and model_phase(plan, plan.survey.on_main, first.amount.units) is none {
    expect Schedule.of(plan, budgets) fails Shortfall { .. }
    return
  }

  schedule = Schedule.of(plan, budgets)
  var has_gas = copy plan.survey.on_main, paise = 0
  for index, budget in budgets {
    paise += budget.amount.units
    after = model_phase(plan, has_gas, paise) else panic("the promises are paid for")
    for trench in plan.trenches {
      is_dug_now = after[trench.to] and not has_gas[trench.to]
      expect (schedule.phase_at[trench.to] == index + 1) == is_dug_now
      if is_dug_now { paise -= plan.survey.segments[trench.segment].price.units }
    }

    expect schedule.left_over(index + 1).units == paise
    has_gas = after
  }

  expect List.filled_by(has_gas.size, junction => schedule.has_gas(junction)) == has_gas
}

test "among many ties, each phase agrees with trying every set" (seed: u64, shares: Shares) {
  survey = random_tree(seed, segment_count: 11, house_count: 14, longest: 2)
  expect_model_agrees(Design.of(survey).new_plan, shares)
}

test "in any town, each phase agrees with trying every set" (seed: u64, shares: Shares) {
  survey = random_town(seed, junction_count: 13, segment_count: 18, house_count: 12, longest: 4)
  expect_model_agrees(Design.of(survey).new_plan, shares)
}

type Promised = List<u8> where 1 <= it.size <= 3

test "with promises and many ties, each phase agrees with trying every set" (
  seed: u64,
  promised: Promised,
  shares: Shares,
) {
  survey =
    with_promises(random_tree(seed, segment_count: 11, house_count: 14, longest: 2), promised)
  expect_model_agrees(Design.of(survey).new_plan, shares)
}

test "with promises in any town, each phase agrees with trying every set" (
  seed: u64,
  promised: Promised,
  shares: Shares,
) {
  town = random_town(seed, junction_count: 13, segment_count: 18, house_count: 12, longest: 4)
  survey = with_promises(town, promised)
  expect_model_agrees(Design.of(survey).new_plan, shares)
}

test "the promises need just the least money with which any set keeps them" (
  seed: u64,
  promised: List<u8>,
) {
  survey = with_promises(random_tree(seed, segment_count: 9, house_count: 12, longest: 2), promised)
  plan = Design.of(survey).new_plan
  var least = 0
  while model_phase(plan, survey.on_main, 100 * least) is none { least += 450 }
  expect Schedule.of(plan, [rupees(least)]).left_over(1) == 0
  if least > 0 {
    budget = Budget { amount: Rupees.units(100 * least - 1) }
    expect Schedule.of(plan, [budget]) fails Shortfall { .. }
  }
}
