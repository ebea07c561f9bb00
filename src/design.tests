import ./helpers { least_possible_cost, random_town, sketch }
import ./old_module { Extensions, Rupees }

// Connects each house in turn by its cheapest route, which is found by trying every street again
// and again. Returns the total in paise.
fn model_house_by_house(survey: Survey) -> Int {
  var has_gas = survey.on_main, total = 0
  for applicant in survey.applicants {
    var routes: List<(Int, List<Int>)?> = has_gas.map(has => if has { (0, []) } else { none })
    for _ in survey.junctions {
      for segment in survey.segments {
        if segment.status is not :open { continue }
        for (from, to) in [(segment.from, segment.to), (segment.to, segment.from)] {
          (cost, route) = routes[from] else continue
          if routes[to] is some((best, _)) and best <= cost + segment.price.units { continue }
          routes[to] = (cost + segment.price.units, route + [to])
        }
      }
    }

    (cost, route) = routes[applicant.junction] else continue
    total += cost
    for junction in route { has_gas[junction] = true }
  }

  total
}

// The streets are long, so that no two routes tie.
test "the old module agrees with a plain model" (seed: u64) {
  survey =
    random_town(seed, junction_count: 12, segment_count: 20, house_count: 6, longest: 1_000_000_000)
  expect house_by_house(survey).cost.units == model_house_by_house(survey)
}

test "a wrong answer from the old module is refused" {
  survey = sketch("M=N, N-A 10, N#B", "AA")
  OldModule.extend.answer_next(Extensions { dug: [1], cost: 9000 })
  expect house_by_house(survey) fails :wrong_cost
  OldModule.extend.answer_next(Extensions { dug: [], cost: 0 })
  expect house_by_house(survey) fails :applicant_left_out
}

test "a price that isn't the length at the listed rate is refused, even by a paisa" {
  OldModule.price.answer_next(each(Rupees.units(44_999), Rupees.units(45_001)))
  expect Design.of(sketch("N-A 1, M=N", "A")) fails :wrong_price
}

test "a surface needs exactly one rate" {
  survey = sketch("M=N, N-A 0.01", "A")
  (earth, gravel) =
    (Rate { surface: "earth", per_metre: 450 }, Rate { surface: "gravel", per_metre: 450 })
  OldModule.rates.answer_next([gravel, earth])
  expect Design.of(survey).rates == [gravel, earth]
  OldModule.rates.answer_next([gravel])
  expect Design.of(survey) fails :wrong_price
  OldModule.rates.answer_next([earth, gravel, earth])
  expect Design.of(survey) fails :wrong_price
}

test "a trench may start, or cross, where a forbidden street meets it" {
  survey = sketch("M=N, N#P, N-X 2, Q#X, X#R, X-A 3", "A")
  expect Design.of(survey).new_plan.cost == 5 * 450
}

test "the cheaper of two segments between the same junctions is dug, and a loop never is" {
  survey = sketch("M=N, N-A 9, A-A 1, A-N 4", "A")
  expect Design.of(survey).new_plan.trenches.map(trench => trench.segment) == [3]
}

// Few lengths, so that routes often tie.
test "any town gets plans that pass the checks" (seed: u64, house_count: u8) {
  survey = random_town(seed, junction_count: 60, segment_count: 110, house_count, longest: 3)
  design = Design.of(survey)
  expect design.new_plan.unconnected == design.old_plan.unconnected
}

// Two houses and their fork fit in one group, so the search is exact.
test "two houses always get the cheapest plan there is" (seed: u64) {
  survey = random_town(seed, junction_count: 7, segment_count: 13, house_count: 2, longest: 9)
  expect Design.of(survey).new_plan.cost.units == least_possible_cost(survey)
}

// This isn't so in every town, but it shows if a change makes the search worse.
test "a hundred small towns get the cheapest plan there is, which the old module misses in six" {
  var missed_count = 0
  for seed in 0..100 {
    survey =
      random_town(u64(seed), junction_count: 10, segment_count: 15, house_count: 6, longest: 9)
    design = Design.of(survey)
    expect design.new_plan.cost.units == least_possible_cost(survey)
    if design.old_plan.cost > design.new_plan.cost { missed_count += 1 }
  }

  expect missed_count == 6
}
