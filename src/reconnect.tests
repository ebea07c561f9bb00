import random
import ./helpers { ids, junctions, least_possible_cost, names, random_town, sketch }
import ./plan { Plan }
import ./survey { Survey }

const metre = 45_000  // Of earth, in paise.

// Cuts branches off a plan, and names the segments that would reconnect them.
fn reconnected(survey: Survey, dug: Str, heads: Str, cost_to_beat: Int = 1000 * metre) -> Text? {
  var layout = Layout.of(survey, Plan.of(survey, ids(survey, dug)).trenches)
  cut = layout.cut(junctions(survey, heads))
  names(survey, (try cheapest(layout, cut.heads, cost_to_beat)).map(trench => trench.segment))
}

test "a branch is reconnected from whichever of its junctions is cheapest" {
  survey = sketch("M=N, N-A 10, A-B 5, B-X 3, X-M 4, A#M 1", "AB")
  expect reconnected(survey, "NA AB", "A") == "BX XM"
}

test "the route has to be cheaper than the cost to beat" {
  survey = sketch("M=N, N-A 10, A-X 3, X-M 4", "A")
  expect reconnected(survey, "NA", "A", cost_to_beat: 7 * metre) is none
  expect reconnected(survey, "NA", "A", cost_to_beat: 7 * metre + 1) == "AX XM"
}

test "a branch may tap a trench that wasn't cut" {
  survey = sketch("M=N, N-A 10, M-B 10, A-B 3", "AB")
  expect reconnected(survey, "NA MB", "A") == "AB"
}

test "two branches share a trench that neither would choose alone" {
  survey = sketch("M=N, N-A 10, N-B 10, N-X 6, X-A 6, X-B 6", "AB")
  expect reconnected(survey, "NA NB", "A") == "NA"
  expect reconnected(survey, "NA NB", "AB") == "NX XA XB"
}

test "one branch is fed through another" {
  survey = sketch("M=N, N-A 10, A-B 50, M-C 40, B-C 2", "ABC")
  expect reconnected(survey, "NA AB MC", "BC") == "BC MC"
  expect reconnected(survey, "NA AB MC", "AC") == "BC NA"
}

// With nothing dug, each house is a branch by itself.
test "it finds the cheapest of all the ways to connect a few houses" (seed: u64) {
  survey = random_town(seed, junction_count: 8, segment_count: 13, house_count: 4, longest: 9)
  is_reachable = survey.reachable_by(status => status is :open)
  houses = Set.of(survey.applicants.map(applicant => applicant.junction)).keys()
  heads = houses.filter(house => is_reachable[house] and not survey.on_main[house])
  if heads.is_empty() { return }

  trenches = cheapest(Layout.of(survey, []), heads, Int.max_value()) else panic("there's a way")
  plan = Plan.of(survey, trenches.map(trench => trench.segment))
  expect plan.cost.units == least_possible_cost(survey)
}

// A subset's search stops at the nearest other branch, so ties with that route need care.
test "it finds the cheapest way in a grid whose routes often tie" (seed: u64) {
  var rng = random.new(seed), houses = copy "ABCDEFGHI".bytes
  streets = "M-A A-B B-C D-E E-F G-H H-I A-D D-G B-E E-H C-F F-I".words()
    .map(ends => "{ends} {1 + rng.below(2)}")
  rng.shuffle(edit houses)
  letters = houses[..4].utf8_lossy()
  survey = sketch("M=N, " + streets.join(", "), letters)

  trenches = cheapest(Layout.of(survey, []), junctions(survey, letters), Int.max_value())
    else panic("there's a way")
  plan = Plan.of(survey, trenches.map(trench => trench.segment))
  expect plan.cost.units == least_possible_cost(survey)
}
