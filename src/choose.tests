import ./design { Design }
import ./helpers { model_phase, random_tree, sketch }
import ./town { Town }

// The junctions, in alphabetical order, that get gas for the price of so many metres of earth.
fn chosen(streets: Str, houses: Str, metres: Int) -> Text {
  survey = sketch(streets, houses)
  fed = junctions_to_feed(Design.of(survey).new_plan, survey.on_main, Rupees.units(45_000 * metres))
  fed.map(junction => survey.junctions[junction]).sorted().join("")
}

test "each applicant counts, even several at one junction" {
  expect chosen("M=N, M-A 1, M-B 1, N-X 2, X-C 1", "ABCCC", 3) == "CX"
}

test "the choice is exact where the best value for money isn't" {
  expect chosen("M=N, M-A 3, M-B 5, M-C 5", "AAABBBBCCCC", 10) == "BC"
}

test "a trench isn't dug towards a house that the money doesn't reach" {
  expect chosen("M=N, N-A 1, A-X 1, X-B 5", "AB", 6) == "A"
  expect chosen("M=N, N-X 1, X-B 5", "B", each(0, 5)) == ""
}

test "of those that connect as many, the cheapest is chosen" {
  expect chosen("M=N, M-A 3, N-B 2", "AB", 4) == "B"
}

test "a tie goes to the earliest applicant whom only one choice connects" {
  expect chosen("M=N, M-A 1, M-B 2, M-C 2", "ACB", 3) == "AC"
  expect chosen("M=N, M-A 1, M-B 2, M-C 2", "ABC", 3) == "AB"

  // The earliest wins, though the other choice's applicants are earlier on the whole.
  expect chosen("M=N, M-A 2, N-B 1, B-C 1", "ABCA", 2) == "A"
  expect chosen("M=N, M-A 2, N-B 1, B-C 1", "CAAB", 2) == "BC"
}

test "among two hundred equal frontages, the earliest applicants are connected" {
  var town = Town {}
  town.add_main("main", "M", "N")
  for id in 0..200 {
    town.add_street("S{id}", "N", "J{id}", 1)
    town.add_applicant("H{id}", "J{id * 77 % 200}")
  }

  survey = town.survey()
  expect junctions_to_feed(Design.of(survey).new_plan, survey.on_main, 130 * 450)
    == Set.of(survey.applicants[..130].map(applicant => applicant.junction))
}

test "the choice agrees with trying every set of trenches" (seed: u64, house_count: u8) {
  survey = random_tree(seed, segment_count: 10, house_count: house_count % 20, longest: 2)
  plan = Design.of(survey).new_plan
  for paise in 0..=plan.cost.units by 45_000 {
    var has_gas = copy survey.on_main
    for junction in junctions_to_feed(plan, has_gas, Rupees.units(paise)) {
      has_gas[junction] = true
    }

    expect has_gas == model_phase(plan, survey.on_main, paise)
  }
}
