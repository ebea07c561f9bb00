import ./helpers { ids, sketch }

const streets = "M=N, B-A 2, N-A 10, A-C 3, B-D 1, M-D 20, B-C 4, C#E, E-F, M-G, G-G"

// Returns the flaw that stops these segments from being a plan.
fn flaw(dug: Str, houses: Str) -> Flaw? {
  survey = sketch(streets, houses)
  _ = Plan.of(survey, ids(survey, dug)) catch e { return e }
  none
}

test "trenches run outward from the main, a branch at a time" {
  survey = sketch(streets, "CD")
  plan = Plan.of(survey, ids(survey, "AC BD BA NA"))
  expect plan.trenches.map(trench => survey.junctions[trench.from] + survey.junctions[trench.to])
    == ["NA", "AB", "BD", "AC"]
}

test "a segment that several houses share is charged once" {
  survey = sketch(streets, "BCCA")
  expect Plan.of(survey, ids(survey, "NA BA AC")).cost == 6750  // 15 m at 450.
}

test "those who can't be reached are listed, and those on the main aren't" {
  survey = sketch(streets, "FMAZ")
  plan = Plan.of(survey, ids(survey, "NA"))
  expect plan.unconnected.map(applicant => applicant.name) == ["house 1", "house 4"]
}

test "with no applicants, nothing is dug" {
  expect flaw("", "") is none
  expect flaw("NA", "") == :dead_end
}

test "a trench on a forbidden street, on the main or off the map is refused" {
  expect flaw("NA AC CE", "E") == :closed_street
  expect flaw("MN", "N") == :not_a_tree
  expect Plan.of(sketch(streets, ""), [99]) fails :closed_street
}

test "a second path to a house is refused" {
  expect flaw("NA BA AC BC", "BC") == :not_a_tree
  expect flaw("NA BA BD MD", "ABD") == :not_a_tree  // This loop closes through the main.
  expect flaw("MG GG", "G") == :not_a_tree
  expect flaw("NA NA", "A") == :not_a_tree
}

test "a trench that doesn't lead to the main is refused" { expect flaw("EF", "EF") == :not_a_tree }

test "a trench that serves nobody is refused" {
  expect flaw("NA AC", "A") == :dead_end
  expect flaw("NA MG", "A") == :dead_end
}

test "a plan that leaves out someone who can be reached is refused" {
  expect flaw("NA", "AD") == :applicant_left_out
}

test "the check doesn't trust the order of the trenches, or the search for who's reachable" {
  survey = sketch("M=N, N-A, A-B", "B")
  (first, second) = (Trench { segment: 1, from: 1, to: 2 }, Trench { segment: 2, from: 2, to: 3 })
  expect Plan.checked(survey, [first, second], [true; 4]).cost == 900
  expect Plan.checked(survey, [second, first], [true; 4]) fails :not_a_tree
  expect Plan.checked(survey, [Trench { ..first, to: 3 }], [true; 4]) fails :closed_street
  expect Plan.checked(survey, [], [true, true, true, false]) fails :applicant_left_out
  expect Plan.checked(survey, [], [false; 4]) fails :applicant_left_out
}
