import ./helpers { ids, names, sketch }

fn improved(streets: Str, houses: Str, dug: Str) -> Text {
  survey = sketch(streets, houses)
  names(survey, improve(Plan.of(survey, ids(survey, dug))))
}

test "the first applicant's trench goes, once a later one passes nearby" {
  expect improved("M=N, N-A 10, N-X 8, X-A 3, X-B 3", "AB", "NA XA XB") == "NX XA XB"
}

test "a whole branch is fed from its other end" {
  expect improved(
    "M=N, N-A 10, A-B 2, B-C 2, C-D 2, D-E 2, E-F 2, M-F 9",
    "ABCDEF",
    "NA AB BC CD DE EF",
  ) == "AB BC CD DE EF MF"
}

test "houses on different taps come to share one trench" {
  expect improved("M=N, M-A 10, N-B 10, N-X 6, X-A 6, X-B 6", "AB", "MA NB") == "NX XA XB"
}

test "a fork is moved, which no change to one branch could do" {
  streets = "M=N, N-X 6, X-A 6, X-B 6, X-C 6, N-Y 5, Y-A 6, Y-B 6, Y-C 6"
  expect improved(streets, "ABC", "NX XA XB XC") == "NY YA YB YC"
}

test "a forbidden short cut isn't taken" {
  expect improved("M=N, N-A 10, M#A 1", "A", "NA") == "NA"
}

test "a plan is left alone if another only costs the same" {
  expect improved("M=N, N-A 10, M-A 10", "A", "NA") == "NA"
  expect improved("M=N, N-A 10, M-A 10", "A", "MA") == "MA"
}

test "a plan with no trenches stays empty" { expect improved("M=N, N-A", "MZ", "") == "" }

test "prices near the largest that fit don't overflow" {
  streets = "M=N, N-A 100000000000000, A-B 1, B-C 1, M-C 99999999999999"
  expect improved(streets, "AC", "NA AB BC") == "AB BC MC"
}
