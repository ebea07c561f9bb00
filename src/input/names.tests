import random
import ../input { read_survey }
import ../town { applicants_header, streets_header }
import ./samples { no_applicants, refusal, retyped, row_refusal, streets }

test "names are case-sensitive" {
  survey = read_survey(streets + "s2,N,A,1,earth,open", applicants_header + "Asha,A\nasha,a")
  expect survey.junctions == ["M", "N", "A", "a"]
  expect survey.applicants.map(applicant => applicant.junction) == [2, 3]
  expect row_refusal("s2,n,a,1,earth,open")
    == "streets: junctions N and n differ only in their capitals, on line 4"
}

test "a stray no-break space or line break doesn't cut a street in two" {
  survey = read_survey(streets + "S3,{each("A\u{a0}", "\"A\n\"")},B,1,earth,open", no_applicants)
  expect survey.junctions == ["M", "N", "A", "B"]
}

// Keyboards differ on whether the ज़ in बाज़ार is one character or two.
test "an applicant's junction is found, whichever keyboard typed it" {
  survey = read_survey(
    streets + "S3,A,बा\u{95b}ार,1,earth,open",
    applicants_header + "Asha,बा\u{91c}\u{93c}ार",
  )
  expect survey.applicants[0].junction == survey.segments[2].to
}

// A reader can tell any two of these apart.
const places = [
  "Well",
  "well",
  "Old Well",
  "OldWell",
  "Café",
  "Cafe",
  "बाजार",
  "बा\u{95b}ार",
  "बड\u{93c}ा चौक",
  "க\u{bcb}யில்",
  "ব\u{9cc}বাজার",
]

test "two names are one just when they read the same, wherever they're used" (seed: u64) {
  var rng = random.new(seed)
  for first in places {
    for second in [first, places[rng.below(places.size)]] {
      (a, b) = (retyped(first, edit rng), retyped(second, edit rng))
      one_street = streets_header + "S1,{a},{b},1,earth,main"
      if first != second and first.equals_no_case_ascii(second) {
        expect refusal(one_street, no_applicants)
          .ends_with("differ only in their capitals, on line 2")
      } else {
        survey = read_survey(one_street, applicants_header + "Asha,{b}")
        street = survey.segments[0]
        expect (street.from == street.to) == (first == second)
        expect survey.applicants[0].junction == street.to
      }

      as_segments = row_refusal("{a},A,B,1,earth,open\n{b},B,C,1,earth,open")
      as_applicants = refusal(streets, applicants_header + "{a},A\n{b},A")
      for answer in [as_segments, as_applicants] {
        expect if first == second { answer.contains("listed twice") } else { answer == "accepted" }
      }
    }
  }
}

// The joiner changes how Marathi's र् is drawn.
test "a name is kept as it was first written, without the spaces around it" {
  name = "सुर्\u{200d}या बा\u{95b}ार"
  cell = "\"\u{a0}{name}\n\""
  survey = read_survey(
    streets_header + "{cell},{cell},{unicode.nfd(name)},1,earth,main",
    applicants_header + "{cell},{name}",
  )
  expect survey.junctions == [name]
  expect survey.segments[0].name == name and survey.applicants[0].name == name
}

test "a name with nothing to see is blank" (seed: u64) {
  var rng = random.new(seed)
  expect row_refusal("S3,A,{retyped("", edit rng)},1,earth,open")
    == "streets: to: can't be blank, on line 4"
}
