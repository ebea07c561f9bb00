import random
import ../input { read_survey }
import ../survey { Applicant }
import ../town { applicants_header, promises_header, streets_header }
import ./samples {
  any_char_with, empty_rows, no_applicants, promised_in, refusal, rows_with_other_columns, streets,
}

test "a file without its columns is refused, even if it has no rows" {
  expect refusal(applicants_header, streets) == "streets: no column is named segment, on line 1"
  expect refusal(streets, each("", "Asha,A"))
    == "applicants: no column is named applicant, on line 1"
}

test "two phone columns don't stop the applicants being read" {
  survey = read_survey(streets, "applicant,Phone,junction,Phone\nAsha,98450,A,98451")
  expect survey.applicants == [Applicant { name: "Asha", junction: 2 }]
}

fn with_other_columns(text: Str, edit rng: random.Rng) -> Text {
  rows_with_other_columns(text, edit rng).map(row => row.join(",")).join("\n")
}

test "other columns change nothing, whatever they're called and wherever they are" (seed: u64) {
  var rng = random.new(seed)
  applicants =
    each(applicants_header + "Asha,A\nRavi,Z\n", promises_header + "Asha,A,yes\nRavi,Z,\n")
  expect read_survey(
    with_other_columns(streets, edit rng),
    with_other_columns(applicants, edit rng),
  ) == read_survey(streets, applicants)
}

test "a column that's used can't be there twice" {
  expect refusal(streets, "applicant,junction,{each("junction", " Junction")}\nAsha,A,N")
    == "applicants: two columns have the same name, on line 1"
}

test "a mistake is reported on its own line, below a heading that takes two" {
  expect refusal(streets, "applicant,junction,\"Phone\n(home)\"\nAsha,,98450")
    == "applicants: junction: can't be blank, on line 3"
}

test "the heading promised may be anywhere, in any capitals, but only once" {
  heading = each("promised", "PROMISED", " Promised\u{a0}")
  expect promised_in("{heading},applicant,junction\nyes,Asha,A\n,Ravi,A") == [true, false]
  expect refusal(streets, "applicant,promised,junction,{heading}\n{each("", "Asha,yes,A,yes")}")
    == "applicants: two columns have the same name, on line 1"
}

// Puts them anywhere, even outside a cell's quotes.
fn with_invisibles(text: Str, edit rng: random.Rng) -> Text {
  var pasted = ""
  for char in "{text} ".chars {
    if rng.below(4) == 0 {
      pasted.push_char(any_char_with("Default_Ignorable_Code_Point", edit rng))
    }

    pasted.push_char(char)
  }

  pasted.trim_suffix(" ")
}

// The file with other columns and empty rows, without and with invisible characters in its header.
fn clean_and_pasted(text: Str, edit rng: random.Rng) -> (Text, Text) {
  var rows = rows_with_other_columns(text, edit rng)
  for edit heading in rows[0] {
    if rng.below(3) == 0 and not heading.contains("\"") { heading = "\"{heading}\"" }
  }

  (above, headings) = (empty_rows(edit rng), rows[0].join(","))
  below = rows[1..].map(row => "\n" + row.join(",")).join("")
  (above + headings + below, above + with_invisibles(headings, edit rng) + below)
}

// The joiners below the header are part of the names, and have to stay.
test "invisible characters in the headings change nothing" (seed: u64) {
  var rng = random.new(seed)
  (clean_streets, pasted_streets) =
    clean_and_pasted(streets + "S\u{200d}3,A,B,1,earth,open", edit rng)
  (clean, pasted) = clean_and_pasted(promises_header + "As\u{200d}ha,A,yes\nRavi,B,", edit rng)
  survey = read_survey(pasted_streets, pasted)
  expect survey == read_survey(clean_streets, clean)
  expect survey.segments[2].name == "S\u{200d}3"
  expect survey.applicants[0] == Applicant { name: "As\u{200d}ha", junction: 2, is_promised: true }
}

test "invisible characters in the headings don't change a refusal" (seed: u64) {
  var rng = random.new(seed)
  for headings in ["applicant", "applicant,junction,Promised?", "promised,{promises_header}"] {
    (clean, pasted) = clean_and_pasted(headings, edit rng)
    expect refusal(streets, clean) != "accepted"
    expect refusal(streets, pasted) == refusal(streets, clean)
  }
}

test "a byte-order mark below an empty row doesn't hide the promises" {
  heading = each("promised", "\"promised\"")
  expect promised_in(",,\n\u{feff}{heading},applicant,junction\nyes,Asha,A") == [true]
}

test "a heading with promis in it is refused, unless promised is there too" (seed: u64) {
  var rng = random.new(seed), heading: Text = ["", "Is ", "com", "(1) "][rng.below(4)]
  for letter in "promis".bytes {
    heading.push_char(Char(if rng.below(2) == 0 { letter.upper_ascii() } else { letter }))
  }

  heading.add(["", "e", "es", "ed?", "ed by", "sed", "ed (y/n)"][rng.below(7)])
  (_, alone) = clean_and_pasted("applicant,{heading},junction\nAsha,yes,A", edit rng)
  expect refusal(streets, alone)
    .starts_with("applicants: no column is named promised, but one is named {heading}, on line ")

  (_, beside) =
    clean_and_pasted("{heading},{promises_header}yes,Asha,A,\nsoon,Ravi,A,yes", edit rng)
  expect promised_in(beside) == [false, true]
  expect refusal("{heading},{streets_header}yes,S1,M,N,50,bitumen,main", no_applicants)
    == "accepted"
}

test "among the streets, promised is just another column" {
  with_notes = "promised,promised,{streets_header}by March,,S1,M,N,50,bitumen,main"
  expect refusal(with_notes, no_applicants) == "accepted"
}
