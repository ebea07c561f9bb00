import random
import ../input { read_survey }
import ../town { applicants_header, promises_header }
import ./samples {
  any_spaces, ditto, empty_rows, five_applicants, more_streets, no_applicants, refusal,
  rows_with_other_columns, streets,
}

test "a space before a quoted cell, or a no-break space after a length, is dropped" {
  row = each("S3, A, \"Lane 1, east\", 2, earth, open", "S3,A,\"Lane 1, east\",2\u{a0},earth,open")
  expect read_survey(streets + row, no_applicants).junctions == ["M", "N", "A", "Lane 1, east"]
}

// Quotes some of the cells, and puts spaces of any kind around them all.
fn padded(text: Str, edit rng: random.Rng) -> Text {
  var spaced = ""
  for row in csv.rows(text, ',') {
    cells = row.map(cell => {
      quote = if cell.contains(",") or rng.below(2) == 0 { "\"" } else { "" }
      "{any_spaces(edit rng)}{quote}{cell}{quote}{any_spaces(edit rng)}"
    })

    spaced.add(cells.join(",") + if rng.below(2) == 0 { "\n" } else { "\r\n" })
  }

  if rng.below(2) == 0 { "\u{feff}{spaced}" } else { spaced }
}

test "spaces around any cell change nothing" (seed: u64) {
  var rng = random.new(seed)
  applicants = each(
    applicants_header + "\"Rao, K\",A\nRavi,Z\n",
    promises_header + "Rao,A,yes\nDas,A,no\nRavi,Z,\n",
  )
  expect read_survey(padded(streets, edit rng), padded(applicants, edit rng))
    == read_survey(streets, applicants)
}

fn with_empty_rows(text: Str, edit rng: random.Rng) -> Text {
  var spaced: Text = if rng.below(2) == 0 { "\u{feff}" } else { "" }
  for row in rows_with_other_columns(text, edit rng) {
    spaced.add("{empty_rows(edit rng)}{row.join(",")}\n")
  }

  spaced.add(empty_rows(edit rng))
  if rng.below(2) == 0 { spaced.trim_suffix("\n").trim_suffix("\r") } else { spaced }
}

test "empty rows change nothing, wherever they are" (seed: u64) {
  var rng = random.new(seed)
  expect read_survey(
    with_empty_rows(more_streets, edit rng),
    with_empty_rows(five_applicants, edit rng),
  ) == read_survey(more_streets, five_applicants)
}

test "line numbers count empty rows" (seed: u64) {
  var rng = random.new(seed)
  above = empty_rows(edit rng)
  expect refusal(above + applicants_header, no_applicants)
    == "streets: no column is named segment, on line {above.count("\n") + 1}"

  start = above + applicants_header + "Asha,A\n" + empty_rows(edit rng)
  line = start.count("\n") + 1
  expect refusal(streets, start + "Asha,N")
    == "applicants: applicant Asha is listed twice, on line {line}"
  expect refusal(streets, start + "Ravi,\"") == "applicants: {ditto}, on line {line}"
}

test "a row with anything in any cell isn't skipped" {
  noted = "applicant,junction,note\n"
  expect refusal(streets, noted + ",,{each("x", "\",\"", "\"\"\"\"", "\u{200b}")}")
    == "applicants: applicant: can't be blank, on line 2"
  expect refusal(streets, noted + ",,,x")
    == "applicants: a row has a different number of cells than the header, on line 2"
  expect refusal(streets, noted + ",,\"\"x")
    .starts_with("applicants: there's text after a cell's closing quote, on line 2")
}

test "a line of commas inside a quoted cell isn't an empty row" {
  name = "Rao\n, ,\n \nK"
  expect read_survey(streets, applicants_header + "\"{name}\",A").applicants[0].name == name
}
