import random
import ../input { File, read_survey }
import ../town { applicants_header, streets_header }
import ./names { key_of }
import ./samples {
  any_spaces, ditto, five_applicants, more_streets, no_applicants, refusal, retyped, row_refusal,
  rows_with_other_columns, streets,
}

// If the first mark opened a quoted cell, the second would close it, and Khan would be lost.
test "ditto marks after a space are refused" {
  expect refusal(streets, applicants_header + "Asha, A\nRavi, \"\nKhan, \"\n")
    == "applicants: {ditto}, on line 3"
}

test "a quoted cell that begins with a line break can't be told from a ditto mark" {
  expect row_refusal("S3,A,\"{each("", " ", ", rear")}\nB\",1,earth,open")
    == "streets: {ditto}, on line 4"
}

test "a quote in the middle of a cell isn't a ditto mark, and doesn't hide one" {
  with_inches = "applicant,note,junction\nAsha,pipe 2\",A\n"
  expect refusal(streets, with_inches)
    .starts_with("applicants: an unquoted cell contains a quote, on line 2")
  expect refusal(streets, with_inches + "Ravi,\",A\n") == "applicants: {ditto}, on line 3"
}

// The rows of a good file, for a test to put a ditto in.
fn rows_to_spoil(file: File, edit rng: random.Rng) -> List<List<Text>> {
  rows_with_other_columns(if file is :streets { more_streets } else { five_applicants }, edit rng)
}

// The answer when this is one of the files, and the other is good.
fn refusal_of(file: File, text: Str) -> Text {
  if file is :streets { refusal(text, no_applicants) } else { refusal(streets, text) }
}

// The line that a cell starts on, since those before it may have line breaks.
fn line_of_cell(rows: [List<Text>], row: Size, column: Size) -> Int {
  1
    + rows[..row].sum(above => 1 + above.join(",").count("\n"))
    + rows[row][..column].sum(cell => cell.count("\n"))
}

test "a file is refused at its first ditto mark, in any row and any column" (seed: u64) {
  var rng = random.new(seed)
  for file in File.all {
    var rows = rows_to_spoil(file, edit rng), first_at = 0
    ending = if rng.below(2) == 0 { "\n" } else { "\r\n" }
    first = rng.below(rows.size)
    for number, edit row in rows {
      if number < first or (number > first and rng.below(2) == 0) { continue }
      at = rng.below(row.size)
      row[at] = "{any_spaces(edit rng)}\"{any_spaces(edit rng)}"
      for edit later in row[at + 1..] { later = later.replace("\"", "\"\"") }  // None closes it.
      if number == first { first_at = at }
    }

    (start, end) = (["", "\u{feff}"][rng.below(2)], ["", ending][rng.below(2)])
    text = start + rows.map(row => row.join(",")).join(ending) + end
    line = line_of_cell(rows, first, first_at)
    expect refusal_of(file, text) == "{file.name}: {ditto}, on line {line}"
  }
}

// Types a few ditto marks down one or two columns, whatever else is in those rows.
fn with_ditto_marks(text: Str, edit rng: random.Rng) -> Text {
  var rows = rows_with_other_columns(text, edit rng)
  for _ in 0..rng.below(3) {
    (at, first) = (rng.below(rows[0].size), rng.below(rows.size))
    for edit row in rows[first..first + rng.below(rows.size - first + 1)] { row[at] = "\"" }
  }

  rows.map(row => row.join(",")).join("\n")
}

test "ditto marks never make a street or an applicant vanish" (seed: u64) {
  var rng = random.new(seed)
  for _ in 0..10 {
    survey = read_survey(
      with_ditto_marks(more_streets, edit rng),
      with_ditto_marks(five_applicants, edit rng),
    ) catch _ {
      continue
    }

    expect survey.segments.size == 5 and survey.applicants.size == 5
  }
}

const ditto_marks = ["\"", "'", "“", "”", "‘", "’", "\u{3003}"]

fn any_ditto(edit rng: random.Rng) -> Text {
  parts: List<Text> = if rng.below(3) == 0 {
    ["-", ["d", "D"][rng.below(2)], ["o", "O"][rng.below(2)], "-"]
  } else {
    List.filled_by(1 + rng.below(3), _ => ditto_marks[rng.below(ditto_marks.size)])
  }

  parts.join(["", " "][rng.below(2)])
}

// The cell as a spreadsheet would save it, with any spaces and invisible characters.
fn saved(cell: Str, edit rng: random.Rng) -> Text {
  quoted = retyped(cell, edit rng).replace("\n", " ")
  "\"{quoted[1..quoted.size - 1].replace("\"", "\"\"")}\""
}

test "a ditto, however it's saved, is refused wherever a name belongs" (seed: u64) {
  var rng = random.new(seed)
  for column in ["segment", "from", "to", "applicant", "junction"] {
    file = if column is "applicant" | "junction" { File.applicants } else { :streets }
    var rows = rows_to_spoil(file, edit rng)
    (number, at) = (1 + rng.below(5), rows[0].find(column) else panic("it has that column"))
    rows[number][at] = saved(any_ditto(edit rng), edit rng)

    answer = refusal_of(file, rows.map(row => row.join(",")).join("\n"))
    line = line_of_cell(rows, number, at)
    expect answer.starts_with("{file.name}: a ditto mark (")
    expect answer.ends_with(") has to be written out in full, on line {line}")
  }
}

test "a saved ditto is harmless in an ignored column, even one that the other file uses" (
  seed: u64,
) {
  var rng = random.new(seed)
  cell = saved(any_ditto(edit rng), edit rng)
  expect read_survey(
    "junction,applicant,{streets_header}{cell},{cell},S1,M,N,1,earth,main",
    "segment,from,to,{applicants_header}{cell},{cell},{cell},Asha,N",
  ) == read_survey(streets_header + "S1,M,N,1,earth,main", applicants_header + "Asha,N")
}

test "a ditto with anything else to see is a name" (seed: u64) {
  var rng = random.new(seed)
  (mark, more) = (any_ditto(edit rng), ["2", "D", "-", ".", "-do-", "ब"][rng.below(6)])
  for name in [mark + more, more + mark, "do", "-do", "same", "\u{3003}-do-"] {
    cell = saved(name, edit rng)
    survey = read_survey(
      streets_header + "{cell},{cell},{cell},1,earth,main",
      applicants_header + "{cell},{cell}",
    )
    names = survey.junctions + [survey.segments[0].name, survey.applicants[0].name]
    expect names.map(read => key_of(read)) == List.filled(3, key_of(name))
  }
}

test "a saved ditto is reported, though the cells before it are dittos that aren't names" {
  expect row_refusal("S3,A,B,1,-do-,open\n-do-,B,C,-do-,-do-,-do-")
    == "streets: a ditto mark (-do-) has to be written out in full, on line 5"
}
