import random
import ./input/samples {
  any_char_with, any_spaces, ditto, empty_rows, five_applicants, more_streets, no_applicants,
  refusal, retyped, row_refusal, rows_with_other_columns, streets,
}
import ./old_module { Metres }
import ./town { applicants_header, promises_header, streets_header }

test "segments are priced, and junctions are numbered" {
  survey = read_survey(streets, applicants_header + "Asha,A\nRavi,Z\n")
  expect survey.junctions == ["M", "N", "A", "Z"]
  expect survey.on_main == [true, true, false, false]
  expect survey.segments[1] == Segment {
    name: "S2",
    from: 1,
    to: 2,
    length: 12.5,
    surface: "earth",
    price: 5625,
    status: :open,
  }

  expect survey.applicants
    == [Applicant { name: "Asha", junction: 2 }, Applicant { name: "Ravi", junction: 3 }]
}

test "a spreadsheet's export is read" {
  exported = "\u{feff}Status, Segment,From,To,Length_m,Surface,Ward\r\n"
    + "main,\"Lane 1, east\", मंदिर ,N, 50 ,Bitumen,7\r\n"
  survey = read_survey(exported, "junction,applicant\r\nमंदिर,Asha\r\n")
  expect survey.segments[0].name == "Lane 1, east" and survey.segments[0].price == 130_000
  expect survey.applicants == [Applicant { name: "Asha", junction: 0 }]
}

test "two phone columns don't stop the applicants being read" {
  survey = read_survey(streets, "applicant,Phone,junction,Phone\nAsha,98450,A,98451")
  expect survey.applicants == [Applicant { name: "Asha", junction: 2 }]
}

test "a bad segment is refused, with its line" {
  expect row_refusal("S2,A,B,1,earth,open") == "streets: segment S2 is listed twice, on line 4"
  expect row_refusal("S3,A,B,1,marble,open")
    == "streets: marble has no rate (the surfaces are earth, gravel, paver, bitumen, concrete), on line 4"
  expect row_refusal("S3,A,B,{each("0", "-1")},earth,open")
    == "streets: length_m: must be more than 0, on line 4"
  expect row_refusal("S3,A,B,1.005,earth,open")
    == "streets: length_m: must be a number with at most 2 decimal places, on line 4"
  expect row_refusal("S3,A, ,1,earth,open") == "streets: to: can't be blank, on line 4"
  expect row_refusal("S3,A,B,1,earth")
    == "streets: a row has a different number of cells than the header, on line 4"
}

test "a status that's blank or misspelled doesn't open a street" {
  rule = "must be one of the allowed values (open, forbidden, main), on line 4"
  expect row_refusal("S3,A,B,1,earth,{each("", " ")}") == "streets: status: is empty, but {rule}"
  expect row_refusal("S3,A,B,1,earth,{each("forbiden", "Opened")}") == "streets: status: {rule}"
}

test "a segment that's never dug still needs a length and a known surface" {
  status = each("forbidden", "main")
  expect row_refusal("S3,A,B,1,marble,{status}").starts_with("streets: marble has no rate")
  expect row_refusal("S3,A,B,{each("", "0")},earth,{status}").starts_with("streets: length_m: ")
}

test "a status is read in any capitals" (capitals: u16) {
  for status in Status.all {
    var typed = ""
    for at, letter in status.name.bytes {
      typed.push_char(Char(if ((capitals >> at) & 1) == 1 { letter.upper_ascii() } else { letter }))
    }

    expect read_survey(streets + "S3,A,B,1,earth,{typed}", no_applicants).segments[2].status
      == status
  }
}

type Place = x | y | z
data Row { from: Place, to: Place, centimetres: u32, is_paved: Bool, status: Status }

// Every proof starts from the Survey, so it has to say what the files do.
test "each row becomes the segment or the applicant that it describes" (
  rows: List<Row>,
  homes: List<Place>,
) {
  lines = List.filled_by(rows.size, at => {
    row = rows[at]
    surface = if row.is_paved { "paver" } else { "earth" }
    "R{at},{row.from.name},{row.to.name},{Metres.units(Int(row.centimetres) + 1)},{surface},{row.status.name}"
  })

  people = List.filled_by(homes.size, at => "H{at},{homes[at].name}")
  survey = read_survey(streets + lines.join("\n"), applicants_header + people.join("\n"))
  name = survey.junctions
  expect survey.segments[2..].map(segment => {
    "{segment.name},{name[segment.from]},{name[segment.to]},{segment.length},{segment.surface},{segment.status.name}"
  }) == lines

  expect survey.applicants.map(applicant => "{applicant.name},{name[applicant.junction]}") == people
  expect Set.of(name).size == name.size
}

test "prices that don't fit in 64 bits are refused, alone or together" {
  problem = "the segments are too long for their prices to be added up"
  expect row_refusal("S3,A,B,900000000000000,earth,open") == "streets: {problem}, on line 4"
  expect row_refusal("S3,A,B,200000000000000,earth,open") == "accepted"
  expect row_refusal("S3,A,B,200000000000000,earth,open\nS4,B,C,200000000000000,earth,open")
    == "streets: {problem}, on line 5"
}

test "the streets need a main" {
  expect refusal(streets_header + "S1,M,N,5,earth,open", no_applicants)
    == "streets: no segment has the status main"
}

test "a file without its columns is refused, even if it has no rows" {
  expect refusal(applicants_header, streets) == "streets: no column is named segment, on line 1"
  expect refusal(streets, each("", "Asha,A"))
    == "applicants: no column is named applicant, on line 1"
}

fn with_other_columns(text: Str, edit rng: random.Rng) -> Text {
  rows_with_other_columns(text, edit rng).map(row => row.join(",")).join("\n")
}

test "other columns change nothing, whatever they're called and wherever they are" (seed: u64) {
  var rng = random.new(seed)
  applicants =
    each(applicants_header + "Asha,A\nRavi,Z\n", promises_header + "Asha,A,yes\nRavi,Z,\n")
  expect read_survey(
    with_other_columns(streets, edit rng),
    with_other_columns(applicants, edit rng),
  ) == read_survey(streets, applicants)
}

test "a column that's used can't be there twice" {
  expect refusal(streets, "applicant,junction,{each("junction", " Junction")}\nAsha,A,N")
    == "applicants: two columns have the same name, on line 1"
}

test "a mistake is reported on its own line, below a heading that takes two" {
  expect refusal(streets, "applicant,junction,\"Phone\n(home)\"\nAsha,,98450")
    == "applicants: junction: can't be blank, on line 3"
}

test "nobody applies twice" {
  expect refusal(streets, applicants_header + "Asha,A\nAsha,N")
    == "applicants: applicant Asha is listed twice, on line 3"
}

fn promised_in(applicants_csv: Str) -> List<Bool> {
  read_survey(streets, applicants_csv).applicants.map(applicant => applicant.is_promised)
}

test "a promise is yes, no or empty, in any capitals" {
  expect promised_in(promises_header + "Asha,A,{each("yes", "YES", "yEs")}\nRavi,A,")
    == [true, false]
  expect promised_in(promises_header + "Asha,A,{each("no", "NO", "nO", " ", "\"\"")}") == [false]
}

test "without the column, nobody is promised" {
  expect promised_in(applicants_header + "Asha,A") == [false]
  expect promised_in("applicant,junction,{each("priority", "promsied")}\nAsha,A,yes") == [false]
}

test "any other promise is refused, with its line" {
  cell = each("y", "true", "1", "0", "-", "yes.", "y es", "by March", "\"yes,\nMarch\"")
  expect refusal(streets, promises_header + "Asha,A,yes\n,,\nRavi,{each("A", "M", "Z")},{cell}")
    == "applicants: promised: must be yes, no or empty, on line 4"
}

test "the heading promised may be anywhere, in any capitals, but only once" {
  heading = each("promised", "PROMISED", " Promised\u{a0}")
  expect promised_in("{heading},applicant,junction\nyes,Asha,A\n,Ravi,A") == [true, false]
  expect refusal(streets, "applicant,promised,junction,{heading}\n{each("", "Asha,yes,A,yes")}")
    == "applicants: two columns have the same name, on line 1"
}

// Puts them anywhere, even outside a cell's quotes.
fn with_invisibles(text: Str, edit rng: random.Rng) -> Text {
  var pasted = ""
  for char in "{text} ".chars {
    if rng.below(4) == 0 {
      pasted.push_char(any_char_with("Default_Ignorable_Code_Point", edit rng))
    }

    pasted.push_char(char)
  }

  pasted.trim_suffix(" ")
}

// The file with other columns and empty rows, without and with invisible characters in its header.
fn clean_and_pasted(text: Str, edit rng: random.Rng) -> (Text, Text) {
  var rows = rows_with_other_columns(text, edit rng)
  for edit heading in rows[0] {
    if rng.below(3) == 0 and not heading.contains("\"") { heading = "\"{heading}\"" }
  }

  (above, headings) = (empty_rows(edit rng), rows[0].join(","))
  below = rows[1..].map(row => "\n" + row.join(",")).join("")
  (above + headings + below, above + with_invisibles(headings, edit rng) + below)
}

// The joiners below the header are part of the names, and have to stay.
test "invisible characters in the headings change nothing" (seed: u64) {
  var rng = random.new(seed)
  (clean_streets, pasted_streets) =
    clean_and_pasted(streets + "S\u{200d}3,A,B,1,earth,open", edit rng)
  (clean, pasted) = clean_and_pasted(promises_header + "As\u{200d}ha,A,yes\nRavi,B,", edit rng)
  survey = read_survey(pasted_streets, pasted)
  expect survey == read_survey(clean_streets, clean)
  expect survey.segments[2].name == "S\u{200d}3"
  expect survey.applicants[0] == Applicant { name: "As\u{200d}ha", junction: 2, is_promised: true }
}

test "invisible characters in the headings don't change a refusal" (seed: u64) {
  var rng = random.new(seed)
  for headings in ["applicant", "applicant,junction,Promised?", "promised,{promises_header}"] {
    (clean, pasted) = clean_and_pasted(headings, edit rng)
    expect refusal(streets, clean) != "accepted"
    expect refusal(streets, pasted) == refusal(streets, clean)
  }
}

test "a byte-order mark below an empty row doesn't hide the promises" {
  heading = each("promised", "\"promised\"")
  expect promised_in(",,\n\u{feff}{heading},applicant,junction\nyes,Asha,A") == [true]
}

test "a heading with promis in it is refused, unless promised is there too" (seed: u64) {
  var rng = random.new(seed), heading: Text = ["", "Is ", "com", "(1) "][rng.below(4)]
  for letter in "promis".bytes {
    heading.push_char(Char(if rng.below(2) == 0 { letter.upper_ascii() } else { letter }))
  }

  heading.add(["", "e", "es", "ed?", "ed by", "sed", "ed (y/n)"][rng.below(7)])
  (_, alone) = clean_and_pasted("applicant,{heading},junction\nAsha,yes,A", edit rng)
  expect refusal(streets, alone)
    .starts_with("applicants: no column is named promised, but one is named {heading}, on line ")

  (_, beside) =
    clean_and_pasted("{heading},{promises_header}yes,Asha,A,\nsoon,Ravi,A,yes", edit rng)
  expect promised_in(beside) == [false, true]
  expect refusal("{heading},{streets_header}yes,S1,M,N,50,bitumen,main", no_applicants)
    == "accepted"
}

test "among the streets, promised is just another column" {
  with_notes = "promised,promised,{streets_header}by March,,S1,M,N,50,bitumen,main"
  expect refusal(with_notes, no_applicants) == "accepted"
}

// Each case mends the mistake that the one before it reports.
test "of several mistakes, the kind that's looked for first is reported, wherever it is" {
  (twice, more) = ("applicant,junction,junction", "applicant,junction,junction,promise")
  (blank, saved, stray, bare) = ("\n,A,A", "\nRao,-do-,A", "\nShah,2\"x,A", "\nIyer,\",A")
  (text, problem) = each(
    ("applicant,2\"x{blank}{saved}{stray}{bare}", "{ditto}, on line 5"),
    ("applicant,2\"x{blank}{saved}{stray}", "an unquoted cell contains a quote, on line 1"),
    ("applicant,promise{blank}{saved}{stray}", "no column is named junction, on line 1"),
    ("{more}{blank}{saved}{stray}", "no column is named promised, but one is named promise"),
    ("{twice}{blank}{saved}{stray}", "an unquoted cell contains a quote, on line 4"),
    ("{twice}{blank}{saved}", "a ditto mark (-do-) has to be written out in full, on line 3"),
    ("{twice}{blank}", "two columns have the same name, on line 1"),
    ("applicant,junction,note{blank}", "applicant: can't be blank, on line 2"),
  )

  expect refusal(streets, text).starts_with("applicants: {problem}")
}

test "a damaged file is read or refused, and never panics" (position: u16, new_byte: u8?) {
  var damaged = copy streets.bytes
  at = Int(position) % damaged.size
  if new_byte is some(byte) { damaged[at] = byte } else { damaged.truncate(at) }
  _ = refusal(damaged.utf8_lossy(), applicants_header + "Asha,A")
}
