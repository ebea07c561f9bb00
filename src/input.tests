import ./input/samples { ditto, no_applicants, promised_in, refusal, row_refusal, streets }
import ./old_module { Metres }
import ./town { applicants_header, promises_header, streets_header }

test "segments are priced, and junctions are numbered" {
  survey = read_survey(streets, applicants_header + "Asha,A\nRavi,Z\n")
  expect survey.junctions == ["M", "N", "A", "Z"]
  expect survey.on_main == [true, true, false, false]
  expect survey.segments[1] == Segment {
    name: "S2",
    from: 1,
    to: 2,
    length: 12.5,
    surface: "earth",
    price: 5625,
    status: :open,
  }

  expect survey.applicants
    == [Applicant { name: "Asha", junction: 2 }, Applicant { name: "Ravi", junction: 3 }]
}

test "a spreadsheet's export is read" {
  exported = "\u{feff}Status, Segment,From,To,Length_m,Surface,Ward\r\n"
    + "main,\"Lane 1, east\", मंदिर ,N, 50 ,Bitumen,7\r\n"
  survey = read_survey(exported, "junction,applicant\r\nमंदिर,Asha\r\n")
  expect survey.segments[0].name == "Lane 1, east" and survey.segments[0].price == 130_000
  expect survey.applicants == [Applicant { name: "Asha", junction: 0 }]
}

test "a bad segment is refused, with its line" {
  expect row_refusal("S2,A,B,1,earth,open") == "streets: segment S2 is listed twice, on line 4"
  expect row_refusal("S3,A,B,1,marble,open")
    == "streets: marble has no rate (the surfaces are earth, gravel, paver, bitumen, concrete), on line 4"
  expect row_refusal("S3,A,B,{each("0", "-1")},earth,open")
    == "streets: length_m: must be more than 0, on line 4"
  expect row_refusal("S3,A,B,1.005,earth,open")
    == "streets: length_m: must be a number with at most 2 decimal places, on line 4"
  expect row_refusal("S3,A, ,1,earth,open") == "streets: to: can't be blank, on line 4"
  expect row_refusal("S3,A,B,1,earth")
    == "streets: a row has a different number of cells than the header, on line 4"
}

test "a status that's blank or misspelled doesn't open a street" {
  rule = "must be one of the allowed values (open, forbidden, main), on line 4"
  expect row_refusal("S3,A,B,1,earth,{each("", " ")}") == "streets: status: is empty, but {rule}"
  expect row_refusal("S3,A,B,1,earth,{each("forbiden", "Opened")}") == "streets: status: {rule}"
}

test "a segment that's never dug still needs a length and a known surface" {
  status = each("forbidden", "main")
  expect row_refusal("S3,A,B,1,marble,{status}").starts_with("streets: marble has no rate")
  expect row_refusal("S3,A,B,{each("", "0")},earth,{status}").starts_with("streets: length_m: ")
}

test "a status is read in any capitals" (capitals: u16) {
  for status in Status.all {
    var typed = ""
    for at, letter in status.name.bytes {
      typed.push_char(Char(if ((capitals >> at) & 1) == 1 { letter.upper_ascii() } else { letter }))
    }

    expect read_survey(streets + "S3,A,B,1,earth,{typed}", no_applicants).segments[2].status
      == status
  }
}

type Place = x | y | z
data Row { from: Place, to: Place, centimetres: u32, is_paved: Bool, status: Status }

// Every proof starts from the Survey, so it has to say what the files do.
test "each row becomes the segment or the applicant that it describes" (
  rows: List<Row>,
  homes: List<Place>,
) {
  lines = List.filled_by(rows.size, at => {
    row = rows[at]
    surface = if row.is_paved { "paver" } else { "earth" }
    "R{at},{row.from.name},{row.to.name},{Metres.units(Int(row.centimetres) + 1)},{surface},{row.status.name}"
  })

  people = List.filled_by(homes.size, at => "H{at},{homes[at].name}")
  survey = read_survey(streets + lines.join("\n"), applicants_header + people.join("\n"))
  name = survey.junctions
  expect survey.segments[2..].map(segment => {
    "{segment.name},{name[segment.from]},{name[segment.to]},{segment.length},{segment.surface},{segment.status.name}"
  }) == lines

  expect survey.applicants.map(applicant => "{applicant.name},{name[applicant.junction]}") == people
  expect Set.of(name).size == name.size
}

test "prices that don't fit in 64 bits are refused, alone or together" {
  problem = "the segments are too long for their prices to be added up"
  expect row_refusal("S3,A,B,900000000000000,earth,open") == "streets: {problem}, on line 4"
  expect row_refusal("S3,A,B,200000000000000,earth,open") == "accepted"
  expect row_refusal("S3,A,B,200000000000000,earth,open\nS4,B,C,200000000000000,earth,open")
    == "streets: {problem}, on line 5"
}

test "the streets need a main" {
  expect refusal(streets_header + "S1,M,N,5,earth,open", no_applicants)
    == "streets: no segment has the status main"
}

test "nobody applies twice" {
  expect refusal(streets, applicants_header + "Asha,A\nAsha,N")
    == "applicants: applicant Asha is listed twice, on line 3"
}

test "a promise is yes, no or empty, in any capitals" {
  expect promised_in(promises_header + "Asha,A,{each("yes", "YES", "yEs")}\nRavi,A,")
    == [true, false]
  expect promised_in(promises_header + "Asha,A,{each("no", "NO", "nO", " ", "\"\"")}") == [false]
}

test "without the column, nobody is promised" {
  expect promised_in(applicants_header + "Asha,A") == [false]
  expect promised_in("applicant,junction,{each("priority", "promsied")}\nAsha,A,yes") == [false]
}

test "any other promise is refused, with its line" {
  cell = each("y", "true", "1", "0", "-", "yes.", "y es", "by March", "\"yes,\nMarch\"")
  expect refusal(streets, promises_header + "Asha,A,yes\n,,\nRavi,{each("A", "M", "Z")},{cell}")
    == "applicants: promised: must be yes, no or empty, on line 4"
}

// Each case mends the mistake that the one before it reports.
test "of several mistakes, the kind that's looked for first is reported, wherever it is" {
  (twice, more) = ("applicant,junction,junction", "applicant,junction,junction,promise")
  (blank, saved, stray, bare) = ("\n,A,A", "\nRao,-do-,A", "\nShah,2\"x,A", "\nIyer,\",A")
  (text, problem) = each(
    ("applicant,2\"x{blank}{saved}{stray}{bare}", "{ditto}, on line 5"),
    ("applicant,2\"x{blank}{saved}{stray}", "an unquoted cell contains a quote, on line 1"),
    ("applicant,promise{blank}{saved}{stray}", "no column is named junction, on line 1"),
    ("{more}{blank}{saved}{stray}", "no column is named promised, but one is named promise"),
    ("{twice}{blank}{saved}{stray}", "an unquoted cell contains a quote, on line 4"),
    ("{twice}{blank}{saved}", "a ditto mark (-do-) has to be written out in full, on line 3"),
    ("{twice}{blank}", "two columns have the same name, on line 1"),
    ("applicant,junction,note{blank}", "applicant: can't be blank, on line 2"),
  )

  expect refusal(streets, text).starts_with("applicants: {problem}")
}

test "a damaged file is read or refused, and never panics" (position: u16, new_byte: u8?) {
  var damaged = copy streets.bytes
  at = Int(position) % damaged.size
  if new_byte is some(byte) { damaged[at] = byte } else { damaged.truncate(at) }
  _ = refusal(damaged.utf8_lossy(), applicants_header + "Asha,A")
}
