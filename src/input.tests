const header = "segment,from,to,length_m,surface,status\n"
const streets = header + "S1,M,N,50,bitumen,main\nS2,N,A,12.5,earth,open\n"
const nobody = "applicant,junction\n"

test "segments are priced, and junctions are numbered" {
  survey = read_survey(streets, nobody + "Asha,A\nRavi,Z\n")
  expect survey.junctions == ["M", "N", "A", "Z"]
  expect survey.on_main == [true, true, false, false]
  expect survey.segments[1] == Segment {
    name: "S2",
    from: 1,
    to: 2,
    length: 12.5,
    surface: "earth",
    price: 5625,
    status: :open,
  }

  expect survey.applicants
    == [Applicant { name: "Asha", junction: 2 }, Applicant { name: "Ravi", junction: 3 }]
}

test "a spreadsheet's export is read" {
  exported = "\u{feff}Status, Segment,From,To,Length_m,Surface,Ward\r\n"
    + "main,\"Lane 1, east\", मंदिर ,N, 50 ,Bitumen,7\r\n"
  survey = read_survey(exported, "junction,applicant\r\nमंदिर,Asha\r\n")
  expect survey.segments[0].name == "Lane 1, east" and survey.segments[0].price == 130_000
  expect survey.applicants == [Applicant { name: "Asha", junction: 0 }]
}

fn refusal(streets_csv: Str, applicants_csv: Str) -> Text {
  _ = read_survey(streets_csv, applicants_csv) catch e { return "{e.file.name}: {e.message}" }
  "accepted"
}

fn row_refusal(row: Str) -> Text { refusal(streets + row, nobody) }

test "a bad segment is refused, with its line" {
  expect row_refusal("S2,A,B,1,earth,open") == "streets: segment S2 is listed twice, on line 4"
  expect row_refusal("S3,A,B,1,marble,open")
    == "streets: marble has no rate (the surfaces are earth, gravel, paver, bitumen, concrete), on line 4"
  expect row_refusal("S3,A,B,{each("0", "-1")},earth,open")
    == "streets: length_m: must be more than 0, on line 4"
  expect row_refusal("S3,A,B,1.005,earth,open")
    == "streets: length_m: must be a number with at most 2 decimal places, on line 4"
  expect row_refusal("S3,A, ,1,earth,open") == "streets: to: can't be blank, on line 4"
  expect row_refusal("S3,A,B,1,earth")
    == "streets: a row has a different number of cells than the header, on line 4"
}

test "a status that's blank or misspelled doesn't open a street" {
  message = row_refusal("S3,A,B,1,earth,{each("", "forbiden")}")
  expect message.starts_with("streets: status: ")
  expect message.ends_with("(open, forbidden, main), on line 4")
}

test "prices that don't fit in 64 bits are refused, alone or together" {
  problem = "the segments are too long for their prices to be added up"
  expect row_refusal("S3,A,B,900000000000000,earth,open") == "streets: {problem}, on line 4"
  expect row_refusal("S3,A,B,200000000000000,earth,open") == "accepted"
  expect row_refusal("S3,A,B,200000000000000,earth,open\nS4,B,C,200000000000000,earth,open")
    == "streets: {problem}, on line 5"
}

test "the streets need a main" {
  expect refusal(header + "S1,M,N,5,earth,open", nobody)
    == "streets: no segment has the status main"
}

test "a file without its columns is refused, even if it has no rows" {
  expect refusal(nobody, streets) == "streets: no column is named segment, on line 1"
  expect refusal(streets, each("", "Asha,A"))
    == "applicants: no column is named applicant, on line 1"
}

test "nobody applies twice" {
  expect refusal(streets, nobody + "Asha,A\nAsha,N")
    == "applicants: applicant Asha is listed twice, on line 3"
}

test "a damaged file is read or refused, and never panics" (position: u16, new_byte: u8?) {
  var damaged = copy streets.bytes
  at = Int(position) % damaged.size
  if new_byte is some(byte) { damaged[at] = byte } else { damaged.truncate(at) }
  _ = refusal(damaged.utf8_lossy(), nobody + "Asha,A")
}
