// Sample files for the tests of reading, and ways to vary them as people and spreadsheets do.
import csv
import random
import unicode
import ../input { read_survey }
import ../town { applicants_header, streets_header }

pub const streets = streets_header + "S1,M,N,50,bitumen,main\nS2,N,A,12.5,earth,open\n"
pub const no_applicants = applicants_header

pub const more_streets = streets + "S3,A,B,1,earth,open\nS4,B,C,1,earth,open\nS5,C,M,1,earth,open\n"
pub const five_applicants = applicants_header + "Rao,A\nShah,B\nIyer,C\nDas,C\nKhan,Z\n"

pub const ditto = "a ditto mark (\") has to be written out in full"

pub fn refusal(streets_csv: Str, applicants_csv: Str) -> Text {
  _ = read_survey(streets_csv, applicants_csv) catch e { return "{e.file.name}: {e.message}" }
  "accepted"
}

pub fn row_refusal(row: Str) -> Text { refusal(streets + row, no_applicants) }

pub fn promised_in(applicants_csv: Str) -> List<Bool> {
  read_survey(streets, applicants_csv).applicants.map(applicant => applicant.is_promised)
}

pub fn any_char_with(property: Str, edit rng: random.Rng) -> Char {
  ranges = unicode.property_ranges(property) else panic("Unicode has that property")
  at = 2 * rng.below(ranges.size / 2)
  (first, last) = (ranges[at], ranges[at + 1])
  Char.of(u32(first + rng.below(last - first + 1))) else panic("it's a character")
}

pub fn any_spaces(edit rng: random.Rng) -> Text {
  var spaces = ""
  for _ in 0..rng.below(3) {
    spaces.push_char(if rng.below(4) == 0 { '\t' } else { any_char_with("Zs", edit rng) })
  }

  spaces
}

// A cell with the name in other bytes, which a spreadsheet would show as the same words.
pub fn retyped(name: Str, edit rng: random.Rng) -> Text {
  letters = if rng.below(2) == 0 { unicode.nfd(name) } else { unicode.nfc(name) }
  var cell = ""
  for char in " {letters} ".chars {
    if rng.below(8) == 0 {
      cell.push_char(any_char_with("Default_Ignorable_Code_Point", edit rng))
    }

    if char != ' ' {
      cell.push_char(char)
      continue
    }

    for _ in 0..=rng.below(2) {
      space = any_char_with("White_Space", edit rng)
      would_be_ditto = space == '\n' and unicode.trim(cell) == ""
      if not would_be_ditto { cell.push_char(space) }
    }
  }

  "\"{cell}\""
}

const other_cells = [
  "",
  " ",
  "Phone",
  " phone",
  "2",
  "2 Phone",
  "\"Ward,\nold\"",
  "\"2\"\" pipe\"",

  // Each of these has a quote before a comma or a line's end, but no ditto mark.
  "\"\"",
  "\",\"",
  "\" , rear\"",
  "\"Tank Rd,\nPune,\n\"",
  "\"\"\",\n\"\"\nPune\"",
]

// Puts the same columns among each row's, with any headings and any cells.
pub fn rows_with_other_columns(text: Str, edit rng: random.Rng) -> List<List<Text>> {
  var rows = csv.rows(text, ',')
  for _ in 0..rng.below(6) {
    at = rng.below(rows[0].size + 1)
    for edit row in rows { row.insert(at, other_cells[rng.below(other_cells.size)]) }
  }

  rows
}

// Up to two rows, each with any number of cells that hold only spaces, in quotes or not.
pub fn empty_rows(edit rng: random.Rng) -> Text {
  var rows = ""
  for _ in 0..rng.below(3) {
    cells = List.filled_by(1 + rng.below(9), _ => {
      quote = if rng.below(4) == 0 { "\"" } else { "" }
      "{any_spaces(edit rng)}{quote}{any_spaces(edit rng)}{quote}{any_spaces(edit rng)}"
    })

    rows.add(cells.join(",") + if rng.below(2) == 0 { "\n" } else { "\r\n" })
  }

  rows
}
