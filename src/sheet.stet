// A table of the report, as the cells that it prints, and the terms that claims read it by.
import unicode

pub data Sheet {
  title: Text,
  header: List<Text>,
  rows: List<List<Text>>,
  alignments: List<unicode.Align> = [],
}

// The table under its title, or nothing if it has no rows.
pub fn Sheet.text(self) -> Text {
  if @rows.is_empty() { return "" }
  var lines = @rows
  for edit cells in lines {
    for edit cell in cells { put_on_one_line(edit cell) }
  }

  lines.insert(0, @header)
  "{@title}\n{unicode.format_table(lines, @alignments)}"
}

const breaks = ascii_set("\n\r\t")

// Makes each run of line breaks or tabs, with any spaces beside it, one space.
fn put_on_one_line(edit cell: Text) {
  if cell.find_in(breaks) is none { return }
  pieces = cell.split_in(breaks).map(piece => piece.trim_chars(" "))
  cell = pieces.filter(piece => piece != "").join(" ")
}

// What a row has under a heading.
pub spec fn Sheet.cell(self, row: Int, heading: Str) -> [u8] {
  cells = @rows.get(row) else return []
  column = @header.find_where(name => name == heading) else return []
  cell = cells.get(column) else return []
  cell.bytes
}

// Leaving out its commas, the cell is this many hundredths, with two decimal places.
pub spec fn shows(cell: [u8], hundredths: Int) -> Bool {
  cell.filter(byte => byte != ',') == fixed_point_text(hundredths, 2)
}

// Groups the digits in thousands, lakhs and crores, as in 1,23,45,678.00.
pub fn grouped<D: Decimal>(amount: D) -> Text {
  require amount.units >= 0
  claim if D.places == 2 { shows(result.bytes, amount.units) }

  var text = amount.text(), at = text.size - "000.00".size
  while at > 0 {
    // The prover is slow to find this by itself.
    invariant text.bytes.filter(byte => byte != ',') == fixed_point_text(amount.units, D.places)

    text.insert(at, ",")
    at -= 2
  }

  text
}
