// Rewrites what people and spreadsheets write, but the CSV reader would refuse or misread. Nothing
// here refuses a file, or changes a line's number.
import csv
import unicode
import ./names { visible }
import ./quotes

// Drops the invisible characters up to the end of the header. That comes before any reading of
// cells, since one may be outside a heading's quotes.
pub fn with_visible_header(text: Str) -> Text {
  var start = 0
  for row in quotes.rows(text) {
    end = start + row.size
    if has_a_heading(row) { return visible(text[..end]) + text[end..] }
    start = end + 1
  }

  visible(text)
}

fn has_a_heading(row: Str) -> Bool {
  row.chars.any(
    char => char is not '"' | ',' and not char.is_space() and not unicode.is_default_ignorable(char)
  )
}

// The CSV reader only trims ASCII spaces, and refuses any outside a cell's quotes. It skips a blank
// line, but not a row of empty cells.
pub fn with_mended_rows(text: Str) -> Text {
  var plain = ""
  for char in text.chars {
    plain.push_char(if char.is_space() and char.utf8_size() > 1 { ' ' } else { char })
  }

  // Only a row that's all on one line is mended, so a stray quote can't swallow the rows below it.
  // An empty row always is, since a quoted cell that begins with a line break is a ditto mark.
  var mended = ""
  for row in quotes.rows(plain) {
    ends_on_its_line = not row.has('\n') and row.count("\"") % 2 == 0
    mended.add(if ends_on_its_line { mended_line(row) } else { "{row}\n" })
  }

  mended
}

fn mended_line(line: Str) -> Text {
  row = csv.repair("{line}\n", ',', csv.Leniency { trim_around_quotes: true })
  if is_empty_row(row) { "\n" } else { row }
}

fn is_empty_row(row: Str) -> Bool {
  var cells = csv.reader(row, ',')
  _ = cells.next() catch _ { return false }  // It's reported when the whole file is read.
  cells.row.all(cell => unicode.trim(cell) == "")
}
