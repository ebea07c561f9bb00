// Refuses a file that says "the same as above" with a ditto, which would lose rows or join streets.
import csv
import unicode
import ./bad_row { BadRow }
import ./names { visible }
import ./quotes { Position }

// A bare ditto mark is a quote that opens a cell, is followed, spaces aside, by a comma or the
// line's end, and isn't closed on that line. The CSV reader would put the rows below in its cell.
pub fn refuse_bare_marks(text: Str) {
  var position = Position.before_cell
  for index, line in text.lines() {
    var opened_at: Int? = none
    for (at, char) in unicode.char_indices(line) {
      if position is :before_cell and char == '"' { opened_at = at }
      position = position.after(char)
    }

    if position is not :in_quotes {
      position = :before_cell
    } else if opened_at is some(at) {
      rest = unicode.trim(line[at + 1..])
      if rest == "" or rest.starts_with(",") { fail unwritten_ditto("\"", index + 1) }
    }
  }
}

// A spreadsheet saves a ditto as a proper cell, which would be read as a name. This looks at the
// whole file first, as a row with one ditto often has others, which would get a vaguer message.
pub fn refuse_in_place_of_names(text: Str, name_columns: [Text]) {
  var rows = csv.reader(text, ',')
  _ = rows.next()
  holds_names = rows.row.map(heading => name_columns.has(heading))
  while rows.next() {
    for at, cell in rows.row {
      if holds_names.get(at) == true and ditto_in(cell) is some(mark) {
        fail unwritten_ditto(mark, rows.line + rows.row[..at].sum(before => before.count("\n")))
      }
    }
  }
}

// Returns what can be seen of a cell, if that's a ditto.
fn ditto_in(cell: Str) -> Text? {
  mark = unicode.words(visible(cell)).join("")
  is_all_marks = mark.chars.all(char => char is '"' | '\'' | '“' | '”' | '‘' | '’' | '\u{3003}')
  if mark.equals_no_case_ascii("-do-") or (is_all_marks and mark != "") { mark } else { none }
}

fn unwritten_ditto(mark: Str, line: Size) -> BadRow {
  BadRow { line, problem: "a ditto mark ({mark}) has to be written out in full" }
}
