// Finds a file's columns by their headings, whatever their order, capitals and spaces.
import csv
import unicode
import ./bad_row { BadRow }

// The columns that one kind of file is read from. Any others are ignored.
pub data Columns {
  used: List<Text>,
  holding_names: List<Text>,
  optional: List<OptionalColumn> = [],
}

// A slip in this heading would drop the whole column without a word. So a file that lacks the
// column is refused if another heading contains the stem.
pub data OptionalColumn { heading: Text, stem: Text }

pub type Header {
  line: Size,
  row_number: Size,
  as_written: List<Text>,
  headings: List<Text>,  // In lower case, and without the spaces around them.
}

pub fn Header.read(text: Str) -> Header {
  var rows = csv.reader(text, ',')
  _ = rows.next()
  Header {
    line: rows.line,
    row_number: rows.row_number,
    as_written: rows.row,
    headings: rows.row.map(heading => unicode.trim(heading).lower_ascii()),
  }
}

// The CSV reader only misses a column when it reads a row, so a file with none could be anything.
pub fn Header.refuse_missing_columns(self, columns: Columns) {
  for column in columns.used {
    if not @headings.has(column) and not columns.optional.any(each => each.heading == column) {
      fail BadRow { line: @line, problem: "no column is named {column}" }
    }
  }
}

pub fn Header.refuse_near_misses(self, columns: Columns) {
  for column in columns.optional {
    if @headings.has(column.heading) { continue }
    at = @headings.find_where(heading => heading.contains(column.stem)) else continue
    near_miss = unicode.trim(@as_written[at])
    problem = "no column is named {column.heading}, but one is named {near_miss}"
    fail BadRow { line: @line, problem }
  }
}

// The CSV reader needs the used headings spelled exactly, and the others all different.
pub fn Header.respellings(self, columns: Columns) -> List<csv.Change> {
  var changes = List<csv.Change>()
  for at, heading in @headings {
    exact = if columns.used.has(heading) { heading } else { "{at} {@as_written[at]}" }
    changes.push(:set(@row_number, at, exact))
  }

  changes
}
