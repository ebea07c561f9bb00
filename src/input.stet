// Reads a Survey from two CSV files, and has the old module price its segments.
import csv
import unicode
import ./input/bad_row { BadRow }
import ./input/dittos
import ./input/junctions { Junctions }
import ./input/names { Name, NameKey, key_of }
import ./input/repair
import ./old_module { Length, OldModule, Price }
import ./survey { Applicant, Segment, Status, Survey }

pub type File = streets | applicants
pub data BadInput { file: File, message: Text }

data StreetRow {
  segment: Name,
  from: Name,
  to: Name,
  length_m: Length,
  surface: Name,
  status: Text,
}

data ApplicantRow { applicant: Name, junction: Name, promised: Text = "" }

StreetRow is csv.Csv
ApplicantRow is csv.Csv

pub fn read_survey(streets_csv: Str, applicants_csv: Str) -> Survey {
  var junctions = Junctions.new()
  segments = read_segments(streets_csv, edit junctions) catch e {
    fail BadInput { file: :streets, message: "{e}" }
  }

  if not segments.any(segment => segment.status is :main) {
    fail BadInput { file: :streets, message: "no segment has the status main" }
  }

  applicants = read_applicants(applicants_csv, edit junctions) catch e {
    fail BadInput { file: :applicants, message: "{e}" }
  }

  Survey.new(junctions.names, segments, applicants)
}

const row_options = csv.RecordOptions { trim_cells: true, allow_missing: ["promised"] }

// Turns a file as people write it into one that the CSV reader takes, with the same line numbers.
fn tidied<Row: csv.Csv>(text: Str, name_columns: [Str]) -> Text {
  plain = repair.with_visible_header(text)
  dittos.refuse_bare_marks(plain)
  tidy = with_exact_header<Row>(repair.with_mended_rows(plain))
  dittos.refuse_in_place_of_names(tidy, name_columns)
  tidy
}

// Rewrites the header for the CSV reader, which needs the used headings spelled exactly, and the
// others all different. It's checked here too, or a file with no rows could be anything.
fn with_exact_header<Row: csv.Csv>(text: Str) -> Text {
  var header = csv.reader(text, ',')
  _ = header.next()
  used = csv.column_names<Row>()
  headings = header.row.map(heading => unicode.trim(heading).lower_ascii())
  for column in used {
    if not headings.has(column) and not row_options.allow_missing.has(column) {
      fail BadRow { line: header.line, problem: "no column is named {column}" }
    }
  }

  // The column may be left out, so a slip in its heading would drop every promise without a word.
  lacks_promises = used.has("promised") and not headings.has("promised")
  if lacks_promises and headings.find_where(heading => heading.contains("promis")) is some(at) {
    problem = "no column is named promised, but one is named {unicode.trim(header.row[at])}"
    fail BadRow { line: header.line, problem }
  }

  var changes = List<csv.Change>()
  for at, heading in headings {
    exact = if used.has(heading) { heading } else { "{at} {header.row[at]}" }
    changes.push(:set(header.row_number, at, exact))
  }

  csv.with_changes(text, csv.Writer.for_programs(','), changes)
}

fn read_segments(text: Str, edit junctions: Junctions) -> List<Segment> {
  tidy = tidied<StreetRow>(text, ["segment", "from", "to"])
  var rows = csv.named_reader(tidy, ','), segments = List<Segment>(), names = Set<NameKey>()
  var total_paise = 0
  while rows.next() {
    row = rows.decode<StreetRow>(row_options)
    line = rows.line
    status = status_of(row.status, line)
    if not names.add(key_of(row.segment)) {
      fail BadRow { line, problem: "segment {row.segment} is listed twice" }
    }

    surface = row.surface.lower_ascii()
    price = price_of(surface, row.length_m, line)

    // No route or plan costs more than all the segments, so this keeps every cost in range.
    if price.units >= Int.max_value() - total_paise { fail too_costly(line) }
    total_paise += price.units

    segments.push(Segment {
      name: unicode.trim(row.segment),
      from: junctions.number_street_end(row.from, line),
      to: junctions.number_street_end(row.to, line),
      length: row.length_m,
      surface,
      price,
      status,
    })
  }

  segments
}

fn status_of(cell: Str, line: Size) -> Status {
  if Status.from_name(cell.lower_ascii()) is some(status) { return status }
  must = if cell == "" { "is empty, but must" } else { "must" }
  known = Status.all.map(status => status.name).join(", ")
  fail BadRow { line, problem: "status: {must} be one of the allowed values ({known})" }
}

fn price_of(surface: Str, length: Length, line: Size) -> Price {
  OldModule.price(surface, length) catch e {
    match e {
      :too_large => fail too_costly(line)
      :unknown_surface => {
        known = OldModule.rates().map(rate => rate.surface).join(", ")
        fail BadRow { line, problem: "{surface} has no rate (the surfaces are {known})" }
      }
    }
  }
}

fn too_costly(line: Size) -> BadRow {
  BadRow { line, problem: "the segments are too long for their prices to be added up" }
}

// An applicant may name a junction that no street has. It's then one that can't be reached.
fn read_applicants(text: Str, edit junctions: Junctions) -> List<Applicant> {
  tidy = tidied<ApplicantRow>(text, ["applicant", "junction"])
  var rows = csv.named_reader(tidy, ','), applicants = List<Applicant>(), names = Set<NameKey>()
  while rows.next() {
    row = rows.decode<ApplicantRow>(row_options)
    if not names.add(key_of(row.applicant)) {
      fail BadRow { line: rows.line, problem: "applicant {row.applicant} is listed twice" }
    }

    applicants.push(Applicant {
      name: unicode.trim(row.applicant),
      junction: junctions.number(row.junction),
      is_promised: is_promise(row.promised, rows.line),
    })
  }

  applicants
}

fn is_promise(cell: Str, line: Size) -> Bool {
  match cell.lower_ascii() {
    "yes" => true
    "no" | "" => false
    else => fail BadRow { line, problem: "promised: must be yes, no or empty" }
  }
}
