// Reads a Survey from two CSV files, and has the old module price its segments. The modules in
// input/ deal with how people and spreadsheets write those files.
import csv
import unicode
import ./input/bad_row { BadRow }
import ./input/dittos
import ./input/headings { Columns, Header, OptionalColumn }
import ./input/junctions { Junctions }
import ./input/names { Name, NameKey, key_of }
import ./input/repair
import ./old_module { Length, OldModule, Price }
import ./survey { Applicant, Segment, Status, Survey }

pub type File = streets | applicants
pub data BadInput { file: File, message: Text }

pub fn read_survey(streets_csv: Str, applicants_csv: Str) -> Survey {
  var junctions = Junctions.new()
  segments = read_segments(streets_csv, edit junctions) catch e {
    fail BadInput { file: :streets, message: "{e}" }
  }

  if not segments.any(segment => segment.status is :main) {
    fail BadInput { file: :streets, message: "no segment has the status main" }
  }

  applicants = read_applicants(applicants_csv, edit junctions) catch e {
    fail BadInput { file: :applicants, message: "{e}" }
  }

  Survey.new(junctions.names, segments, applicants)
}

// Refuses a file for what can be seen before its rows are read, or else returns it as the CSV
// reader needs it, with the same line numbers. Only the first mistake is reported, so the order of
// these steps decides which one the team hears of.
fn checked_and_repaired(text: Str, columns: Columns) -> Text {
  // A bare ditto mark upsets all the quotes below it, so it's looked for first.
  visible = repair.with_visible_header(text)
  dittos.refuse_bare_marks(visible)

  mended = repair.with_mended_rows(visible)
  header = Header.read(mended)
  header.refuse_missing_columns(columns)
  header.refuse_near_misses(columns)

  // This parses every row, and so refuses any other quote that's out of place.
  exact = csv.with_changes(mended, csv.Writer.for_programs(','), header.respellings(columns))
  dittos.refuse_in_place_of_names(exact, columns.holding_names)
  exact
}

data StreetRow {
  segment: Name,
  from: Name,
  to: Name,
  length_m: Length,
  surface: Name,
  status: Text,
}

StreetRow is csv.Csv

const street_columns = Columns {
  used: csv.column_names<StreetRow>(),
  holding_names: ["segment", "from", "to"],
}

const street_options = csv.RecordOptions { trim_cells: true }

fn read_segments(text: Str, edit junctions: Junctions) -> List<Segment> {
  checked = checked_and_repaired(text, street_columns)
  var rows = csv.named_reader(checked, ','), segments = List<Segment>(), names = Set<NameKey>()
  var total_paise = 0
  while rows.next() {
    row = rows.decode<StreetRow>(street_options)
    line = rows.line
    status = status_of(row.status, line)
    if not names.add(key_of(row.segment)) {
      fail BadRow { line, problem: "segment {row.segment} is listed twice" }
    }

    surface = row.surface.lower_ascii()
    price = price_of(surface, row.length_m, line)

    // No route or plan costs more than all the segments, so this keeps every cost in range.
    if price.units >= Int.max_value() - total_paise { fail too_costly(line) }
    total_paise += price.units

    segments.push(Segment {
      name: unicode.trim(row.segment),
      from: junctions.number_street_end(row.from, line),
      to: junctions.number_street_end(row.to, line),
      length: row.length_m,
      surface,
      price,
      status,
    })
  }

  segments
}

fn status_of(cell: Str, line: Size) -> Status {
  if Status.from_name(cell.lower_ascii()) is some(status) { return status }
  must = if cell == "" { "is empty, but must" } else { "must" }
  known = Status.all.map(status => status.name).join(", ")
  fail BadRow { line, problem: "status: {must} be one of the allowed values ({known})" }
}

fn price_of(surface: Str, length: Length, line: Size) -> Price {
  OldModule.price(surface, length) catch e {
    match e {
      :too_large => fail too_costly(line)
      :unknown_surface => {
        known = OldModule.rates().map(rate => rate.surface).join(", ")
        fail BadRow { line, problem: "{surface} has no rate (the surfaces are {known})" }
      }
    }
  }
}

fn too_costly(line: Size) -> BadRow {
  BadRow { line, problem: "the segments are too long for their prices to be added up" }
}

data ApplicantRow { applicant: Name, junction: Name, promised: Text = "" }

ApplicantRow is csv.Csv

const applicant_columns = Columns {
  used: csv.column_names<ApplicantRow>(),
  holding_names: ["applicant", "junction"],
  optional: [OptionalColumn { heading: "promised", stem: "promis" }],
}

const applicant_options = csv.RecordOptions { trim_cells: true, allow_missing: ["promised"] }

// An applicant may name a junction that no street has. It's then one that can't be reached.
fn read_applicants(text: Str, edit junctions: Junctions) -> List<Applicant> {
  checked = checked_and_repaired(text, applicant_columns)
  var rows = csv.named_reader(checked, ','), applicants = List<Applicant>(), names = Set<NameKey>()
  while rows.next() {
    row = rows.decode<ApplicantRow>(applicant_options)
    if not names.add(key_of(row.applicant)) {
      fail BadRow { line: rows.line, problem: "applicant {row.applicant} is listed twice" }
    }

    applicants.push(Applicant {
      name: unicode.trim(row.applicant),
      junction: junctions.number(row.junction),
      is_promised: is_promise(row.promised, rows.line),
    })
  }

  applicants
}

fn is_promise(cell: Str, line: Size) -> Bool {
  match cell.lower_ascii() {
    "yes" => true
    "no" | "" => false
    else => fail BadRow { line, problem: "promised: must be yes, no or empty" }
  }
}
