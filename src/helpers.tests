import ./input
import ./survey { SegmentId, Survey }

// Builds a Survey from a sketch, such as "M=N, N-A 10, A#B 5", where = is the main, - is an open
// street and # is a forbidden one. The number is its metres of earth. A junction's name is one
// letter, a segment's is its two, and `houses` has a letter for each applicant.
pub fn sketch(streets: Str, houses: Str) -> Survey {
  var streets_csv = "segment,from,to,length_m,surface,status\n"
  for street in streets.split(',') {
    (ends, metres) = street.trim().cut(' ')
    (from, to) = (Char(ends[0]), Char(ends[2]))
    status = if ends[1] == '=' { "main" } else if ends[1] == '#' { "forbidden" } else { "open" }
    streets_csv.add("{from}{to},{from},{to},{metres else "1"},earth,{status}\n")
  }

  var applicants_csv = "applicant,junction\n"
  for index, junction in houses.bytes { applicants_csv.add("house {index + 1},{Char(junction)}\n") }
  input.read_survey(streets_csv, applicants_csv)
}

// Finds segments by their names, as in "NA AB".
pub fn ids(survey: Survey, names: Str) -> List<SegmentId> {
  names.words().map(name => {
    survey.segments.find_where(segment => segment.name == name) else panic("no such segment")
  })
}
