// Writes the two input files for the tests that build a town, and reads them as the command does.
import ./input
import ./survey { Status, Survey }

pub const streets_header = "segment,from,to,length_m,surface,status\n"
pub const applicants_header = "applicant,junction\n"
pub const promises_header = "applicant,junction,promised\n"

pub data Town { street_rows: List<Text> = [], applicant_rows: List<Text> = [] }

pub fn Town.add_street<Length: Shown>(
  edit self,
  name: Str,
  from: Str,
  to: Str,
  metres: Length,
  surface: Str = "earth",
  status: Status = :open,
) {
  @street_rows.push("{name},{from},{to},{metres},{surface},{status.name}\n")
}

pub fn Town.add_main(edit self, name: Str, from: Str, to: Str) {
  @add_street(name, from, to, 1, status: :main)
}

pub fn Town.add_applicant(edit self, name: Str, junction: Str) {
  @applicant_rows.push("{name},{junction}\n")
}

// Adds an applicant who's named after their junction.
pub fn Town.add_house(edit self, junction: Str) { @add_applicant(junction, junction) }

pub fn Town.survey(self) -> Survey {
  input.read_survey(
    streets_header + @street_rows.join(""),
    applicants_header + @applicant_rows.join(""),
  )
}
