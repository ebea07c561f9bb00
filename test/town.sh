# A helper for the scripts beside it. It isn't a test.

# Runs an awk program that writes streets.csv and applicants.csv, by calling street and applicant.
# Other arguments go to awk. With -v has_promises=1, the applicants have the column promised.
write_town() {
  program=$1
  shift
  awk "$@" '
    function street(name, from, to, metres, surface, status) {
      print name "," from "," to "," metres "," surface "," status > "streets.csv"
    }

    function applicant(name, junction, promised) {
      print name "," junction (has_promises ? "," promised : "") > "applicants.csv"
    }

    BEGIN {
      street("segment", "from", "to", "length_m", "surface", "status")
      applicant("applicant", "junction", "promised")
    }
    '"$program"
}
