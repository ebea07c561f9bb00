import random
import ../survey { Status }
import ../town { applicants_header, streets_header }
import ./samples { refusal, retyped }

// The names in a group differ only in the capitals A to Z. An É is an E with a mark.
const spellings: List<List<Text>> = [
  ["Well", "well", "WELL"],
  ["Old Well", "old well"],
  ["OldWell"],
  ["12A", "12a"],
  ["Café Z", "CAFÉ Z", "café z"],
  ["Cafe z"],
  ["Δ"],
  ["δ"],
  ["बा\u{95b}ार"],
]

// The line of the first segment that spells a junction in a new way, and the names of both ways.
fn first_clash(ends: [(Size, Size)]) -> (Int, Text, Text)? {
  for at, (group, way) in ends {
    if ends[..at].first_where(end => end.0 == group and end.1 != way) is some(earlier) {
      return (2 + at / 2, spellings[group][earlier.1], spellings[group][way])
    }
  }

  none
}

test "the streets are refused just when two junctions differ only in capitals" (seed: u64) {
  var rng = random.new(seed)
  for segment_count in 1..=5 {
    var ends = List<(Size, Size)>(), text: Text = streets_header
    for id in 0..segment_count {
      text.add("S{id},")
      for _ in 0..2 {
        group = rng.below(spellings.size)
        way = rng.below(spellings[group].size)
        ends.push((group, way))
        text.add(retyped(spellings[group][way], edit rng).replace("\n", " ") + ",")
      }

      text.add("1,earth,{if id == 0 { "main" } else { Status.all[rng.below(3)].name }}\n")
    }

    // An applicant's junction may be spelled in any way.
    answer = refusal(text, applicants_header + "Rao,Well\nDas,well\nShah,12a")
    expected = match first_clash(ends) {
      some((line, first, second)) =>
        "streets: junctions {first} and {second} differ only in their capitals, on line {line}"
      none => "accepted"
    }

    expect key_of(answer) == key_of(expected)
  }
}
