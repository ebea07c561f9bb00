// Numbers the junctions in the order that they're first named, and keeps that spelling.
import unicode
import ../survey { Junction }
import ./bad_row { BadRow }
import ./names { NameKey, key_of }

pub type Junctions {
  numbers: Map<NameKey, Junction> = Map(),
  pub readonly names: List<Text> = [],
  street_ends: Map<Text, Junction> = Map(),  // By their keys, with A to Z in lower case.
}

pub fn Junctions.new() -> Junctions { Junctions {} }

pub fn Junctions.number(edit self, name: Str) -> Junction {
  next = @names.size
  number = @numbers.get_or_insert(key_of(name), next)
  if number == next { @names.push(unicode.trim(name)) }
  number
}

// Well and well may be a slip that cuts a street in two, but 12A and 12a may be two places. So such
// names are refused, and not merged.
pub fn Junctions.number_street_end(edit self, name: Str, line: Size) -> Junction {
  number = @number(name)
  first = @street_ends.get_or_insert(Text(key_of(name)).lower_ascii(), number)
  if first != number {
    problem = "junctions {@names[first]} and {@names[number]} differ only in their capitals"
    fail BadRow { line, problem }
  }

  number
}
