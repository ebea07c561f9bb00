// Says when two names of segments, junctions or applicants are the same.
import unicode

pub type Name = Text where key_of(it) != "", "can't be blank"

// What names are compared by. It leaves out what a reader can't see: the kind and number of spaces,
// invisible characters, and whether a letter and its mark were typed as one character or two.
pub type NameKey = distinct Text

pub fn key_of(name: Str) -> NameKey { NameKey(unicode.nfd(unicode.words(visible(name)).join(" "))) }

pub fn visible(text: Str) -> Text {
  var seen = ""
  for char in text.chars {
    if not unicode.is_default_ignorable(char) { seen.push_char(char) }
  }

  seen
}
