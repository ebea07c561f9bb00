// Follows a file's quotes before the CSV reader has seen it. There are two ways, on purpose. They
// agree on a well-formed file, but not after a quote in the middle of a cell, as in `pipe 2"`.
//
// - `rows` counts every quote, wherever it is. The repairs need that, since an invisible character
//   that they've yet to drop may come before an opening quote. The lines after `pipe 2"` seem to be
//   part of its row, and aren't mended, but the reader refuses that file anyway.
// - `Position` only lets a quote open a cell if it comes first. The search for ditto marks needs
//   that, or `pipe 2"` would hide a ditto mark below it.

pub type Rows { rest: Str? }

// Splits the text at each LF that has an even number of quotes before it.
pub fn rows(text: Str) -> Rows { Rows { rest: text } }

pub Rows is Iterator {
  fn next(edit self) -> Str? {
    text = try @rest
    var is_in_quotes = false
    for at, byte in text.bytes {
      if byte == '"' { is_in_quotes = not is_in_quotes }
      if byte == '\n' and not is_in_quotes {
        @rest = text[at + 1..]
        return text[..at]
      }
    }

    @rest = none
    text
  }
}

// Where a character falls in its cell. After a closing quote, another makes a doubled one.
pub type Position = before_cell | unquoted | in_quotes | after_quotes

pub fn Position.after(self, char: Char) -> Position {
  match (self, char) {
    (:in_quotes, '"') => :after_quotes
    (:in_quotes, _) => :in_quotes
    (:before_cell | :after_quotes, '"') => :in_quotes
    (_, ',') => :before_cell
    (:before_cell, _) if char.is_space() => :before_cell
    else => :unquoted
  }
}
