test "a row ends at a line break outside quotes, or with the text" {
  expect rows("a,\"b\nc\"\n\n\"d\"\"\n").list() == ["a,\"b\nc\"", "", "\"d\"\"\n"]
  expect rows("a\n").list() == ["a", ""]
}

fn position_after(line: Str) -> Position {
  var position = Position.before_cell
  for char in line.chars { position = position.after(char) }
  position
}

test "both ways take a quote that begins a cell to open it" {
  expect rows("a, \"b\nc").count() == 1 and position_after("a, \"b") is :in_quotes
}

test "only the rows are joined by a quote in the middle of a cell" {
  line = each("a,pipe 2\"", "a,\u{200e}\"b")
  expect rows("{line}\nc").count() == 1 and position_after(line) is :unquoted
}
