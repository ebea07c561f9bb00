// A mistake in an input file, with the line where the team will find it.

pub data BadRow { line: Size, problem: Text }

pub BadRow is Shown {
  fn text(self) -> Text { "{@problem}, on line {@line}" }
}
