import system { FakeDisk, FakeEnv, FakeLog, FakeStdout }
import ./old_module { Extensions, OldModule }

const streets: [u8] = embed "../example/streets.csv"
const applicants: [u8] = embed "../example/applicants.csv"
const expected_plan: [u8] = embed "../example/plan.txt"

fn example() -> FakeDisk {
  var disk = FakeDisk.new()
  disk.files["streets.csv"] = streets
  disk.files["applicants.csv"] = applicants
  disk
}

with Env = FakeEnv.new(),
  Fs, Disk = example(),
  Log = FakeLog.new(),
  Stdout, Console = FakeStdout.new()

fn run_on_example() -> u8 {
  Env.arguments = ["streets.csv", "applicants.csv"]
  main()
}

test "the example's plan is printed" {
  expect run_on_example() == 0 and Log.lines.is_empty()
  expect Stdout.out == expected_plan
}

test "a mistake in the streets names that file" {
  Fs.files["streets.csv"] = applicants
  expect run_on_example() == 1 and Stdout.out == ""
  expect Log.lines == ["trenches: streets.csv: no column is named segment, on line 1"]
}

test "a mistake in the applicants names that file" {
  Fs.files["applicants.csv"] = concat([applicants, "Khan,Well\n"])
  expect run_on_example() == 1 and Stdout.out == ""
  expect Log.lines == ["trenches: applicants.csv: applicant Khan is listed twice, on line 9"]
}

test "a file that can't be read is reported" {
  Env.arguments = ["streets.csv", "lost.csv"]
  expect main() == 2 and Log.lines == ["trenches: lost.csv: no such file or folder"]
}

test "nothing is printed if a plan breaks a rule" {
  OldModule.extend.answer_next(Extensions { dug: [9], cost: 105_000 })  // This is the Bazaar.
  expect run_on_example() == 4 and Stdout.out == ""
  expect Log.lines == ["trenches: a bug spoiled the plan: a trench isn't on an open street"]
}

test "nothing is printed if the prices and the rates disagree" {
  OldModule.price.answer_next(1)
  expect run_on_example() == 4 and Stdout.out == ""
  expect Log.lines == [
    "trenches: a bug spoiled the plan: a segment's price isn't its length at the one rate for its surface",
  ]
}
