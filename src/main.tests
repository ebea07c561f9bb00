// Runs the whole command on the example, and on each way that it can stop. The tests in command/
// use the same helpers, and have a file for each subject.
import system { FakeDisk, FakeEnv, FakeLog, FakeStdout }
import ./old_module { Extensions, OldModule }

pub data Outcome { exit_code: u8, output: Text, messages: List<Text> }

pub const files = "streets.csv applicants.csv"

// Runs the command line in a folder that has these two files.
pub fn run_on(streets_csv: Str, applicants_csv: Str, line: Str = files) -> Outcome {
  var disk = FakeDisk.new(), env = FakeEnv.new()
  disk.files["streets.csv"] = streets_csv.bytes
  disk.files["applicants.csv"] = applicants_csv.bytes
  env.arguments = line.words().map(word => Text(word))
  with Env = take env,
      Fs, Disk = take disk,
      Log = FakeLog.new(),
      Stdout, Console = FakeStdout.new() {
    exit_code = main()
    output = Stdout.out.utf8() else panic("the report is text")
    Outcome { exit_code, output, messages: Log.lines }
  }
}

pub fn printed(report: Str) -> Outcome { Outcome { exit_code: 0, output: report, messages: [] } }

pub fn refused(exit_code: u8, message: Str) -> Outcome {
  Outcome { exit_code, output: "", messages: ["trenches: {message}"] }
}

const streets: Str = embed "../example/streets.csv"
const applicants: Str = embed "../example/applicants.csv"
const expected_plan: Str = embed "../example/plan.txt"
const expected_phases: Str = embed "../example/phases.txt"

test "the example's plan is printed" {
  expect run_on(streets, applicants) == printed(expected_plan)
}

const readme: Str = embed "../README.md"

test "README.md shows the example's files and its plan as they are" {
  expect readme.contains("```\n{each(streets, applicants, expected_plan)}```")
}

test "the example is split into two phases" {
  expect run_on(streets, applicants, "{files} --budget 1,00,000 --budget 2,05,000")
    == printed(expected_phases)
}

test "a mistake in the streets names that file" {
  expect run_on(applicants, applicants)
    == refused(1, "streets.csv: no column is named segment, on line 1")
}

test "a mistake in the applicants names that file" {
  expect run_on(streets, applicants + "Khan,Well\n")
    == refused(1, "applicants.csv: applicant Khan is listed twice, on line 9")
}

test "a file that can't be read is reported" {
  expect run_on(streets, applicants, "streets.csv lost.csv")
    == refused(2, "lost.csv: no such file or folder")
}

test "nothing is printed if a plan breaks a rule" {
  OldModule.extend.answer_next(Extensions { dug: [9], cost: 105_000 })  // This is the Bazaar.
  expect run_on(streets, applicants)
    == refused(4, "a bug spoiled the plan: a trench isn't on an open street")
}

test "nothing is printed if the prices and the rates disagree" {
  OldModule.price.answer_next(1)
  problem = "a segment's price isn't its length at the one rate for its surface"
  expect run_on(streets, applicants) == refused(4, "a bug spoiled the plan: {problem}")
}
