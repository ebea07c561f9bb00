// trenches STREETS APPLICANTS [--budget RUPEES]...
//
// Prints a plan of shared trenches that connects the applicants to the existing gas main.
import cli
import io
import system
import ./budget { Budget }
import ./design { Design }
import ./input
import ./plan { Flaw }
import ./report
import ./schedule { Schedule, Shortfall }
import ./sheet

// Plans shared trenches from the existing gas main to new applicants, and compares their cost with
// connecting each house in turn.
data Options {
  streets: cli.File,     // CSV with the columns segment, from, to, length_m, surface and status
  applicants: cli.File,  // CSV in application order, with applicant, junction and maybe promised
  budgets: Budgets,      // the money for one phase, of up to twelve
}

type Budgets = List<Budget> where it.size <= 12, "can't be given more than twelve times"

Options is cli.Cli {
  streets as "STREETS", applicants as "APPLICANTS", budgets as "--budget RUPEES"
}

table Problem  | exit_code: u8 {
  bad_input    | 1
  unreadable   | 2
  output_lost  | 3
  failed_check | 4
}

data Failure { problem: Problem, message: Text }

fn spoiled_by(flaw: Flaw) -> Failure {
  Failure { problem: :failed_check, message: "a bug spoiled the plan: {flaw.message}" }
}

fn short_of_money(shortfall: Shortfall) -> Failure {
  needed = sheet.grouped(shortfall.needed)
  Failure {
    problem: :bad_input,
    message: "the first budget is {shortfall.budget}, but the promised applicants' trenches cost {needed}",
  }
}

fn read(file: cli.File) -> Text {
  io.read_text(file.path()) catch e { fail Failure { problem: :unreadable, message: e.unquoted() } }
}

fn run(options: Options) {
  claim if succeeds {
    any report.write(_, _) returned text { io.printed() == text.bytes }
  }

  (streets_csv, applicants_csv) = (read(options.streets), read(options.applicants))
  survey = input.read_survey(streets_csv, applicants_csv) catch e {
    file = if e.file is :streets { options.streets } else { options.applicants }
    fail Failure { problem: :bad_input, message: "{file}: {e.message}" }
  }

  design = Design.of(survey) catch flaw { fail spoiled_by(flaw) }
  schedule = Schedule.of(design.new_plan, options.budgets) catch e {
    match e {
      Flaw(flaw) => fail spoiled_by(flaw)
      Shortfall(shortfall) => fail short_of_money(shortfall)
    }
  }

  io.write_stdout(report.write(design, schedule)) catch e {
    fail Failure { problem: :output_lost, message: "the output is incomplete: {e}" }
  }
}

// An amount that's left out, or written as `2 lakh`, shows up as the wrong number of files.
fn explained(take e: cli.Error) -> cli.Error {
  if e.reason is :too_few | :too_many and Env.args().any(arg => arg.starts_with("--budget")) {
    return cli.invalid("trenches", "expected STREETS, APPLICANTS and one amount for each --budget")
  }

  e
}

fn main() -> u8 {
  options = cli.read<Options>("trenches") catch e { return cli.report(explained(e)) }
  run(options) catch failure {
    return io.report(failure.problem.exit_code, "trenches: {system.unquoted_line(failure.message)}")
  }

  0
}
