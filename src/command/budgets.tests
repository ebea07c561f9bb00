// Runs the whole command with budgets.
import ../main { Outcome, files, printed, refused, run_on }

const flats = """
  segment,from,to,length_m,surface,status
  Main Rd,A,B,100.00,bitumen,main
  Short Lane,A,C,10.00,earth,open
  Link Rd,B,D,20.00,gravel,open
  Flats Rd,D,E,10.00,paver,open

  """

const flats_applicants = "applicant,junction\nRao,C\nShah,E\nIyer,E\nDas,E\n"

fn is_refused_for_its_budget(outcome: Outcome) -> Bool {
  outcome.exit_code == 2
    and outcome.output == ""
    and outcome.messages.size == 1
    and outcome.messages[0].contains("budget")
}

test "a budget that isn't an amount is refused" {
  amount = each("100,200", "-1", "1.234", "10000000000", "plenty", "2 lakh", "", "--budget 5", "-x")
  expect is_refused_for_its_budget(run_on(flats, flats_applicants, "{files} --budget {amount}"))
}

test "a budget whose amount was forgotten is refused, though a file comes next" {
  expect is_refused_for_its_budget(run_on(flats, flats_applicants, "--budget {files}"))
}

test "twelve budgets are taken" {
  expect run_on(flats, flats_applicants, files + " --budget 1000".repeat(12)).exit_code == 0
}

test "a thirteenth budget is refused" {
  expect run_on(flats, flats_applicants, files + " --budget 1000".repeat(13))
    == refused(2, "--budget: can't be given more than twelve times (see --help)")
}

test "without a budget, the report has nothing about phases" {
  expect run_on(flats, flats_applicants) == printed("""
    Preliminary trench plan. Pipe sizes are left to the engineers.
    Applicants connected: 4 of 4

    Trenches, outward from the main
    Segment     From      To  Surface  Metres     Rupees  Serves  Applicants at its end
    Short Lane  A (main)  C   earth     10.00   4,500.00       1  Rao
    Link Rd     B (main)  D   gravel    20.00  16,000.00       3
    Flats Rd    D         E   paver     10.00  15,000.00       3  Shah, Iyer, Das

    Lengths by surface
    Surface   Rupees/m  Metres     Rupees  Old metres  Old rupees
    earth       450.00   10.00   4,500.00       10.00    4,500.00
    gravel      800.00   20.00  16,000.00       20.00   16,000.00
    paver     1,500.00   10.00  15,000.00       10.00   15,000.00
    bitumen   2,600.00    0.00       0.00        0.00        0.00
    concrete  4,200.00    0.00       0.00        0.00        0.00
    Total                40.00  35,500.00       40.00   35,500.00

    Costs
    Plan                     Rupees
    Old, house by house   35,500.00
    New, shared trenches  35,500.00
    Saving                     0.00

    """)
}

test "a budget goes to three flats, and not to the cheaper house that applied first" {
  expect run_on(flats, flats_applicants, "{files} --budget 31000") == printed("""
    Preliminary trench plan. Pipe sizes are left to the engineers.
    Applicants connected: 4 of 4
    Connected within the budgets: 3 of 4

    Trenches, outward from the main
    Segment     From      To  Surface  Metres     Rupees  Serves  Phase  Applicants at its end
    Short Lane  A (main)  C   earth     10.00   4,500.00       1  later  Rao
    Link Rd     B (main)  D   gravel    20.00  16,000.00       3  1
    Flats Rd    D         E   paver     10.00  15,000.00       3  1      Shah, Iyer, Das

    Lengths by surface
    Surface   Rupees/m  Metres     Rupees  Old metres  Old rupees
    earth       450.00   10.00   4,500.00       10.00    4,500.00
    gravel      800.00   20.00  16,000.00       20.00   16,000.00
    paver     1,500.00   10.00  15,000.00       10.00   15,000.00
    bitumen   2,600.00    0.00       0.00        0.00        0.00
    concrete  4,200.00    0.00       0.00        0.00        0.00
    Total                40.00  35,500.00       40.00   35,500.00

    Costs
    Plan                     Rupees
    Old, house by house   35,500.00
    New, shared trenches  35,500.00
    Saving                     0.00

    Phases
    Phase     Budget     Rupees  Left over  Applicants
    1      31,000.00  31,000.00       0.00           3
    later              4,500.00                      1
    Total             35,500.00                      4

    Metres by phase
    Phase  earth  gravel  paver  bitumen  concrete  Total
    1       0.00   20.00  10.00     0.00      0.00  30.00
    later  10.00    0.00   0.00     0.00      0.00  10.00
    Total  10.00   20.00  10.00     0.00      0.00  40.00

    Waiting for a later budget
    Applicant  Junction  Rupees still to dig
    Rao        C                    4,500.00

    """)
}

test "budgets may come before the files, and what's left over is carried on" {
  line = "--budget 30,999.99 --budget 0 --budget 4500.01 {files}"
  expect run_on(flats, flats_applicants, line) == printed("""
    Preliminary trench plan. Pipe sizes are left to the engineers.
    Applicants connected: 4 of 4
    Connected within the budgets: 4 of 4

    Trenches, outward from the main
    Segment     From      To  Surface  Metres     Rupees  Serves  Phase  Applicants at its end
    Short Lane  A (main)  C   earth     10.00   4,500.00       1  1      Rao
    Link Rd     B (main)  D   gravel    20.00  16,000.00       3  3
    Flats Rd    D         E   paver     10.00  15,000.00       3  3      Shah, Iyer, Das

    Lengths by surface
    Surface   Rupees/m  Metres     Rupees  Old metres  Old rupees
    earth       450.00   10.00   4,500.00       10.00    4,500.00
    gravel      800.00   20.00  16,000.00       20.00   16,000.00
    paver     1,500.00   10.00  15,000.00       10.00   15,000.00
    bitumen   2,600.00    0.00       0.00        0.00        0.00
    concrete  4,200.00    0.00       0.00        0.00        0.00
    Total                40.00  35,500.00       40.00   35,500.00

    Costs
    Plan                     Rupees
    Old, house by house   35,500.00
    New, shared trenches  35,500.00
    Saving                     0.00

    Phases
    Phase     Budget     Rupees  Left over  Applicants
    1      30,999.99   4,500.00  26,499.99           1
    2           0.00       0.00  26,499.99           0
    3       4,500.01  31,000.00       0.00           3
    later                  0.00                      0
    Total             35,500.00                      4

    Metres by phase
    Phase  earth  gravel  paver  bitumen  concrete  Total
    1      10.00    0.00   0.00     0.00      0.00  10.00
    2       0.00    0.00   0.00     0.00      0.00   0.00
    3       0.00   20.00  10.00     0.00      0.00  30.00
    later   0.00    0.00   0.00     0.00      0.00   0.00
    Total  10.00   20.00  10.00     0.00      0.00  40.00

    """)
}

test "the cheaper choice goes first, and then the earlier applicant" {
  streets_csv = """
    segment,from,to,length_m,surface,status
    Main Rd,A,B,100.00,bitumen,main
    West Lane,A,C,20.00,earth,open
    East Lane,B,D,20.00,earth,open
    North Lane,B,E,20.01,earth,open

    """
  applicants_csv = "applicant,junction\nRao,E\nShah,D\nIyer,C\nDas,C\nKhan,E\nPatel,D\n"
  expect run_on(streets_csv, applicants_csv, "{files} --budget 10000 --budget 8500") == printed("""
    Preliminary trench plan. Pipe sizes are left to the engineers.
    Applicants connected: 6 of 6
    Connected within the budgets: 4 of 6

    Trenches, outward from the main
    Segment     From      To  Surface  Metres    Rupees  Serves  Phase  Applicants at its end
    West Lane   A (main)  C   earth     20.00  9,000.00       2  2      Iyer, Das
    East Lane   B (main)  D   earth     20.00  9,000.00       2  1      Shah, Patel
    North Lane  B (main)  E   earth     20.01  9,004.50       2  later  Rao, Khan

    Lengths by surface
    Surface   Rupees/m  Metres     Rupees  Old metres  Old rupees
    earth       450.00   60.01  27,004.50       60.01   27,004.50
    gravel      800.00    0.00       0.00        0.00        0.00
    paver     1,500.00    0.00       0.00        0.00        0.00
    bitumen   2,600.00    0.00       0.00        0.00        0.00
    concrete  4,200.00    0.00       0.00        0.00        0.00
    Total                60.01  27,004.50       60.01   27,004.50

    Costs
    Plan                     Rupees
    Old, house by house   27,004.50
    New, shared trenches  27,004.50
    Saving                     0.00

    Phases
    Phase     Budget     Rupees  Left over  Applicants
    1      10,000.00   9,000.00   1,000.00           2
    2       8,500.00   9,000.00     500.00           2
    later              9,004.50                      2
    Total             27,004.50                      6

    Metres by phase
    Phase  earth  gravel  paver  bitumen  concrete  Total
    1      20.00    0.00   0.00     0.00      0.00  20.00
    2      20.00    0.00   0.00     0.00      0.00  20.00
    later  20.01    0.00   0.00     0.00      0.00  20.01
    Total  60.01    0.00   0.00     0.00      0.00  60.01

    Waiting for a later budget
    Applicant  Junction  Rupees still to dig
    Rao        E                    9,004.50
    Khan       E                    9,004.50

    """)
}

test "those on the main or cut off are in no phase, and aren't waiting" {
  streets_csv = """
    segment,from,to,length_m,surface,status
    Main Rd,A,B,100.00,bitumen,main
    Bazaar,B,C,10.00,paver,forbidden

    """
  applicants_csv = "applicant,junction\nRao,A\nShah,C\nIyer,Z\n"
  expect run_on(streets_csv, applicants_csv, "{files} --budget 500.5") == printed("""
    Preliminary trench plan. Pipe sizes are left to the engineers.
    Applicants connected: 1 of 3
    Connected within the budgets: 1 of 3

    On the existing main, with no trench
    Applicant  Junction
    Rao        A

    Not connected
    Applicant  Junction  Reason
    Shah       C         every route uses a forbidden street
    Iyer       Z         no segment has this junction

    Lengths by surface
    Surface   Rupees/m  Metres  Rupees  Old metres  Old rupees
    earth       450.00    0.00    0.00        0.00        0.00
    gravel      800.00    0.00    0.00        0.00        0.00
    paver     1,500.00    0.00    0.00        0.00        0.00
    bitumen   2,600.00    0.00    0.00        0.00        0.00
    concrete  4,200.00    0.00    0.00        0.00        0.00
    Total                 0.00    0.00        0.00        0.00

    Costs
    Plan                  Rupees
    Old, house by house     0.00
    New, shared trenches    0.00
    Saving                  0.00

    Phases
    Phase  Budget  Rupees  Left over  Applicants
    1      500.50    0.00     500.50           0
    later            0.00                      0
    Total            0.00                      0

    Metres by phase
    Phase  earth  gravel  paver  bitumen  concrete  Total
    1       0.00    0.00   0.00     0.00      0.00   0.00
    later   0.00    0.00   0.00     0.00      0.00   0.00
    Total   0.00    0.00   0.00     0.00      0.00   0.00

    """)
}
