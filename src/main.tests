import system { FakeDisk, FakeEnv, FakeLog, FakeStdout }
import ./old_module { Extensions, OldModule }

pub data Outcome { exit_code: u8, output: Text, messages: List<Text> }

pub const files = "streets.csv applicants.csv"

// Runs the command line in a folder that has these two files.
pub fn run_on(streets_csv: Str, applicants_csv: Str, line: Str = files) -> Outcome {
  var disk = FakeDisk.new(), env = FakeEnv.new()
  disk.files["streets.csv"] = streets_csv.bytes
  disk.files["applicants.csv"] = applicants_csv.bytes
  env.arguments = line.words().map(word => Text(word))
  with Env = take env,
      Fs, Disk = take disk,
      Log = FakeLog.new(),
      Stdout, Console = FakeStdout.new() {
    exit_code = main()
    output = Stdout.out.utf8() else panic("the report is text")
    Outcome { exit_code, output, messages: Log.lines }
  }
}

pub fn printed(report: Str) -> Outcome { Outcome { exit_code: 0, output: report, messages: [] } }

pub fn refused(exit_code: u8, message: Str) -> Outcome {
  Outcome { exit_code, output: "", messages: ["trenches: {message}"] }
}

const streets: Str = embed "../example/streets.csv"
const applicants: Str = embed "../example/applicants.csv"
const expected_plan: Str = embed "../example/plan.txt"
const expected_phases: Str = embed "../example/phases.txt"

test "the example's plan is printed" {
  expect run_on(streets, applicants) == printed(expected_plan)
}

test "the example is split into two phases" {
  expect run_on(streets, applicants, "{files} --budget 1,00,000 --budget 2,05,000")
    == printed(expected_phases)
}

test "a mistake in the streets names that file" {
  expect run_on(applicants, applicants)
    == refused(1, "streets.csv: no column is named segment, on line 1")
}

test "a mistake in the applicants names that file" {
  expect run_on(streets, applicants + "Khan,Well\n")
    == refused(1, "applicants.csv: applicant Khan is listed twice, on line 9")
}

test "a file that can't be read is reported" {
  expect run_on(streets, applicants, "streets.csv lost.csv")
    == refused(2, "lost.csv: no such file or folder")
}

test "nothing is printed if a plan breaks a rule" {
  OldModule.extend.answer_next(Extensions { dug: [9], cost: 105_000 })  // This is the Bazaar.
  expect run_on(streets, applicants)
    == refused(4, "a bug spoiled the plan: a trench isn't on an open street")
}

test "nothing is printed if the prices and the rates disagree" {
  OldModule.price.answer_next(1)
  problem = "a segment's price isn't its length at the one rate for its surface"
  expect run_on(streets, applicants) == refused(4, "a bug spoiled the plan: {problem}")
}

const lane = """
  segment,from,to,length_m,surface,status
  M,A,B,10,earth,main
  L1,B,C,10,earth,open
  L2,C,D,10,earth,open

  """

const ditto = "a ditto mark (\") has to be written out in full"

test "ditto marks among the applicants are refused" {
  noted = "applicant,junction,note\nRao,C,corner plot\nShah,C,\"\nIyer,D,\"\nDas,C,rented\n"
  expect run_on(lane, noted) == refused(1, "applicants.csv: {ditto}, on line 3")
}

test "ditto marks among the streets are refused" {
  with_wards = """
    segment,ward,from,to,length_m,surface,status
    M,7,A,B,10,earth,main
    L1,",B,C,10,earth,open
    L2,",C,D,10,earth,open
    L3,7,A,D,500,concrete,open

    """
  expect run_on(with_wards, "applicant,junction\nRao,D\n")
    == refused(1, "streets.csv: {ditto}, on line 3")
}

test "ditto marks that a spreadsheet saved don't join two streets" {
  saved = """
    segment,from,to,length_m,surface,status
    M,A,B,10,earth,main
    L1,B,C,10,earth,open
    L2,\"\"\"\",D,10,earth,open
    L3,P,Q,10,earth,open
    L4,\"\"\"\",R,10,earth,open
    L5,A,D,10,earth,open

    """
  expect run_on(saved, "applicant,junction\nRao,R\n")
    == refused(1, "streets.csv: {ditto}, on line 4")
}

const two_lanes_from_b = """
  segment,from,to,length_m,surface,status
  M,A,B,10,earth,main
  L1,B,C,10,earth,open
  L2,B,D,10,earth,open

  """

test "-do- isn't an applicant's junction" {
  expect run_on(two_lanes_from_b, "applicant,junction\nRao,C\nShah, -Do- \n")
    == refused(1, "applicants.csv: a ditto mark (-Do-) has to be written out in full, on line 3")
}

test "a name may have a quote in it, and a note may be a saved ditto mark" {
  with_valve = """
    segment,from,to,length_m,surface,status
    M,A,B,10,earth,main
    L1,B,"2"" Valve",10,earth,open
    L2,B,D,20,gravel,open

    """
  noted = """
    applicant,junction,note
    D'Souza,"2"" Valve",rented
    Shah,D,\"\"\"\"
    Iyer,D,-do-

    """
  expect run_on(with_valve, noted) == printed("""
    Preliminary trench plan. Pipe sizes are left to the engineers.
    Applicants connected: 3 of 3

    Trenches, outward from the main
    Segment  From      To        Surface  Metres     Rupees  Serves  Applicants at its end
    L1       B (main)  2" Valve  earth     10.00   4,500.00       1  D'Souza
    L2       B (main)  D         gravel    20.00  16,000.00       2  Shah, Iyer

    Lengths by surface
    Surface   Rupees/m  Metres     Rupees  Old metres  Old rupees
    earth       450.00   10.00   4,500.00       10.00    4,500.00
    gravel      800.00   20.00  16,000.00       20.00   16,000.00
    paver     1,500.00    0.00       0.00        0.00        0.00
    bitumen   2,600.00    0.00       0.00        0.00        0.00
    concrete  4,200.00    0.00       0.00        0.00        0.00
    Total                30.00  20,500.00       30.00   20,500.00

    Costs
    Plan                     Rupees
    Old, house by house   20,500.00
    New, shared trenches  20,500.00
    Saving                     0.00

    """)
}

test "an address may span lines, or begin with a comma" {
  addressed = "applicant,address,junction\nRao,\"12, Tank Rd,\nPune\n\",C\nDas,\", rear\",D\n"
  expect run_on(lane, addressed) == printed("""
    Preliminary trench plan. Pipe sizes are left to the engineers.
    Applicants connected: 2 of 2

    Trenches, outward from the main
    Segment  From      To  Surface  Metres    Rupees  Serves  Applicants at its end
    L1       B (main)  C   earth     10.00  4,500.00       2  Rao
    L2       C         D   earth     10.00  4,500.00       1  Das

    Lengths by surface
    Surface   Rupees/m  Metres    Rupees  Old metres  Old rupees
    earth       450.00   20.00  9,000.00       20.00    9,000.00
    gravel      800.00    0.00      0.00        0.00        0.00
    paver     1,500.00    0.00      0.00        0.00        0.00
    bitumen   2,600.00    0.00      0.00        0.00        0.00
    concrete  4,200.00    0.00      0.00        0.00        0.00
    Total                20.00  9,000.00       20.00    9,000.00

    Costs
    Plan                    Rupees
    Old, house by house   9,000.00
    New, shared trenches  9,000.00
    Saving                    0.00

    """)
}

test "names that were typed on two lines are printed on one" {
  streets_csv = "segment,from,to,length_m,surface,status\nM,A,B,10,earth,main\n"
    + "\"Temple\r\nLane\",B,\"Old \n  Well\",10,earth,open\n"
  applicants_csv = "applicant,junction\n\"Rao\nFlat 2\",Old Well\nShah\tFlat 3,\"New\nWell\"\n"
  expect run_on(streets_csv, applicants_csv) == printed("""
    Preliminary trench plan. Pipe sizes are left to the engineers.
    Applicants connected: 1 of 2

    Trenches, outward from the main
    Segment      From      To        Surface  Metres    Rupees  Serves  Applicants at its end
    Temple Lane  B (main)  Old Well  earth     10.00  4,500.00       1  Rao Flat 2

    Not connected
    Applicant    Junction  Reason
    Shah Flat 3  New Well  no segment has this junction

    Lengths by surface
    Surface   Rupees/m  Metres    Rupees  Old metres  Old rupees
    earth       450.00   10.00  4,500.00       10.00    4,500.00
    gravel      800.00    0.00      0.00        0.00        0.00
    paver     1,500.00    0.00      0.00        0.00        0.00
    bitumen   2,600.00    0.00      0.00        0.00        0.00
    concrete  4,200.00    0.00      0.00        0.00        0.00
    Total                10.00  4,500.00       10.00    4,500.00

    Costs
    Plan                    Rupees
    Old, house by house   4,500.00
    New, shared trenches  4,500.00
    Saving                    0.00

    """)
}

test "a street that ends at Well and one that begins at well are refused" {
  mistyped = """
    segment,from,to,length_m,surface,status
    M,A,B,10,earth,main
    L1,B,Well,10,earth,open
    L2,well,D,10,earth,open
    L3,A,D,500,concrete,open

    """
  expect run_on(mistyped, "applicant,junction\nRao,D\n")
    == refused(1, "streets.csv: junctions Well and well differ only in their capitals, on line 4")
}

test "capitals tell segments and applicants apart, and an applicant at well is only listed" {
  two_lanes = """
    segment,from,to,length_m,surface,status
    M,A,B,10.00,earth,main
    Lane,B,Well,10.00,paver,open
    lane,Well,B,10.00,earth,forbidden

    """
  expect run_on(two_lanes, "applicant,junction\nRao,Well\nrao,well\n") == printed("""
    Preliminary trench plan. Pipe sizes are left to the engineers.
    Applicants connected: 1 of 2

    Trenches, outward from the main
    Segment  From      To    Surface  Metres     Rupees  Serves  Applicants at its end
    Lane     B (main)  Well  paver     10.00  15,000.00       1  Rao

    Not connected
    Applicant  Junction  Reason
    rao        well      no segment has this junction

    Lengths by surface
    Surface   Rupees/m  Metres     Rupees  Old metres  Old rupees
    earth       450.00    0.00       0.00        0.00        0.00
    gravel      800.00    0.00       0.00        0.00        0.00
    paver     1,500.00   10.00  15,000.00       10.00   15,000.00
    bitumen   2,600.00    0.00       0.00        0.00        0.00
    concrete  4,200.00    0.00       0.00        0.00        0.00
    Total                10.00  15,000.00       10.00   15,000.00

    Costs
    Plan                     Rupees
    Old, house by house   15,000.00
    New, shared trenches  15,000.00
    Saving                     0.00

    """)
}

test "empty rows are skipped and counted, but a row with only a note isn't skipped" {
  expect run_on(lane, "applicant,junction,note\n,,\nRao,C,\n,,\n,,call back\n")
    == refused(1, "applicants.csv: applicant: can't be blank, on line 5")
}

test "a spreadsheet with empty rows, and statuses in capitals, is planned" {
  exported = """
    ,,,,,
    segment,from,to,length_m,surface,status
    M,A,B,10,earth,Main
    ,,,,,
    L1,B,C,10,earth,Open
     , ,
    L2,C,D,10,earth,OPEN
    Bazaar,A,D,5,earth,FORBIDDEN
    ,,,,,,,

    """
  expect run_on(exported, "applicant,junction\n,\nRao,D\n,\n,\n") == printed("""
    Preliminary trench plan. Pipe sizes are left to the engineers.
    Applicants connected: 1 of 1

    Trenches, outward from the main
    Segment  From      To  Surface  Metres    Rupees  Serves  Applicants at its end
    L1       B (main)  C   earth     10.00  4,500.00       1
    L2       C         D   earth     10.00  4,500.00       1  Rao

    Lengths by surface
    Surface   Rupees/m  Metres    Rupees  Old metres  Old rupees
    earth       450.00   20.00  9,000.00       20.00    9,000.00
    gravel      800.00    0.00      0.00        0.00        0.00
    paver     1,500.00    0.00      0.00        0.00        0.00
    bitumen   2,600.00    0.00      0.00        0.00        0.00
    concrete  4,200.00    0.00      0.00        0.00        0.00
    Total                20.00  9,000.00       20.00    9,000.00

    Costs
    Plan                    Rupees
    Old, house by house   9,000.00
    New, shared trenches  9,000.00
    Saving                    0.00

    """)
}

test "two lanes that leave the main together come to share a trench" {
  lanes = """
    segment,from,to,length_m,surface,status
    M,M,N,10,earth,main
    NA,N,A,10,earth,open
    NX,N,X,10,earth,open
    NH,N,H,6,earth,open
    HP,H,P,3,earth,open
    PA,P,A,3,earth,open
    HQ,H,Q,3,earth,open
    QX,Q,X,3,earth,open
    AB,A,B,1,earth,open
    BC,B,C,1,earth,open
    CD,C,D,1,earth,open
    XY,X,Y,1,earth,open
    YZ,Y,Z,1,earth,open
    ZW,Z,W,1,earth,open

    """
  houses = "A B C D X Y Z W".words().map(junction => "House {junction},{junction}\n")
  expect run_on(lanes, "applicant,junction\n" + houses.join("")) == printed("""
    Preliminary trench plan. Pipe sizes are left to the engineers.
    Applicants connected: 8 of 8

    Trenches, outward from the main
    Segment  From      To  Surface  Metres    Rupees  Serves  Applicants at its end
    NH       N (main)  H   earth      6.00  2,700.00       8
    HP       H         P   earth      3.00  1,350.00       4
    PA       P         A   earth      3.00  1,350.00       4  House A
    AB       A         B   earth      1.00    450.00       3  House B
    BC       B         C   earth      1.00    450.00       2  House C
    CD       C         D   earth      1.00    450.00       1  House D
    HQ       H         Q   earth      3.00  1,350.00       4
    QX       Q         X   earth      3.00  1,350.00       4  House X
    XY       X         Y   earth      1.00    450.00       3  House Y
    YZ       Y         Z   earth      1.00    450.00       2  House Z
    ZW       Z         W   earth      1.00    450.00       1  House W

    Lengths by surface
    Surface   Rupees/m  Metres     Rupees  Old metres  Old rupees
    earth       450.00   24.00  10,800.00       26.00   11,700.00
    gravel      800.00    0.00       0.00        0.00        0.00
    paver     1,500.00    0.00       0.00        0.00        0.00
    bitumen   2,600.00    0.00       0.00        0.00        0.00
    concrete  4,200.00    0.00       0.00        0.00        0.00
    Total                24.00  10,800.00       26.00   11,700.00

    Costs
    Plan                     Rupees
    Old, house by house   11,700.00
    New, shared trenches  10,800.00
    Saving                   900.00

    """)
}

const flats = """
  segment,from,to,length_m,surface,status
  Main Rd,A,B,100.00,bitumen,main
  Short Lane,A,C,10.00,earth,open
  Link Rd,B,D,20.00,gravel,open
  Flats Rd,D,E,10.00,paver,open

  """

const flats_applicants = "applicant,junction\nRao,C\nShah,E\nIyer,E\nDas,E\n"

fn is_refused_for_its_budget(outcome: Outcome) -> Bool {
  outcome.exit_code == 2
    and outcome.output == ""
    and outcome.messages.size == 1
    and outcome.messages[0].contains("budget")
}

test "a budget that isn't an amount is refused" {
  amount = each("100,200", "-1", "1.234", "10000000000", "plenty", "2 lakh", "", "--budget 5", "-x")
  expect is_refused_for_its_budget(run_on(flats, flats_applicants, "{files} --budget {amount}"))
}

test "a budget whose amount was forgotten is refused, though a file comes next" {
  expect is_refused_for_its_budget(run_on(flats, flats_applicants, "--budget {files}"))
}

test "twelve budgets are taken" {
  expect run_on(flats, flats_applicants, files + " --budget 1000".repeat(12)).exit_code == 0
}

test "a thirteenth budget is refused" {
  expect run_on(flats, flats_applicants, files + " --budget 1000".repeat(13))
    == refused(2, "--budget: can't be given more than twelve times (see --help)")
}

test "without a budget, the report has nothing about phases" {
  expect run_on(flats, flats_applicants) == printed("""
    Preliminary trench plan. Pipe sizes are left to the engineers.
    Applicants connected: 4 of 4

    Trenches, outward from the main
    Segment     From      To  Surface  Metres     Rupees  Serves  Applicants at its end
    Short Lane  A (main)  C   earth     10.00   4,500.00       1  Rao
    Link Rd     B (main)  D   gravel    20.00  16,000.00       3
    Flats Rd    D         E   paver     10.00  15,000.00       3  Shah, Iyer, Das

    Lengths by surface
    Surface   Rupees/m  Metres     Rupees  Old metres  Old rupees
    earth       450.00   10.00   4,500.00       10.00    4,500.00
    gravel      800.00   20.00  16,000.00       20.00   16,000.00
    paver     1,500.00   10.00  15,000.00       10.00   15,000.00
    bitumen   2,600.00    0.00       0.00        0.00        0.00
    concrete  4,200.00    0.00       0.00        0.00        0.00
    Total                40.00  35,500.00       40.00   35,500.00

    Costs
    Plan                     Rupees
    Old, house by house   35,500.00
    New, shared trenches  35,500.00
    Saving                     0.00

    """)
}

test "a budget goes to three flats, and not to the cheaper house that applied first" {
  expect run_on(flats, flats_applicants, "{files} --budget 31000") == printed("""
    Preliminary trench plan. Pipe sizes are left to the engineers.
    Applicants connected: 4 of 4
    Connected within the budgets: 3 of 4

    Trenches, outward from the main
    Segment     From      To  Surface  Metres     Rupees  Serves  Phase  Applicants at its end
    Short Lane  A (main)  C   earth     10.00   4,500.00       1  later  Rao
    Link Rd     B (main)  D   gravel    20.00  16,000.00       3  1
    Flats Rd    D         E   paver     10.00  15,000.00       3  1      Shah, Iyer, Das

    Lengths by surface
    Surface   Rupees/m  Metres     Rupees  Old metres  Old rupees
    earth       450.00   10.00   4,500.00       10.00    4,500.00
    gravel      800.00   20.00  16,000.00       20.00   16,000.00
    paver     1,500.00   10.00  15,000.00       10.00   15,000.00
    bitumen   2,600.00    0.00       0.00        0.00        0.00
    concrete  4,200.00    0.00       0.00        0.00        0.00
    Total                40.00  35,500.00       40.00   35,500.00

    Costs
    Plan                     Rupees
    Old, house by house   35,500.00
    New, shared trenches  35,500.00
    Saving                     0.00

    Phases
    Phase     Budget     Rupees  Left over  Applicants
    1      31,000.00  31,000.00       0.00           3
    later              4,500.00                      1
    Total             35,500.00                      4

    Metres by phase
    Phase  earth  gravel  paver  bitumen  concrete  Total
    1       0.00   20.00  10.00     0.00      0.00  30.00
    later  10.00    0.00   0.00     0.00      0.00  10.00
    Total  10.00   20.00  10.00     0.00      0.00  40.00

    Waiting for a later budget
    Applicant  Junction  Rupees still to dig
    Rao        C                    4,500.00

    """)
}

test "budgets may come before the files, and what's left over is carried on" {
  line = "--budget 30,999.99 --budget 0 --budget 4500.01 {files}"
  expect run_on(flats, flats_applicants, line) == printed("""
    Preliminary trench plan. Pipe sizes are left to the engineers.
    Applicants connected: 4 of 4
    Connected within the budgets: 4 of 4

    Trenches, outward from the main
    Segment     From      To  Surface  Metres     Rupees  Serves  Phase  Applicants at its end
    Short Lane  A (main)  C   earth     10.00   4,500.00       1  1      Rao
    Link Rd     B (main)  D   gravel    20.00  16,000.00       3  3
    Flats Rd    D         E   paver     10.00  15,000.00       3  3      Shah, Iyer, Das

    Lengths by surface
    Surface   Rupees/m  Metres     Rupees  Old metres  Old rupees
    earth       450.00   10.00   4,500.00       10.00    4,500.00
    gravel      800.00   20.00  16,000.00       20.00   16,000.00
    paver     1,500.00   10.00  15,000.00       10.00   15,000.00
    bitumen   2,600.00    0.00       0.00        0.00        0.00
    concrete  4,200.00    0.00       0.00        0.00        0.00
    Total                40.00  35,500.00       40.00   35,500.00

    Costs
    Plan                     Rupees
    Old, house by house   35,500.00
    New, shared trenches  35,500.00
    Saving                     0.00

    Phases
    Phase     Budget     Rupees  Left over  Applicants
    1      30,999.99   4,500.00  26,499.99           1
    2           0.00       0.00  26,499.99           0
    3       4,500.01  31,000.00       0.00           3
    later                  0.00                      0
    Total             35,500.00                      4

    Metres by phase
    Phase  earth  gravel  paver  bitumen  concrete  Total
    1      10.00    0.00   0.00     0.00      0.00  10.00
    2       0.00    0.00   0.00     0.00      0.00   0.00
    3       0.00   20.00  10.00     0.00      0.00  30.00
    later   0.00    0.00   0.00     0.00      0.00   0.00
    Total  10.00   20.00  10.00     0.00      0.00  40.00

    """)
}

test "the cheaper choice goes first, and then the earlier applicant" {
  streets_csv = """
    segment,from,to,length_m,surface,status
    Main Rd,A,B,100.00,bitumen,main
    West Lane,A,C,20.00,earth,open
    East Lane,B,D,20.00,earth,open
    North Lane,B,E,20.01,earth,open

    """
  applicants_csv = "applicant,junction\nRao,E\nShah,D\nIyer,C\nDas,C\nKhan,E\nPatel,D\n"
  expect run_on(streets_csv, applicants_csv, "{files} --budget 10000 --budget 8500") == printed("""
    Preliminary trench plan. Pipe sizes are left to the engineers.
    Applicants connected: 6 of 6
    Connected within the budgets: 4 of 6

    Trenches, outward from the main
    Segment     From      To  Surface  Metres    Rupees  Serves  Phase  Applicants at its end
    West Lane   A (main)  C   earth     20.00  9,000.00       2  2      Iyer, Das
    East Lane   B (main)  D   earth     20.00  9,000.00       2  1      Shah, Patel
    North Lane  B (main)  E   earth     20.01  9,004.50       2  later  Rao, Khan

    Lengths by surface
    Surface   Rupees/m  Metres     Rupees  Old metres  Old rupees
    earth       450.00   60.01  27,004.50       60.01   27,004.50
    gravel      800.00    0.00       0.00        0.00        0.00
    paver     1,500.00    0.00       0.00        0.00        0.00
    bitumen   2,600.00    0.00       0.00        0.00        0.00
    concrete  4,200.00    0.00       0.00        0.00        0.00
    Total                60.01  27,004.50       60.01   27,004.50

    Costs
    Plan                     Rupees
    Old, house by house   27,004.50
    New, shared trenches  27,004.50
    Saving                     0.00

    Phases
    Phase     Budget     Rupees  Left over  Applicants
    1      10,000.00   9,000.00   1,000.00           2
    2       8,500.00   9,000.00     500.00           2
    later              9,004.50                      2
    Total             27,004.50                      6

    Metres by phase
    Phase  earth  gravel  paver  bitumen  concrete  Total
    1      20.00    0.00   0.00     0.00      0.00  20.00
    2      20.00    0.00   0.00     0.00      0.00  20.00
    later  20.01    0.00   0.00     0.00      0.00  20.01
    Total  60.01    0.00   0.00     0.00      0.00  60.01

    Waiting for a later budget
    Applicant  Junction  Rupees still to dig
    Rao        E                    9,004.50
    Khan       E                    9,004.50

    """)
}

test "those on the main or cut off are in no phase, and aren't waiting" {
  streets_csv = """
    segment,from,to,length_m,surface,status
    Main Rd,A,B,100.00,bitumen,main
    Bazaar,B,C,10.00,paver,forbidden

    """
  applicants_csv = "applicant,junction\nRao,A\nShah,C\nIyer,Z\n"
  expect run_on(streets_csv, applicants_csv, "{files} --budget 500.5") == printed("""
    Preliminary trench plan. Pipe sizes are left to the engineers.
    Applicants connected: 1 of 3
    Connected within the budgets: 1 of 3

    On the existing main, with no trench
    Applicant  Junction
    Rao        A

    Not connected
    Applicant  Junction  Reason
    Shah       C         every route uses a forbidden street
    Iyer       Z         no segment has this junction

    Lengths by surface
    Surface   Rupees/m  Metres  Rupees  Old metres  Old rupees
    earth       450.00    0.00    0.00        0.00        0.00
    gravel      800.00    0.00    0.00        0.00        0.00
    paver     1,500.00    0.00    0.00        0.00        0.00
    bitumen   2,600.00    0.00    0.00        0.00        0.00
    concrete  4,200.00    0.00    0.00        0.00        0.00
    Total                 0.00    0.00        0.00        0.00

    Costs
    Plan                  Rupees
    Old, house by house     0.00
    New, shared trenches    0.00
    Saving                  0.00

    Phases
    Phase  Budget  Rupees  Left over  Applicants
    1      500.50    0.00     500.50           0
    later            0.00                      0
    Total            0.00                      0

    Metres by phase
    Phase  earth  gravel  paver  bitumen  concrete  Total
    1       0.00    0.00   0.00     0.00      0.00   0.00
    later   0.00    0.00   0.00     0.00      0.00   0.00
    Total   0.00    0.00   0.00     0.00      0.00   0.00

    """)
}

const clinic = """
  segment,from,to,length_m,surface,status
  Main Rd,Depot,Chowk,100.00,bitumen,main
  Clinic Rd,Chowk,Clinic,100.00,gravel,open
  Well Lane,Depot,Well,100.00,earth,open
  Tank Lane,Well,Tank,60.00,earth,open

  """

test "a promise that isn't yes or no is refused, with or without a budget" {
  applicants_csv = "applicant,junction,promised\nIyer,Well,no\nHealth Centre,Clinic,by March\n"
  line = files + each("", " --budget 1,00,000")
  expect run_on(clinic, applicants_csv, line)
    == refused(1, "applicants.csv: promised: must be yes, no or empty, on line 3")
}

test "two columns of promises are refused" {
  applicants_csv = "applicant,promised,junction,promised\nHealth Centre,yes,Clinic,no\n"
  expect run_on(clinic, applicants_csv, "{files} --budget 1,00,000")
    == refused(1, "applicants.csv: two columns have the same name, on line 1")
}

test "invisible characters in the headings don't lose a promise" {
  streets_csv = two_lanes_from_b.replace("from", "fr\u{ad}om")
  applicants_csv =
    "applicant,junction\u{200b},\u{200e}promised,Promised by\nRao,C,,\nShah,D,yes,ward office\n"
  expect run_on(streets_csv, applicants_csv, "{files} --budget 4500") == printed("""
    Preliminary trench plan. Pipe sizes are left to the engineers.
    Applicants connected: 2 of 2
    Connected within the budgets: 1 of 2

    Trenches, outward from the main
    Segment  From      To  Surface  Metres    Rupees  Serves  Phase  Applicants at its end
    L1       B (main)  C   earth     10.00  4,500.00       1  later  Rao
    L2       B (main)  D   earth     10.00  4,500.00       1  1      Shah

    Lengths by surface
    Surface   Rupees/m  Metres    Rupees  Old metres  Old rupees
    earth       450.00   20.00  9,000.00       20.00    9,000.00
    gravel      800.00    0.00      0.00        0.00        0.00
    paver     1,500.00    0.00      0.00        0.00        0.00
    bitumen   2,600.00    0.00      0.00        0.00        0.00
    concrete  4,200.00    0.00      0.00        0.00        0.00
    Total                20.00  9,000.00       20.00    9,000.00

    Costs
    Plan                    Rupees
    Old, house by house   9,000.00
    New, shared trenches  9,000.00
    Saving                    0.00

    Phases
    Phase    Budget    Rupees  Left over  Applicants
    1      4,500.00  4,500.00       0.00           1
    later            4,500.00                      1
    Total            9,000.00                      2

    Metres by phase
    Phase  earth  gravel  paver  bitumen  concrete  Total
    1      10.00    0.00   0.00     0.00      0.00  10.00
    later  10.00    0.00   0.00     0.00      0.00  10.00
    Total  20.00    0.00   0.00     0.00      0.00  20.00

    Waiting for a later budget
    Applicant  Junction  Rupees still to dig
    Rao        C                    4,500.00

    """)
}

test "a promise is kept, though its heading begins with a left-to-right mark" {
  applicants_csv = "applicant,junction,\u{200e}promised\nRao,C,\nShah,D,yes\n"
  outcome = run_on(two_lanes_from_b, applicants_csv, "{files} --budget 4500")
  expect outcome.exit_code == 0
  expect outcome.output.ends_with("Rupees still to dig\nRao        C                    4,500.00\n")
}

test "a heading that's nearly promised is refused, with or without a budget" {
  applicants_csv = "applicant,junction,Promised?\nRao,C,\nShah,D,yes\n"
  line = files + each("", " --budget 4500")
  expect run_on(two_lanes_from_b, applicants_csv, line) == refused(
    1,
    "applicants.csv: no column is named promised, but one is named Promised?, on line 1",
  )
}

const clinic_applicants = """
  applicant,junction,promised
  Iyer,Well,no
  Khan,Well,
  Patel,Tank,
  Health Centre,Clinic,yes

  """

test "a first budget that's too small for the promises is refused, with what they cost" {
  line = "{files} --budget 79,999.99" + each("", " --budget 5,00,000")
  expect run_on(clinic, clinic_applicants, line) == refused(
    1,
    "the first budget is 79,999.99, but the promised applicants' trenches cost 80,000.00",
  )
}

test "a promised health centre comes before a lane of houses" {
  line = "{files} --budget 1,00,000 --budget 30,000"
  expect run_on(clinic, clinic_applicants, line) == printed("""
    Preliminary trench plan. Pipe sizes are left to the engineers.
    Applicants connected: 4 of 4
    Connected within the budgets: 3 of 4

    Trenches, outward from the main
    Segment    From          To      Surface  Metres     Rupees  Serves  Phase  Applicants at its end
    Well Lane  Depot (main)  Well    earth    100.00  45,000.00       3  2      Iyer, Khan
    Tank Lane  Well          Tank    earth     60.00  27,000.00       1  later  Patel
    Clinic Rd  Chowk (main)  Clinic  gravel   100.00  80,000.00       1  1      Health Centre

    Lengths by surface
    Surface   Rupees/m  Metres       Rupees  Old metres   Old rupees
    earth       450.00  160.00    72,000.00      160.00    72,000.00
    gravel      800.00  100.00    80,000.00      100.00    80,000.00
    paver     1,500.00    0.00         0.00        0.00         0.00
    bitumen   2,600.00    0.00         0.00        0.00         0.00
    concrete  4,200.00    0.00         0.00        0.00         0.00
    Total               260.00  1,52,000.00      260.00  1,52,000.00

    Costs
    Plan                       Rupees
    Old, house by house   1,52,000.00
    New, shared trenches  1,52,000.00
    Saving                       0.00

    Phases
    Phase       Budget       Rupees  Left over  Applicants
    1      1,00,000.00    80,000.00  20,000.00           1
    2        30,000.00    45,000.00   5,000.00           2
    later                 27,000.00                      1
    Total               1,52,000.00                      4

    Metres by phase
    Phase   earth  gravel  paver  bitumen  concrete   Total
    1        0.00  100.00   0.00     0.00      0.00  100.00
    2      100.00    0.00   0.00     0.00      0.00  100.00
    later   60.00    0.00   0.00     0.00      0.00   60.00
    Total  160.00  100.00   0.00     0.00      0.00  260.00

    Waiting for a later budget
    Applicant  Junction  Rupees still to dig
    Patel      Tank                27,000.00

    """)
}

test "promised applicants pay once for a shared trench, which connects those on its way" {
  streets_csv = """
    segment,from,to,length_m,surface,status
    Main Rd,Depot,Chowk,100.00,bitumen,main
    Trunk Rd,Chowk,Fork,100.00,paver,open
    School Lane,Fork,School,20.00,earth,open
    Clinic Lane,Fork,Clinic,30.50,gravel,open
    Well Lane,Depot,Well,40.00,earth,open

    """
  applicants_csv = """
    Promised,applicant,junction
    ,Iyer,Well
    ,Khan,Well
    ,Patel,Well
    YES,Primary School,School
    No,Rao,Fork
    Yes,Health Centre,Clinic

    """
  expect run_on(streets_csv, applicants_csv, "{files} --budget 1,83,400") == printed("""
    Preliminary trench plan. Pipe sizes are left to the engineers.
    Applicants connected: 6 of 6
    Connected within the budgets: 3 of 6

    Trenches, outward from the main
    Segment      From          To      Surface  Metres       Rupees  Serves  Phase  Applicants at its end
    Well Lane    Depot (main)  Well    earth     40.00    18,000.00       3  later  Iyer, Khan, Patel
    Trunk Rd     Chowk (main)  Fork    paver    100.00  1,50,000.00       3  1      Rao
    School Lane  Fork          School  earth     20.00     9,000.00       1  1      Primary School
    Clinic Lane  Fork          Clinic  gravel    30.50    24,400.00       1  1      Health Centre

    Lengths by surface
    Surface   Rupees/m  Metres       Rupees  Old metres   Old rupees
    earth       450.00   60.00    27,000.00       60.00    27,000.00
    gravel      800.00   30.50    24,400.00       30.50    24,400.00
    paver     1,500.00  100.00  1,50,000.00      100.00  1,50,000.00
    bitumen   2,600.00    0.00         0.00        0.00         0.00
    concrete  4,200.00    0.00         0.00        0.00         0.00
    Total               190.50  2,01,400.00      190.50  2,01,400.00

    Costs
    Plan                       Rupees
    Old, house by house   2,01,400.00
    New, shared trenches  2,01,400.00
    Saving                       0.00

    Phases
    Phase       Budget       Rupees  Left over  Applicants
    1      1,83,400.00  1,83,400.00       0.00           3
    later                 18,000.00                      3
    Total               2,01,400.00                      6

    Metres by phase
    Phase  earth  gravel   paver  bitumen  concrete   Total
    1      20.00   30.50  100.00     0.00      0.00  150.50
    later  40.00    0.00    0.00     0.00      0.00   40.00
    Total  60.00   30.50  100.00     0.00      0.00  190.50

    Waiting for a later budget
    Applicant  Junction  Rupees still to dig
    Iyer       Well                18,000.00
    Khan       Well                18,000.00
    Patel      Well                18,000.00

    """)
}

const trunk = """
  segment,from,to,length_m,surface,status
  Main Rd,Depot,Chowk,100.00,bitumen,main
  Trunk Rd,Chowk,Fork,100.00,paver,open
  Clinic Lane,Fork,Clinic,20.00,earth,open
  Mill Lane,Fork,Mill,40.00,earth,open
  Well Lane,Depot,Well,40.00,earth,open
  Tank Lane,Depot,Tank,40.00,earth,open

  """

test "after the promises, a tie goes to the earliest applicant" {
  applicants_csv = """
    applicant,junction,promised
    Iyer,Well,
    Khan,Mill,
    Patel,Mill,
    Health Centre,Clinic,yes
    Rao,Tank,
    Nair,Well,

    """
  expect run_on(trunk, applicants_csv, "{files} --budget 1,77,000 --budget 18,000") == printed("""
    Preliminary trench plan. Pipe sizes are left to the engineers.
    Applicants connected: 6 of 6
    Connected within the budgets: 5 of 6

    Trenches, outward from the main
    Segment      From          To      Surface  Metres       Rupees  Serves  Phase  Applicants at its end
    Well Lane    Depot (main)  Well    earth     40.00    18,000.00       2  1      Iyer, Nair
    Tank Lane    Depot (main)  Tank    earth     40.00    18,000.00       1  later  Rao
    Trunk Rd     Chowk (main)  Fork    paver    100.00  1,50,000.00       3  1
    Clinic Lane  Fork          Clinic  earth     20.00     9,000.00       1  1      Health Centre
    Mill Lane    Fork          Mill    earth     40.00    18,000.00       2  2      Khan, Patel

    Lengths by surface
    Surface   Rupees/m  Metres       Rupees  Old metres   Old rupees
    earth       450.00  140.00    63,000.00      140.00    63,000.00
    gravel      800.00    0.00         0.00        0.00         0.00
    paver     1,500.00  100.00  1,50,000.00      100.00  1,50,000.00
    bitumen   2,600.00    0.00         0.00        0.00         0.00
    concrete  4,200.00    0.00         0.00        0.00         0.00
    Total               240.00  2,13,000.00      240.00  2,13,000.00

    Costs
    Plan                       Rupees
    Old, house by house   2,13,000.00
    New, shared trenches  2,13,000.00
    Saving                       0.00

    Phases
    Phase       Budget       Rupees  Left over  Applicants
    1      1,77,000.00  1,77,000.00       0.00           3
    2        18,000.00    18,000.00       0.00           2
    later                 18,000.00                      1
    Total               2,13,000.00                      6

    Metres by phase
    Phase   earth  gravel   paver  bitumen  concrete   Total
    1       60.00    0.00  100.00     0.00      0.00  160.00
    2       40.00    0.00    0.00     0.00      0.00   40.00
    later   40.00    0.00    0.00     0.00      0.00   40.00
    Total  140.00    0.00  100.00     0.00      0.00  240.00

    Waiting for a later budget
    Applicant  Junction  Rupees still to dig
    Rao        Tank                18,000.00

    """)
}

test "the rest of the first budget may branch off a promised applicant's trench" {
  applicants_csv = """
    applicant,junction,promised
    Khan,Mill,no
    Iyer,Well,no
    Rao,Tank,no
    Health Centre,Clinic,yes

    """
  expect run_on(trunk, applicants_csv, "{files} --budget 1,94,999.99 --budget 0.01") == printed("""
    Preliminary trench plan. Pipe sizes are left to the engineers.
    Applicants connected: 4 of 4
    Connected within the budgets: 3 of 4

    Trenches, outward from the main
    Segment      From          To      Surface  Metres       Rupees  Serves  Phase  Applicants at its end
    Well Lane    Depot (main)  Well    earth     40.00    18,000.00       1  2      Iyer
    Tank Lane    Depot (main)  Tank    earth     40.00    18,000.00       1  later  Rao
    Trunk Rd     Chowk (main)  Fork    paver    100.00  1,50,000.00       2  1
    Clinic Lane  Fork          Clinic  earth     20.00     9,000.00       1  1      Health Centre
    Mill Lane    Fork          Mill    earth     40.00    18,000.00       1  1      Khan

    Lengths by surface
    Surface   Rupees/m  Metres       Rupees  Old metres   Old rupees
    earth       450.00  140.00    63,000.00      140.00    63,000.00
    gravel      800.00    0.00         0.00        0.00         0.00
    paver     1,500.00  100.00  1,50,000.00      100.00  1,50,000.00
    bitumen   2,600.00    0.00         0.00        0.00         0.00
    concrete  4,200.00    0.00         0.00        0.00         0.00
    Total               240.00  2,13,000.00      240.00  2,13,000.00

    Costs
    Plan                       Rupees
    Old, house by house   2,13,000.00
    New, shared trenches  2,13,000.00
    Saving                       0.00

    Phases
    Phase       Budget       Rupees  Left over  Applicants
    1      1,94,999.99  1,77,000.00  17,999.99           2
    2             0.01    18,000.00       0.00           1
    later                 18,000.00                      1
    Total               2,13,000.00                      4

    Metres by phase
    Phase   earth  gravel   paver  bitumen  concrete   Total
    1       60.00    0.00  100.00     0.00      0.00  160.00
    2       40.00    0.00    0.00     0.00      0.00   40.00
    later   40.00    0.00    0.00     0.00      0.00   40.00
    Total  140.00    0.00  100.00     0.00      0.00  240.00

    Waiting for a later budget
    Applicant  Junction  Rupees still to dig
    Rao        Tank                18,000.00

    """)
}

test "a promise changes nothing for those on the main or cut off" {
  streets_csv = clinic + "Level Crossing,Chowk,Colony,10.00,earth,forbidden\n"
  applicants_csv = """
    applicant,junction,promised
    Singh,Chowk,yes
    Das,Colony,yes
    Iyer,Well,
    Health Centre,Clinic,no

    """
  expect run_on(streets_csv, applicants_csv, "{files} --budget 50,000") == printed("""
    Preliminary trench plan. Pipe sizes are left to the engineers.
    Applicants connected: 3 of 4
    Connected within the budgets: 2 of 4

    Trenches, outward from the main
    Segment    From          To      Surface  Metres     Rupees  Serves  Phase  Applicants at its end
    Well Lane  Depot (main)  Well    earth    100.00  45,000.00       1  1      Iyer
    Clinic Rd  Chowk (main)  Clinic  gravel   100.00  80,000.00       1  later  Health Centre

    On the existing main, with no trench
    Applicant  Junction
    Singh      Chowk

    Not connected
    Applicant  Junction  Reason
    Das        Colony    every route uses a forbidden street

    Lengths by surface
    Surface   Rupees/m  Metres       Rupees  Old metres   Old rupees
    earth       450.00  100.00    45,000.00      100.00    45,000.00
    gravel      800.00  100.00    80,000.00      100.00    80,000.00
    paver     1,500.00    0.00         0.00        0.00         0.00
    bitumen   2,600.00    0.00         0.00        0.00         0.00
    concrete  4,200.00    0.00         0.00        0.00         0.00
    Total               200.00  1,25,000.00      200.00  1,25,000.00

    Costs
    Plan                       Rupees
    Old, house by house   1,25,000.00
    New, shared trenches  1,25,000.00
    Saving                       0.00

    Phases
    Phase     Budget       Rupees  Left over  Applicants
    1      50,000.00    45,000.00   5,000.00           1
    later               80,000.00                      1
    Total             1,25,000.00                      2

    Metres by phase
    Phase   earth  gravel  paver  bitumen  concrete   Total
    1      100.00    0.00   0.00     0.00      0.00  100.00
    later    0.00  100.00   0.00     0.00      0.00  100.00
    Total  100.00  100.00   0.00     0.00      0.00  200.00

    Waiting for a later budget
    Applicant      Junction  Rupees still to dig
    Health Centre  Clinic              80,000.00

    """)
}

test "without a budget, promises don't show in the report" {
  expect run_on(clinic, clinic_applicants) == printed("""
    Preliminary trench plan. Pipe sizes are left to the engineers.
    Applicants connected: 4 of 4

    Trenches, outward from the main
    Segment    From          To      Surface  Metres     Rupees  Serves  Applicants at its end
    Well Lane  Depot (main)  Well    earth    100.00  45,000.00       3  Iyer, Khan
    Tank Lane  Well          Tank    earth     60.00  27,000.00       1  Patel
    Clinic Rd  Chowk (main)  Clinic  gravel   100.00  80,000.00       1  Health Centre

    Lengths by surface
    Surface   Rupees/m  Metres       Rupees  Old metres   Old rupees
    earth       450.00  160.00    72,000.00      160.00    72,000.00
    gravel      800.00  100.00    80,000.00      100.00    80,000.00
    paver     1,500.00    0.00         0.00        0.00         0.00
    bitumen   2,600.00    0.00         0.00        0.00         0.00
    concrete  4,200.00    0.00         0.00        0.00         0.00
    Total               260.00  1,52,000.00      260.00  1,52,000.00

    Costs
    Plan                       Rupees
    Old, house by house   1,52,000.00
    New, shared trenches  1,52,000.00
    Saving                       0.00

    """)
}
