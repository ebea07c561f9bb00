// Runs the whole command on files with slips in them, or as a spreadsheet would save them.
import ../main { files, printed, refused, run_on }

const lane = """
  segment,from,to,length_m,surface,status
  M,A,B,10,earth,main
  L1,B,C,10,earth,open
  L2,C,D,10,earth,open

  """

const two_lanes_from_b = """
  segment,from,to,length_m,surface,status
  M,A,B,10,earth,main
  L1,B,C,10,earth,open
  L2,B,D,10,earth,open

  """

const ditto = "a ditto mark (\") has to be written out in full"

test "ditto marks among the applicants are refused" {
  noted = "applicant,junction,note\nRao,C,corner plot\nShah,C,\"\nIyer,D,\"\nDas,C,rented\n"
  expect run_on(lane, noted) == refused(1, "applicants.csv: {ditto}, on line 3")
}

test "ditto marks among the streets are refused" {
  with_wards = """
    segment,ward,from,to,length_m,surface,status
    M,7,A,B,10,earth,main
    L1,",B,C,10,earth,open
    L2,",C,D,10,earth,open
    L3,7,A,D,500,concrete,open

    """
  expect run_on(with_wards, "applicant,junction\nRao,D\n")
    == refused(1, "streets.csv: {ditto}, on line 3")
}

test "ditto marks that a spreadsheet saved don't join two streets" {
  saved = """
    segment,from,to,length_m,surface,status
    M,A,B,10,earth,main
    L1,B,C,10,earth,open
    L2,\"\"\"\",D,10,earth,open
    L3,P,Q,10,earth,open
    L4,\"\"\"\",R,10,earth,open
    L5,A,D,10,earth,open

    """
  expect run_on(saved, "applicant,junction\nRao,R\n")
    == refused(1, "streets.csv: {ditto}, on line 4")
}

test "-do- isn't an applicant's junction" {
  expect run_on(two_lanes_from_b, "applicant,junction\nRao,C\nShah, -Do- \n")
    == refused(1, "applicants.csv: a ditto mark (-Do-) has to be written out in full, on line 3")
}

test "a name may have a quote in it, and a note may be a saved ditto mark" {
  with_valve = """
    segment,from,to,length_m,surface,status
    M,A,B,10,earth,main
    L1,B,"2"" Valve",10,earth,open
    L2,B,D,20,gravel,open

    """
  noted = """
    applicant,junction,note
    D'Souza,"2"" Valve",rented
    Shah,D,\"\"\"\"
    Iyer,D,-do-

    """
  expect run_on(with_valve, noted) == printed("""
    Preliminary trench plan. Pipe sizes are left to the engineers.
    Applicants connected: 3 of 3

    Trenches, outward from the main
    Segment  From      To        Surface  Metres     Rupees  Serves  Applicants at its end
    L1       B (main)  2" Valve  earth     10.00   4,500.00       1  D'Souza
    L2       B (main)  D         gravel    20.00  16,000.00       2  Shah, Iyer

    Lengths by surface
    Surface   Rupees/m  Metres     Rupees  Old metres  Old rupees
    earth       450.00   10.00   4,500.00       10.00    4,500.00
    gravel      800.00   20.00  16,000.00       20.00   16,000.00
    paver     1,500.00    0.00       0.00        0.00        0.00
    bitumen   2,600.00    0.00       0.00        0.00        0.00
    concrete  4,200.00    0.00       0.00        0.00        0.00
    Total                30.00  20,500.00       30.00   20,500.00

    Costs
    Plan                     Rupees
    Old, house by house   20,500.00
    New, shared trenches  20,500.00
    Saving                     0.00

    """)
}

test "an address may span lines, or begin with a comma" {
  addressed = "applicant,address,junction\nRao,\"12, Tank Rd,\nPune\n\",C\nDas,\", rear\",D\n"
  expect run_on(lane, addressed) == printed("""
    Preliminary trench plan. Pipe sizes are left to the engineers.
    Applicants connected: 2 of 2

    Trenches, outward from the main
    Segment  From      To  Surface  Metres    Rupees  Serves  Applicants at its end
    L1       B (main)  C   earth     10.00  4,500.00       2  Rao
    L2       C         D   earth     10.00  4,500.00       1  Das

    Lengths by surface
    Surface   Rupees/m  Metres    Rupees  Old metres  Old rupees
    earth       450.00   20.00  9,000.00       20.00    9,000.00
    gravel      800.00    0.00      0.00        0.00        0.00
    paver     1,500.00    0.00      0.00        0.00        0.00
    bitumen   2,600.00    0.00      0.00        0.00        0.00
    concrete  4,200.00    0.00      0.00        0.00        0.00
    Total                20.00  9,000.00       20.00    9,000.00

    Costs
    Plan                    Rupees
    Old, house by house   9,000.00
    New, shared trenches  9,000.00
    Saving                    0.00

    """)
}

test "names that were typed on two lines are printed on one" {
  streets_csv = "segment,from,to,length_m,surface,status\nM,A,B,10,earth,main\n"
    + "\"Temple\r\nLane\",B,\"Old \n  Well\",10,earth,open\n"
  applicants_csv = "applicant,junction\n\"Rao\nFlat 2\",Old Well\nShah\tFlat 3,\"New\nWell\"\n"
  expect run_on(streets_csv, applicants_csv) == printed("""
    Preliminary trench plan. Pipe sizes are left to the engineers.
    Applicants connected: 1 of 2

    Trenches, outward from the main
    Segment      From      To        Surface  Metres    Rupees  Serves  Applicants at its end
    Temple Lane  B (main)  Old Well  earth     10.00  4,500.00       1  Rao Flat 2

    Not connected
    Applicant    Junction  Reason
    Shah Flat 3  New Well  no segment has this junction

    Lengths by surface
    Surface   Rupees/m  Metres    Rupees  Old metres  Old rupees
    earth       450.00   10.00  4,500.00       10.00    4,500.00
    gravel      800.00    0.00      0.00        0.00        0.00
    paver     1,500.00    0.00      0.00        0.00        0.00
    bitumen   2,600.00    0.00      0.00        0.00        0.00
    concrete  4,200.00    0.00      0.00        0.00        0.00
    Total                10.00  4,500.00       10.00    4,500.00

    Costs
    Plan                    Rupees
    Old, house by house   4,500.00
    New, shared trenches  4,500.00
    Saving                    0.00

    """)
}

test "a street that ends at Well and one that begins at well are refused" {
  mistyped = """
    segment,from,to,length_m,surface,status
    M,A,B,10,earth,main
    L1,B,Well,10,earth,open
    L2,well,D,10,earth,open
    L3,A,D,500,concrete,open

    """
  expect run_on(mistyped, "applicant,junction\nRao,D\n")
    == refused(1, "streets.csv: junctions Well and well differ only in their capitals, on line 4")
}

test "capitals tell segments and applicants apart, and an applicant at well is only listed" {
  two_lanes = """
    segment,from,to,length_m,surface,status
    M,A,B,10.00,earth,main
    Lane,B,Well,10.00,paver,open
    lane,Well,B,10.00,earth,forbidden

    """
  expect run_on(two_lanes, "applicant,junction\nRao,Well\nrao,well\n") == printed("""
    Preliminary trench plan. Pipe sizes are left to the engineers.
    Applicants connected: 1 of 2

    Trenches, outward from the main
    Segment  From      To    Surface  Metres     Rupees  Serves  Applicants at its end
    Lane     B (main)  Well  paver     10.00  15,000.00       1  Rao

    Not connected
    Applicant  Junction  Reason
    rao        well      no segment has this junction

    Lengths by surface
    Surface   Rupees/m  Metres     Rupees  Old metres  Old rupees
    earth       450.00    0.00       0.00        0.00        0.00
    gravel      800.00    0.00       0.00        0.00        0.00
    paver     1,500.00   10.00  15,000.00       10.00   15,000.00
    bitumen   2,600.00    0.00       0.00        0.00        0.00
    concrete  4,200.00    0.00       0.00        0.00        0.00
    Total                10.00  15,000.00       10.00   15,000.00

    Costs
    Plan                     Rupees
    Old, house by house   15,000.00
    New, shared trenches  15,000.00
    Saving                     0.00

    """)
}

test "empty rows are skipped and counted, but a row with only a note isn't skipped" {
  expect run_on(lane, "applicant,junction,note\n,,\nRao,C,\n,,\n,,call back\n")
    == refused(1, "applicants.csv: applicant: can't be blank, on line 5")
}

test "a spreadsheet with empty rows, and statuses in capitals, is planned" {
  exported = """
    ,,,,,
    segment,from,to,length_m,surface,status
    M,A,B,10,earth,Main
    ,,,,,
    L1,B,C,10,earth,Open
     , ,
    L2,C,D,10,earth,OPEN
    Bazaar,A,D,5,earth,FORBIDDEN
    ,,,,,,,

    """
  expect run_on(exported, "applicant,junction\n,\nRao,D\n,\n,\n") == printed("""
    Preliminary trench plan. Pipe sizes are left to the engineers.
    Applicants connected: 1 of 1

    Trenches, outward from the main
    Segment  From      To  Surface  Metres    Rupees  Serves  Applicants at its end
    L1       B (main)  C   earth     10.00  4,500.00       1
    L2       C         D   earth     10.00  4,500.00       1  Rao

    Lengths by surface
    Surface   Rupees/m  Metres    Rupees  Old metres  Old rupees
    earth       450.00   20.00  9,000.00       20.00    9,000.00
    gravel      800.00    0.00      0.00        0.00        0.00
    paver     1,500.00    0.00      0.00        0.00        0.00
    bitumen   2,600.00    0.00      0.00        0.00        0.00
    concrete  4,200.00    0.00      0.00        0.00        0.00
    Total                20.00  9,000.00       20.00    9,000.00

    Costs
    Plan                    Rupees
    Old, house by house   9,000.00
    New, shared trenches  9,000.00
    Saving                    0.00

    """)
}

test "invisible characters in the headings don't lose a promise" {
  streets_csv = two_lanes_from_b.replace("from", "fr\u{ad}om")
  applicants_csv =
    "applicant,junction\u{200b},\u{200e}promised,Promised by\nRao,C,,\nShah,D,yes,ward office\n"
  expect run_on(streets_csv, applicants_csv, "{files} --budget 4500") == printed("""
    Preliminary trench plan. Pipe sizes are left to the engineers.
    Applicants connected: 2 of 2
    Connected within the budgets: 1 of 2

    Trenches, outward from the main
    Segment  From      To  Surface  Metres    Rupees  Serves  Phase  Applicants at its end
    L1       B (main)  C   earth     10.00  4,500.00       1  later  Rao
    L2       B (main)  D   earth     10.00  4,500.00       1  1      Shah

    Lengths by surface
    Surface   Rupees/m  Metres    Rupees  Old metres  Old rupees
    earth       450.00   20.00  9,000.00       20.00    9,000.00
    gravel      800.00    0.00      0.00        0.00        0.00
    paver     1,500.00    0.00      0.00        0.00        0.00
    bitumen   2,600.00    0.00      0.00        0.00        0.00
    concrete  4,200.00    0.00      0.00        0.00        0.00
    Total                20.00  9,000.00       20.00    9,000.00

    Costs
    Plan                    Rupees
    Old, house by house   9,000.00
    New, shared trenches  9,000.00
    Saving                    0.00

    Phases
    Phase    Budget    Rupees  Left over  Applicants
    1      4,500.00  4,500.00       0.00           1
    later            4,500.00                      1
    Total            9,000.00                      2

    Metres by phase
    Phase  earth  gravel  paver  bitumen  concrete  Total
    1      10.00    0.00   0.00     0.00      0.00  10.00
    later  10.00    0.00   0.00     0.00      0.00  10.00
    Total  20.00    0.00   0.00     0.00      0.00  20.00

    Waiting for a later budget
    Applicant  Junction  Rupees still to dig
    Rao        C                    4,500.00

    """)
}

test "a promise is kept, though its heading begins with a left-to-right mark" {
  applicants_csv = "applicant,junction,\u{200e}promised\nRao,C,\nShah,D,yes\n"
  outcome = run_on(two_lanes_from_b, applicants_csv, "{files} --budget 4500")
  expect outcome.exit_code == 0
  expect outcome.output.ends_with("Rupees still to dig\nRao        C                    4,500.00\n")
}

test "a heading that's nearly promised is refused, with or without a budget" {
  applicants_csv = "applicant,junction,Promised?\nRao,C,\nShah,D,yes\n"
  line = files + each("", " --budget 4500")
  expect run_on(two_lanes_from_b, applicants_csv, line) == refused(
    1,
    "applicants.csv: no column is named promised, but one is named Promised?, on line 1",
  )
}

test "columns may come in any order, and a name may be typed in two ways" {
  streets_csv = "\u{feff}Status,Ward, To ,FROM,Segment,Surface,Length_m,Ward\r\n"
    + "main,7,B,A,M,Bitumen,100,\r\n"
    + "open,7, \"Café Corner\" ,B,\"Lane 1, east\",GRAVEL,12.5\u{a0},\r\n"
    + "open,7,Old Well,Cafe\u{301}  Corner,Lane 2,Earth,20,x\r\n"
  applicants_csv = "Phone,Junction,Applicant,Phone\r\n98450,Old\u{a0}Well,Rao,98451\r\n,Cafe\u{301} Corner\u{200b},Shah,"
  expect run_on(streets_csv, applicants_csv) == printed("""
    Preliminary trench plan. Pipe sizes are left to the engineers.
    Applicants connected: 2 of 2

    Trenches, outward from the main
    Segment       From         To           Surface  Metres     Rupees  Serves  Applicants at its end
    Lane 1, east  B (main)     Café Corner  gravel    12.50  10,000.00       2  Shah
    Lane 2        Café Corner  Old Well     earth     20.00   9,000.00       1  Rao

    Lengths by surface
    Surface   Rupees/m  Metres     Rupees  Old metres  Old rupees
    earth       450.00   20.00   9,000.00       20.00    9,000.00
    gravel      800.00   12.50  10,000.00       12.50   10,000.00
    paver     1,500.00    0.00       0.00        0.00        0.00
    bitumen   2,600.00    0.00       0.00        0.00        0.00
    concrete  4,200.00    0.00       0.00        0.00        0.00
    Total                32.50  19,000.00       32.50   19,000.00

    Costs
    Plan                     Rupees
    Old, house by house   19,000.00
    New, shared trenches  19,000.00
    Saving                     0.00

    """)
}

test "a ditto is reported on its own line, ahead of a name that's listed twice above it" {
  addressed = "applicant,address,junction\nRao,,C\nRao,,D\nShah,\"12, Tank Rd,\nPune\",”\n"
  expect run_on(lane, addressed)
    == refused(1, "applicants.csv: a ditto mark (”) has to be written out in full, on line 5")
}

test "a ditto mark is reported ahead of a stray quote above it" {
  expect run_on(lane, "applicant,note,junction\nRao,pipe 2\",C\nShah,\",D\n")
    == refused(1, "applicants.csv: {ditto}, on line 3")
}

test "a forbidden street with an unknown surface is refused" {
  known = "earth, gravel, paver, bitumen, concrete"
  expect run_on(lane + "Bazaar,A,D,5,marble,forbidden\n", "applicant,junction\nRao,D\n")
    == refused(1, "streets.csv: marble has no rate (the surfaces are {known}), on line 5")
}

test "streets with no main are refused" {
  streets_csv = "segment,from,to,length_m,surface,status\nL1,B,C,10,earth,open\n"
  expect run_on(streets_csv, "applicant,junction\nRao,C\n")
    == refused(1, "streets.csv: no segment has the status main")
}
