// Runs the whole command with promised applicants.
import ../main { files, printed, refused, run_on }

const clinic = """
  segment,from,to,length_m,surface,status
  Main Rd,Depot,Chowk,100.00,bitumen,main
  Clinic Rd,Chowk,Clinic,100.00,gravel,open
  Well Lane,Depot,Well,100.00,earth,open
  Tank Lane,Well,Tank,60.00,earth,open

  """

const clinic_applicants = """
  applicant,junction,promised
  Iyer,Well,no
  Khan,Well,
  Patel,Tank,
  Health Centre,Clinic,yes

  """

test "a promise that isn't yes or no is refused, with or without a budget" {
  applicants_csv = "applicant,junction,promised\nIyer,Well,no\nHealth Centre,Clinic,by March\n"
  line = files + each("", " --budget 1,00,000")
  expect run_on(clinic, applicants_csv, line)
    == refused(1, "applicants.csv: promised: must be yes, no or empty, on line 3")
}

test "two columns of promises are refused" {
  applicants_csv = "applicant,promised,junction,promised\nHealth Centre,yes,Clinic,no\n"
  expect run_on(clinic, applicants_csv, "{files} --budget 1,00,000")
    == refused(1, "applicants.csv: two columns have the same name, on line 1")
}

test "a first budget that's too small for the promises is refused, with what they cost" {
  line = "{files} --budget 79,999.99" + each("", " --budget 5,00,000")
  expect run_on(clinic, clinic_applicants, line) == refused(
    1,
    "the first budget is 79,999.99, but the promised applicants' trenches cost 80,000.00",
  )
}

test "a promised health centre comes before a lane of houses" {
  line = "{files} --budget 1,00,000 --budget 30,000"
  expect run_on(clinic, clinic_applicants, line) == printed("""
    Preliminary trench plan. Pipe sizes are left to the engineers.
    Applicants connected: 4 of 4
    Connected within the budgets: 3 of 4

    Trenches, outward from the main
    Segment    From          To      Surface  Metres     Rupees  Serves  Phase  Applicants at its end
    Well Lane  Depot (main)  Well    earth    100.00  45,000.00       3  2      Iyer, Khan
    Tank Lane  Well          Tank    earth     60.00  27,000.00       1  later  Patel
    Clinic Rd  Chowk (main)  Clinic  gravel   100.00  80,000.00       1  1      Health Centre

    Lengths by surface
    Surface   Rupees/m  Metres       Rupees  Old metres   Old rupees
    earth       450.00  160.00    72,000.00      160.00    72,000.00
    gravel      800.00  100.00    80,000.00      100.00    80,000.00
    paver     1,500.00    0.00         0.00        0.00         0.00
    bitumen   2,600.00    0.00         0.00        0.00         0.00
    concrete  4,200.00    0.00         0.00        0.00         0.00
    Total               260.00  1,52,000.00      260.00  1,52,000.00

    Costs
    Plan                       Rupees
    Old, house by house   1,52,000.00
    New, shared trenches  1,52,000.00
    Saving                       0.00

    Phases
    Phase       Budget       Rupees  Left over  Applicants
    1      1,00,000.00    80,000.00  20,000.00           1
    2        30,000.00    45,000.00   5,000.00           2
    later                 27,000.00                      1
    Total               1,52,000.00                      4

    Metres by phase
    Phase   earth  gravel  paver  bitumen  concrete   Total
    1        0.00  100.00   0.00     0.00      0.00  100.00
    2      100.00    0.00   0.00     0.00      0.00  100.00
    later   60.00    0.00   0.00     0.00      0.00   60.00
    Total  160.00  100.00   0.00     0.00      0.00  260.00

    Waiting for a later budget
    Applicant  Junction  Rupees still to dig
    Patel      Tank                27,000.00

    """)
}

const school_and_clinic = """
  segment,from,to,length_m,surface,status
  Main Rd,Depot,Chowk,100.00,bitumen,main
  Trunk Rd,Chowk,Fork,100.00,paver,open
  School Lane,Fork,School,20.00,earth,open
  Clinic Lane,Fork,Clinic,30.50,gravel,open
  Well Lane,Depot,Well,40.00,earth,open

  """

test "promised applicants pay once for a shared trench, which connects those on its way" {
  applicants_csv = """
    Promised,applicant,junction
    ,Iyer,Well
    ,Khan,Well
    ,Patel,Well
    YES,Primary School,School
    No,Rao,Fork
    Yes,Health Centre,Clinic

    """
  line = "{files} --budget 1,83,400"
  expect run_on(school_and_clinic, applicants_csv, line) == printed("""
    Preliminary trench plan. Pipe sizes are left to the engineers.
    Applicants connected: 6 of 6
    Connected within the budgets: 3 of 6

    Trenches, outward from the main
    Segment      From          To      Surface  Metres       Rupees  Serves  Phase  Applicants at its end
    Well Lane    Depot (main)  Well    earth     40.00    18,000.00       3  later  Iyer, Khan, Patel
    Trunk Rd     Chowk (main)  Fork    paver    100.00  1,50,000.00       3  1      Rao
    School Lane  Fork          School  earth     20.00     9,000.00       1  1      Primary School
    Clinic Lane  Fork          Clinic  gravel    30.50    24,400.00       1  1      Health Centre

    Lengths by surface
    Surface   Rupees/m  Metres       Rupees  Old metres   Old rupees
    earth       450.00   60.00    27,000.00       60.00    27,000.00
    gravel      800.00   30.50    24,400.00       30.50    24,400.00
    paver     1,500.00  100.00  1,50,000.00      100.00  1,50,000.00
    bitumen   2,600.00    0.00         0.00        0.00         0.00
    concrete  4,200.00    0.00         0.00        0.00         0.00
    Total               190.50  2,01,400.00      190.50  2,01,400.00

    Costs
    Plan                       Rupees
    Old, house by house   2,01,400.00
    New, shared trenches  2,01,400.00
    Saving                       0.00

    Phases
    Phase       Budget       Rupees  Left over  Applicants
    1      1,83,400.00  1,83,400.00       0.00           3
    later                 18,000.00                      3
    Total               2,01,400.00                      6

    Metres by phase
    Phase  earth  gravel   paver  bitumen  concrete   Total
    1      20.00   30.50  100.00     0.00      0.00  150.50
    later  40.00    0.00    0.00     0.00      0.00   40.00
    Total  60.00   30.50  100.00     0.00      0.00  190.50

    Waiting for a later budget
    Applicant  Junction  Rupees still to dig
    Iyer       Well                18,000.00
    Khan       Well                18,000.00
    Patel      Well                18,000.00

    """)
}

test "a first budget that's a paisa short of a shared trench and two lanes is refused" {
  applicants_csv = """
    applicant,junction,promised
    Iyer,Well,
    Primary School,School,yes
    Health Centre,Clinic,yes

    """
  line = "{files} --budget 1,83,399.99 --budget 5,00,000"
  problem =
    "the first budget is 1,83,399.99, but the promised applicants' trenches cost 1,83,400.00"
  expect run_on(school_and_clinic, applicants_csv, line) == refused(1, problem)
}

const trunk = """
  segment,from,to,length_m,surface,status
  Main Rd,Depot,Chowk,100.00,bitumen,main
  Trunk Rd,Chowk,Fork,100.00,paver,open
  Clinic Lane,Fork,Clinic,20.00,earth,open
  Mill Lane,Fork,Mill,40.00,earth,open
  Well Lane,Depot,Well,40.00,earth,open
  Tank Lane,Depot,Tank,40.00,earth,open

  """

test "after the promises, a tie goes to the earliest applicant" {
  applicants_csv = """
    applicant,junction,promised
    Iyer,Well,
    Khan,Mill,
    Patel,Mill,
    Health Centre,Clinic,yes
    Rao,Tank,
    Nair,Well,

    """
  expect run_on(trunk, applicants_csv, "{files} --budget 1,77,000 --budget 18,000") == printed("""
    Preliminary trench plan. Pipe sizes are left to the engineers.
    Applicants connected: 6 of 6
    Connected within the budgets: 5 of 6

    Trenches, outward from the main
    Segment      From          To      Surface  Metres       Rupees  Serves  Phase  Applicants at its end
    Well Lane    Depot (main)  Well    earth     40.00    18,000.00       2  1      Iyer, Nair
    Tank Lane    Depot (main)  Tank    earth     40.00    18,000.00       1  later  Rao
    Trunk Rd     Chowk (main)  Fork    paver    100.00  1,50,000.00       3  1
    Clinic Lane  Fork          Clinic  earth     20.00     9,000.00       1  1      Health Centre
    Mill Lane    Fork          Mill    earth     40.00    18,000.00       2  2      Khan, Patel

    Lengths by surface
    Surface   Rupees/m  Metres       Rupees  Old metres   Old rupees
    earth       450.00  140.00    63,000.00      140.00    63,000.00
    gravel      800.00    0.00         0.00        0.00         0.00
    paver     1,500.00  100.00  1,50,000.00      100.00  1,50,000.00
    bitumen   2,600.00    0.00         0.00        0.00         0.00
    concrete  4,200.00    0.00         0.00        0.00         0.00
    Total               240.00  2,13,000.00      240.00  2,13,000.00

    Costs
    Plan                       Rupees
    Old, house by house   2,13,000.00
    New, shared trenches  2,13,000.00
    Saving                       0.00

    Phases
    Phase       Budget       Rupees  Left over  Applicants
    1      1,77,000.00  1,77,000.00       0.00           3
    2        18,000.00    18,000.00       0.00           2
    later                 18,000.00                      1
    Total               2,13,000.00                      6

    Metres by phase
    Phase   earth  gravel   paver  bitumen  concrete   Total
    1       60.00    0.00  100.00     0.00      0.00  160.00
    2       40.00    0.00    0.00     0.00      0.00   40.00
    later   40.00    0.00    0.00     0.00      0.00   40.00
    Total  140.00    0.00  100.00     0.00      0.00  240.00

    Waiting for a later budget
    Applicant  Junction  Rupees still to dig
    Rao        Tank                18,000.00

    """)
}

test "the rest of the first budget may branch off a promised applicant's trench" {
  applicants_csv = """
    applicant,junction,promised
    Khan,Mill,no
    Iyer,Well,no
    Rao,Tank,no
    Health Centre,Clinic,yes

    """
  expect run_on(trunk, applicants_csv, "{files} --budget 1,94,999.99 --budget 0.01") == printed("""
    Preliminary trench plan. Pipe sizes are left to the engineers.
    Applicants connected: 4 of 4
    Connected within the budgets: 3 of 4

    Trenches, outward from the main
    Segment      From          To      Surface  Metres       Rupees  Serves  Phase  Applicants at its end
    Well Lane    Depot (main)  Well    earth     40.00    18,000.00       1  2      Iyer
    Tank Lane    Depot (main)  Tank    earth     40.00    18,000.00       1  later  Rao
    Trunk Rd     Chowk (main)  Fork    paver    100.00  1,50,000.00       2  1
    Clinic Lane  Fork          Clinic  earth     20.00     9,000.00       1  1      Health Centre
    Mill Lane    Fork          Mill    earth     40.00    18,000.00       1  1      Khan

    Lengths by surface
    Surface   Rupees/m  Metres       Rupees  Old metres   Old rupees
    earth       450.00  140.00    63,000.00      140.00    63,000.00
    gravel      800.00    0.00         0.00        0.00         0.00
    paver     1,500.00  100.00  1,50,000.00      100.00  1,50,000.00
    bitumen   2,600.00    0.00         0.00        0.00         0.00
    concrete  4,200.00    0.00         0.00        0.00         0.00
    Total               240.00  2,13,000.00      240.00  2,13,000.00

    Costs
    Plan                       Rupees
    Old, house by house   2,13,000.00
    New, shared trenches  2,13,000.00
    Saving                       0.00

    Phases
    Phase       Budget       Rupees  Left over  Applicants
    1      1,94,999.99  1,77,000.00  17,999.99           2
    2             0.01    18,000.00       0.00           1
    later                 18,000.00                      1
    Total               2,13,000.00                      4

    Metres by phase
    Phase   earth  gravel   paver  bitumen  concrete   Total
    1       60.00    0.00  100.00     0.00      0.00  160.00
    2       40.00    0.00    0.00     0.00      0.00   40.00
    later   40.00    0.00    0.00     0.00      0.00   40.00
    Total  140.00    0.00  100.00     0.00      0.00  240.00

    Waiting for a later budget
    Applicant  Junction  Rupees still to dig
    Rao        Tank                18,000.00

    """)
}

test "a promise changes nothing for those on the main or cut off" {
  streets_csv = clinic + "Level Crossing,Chowk,Colony,10.00,earth,forbidden\n"
  applicants_csv = """
    applicant,junction,promised
    Singh,Chowk,yes
    Das,Colony,yes
    Iyer,Well,
    Health Centre,Clinic,no

    """
  expect run_on(streets_csv, applicants_csv, "{files} --budget 50,000") == printed("""
    Preliminary trench plan. Pipe sizes are left to the engineers.
    Applicants connected: 3 of 4
    Connected within the budgets: 2 of 4

    Trenches, outward from the main
    Segment    From          To      Surface  Metres     Rupees  Serves  Phase  Applicants at its end
    Well Lane  Depot (main)  Well    earth    100.00  45,000.00       1  1      Iyer
    Clinic Rd  Chowk (main)  Clinic  gravel   100.00  80,000.00       1  later  Health Centre

    On the existing main, with no trench
    Applicant  Junction
    Singh      Chowk

    Not connected
    Applicant  Junction  Reason
    Das        Colony    every route uses a forbidden street

    Lengths by surface
    Surface   Rupees/m  Metres       Rupees  Old metres   Old rupees
    earth       450.00  100.00    45,000.00      100.00    45,000.00
    gravel      800.00  100.00    80,000.00      100.00    80,000.00
    paver     1,500.00    0.00         0.00        0.00         0.00
    bitumen   2,600.00    0.00         0.00        0.00         0.00
    concrete  4,200.00    0.00         0.00        0.00         0.00
    Total               200.00  1,25,000.00      200.00  1,25,000.00

    Costs
    Plan                       Rupees
    Old, house by house   1,25,000.00
    New, shared trenches  1,25,000.00
    Saving                       0.00

    Phases
    Phase     Budget       Rupees  Left over  Applicants
    1      50,000.00    45,000.00   5,000.00           1
    later               80,000.00                      1
    Total             1,25,000.00                      2

    Metres by phase
    Phase   earth  gravel  paver  bitumen  concrete   Total
    1      100.00    0.00   0.00     0.00      0.00  100.00
    later    0.00  100.00   0.00     0.00      0.00  100.00
    Total  100.00  100.00   0.00     0.00      0.00  200.00

    Waiting for a later budget
    Applicant      Junction  Rupees still to dig
    Health Centre  Clinic              80,000.00

    """)
}

test "without a budget, promises don't show in the report" {
  expect run_on(clinic, clinic_applicants) == printed("""
    Preliminary trench plan. Pipe sizes are left to the engineers.
    Applicants connected: 4 of 4

    Trenches, outward from the main
    Segment    From          To      Surface  Metres     Rupees  Serves  Applicants at its end
    Well Lane  Depot (main)  Well    earth    100.00  45,000.00       3  Iyer, Khan
    Tank Lane  Well          Tank    earth     60.00  27,000.00       1  Patel
    Clinic Rd  Chowk (main)  Clinic  gravel   100.00  80,000.00       1  Health Centre

    Lengths by surface
    Surface   Rupees/m  Metres       Rupees  Old metres   Old rupees
    earth       450.00  160.00    72,000.00      160.00    72,000.00
    gravel      800.00  100.00    80,000.00      100.00    80,000.00
    paver     1,500.00    0.00         0.00        0.00         0.00
    bitumen   2,600.00    0.00         0.00        0.00         0.00
    concrete  4,200.00    0.00         0.00        0.00         0.00
    Total               260.00  1,52,000.00      260.00  1,52,000.00

    Costs
    Plan                       Rupees
    Old, house by house   1,52,000.00
    New, shared trenches  1,52,000.00
    Saving                       0.00

    """)
}
