Preliminary trench plan. Pipe sizes are left to the engineers.
Applicants connected: 6 of 7
Connected within the budgets: 5 of 7

Trenches, outward from the main
Segment      From          To      Surface  Metres       Rupees  Serves  Phase  Applicants at its end
Canal Path   Depot (main)  Tank    earth     60.00    27,000.00       5  1
Tank Rd      Tank          Garden  gravel    40.00    32,000.00       5  1      Khan
Garden Lane  Garden        Well    paver    100.00  1,50,000.00       4  2      D'Souza, Patel
Temple Lane  Well          Temple  paver     60.00    90,000.00       1  2      Iyer
School Lane  Well          School  paver     75.50  1,13,250.00       1  later  Sharma

On the existing main, with no trench
Applicant  Junction
Singh      Bank

Not connected
Applicant  Junction  Reason
Das        Colony    every route uses a forbidden street

Lengths by surface
Surface   Rupees/m  Metres       Rupees  Old metres   Old rupees
earth       450.00   60.00    27,000.00       60.00    27,000.00
gravel      800.00   40.00    32,000.00       40.00    32,000.00
paver     1,500.00  235.50  3,53,250.00      135.50  2,03,250.00
bitumen   2,600.00    0.00         0.00      110.00  2,86,000.00
concrete  4,200.00    0.00         0.00        0.00         0.00
Total               335.50  4,12,250.00      345.50  5,48,250.00

Costs
Plan                       Rupees
Old, house by house   5,48,250.00
New, shared trenches  4,12,250.00
Saving                1,36,000.00

Phases
Phase       Budget       Rupees  Left over  Applicants
1      1,00,000.00    59,000.00  41,000.00           1
2      2,05,000.00  2,40,000.00   6,000.00           3
later               1,13,250.00                      1
Total               4,12,250.00                      5

Metres by phase
Phase  earth  gravel   paver  bitumen  concrete   Total
1      60.00   40.00    0.00     0.00      0.00  100.00
2       0.00    0.00  160.00     0.00      0.00  160.00
later   0.00    0.00   75.50     0.00      0.00   75.50
Total  60.00   40.00  235.50     0.00      0.00  335.50

Waiting for a later budget
Applicant  Junction  Rupees still to dig
Sharma     School            1,13,250.00
