Preliminary trench plan. Pipe sizes are left to the engineers.
Applicants connected: 6 of 7

Trenches, outward from the main
Segment      From          To      Surface  Metres       Rupees  Serves  Applicants at its end
Canal Path   Depot (main)  Tank    earth     60.00    27,000.00       5
Tank Rd      Tank          Garden  gravel    40.00    32,000.00       5  Khan
Garden Lane  Garden        Well    paver    100.00  1,50,000.00       4  D'Souza, Patel
Temple Lane  Well          Temple  paver     60.00    90,000.00       1  Iyer
School Lane  Well          School  paver     75.50  1,13,250.00       1  Sharma

On the existing main, with no trench
Applicant  Junction
Singh      Bank

Not connected
Applicant  Junction  Reason
Das        Colony    every route uses a forbidden street

Lengths by surface
Surface   Rupees/m  Metres       Rupees  Old metres   Old rupees
earth       450.00   60.00    27,000.00       60.00    27,000.00
gravel      800.00   40.00    32,000.00       40.00    32,000.00
paver     1,500.00  235.50  3,53,250.00      135.50  2,03,250.00
bitumen   2,600.00    0.00         0.00      110.00  2,86,000.00
concrete  4,200.00    0.00         0.00        0.00         0.00
Total               335.50  4,12,250.00      345.50  5,48,250.00

Costs
Plan                       Rupees
Old, house by house   5,48,250.00
New, shared trenches  4,12,250.00
Saving                1,36,000.00
