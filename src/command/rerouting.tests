// Runs the whole command on towns where the new plan is cheaper than the old.
import ../main { printed, run_on }

test "two lanes that leave the main together come to share a trench" {
  lanes = """
    segment,from,to,length_m,surface,status
    M,M,N,10,earth,main
    NA,N,A,10,earth,open
    NX,N,X,10,earth,open
    NH,N,H,6,earth,open
    HP,H,P,3,earth,open
    PA,P,A,3,earth,open
    HQ,H,Q,3,earth,open
    QX,Q,X,3,earth,open
    AB,A,B,1,earth,open
    BC,B,C,1,earth,open
    CD,C,D,1,earth,open
    XY,X,Y,1,earth,open
    YZ,Y,Z,1,earth,open
    ZW,Z,W,1,earth,open

    """
  houses = "A B C D X Y Z W".words().map(junction => "House {junction},{junction}\n")
  expect run_on(lanes, "applicant,junction\n" + houses.join("")) == printed("""
    Preliminary trench plan. Pipe sizes are left to the engineers.
    Applicants connected: 8 of 8

    Trenches, outward from the main
    Segment  From      To  Surface  Metres    Rupees  Serves  Applicants at its end
    NH       N (main)  H   earth      6.00  2,700.00       8
    HP       H         P   earth      3.00  1,350.00       4
    PA       P         A   earth      3.00  1,350.00       4  House A
    AB       A         B   earth      1.00    450.00       3  House B
    BC       B         C   earth      1.00    450.00       2  House C
    CD       C         D   earth      1.00    450.00       1  House D
    HQ       H         Q   earth      3.00  1,350.00       4
    QX       Q         X   earth      3.00  1,350.00       4  House X
    XY       X         Y   earth      1.00    450.00       3  House Y
    YZ       Y         Z   earth      1.00    450.00       2  House Z
    ZW       Z         W   earth      1.00    450.00       1  House W

    Lengths by surface
    Surface   Rupees/m  Metres     Rupees  Old metres  Old rupees
    earth       450.00   24.00  10,800.00       26.00   11,700.00
    gravel      800.00    0.00       0.00        0.00        0.00
    paver     1,500.00    0.00       0.00        0.00        0.00
    bitumen   2,600.00    0.00       0.00        0.00        0.00
    concrete  4,200.00    0.00       0.00        0.00        0.00
    Total                24.00  10,800.00       26.00   11,700.00

    Costs
    Plan                     Rupees
    Old, house by house   11,700.00
    New, shared trenches  10,800.00
    Saving                   900.00

    """)
}

test "a lane is fed from its other end, by more metres for less money" {
  streets_csv = """
    segment,from,to,length_m,surface,status
    Main Rd,Depot,Chowk,100,bitumen,main
    Temple St,Chowk,Temple,30,concrete,open
    Temple Lane,Temple,Well,10,paver,open
    Well Lane,Well,Tank,40,earth,open
    Canal Path,Tank,Depot,120,gravel,open
    Tank Ring,Tank,Tank,5,earth,open
    Farm Track,Mill,Farm,50,earth,open

    """
  applicants_csv = "applicant,junction\nRao,Temple\nShah,Well\nIyer,Tank\nDas,Farm\n"
  expect run_on(streets_csv, applicants_csv) == printed("""
    Preliminary trench plan. Pipe sizes are left to the engineers.
    Applicants connected: 3 of 4

    Trenches, outward from the main
    Segment      From          To      Surface  Metres     Rupees  Serves  Applicants at its end
    Canal Path   Depot (main)  Tank    gravel   120.00  96,000.00       3  Iyer
    Well Lane    Tank          Well    earth     40.00  18,000.00       2  Shah
    Temple Lane  Well          Temple  paver     10.00  15,000.00       1  Rao

    Not connected
    Applicant  Junction  Reason
    Das        Farm      its streets don't lead to the main

    Lengths by surface
    Surface   Rupees/m  Metres       Rupees  Old metres   Old rupees
    earth       450.00   40.00    18,000.00       40.00    18,000.00
    gravel      800.00  120.00    96,000.00        0.00         0.00
    paver     1,500.00   10.00    15,000.00       10.00    15,000.00
    bitumen   2,600.00    0.00         0.00        0.00         0.00
    concrete  4,200.00    0.00         0.00       30.00  1,26,000.00
    Total               170.00  1,29,000.00       80.00  1,59,000.00

    Costs
    Plan                       Rupees
    Old, house by house   1,59,000.00
    New, shared trenches  1,29,000.00
    Saving                  30,000.00

    """)
}

test "four houses come to share a trench that none would choose alone" {
  streets_csv = """
    segment,from,to,length_m,surface,status
    M,M,N,10,earth,main
    NA,N,A,10,earth,open
    NB,N,B,10,earth,open
    NC,N,C,10,earth,open
    ND,N,D,10,earth,open
    NX,N,X,7,earth,open
    XA,X,A,8,earth,open
    XB,X,B,8,earth,open
    XC,X,C,8,earth,open
    XD,X,D,8,earth,open

    """
  applicants_csv = "applicant,junction\nRao,A\nShah,B\nIyer,C\nDas,D\n"
  expect run_on(streets_csv, applicants_csv) == printed("""
    Preliminary trench plan. Pipe sizes are left to the engineers.
    Applicants connected: 4 of 4

    Trenches, outward from the main
    Segment  From      To  Surface  Metres    Rupees  Serves  Applicants at its end
    NX       N (main)  X   earth      7.00  3,150.00       4
    XA       X         A   earth      8.00  3,600.00       1  Rao
    XB       X         B   earth      8.00  3,600.00       1  Shah
    XC       X         C   earth      8.00  3,600.00       1  Iyer
    XD       X         D   earth      8.00  3,600.00       1  Das

    Lengths by surface
    Surface   Rupees/m  Metres     Rupees  Old metres  Old rupees
    earth       450.00   39.00  17,550.00       40.00   18,000.00
    gravel      800.00    0.00       0.00        0.00        0.00
    paver     1,500.00    0.00       0.00        0.00        0.00
    bitumen   2,600.00    0.00       0.00        0.00        0.00
    concrete  4,200.00    0.00       0.00        0.00        0.00
    Total                39.00  17,550.00       40.00   18,000.00

    Costs
    Plan                     Rupees
    Old, house by house   18,000.00
    New, shared trenches  17,550.00
    Saving                   450.00

    """)
}
