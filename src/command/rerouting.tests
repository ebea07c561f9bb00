// Runs the whole command on towns where the new plan is cheaper than the old.
import ../main { printed, run_on }

test "two lanes that leave the main together come to share a trench" {
  lanes = """
    segment,from,to,length_m,surface,status
    M,M,N,10,earth,main
    NA,N,A,10,earth,open
    NX,N,X,10,earth,open
    NH,N,H,6,earth,open
    HP,H,P,3,earth,open
    PA,P,A,3,earth,open
    HQ,H,Q,3,earth,open
    QX,Q,X,3,earth,open
    AB,A,B,1,earth,open
    BC,B,C,1,earth,open
    CD,C,D,1,earth,open
    XY,X,Y,1,earth,open
    YZ,Y,Z,1,earth,open
    ZW,Z,W,1,earth,open

    """
  houses = "A B C D X Y Z W".words().map(junction => "House {junction},{junction}\n")
  expect run_on(lanes, "applicant,junction\n" + houses.join("")) == printed("""
    Preliminary trench plan. Pipe sizes are left to the engineers.
    Applicants connected: 8 of 8

    Trenches, outward from the main
    Segment  From      To  Surface  Metres    Rupees  Serves  Applicants at its end
    NH       N (main)  H   earth      6.00  2,700.00       8
    HP       H         P   earth      3.00  1,350.00       4
    PA       P         A   earth      3.00  1,350.00       4  House A
    AB       A         B   earth      1.00    450.00       3  House B
    BC       B         C   earth      1.00    450.00       2  House C
    CD       C         D   earth      1.00    450.00       1  House D
    HQ       H         Q   earth      3.00  1,350.00       4
    QX       Q         X   earth      3.00  1,350.00       4  House X
    XY       X         Y   earth      1.00    450.00       3  House Y
    YZ       Y         Z   earth      1.00    450.00       2  House Z
    ZW       Z         W   earth      1.00    450.00       1  House W

    Lengths by surface
    Surface   Rupees/m  Metres     Rupees  Old metres  Old rupees
    earth       450.00   24.00  10,800.00       26.00   11,700.00
    gravel      800.00    0.00       0.00        0.00        0.00
    paver     1,500.00    0.00       0.00        0.00        0.00
    bitumen   2,600.00    0.00       0.00        0.00        0.00
    concrete  4,200.00    0.00       0.00        0.00        0.00
    Total                24.00  10,800.00       26.00   11,700.00

    Costs
    Plan                     Rupees
    Old, house by house   11,700.00
    New, shared trenches  10,800.00
    Saving                   900.00

    """)
}
