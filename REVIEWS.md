# Reviews

## 2027-01-07, of f927551
One bug, in reading a heading. None in the plans, the phases or the money.

### What I tried
- 8,000 random towns of up to 220 junctions, many with ties, with promises and up to twelve budgets.
  I checked each printed plan against the spec's rules, and its phases against a separate model,
  which tries every set of trenches in the small towns. Budgets included just what the promises cost,
  and a paisa less. All agreed.
- About 120 odd files and command lines: quotes, dittos, byte-order marks, line endings, invisible
  characters, repeated headers, files cut short, the largest lengths and budgets, pipes, a link and a
  full disk.
- Eleven shapes of town with 5,000 segments, and grids of up to 50,000. The times were about what
  README.md says. With 2,000 applicants, five budgets added at most 0.2 seconds.

The cases below use these streets, unless they say otherwise:

    segment,from,to,length_m,surface,status
    M,A,B,10,earth,main
    L1,B,C,10,earth,open
    L2,B,D,10,earth,open

### Bug: an invisible character in the heading `promised` drops every promise, with no warning
**Input.** `--budget 4500`, and applicants whose heading has a left-to-right mark (U+200E), as pasted
text can. On screen it reads just `promised`.

    printf 'applicant,junction,\342\200\216promised\nRao,C,\nShah,D,yes\n' > applicants.csv

**The right answer** is Shah in phase 1 and Rao waiting, as without the mark, or else a refusal. No
report may list a promised applicant as waiting (rule 17), and nobody can see anything wrong with this
file. Invisible characters are ignored in names, and one in the heading `junction`, or in a `yes`,
gets the file refused.

**The program** exits with 0, connects Rao, and lists Shah under "Waiting for a later budget". It does
the same with a zero-width space or a soft hyphen in the heading. It also does so if `promised` is the
first column of a file with a byte-order mark, and an empty row is put in front of that mark.

### For the owner to decide
These follow the tickets or README.md, so I don't count them as bugs. Each could hurt a user.

1. **Should a ditto mark that was saved by a spreadsheet be refused too?** CSV writes a cell that holds
   `"` as `""""`, which isn't a ditto mark by the ticket's rule. Under `from` or `to` it becomes a
   junction named `"`, with no warning.
   - With L2 as `L2,"""",D,10,earth,open`, a street `L3,A,D,500,concrete,open` and Rao at D, the plan
     digs L3 for 21,00,000.00. With the ditto written out as B, L2 would cost 4,500.00.
   - All such dittos are one junction, so they join streets that don't meet. Keep that L2, add
     `L3,P,Q`, `L4,"""",R` and `L5,A,D`, all open, and put Rao at R. The report says "1 of 1" are
     connected, by A to D to `"` to R, though no street leads from the main to P or R.
2. **Should a heading that's nearly `promised` be refused, or the report say how many are promised?**
   `Promised?` and `promise` are ignored like any other column, so Shah waits as above. Nothing in a
   report shows whether any promise was read.
3. **Should a promised applicant who can't be found stop the run?** `Rao,c,yes`, a slip for `C`, is
   listed under "Not connected" like anyone else, and phase 1's money goes to others.
4. **A stray quote still makes an applicant vanish,** as README.md warns, and a real ditto mark can be
   what closes it. With the rows `Rao,C,"rented`, `Shah,D,"` and `Iyer,D,x` under
   `applicant,junction,note`, the report says "2 of 2", and Shah is nowhere in it.
5. **A junction that's spelled two ways still cuts a street in two.** With L1 ending at `St Mary's`, L2
   starting at `St Mary’s` (a curly apostrophe), and L3 and Rao as in 1, the plan costs 21,00,000.00 in
   place of 9,000.00. Likewise a forbidden `Bazaar` that's listed again as an open `Bazar` is dug.
6. **A promise can be refused although the first budget could keep it,** since only the plan's own
   trenches count. In example/, with Sharma promised, `--budget 3,00,000 --budget 5,00,000` is refused
   as short of 3,22,250.00. School Rd would connect Sharma for 2,86,000.00, but isn't in the plan.
   Whether to refuse such a run at all is the open question in NOTES.md.
7. **A phase doesn't look ahead.** Make L2 20 m long, with one applicant at C and three at D. Two
   budgets of 4,500 connect one of them, and a single budget of 9,000 connects three.

The plan isn't always the cheapest, which the owner has accepted. In 2,500 small grids with five to
seven houses, it missed the cheapest 5 times, by at most 4.5%.

## 2027-01-07, of e81b76c
Two more bugs, both in the rerouting: one of time, and a small one against rule 10. The code hasn't
changed since the review above, so its bug and its questions still stand.

### What I tried
- 3,000 random grids, against separate models of the old module's cost and of rule 10. All agreed.
- Towns built to need many passes of rerouting, or to hide a saving, with their rows in several orders.
- 10,000 applicants files that were written from a known answer, with quotes, commas and line breaks
  in their notes. Each was read rightly, or refused by the ticket's rule for dittos. Of 10,000 more
  with a character or two damaged, each was refused, or had as many applicants as another CSV reader
  found.
- About 50 odd lengths, names and files, such as exponents, control characters and UTF-16.
- 980,000 segments with two applicants (9 seconds), a single path of 200,000, and 100,000 applicants on
  one street. Running it through a link, without main.foreign, and on its own report.

### Bug 1: a long road with a back lane takes minutes, if its rows start at the far end
**Input.** 1,000 houses along a paved road, who applied in the road's order. Each also has a side path
to a gravel lane behind. That's 3,001 segments.

    awk -v n=1000 'BEGIN { print "segment,from,to,length_m,surface,status\nM,H0,B0,14,earth,main"
      for (i = n; i > 0; i--) {
        print "Road" i ",H" (i - 1) ",H" i ",10,paver,open"
        print "Lane" i ",B" (i - 1) ",B" i "," (i > 1 ? 10 : 12) ",gravel,open"
        print "Side" i ",B" i ",H" i ",14,earth,open" } }' > streets.csv
    (echo applicant,junction; seq 1000 | sed 's/.*/A&,H&/') > applicants.csv

**The right answer** is a plan of 1,43,01,600.00 in a few seconds. README.md gives under a second for
2,000 segments and about 5 for 10,000, or four times that for a long, narrow area. With the same rows
listed from the main outward, the program finds the same trenches in half a second.

**The program** prints that plan after 160 seconds. Twice the houses take about eight times as long.

| Houses | Segments | Rows from the main | Rows from the far end | Rows shuffled |
|-|-|-|-|-|
| 200 | 601 | 0.05 s | 0.9 s | 0.5 s |
| 400 | 1,201 | 0.2 s | 8 s | 4 s |
| 666 | 1,999 | 0.5 s | 35 to 45 s | 14 s |
| 1,000 | 3,001 | 0.5 s | 160 s | not tried |
| 1,666 | 4,999 | 4 s | not tried | 330 s |

With 400 houses, it was as slow when the frontages varied from 9 to 11 m. It was quick when the
applications were shuffled, or a tenth of the houses hadn't applied. Eight roads of 200 houses took 13
seconds. So it takes an unusually long, full road to reach minutes.

### Bug 2: a saving is missed when a branch's nearest neighbor is across the main
**Input.** Two lanes leave the main at N, with an applicant at each of A, B, C, D, X, Y, Z and W, in
that order.

    segment,from,to,length_m,surface,status
    M,M,N,10,earth,main
    NA,N,A,10,earth,open
    NX,N,X,10,earth,open
    NH,N,H,6,earth,open
    HP,H,P,3,earth,open
    PA,P,A,3,earth,open
    HQ,H,Q,3,earth,open
    QX,Q,X,3,earth,open
    AB,A,B,1,earth,open
    BC,B,C,1,earth,open
    CD,C,D,1,earth,open
    XY,X,Y,1,earth,open
    YZ,Y,Z,1,earth,open
    ZW,Z,W,1,earth,open

**The right answer** is 10,800.00, by rule 10. A's three nearest neighbors are B, C and X, at one, two
and two open segments, and there's no tie for third. They have a cheaper connection: 18 m by way of H,
in place of the 20 m of NA and NX.

**The program** digs NA and NX, for 11,700.00, with a saving of 0.00. Without the applicant at W, it
does go by way of H. The harm is small, and none of the random grids showed it. The tests count the
nearest "without passing the main", so it may be rule 10's words that are wrong.

### For the owner to decide
**Is 15% over the cheapest still "nearly cheapest"?** The review above saw at most 4.5%. Take bug 1's
town with 100 houses, and make each Road 10 m of bitumen, each Side 12 m of paver, and each Lane 10 m
of earth, except that Lane1 is 45 m. The plan goes along the road for 26,00,000.00, with a saving of
0.00. If the same people apply in the opposite order, it goes along the lane for 22,65,750.00. Nothing
in the report or README.md tells the team that another order of applicants could be worth trying.
