# Reviews

## 2027-01-07, of f927551
One bug, in reading a heading. None in the plans, the phases or the money.

### What I tried
- 8,000 random towns of up to 220 junctions, many with ties, with promises and up to twelve budgets.
  I checked each printed plan against the spec's rules, and its phases against a separate model,
  which tries every set of trenches in the small towns. Budgets included just what the promises cost,
  and a paisa less. All agreed.
- About 120 odd files and command lines: quotes, dittos, byte-order marks, line endings, invisible
  characters, repeated headers, files cut short, the largest lengths and budgets, pipes, a link and a
  full disk.
- Eleven shapes of town with 5,000 segments, and grids of up to 50,000. The times were about what
  README.md says. With 2,000 applicants, five budgets added at most 0.2 seconds.

The cases below use these streets, unless they say otherwise:

    segment,from,to,length_m,surface,status
    M,A,B,10,earth,main
    L1,B,C,10,earth,open
    L2,B,D,10,earth,open

### Bug: an invisible character in the heading `promised` drops every promise, with no warning
**Input.** `--budget 4500`, and applicants whose heading has a left-to-right mark (U+200E), as pasted
text can. On screen it reads just `promised`.

    printf 'applicant,junction,\342\200\216promised\nRao,C,\nShah,D,yes\n' > applicants.csv

**The right answer** is Shah in phase 1 and Rao waiting, as without the mark, or else a refusal. No
report may list a promised applicant as waiting (rule 17), and nobody can see anything wrong with this
file. Invisible characters are ignored in names, and one in the heading `junction`, or in a `yes`,
gets the file refused.

**The program** exits with 0, connects Rao, and lists Shah under "Waiting for a later budget". It does
the same with a zero-width space or a soft hyphen in the heading. It also does so if `promised` is the
first column of a file with a byte-order mark, and an empty row is put in front of that mark.

### For the owner to decide
These follow the tickets or README.md, so I don't count them as bugs. Each could hurt a user.

1. **Should a ditto mark that was saved by a spreadsheet be refused too?** CSV writes a cell that holds
   `"` as `""""`, which isn't a ditto mark by the ticket's rule. Under `from` or `to` it becomes a
   junction named `"`, with no warning.
   - With L2 as `L2,"""",D,10,earth,open`, a street `L3,A,D,500,concrete,open` and Rao at D, the plan
     digs L3 for 21,00,000.00. With the ditto written out as B, L2 would cost 4,500.00.
   - All such dittos are one junction, so they join streets that don't meet. Keep that L2, add
     `L3,P,Q`, `L4,"""",R` and `L5,A,D`, all open, and put Rao at R. The report says "1 of 1" are
     connected, by A to D to `"` to R, though no street leads from the main to P or R.
2. **Should a heading that's nearly `promised` be refused, or the report say how many are promised?**
   `Promised?` and `promise` are ignored like any other column, so Shah waits as above. Nothing in a
   report shows whether any promise was read.
3. **Should a promised applicant who can't be found stop the run?** `Rao,c,yes`, a slip for `C`, is
   listed under "Not connected" like anyone else, and phase 1's money goes to others.
4. **A stray quote still makes an applicant vanish,** as README.md warns, and a real ditto mark can be
   what closes it. With the rows `Rao,C,"rented`, `Shah,D,"` and `Iyer,D,x` under
   `applicant,junction,note`, the report says "2 of 2", and Shah is nowhere in it.
5. **A junction that's spelled two ways still cuts a street in two.** With L1 ending at `St Mary's`, L2
   starting at `St Mary’s` (a curly apostrophe), and L3 and Rao as in 1, the plan costs 21,00,000.00 in
   place of 9,000.00. Likewise a forbidden `Bazaar` that's listed again as an open `Bazar` is dug.
6. **A promise can be refused although the first budget could keep it,** since only the plan's own
   trenches count. In example/, with Sharma promised, `--budget 3,00,000 --budget 5,00,000` is refused
   as short of 3,22,250.00. School Rd would connect Sharma for 2,86,000.00, but isn't in the plan.
   Whether to refuse such a run at all is the open question in NOTES.md.
7. **A phase doesn't look ahead.** Make L2 20 m long, with one applicant at C and three at D. Two
   budgets of 4,500 connect one of them, and a single budget of 9,000 connects three.

The plan isn't always the cheapest, which the owner has accepted. In 2,500 small grids with five to
seven houses, it missed the cheapest 5 times, by at most 4.5%.
