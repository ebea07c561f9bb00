# Shared Trenches for Gas

This command plans the trenches that connect a neighborhood's applicants to the existing gas main.
It's for a piped gas team that wants a cheap preliminary plan. Pipe sizes are left to the engineers.

The team's old C module, in legacy/, prices each street segment by its surface and connects the
houses one at a time, in application order. The command starts from that plan. It removes a branch,
or up to four neighboring ones, finds the cheapest way to reconnect them, and repeats that until
nothing more is saved. Given budgets, it also says which trenches to dig with each.

**The rates in legacy/mainext.c are placeholders.** [NOTES.md](NOTES.md) has the rules that the
program keeps.

## An example
The command reads two files. The first, example/streets.csv, has a row for each segment of street.

```
segment,from,to,length_m,surface,status
Station Rd 1,Depot,Chowk,180,bitumen,main
Station Rd 2,Chowk,Bank,150,bitumen,main
Temple St,Chowk,Temple,90,concrete,open
Temple Lane,Temple,Well,60,paver,open
School Rd,Bank,School,110,bitumen,open
School Lane,School,Well,75.5,paver,open
Canal Path,Depot,Tank,60,earth,open
Tank Rd,Tank,Garden,40,gravel,open
Garden Lane,Garden,Well,100,paver,open
Bazaar,Chowk,Well,70,paver,forbidden
Level Crossing,Bank,Colony,40,concrete,forbidden
```

The second, example/applicants.csv, says where each applicant lives, in the order that they applied.

```
applicant,junction
Sharma,School
Iyer,Temple
Khan,Garden
D'Souza,Well
Patel,Well
Singh,Bank
Das,Colony
```

Build the command, and give it both files. It needs a C compiler to build, and the folder
main.foreign beside it to run.

    stet build
    tmp/main example/streets.csv example/applicants.csv

It prints this plan. Serves is the number of applicants whose gas passes through a trench.

```
Preliminary trench plan. Pipe sizes are left to the engineers.
Applicants connected: 6 of 7

Trenches, outward from the main
Segment      From          To      Surface  Metres       Rupees  Serves  Applicants at its end
Canal Path   Depot (main)  Tank    earth     60.00    27,000.00       5
Tank Rd      Tank          Garden  gravel    40.00    32,000.00       5  Khan
Garden Lane  Garden        Well    paver    100.00  1,50,000.00       4  D'Souza, Patel
Temple Lane  Well          Temple  paver     60.00    90,000.00       1  Iyer
School Lane  Well          School  paver     75.50  1,13,250.00       1  Sharma

On the existing main, with no trench
Applicant  Junction
Singh      Bank

Not connected
Applicant  Junction  Reason
Das        Colony    every route uses a forbidden street

Lengths by surface
Surface   Rupees/m  Metres       Rupees  Old metres   Old rupees
earth       450.00   60.00    27,000.00       60.00    27,000.00
gravel      800.00   40.00    32,000.00       40.00    32,000.00
paver     1,500.00  235.50  3,53,250.00      135.50  2,03,250.00
bitumen   2,600.00    0.00         0.00      110.00  2,86,000.00
concrete  4,200.00    0.00         0.00        0.00         0.00
Total               335.50  4,12,250.00      345.50  5,48,250.00

Costs
Plan                       Rupees
Old, house by house   5,48,250.00
New, shared trenches  4,12,250.00
Saving                1,36,000.00
```

The old module digs School Rd for Sharma, who applied first. The new plan reaches Sharma from the
Well, which needs a trench anyway, and so spares the bitumen.

## The input files
Both files are UTF-8 CSV with a header row. Surfaces, statuses and promises may be in any capitals.

| File | Column | Holds |
|-|-|-|
| streets | `segment` | A name that no other segment has |
| | `from`, `to` | The junctions at its ends, in either order |
| | `length_m` | Metres, above 0, with at most two decimal places |
| | `surface` | `earth`, `gravel`, `paver`, `bitumen` or `concrete` |
| | `status` | `open` to digging, `forbidden`, or `main` if it already has the gas main |
| applicants | `applicant` | A name or number that no other applicant has, in application order |
| | `junction` | Where the house is. Split a segment to put one partway along it |
| | `promised` | `yes` if they must be in the first phase, or else `no` or empty. The column may be left out |

## Budgets
Give `--budget RUPEES` once for each phase, up to twelve times, before or after the files. An amount
is zero or more and below 1,000 crore, with at most two decimal places. It has no commas, or has them
where the report would.

    tmp/main example/streets.csv example/applicants.csv --budget 1,00,000 --budget 2,05,000

That prints [example/phases.txt](example/phases.txt). It's the same plan, with a phase for each
trench, each phase's metres by surface, and these tables:

    Phases
    Phase       Budget       Rupees  Left over  Applicants
    1      1,00,000.00    59,000.00  41,000.00           1
    2      2,05,000.00  2,40,000.00   6,000.00           3
    later               1,13,250.00                      1
    Total               4,12,250.00                      5

    Waiting for a later budget
    Applicant  Junction  Rupees still to dig
    Sharma     School            1,13,250.00

A phase spends its budget, and what earlier ones left over, on whole trenches of the plan. It connects
as many more applicants as any choice could, as cheaply as it can. A tie goes to the choice with the
earliest applicant whom the other leaves out. A phase doesn't look ahead, so two budgets may connect
fewer than one budget of their sum. Trenches that no phase digs are `later`. "Rupees still to dig" is
the cost of those on an applicant's path, which neighbors may share.

## Promises
Phase 1 connects every applicant with `yes` under `promised`, by the plan's own trenches. It pays for
each of those once, and anyone whose junction they reach is connected too. The rest of its money is
spent as above, and may branch off them. A promise never changes the whole plan. It does nothing
without a budget, or for an applicant who's on the main or under "Not connected".

If the first budget can't pay for those trenches, no plan is printed, whatever the later budgets are.
With Sharma promised, the run above says:

    trenches: the first budget is 1,00,000.00, but the promised applicants' trenches cost 3,22,250.00

## Odd files
Some slips get a file refused, but others give a wrong plan with no warning. Empty rows, and invisible
characters in headings, are harmless, since they're ignored.

### Spelling
Streets with two junctions that differ only in the capitals A to Z, such as `Well` and `well`, are
refused, whatever their segments' status. If they're really two places, rename one. Any other
misspelled junction is taken for another place. An applicant at a junction that the streets lack, even
`well` for `Well`, is listed with "no segment has this junction".

Two segments with different names are two streets, even if they join the same junctions and one is
forbidden. The open one can still be dug, so list each street once.

Applicants with no column `promised` are refused if a heading contains `promis`, in any capitals, as
`Promised?` does. Beside a real `promised`, such a column is ignored. Other misspellings are ignored
too, so with the heading `promsied`, nobody is promised.

### Dittos and stray quotes
A file with a ditto in place of a name is refused. That's a cell under `segment`, `from`, `to`,
`applicant` or `junction` that is `-do-`, in any capitals, or holds nothing but the marks `"` `'` `“`
`”` `‘` `’` `〃`, spaces and invisible characters aside. `D'Souza` and `2" Valve` are names. Any other
way of writing "the same", such as `do`, `ditto` or `same`, is taken for a name too.

A file with a bare ditto mark is refused, in any column, used or not. That's a quote (`"`) that opens
a cell, is followed, spaces aside, by a comma or the line's end, and isn't closed on that line. Other
quoted cells may span lines, as addresses do, so any other stray quote can still join rows. With
`"rented` on one line and `2"` on a later one, the rows from one to the other are read as one.

## Exit codes
| Code | Meaning |
|-|-|
| 0 | A plan was printed, even if it can't connect everyone. |
| 1 | An input has a mistake, or the first budget is too small for the promises. |
| 2 | The command line is wrong, or a file can't be read. |
| 3 | The output was lost. |
| 4 | A plan, a phase or a price failed its checks, which would be a bug. |

## Savings and speed
The new plan isn't always the cheapest possible, even for five houses. On large random grids it costs
5 to 16% less than the old. Another order of applicants can give a cheaper plan: one town cost 15%
more in one order than in the opposite.

A grid of 2,000 segments takes under a second, 10,000 under 5, 20,000 under 15, and 50,000 under 90.
A long, narrow area that's fed from one end can take four times as long. A road of 5,000 segments with
a back lane takes 2 to 4 seconds, whichever way its rows are listed.

With 5,000 segments and 2,000 applicants, five budgets add about 0.2 seconds. With 50,000 and 20,000,
all equally long, twelve add 20 to 100 seconds.

## What's proved and what's only tested
Both plans and every phase are checked on every run, and nothing is printed if one fails. The proofs
are about those that pass. They start from what was read, so a slip in a file can pass every check.

### Proved
**The plans** (src/plan.stet, src/rules.stet)
- Each applicant has exactly one path to the main, or is listed because no open streets lead there.
- Every trench is on an open street, and on some applicant's path.
- The cost is the sum of the dug segments' prices, each counted once.

**The phases** (src/schedule.stet, src/phase_rules.stet, src/promises.stet)
- By the end of each, no more is spent than the budgets so far. Every dug trench is joined to the
  main by dug trenches, and serves someone who's already connected.
- Each trench is in one phase or in `later`, and their costs add up to the plan's.
- One more budget at the end changes no earlier phase.
- Phase 1 connects every promised applicant who isn't listed as unconnected. A first budget is only
  refused as too small if it's less than the trenches on their paths cost, each counted once.

**The report's cells,** commas aside (src/report.stet, src/phase_sheets.stet, src/serves.stet,
src/totals.stet)
- Each trench of the new plan has one row, with the right name, ends, surface, metres, price, Serves
  and phase. Serves is never 0, or less than that of a trench that it feeds.
- Each surface has the right rate, metres and rupees, and they add up to each plan's totals. A
  trench's or a surface's rupees are exactly its metres at the printed rate.
- Both plans' costs, and the saving, are right.
- Each phase has the right budget, cost, money left over and metres. `Total` has the whole plan's
  cost and metres.
- "Not connected" and "Waiting for a later budget" name just the right applicants. Those who wait are
  in order, have the right junction and rupees, and aren't promised.

**The rerouting** (src/reroute.stet) only stops once a pass with groups of up to four branches, and one
that looks across the main, have each reported no change. No saving is proved.

### Checked on every run
The new plan costs no more than the old, and the old module's own total is right. Each segment's
surface has exactly one rate, and its price is its length at that rate (src/design.stet).

### Only tested
- **Reading** is only tested. That covers the files, with their headings, promises, dittos and
  spellings, and the budgets, with the message that refuses one as too small.
- **The old module's** rates are tested, and its plan is compared with a plain model.
- **The searches** are tested to end, and to find plans that pass the checks.
- **The rerouting** is tested to find the cheapest connection of each branch and its nearest
  neighbors, on either side of the main, to follow a chain of savings in a pass or two, and to leave
  a finished plan alone. In small towns it's compared with trying every set of streets.
- **Promises** are tested not to change the whole plan.
- **A phase's choice** of the most applicants, at the least cost, and its ties, are compared with
  trying every set of trenches in small towns, and checked in two large colonies. The proofs alone
  would let the phases connect nobody beyond what the promises need.
- **The rest of the report** is only tested, partly by reading it back in random towns and a large
  one. That covers its layout, commas and one-line cells, the counts of those connected, the
  applicants at a trench's end or on the main, and the junction and reason of those who aren't
  connected. It also covers that the report is of the files and budgets given, and that nothing
  else is printed.
