# Shared Trenches for Gas

Plans a branching street main that connects a neighborhood's applicants to the existing gas main.

The team's old C module, in legacy/, prices each street segment by its surface and connects the
houses one at a time, in application order. This command starts from that plan. It removes a branch,
or up to four neighboring ones, finds the cheapest way to reconnect them, and repeats that until
nothing more is saved. It prints the trenches, who can't be connected and why, the lengths by
surface and both costs. Pipe sizes are left to the engineers. Given budgets, it also says which
trenches to dig with each.

**The rates in legacy/mainext.c are placeholders.** See [NOTES.md](NOTES.md).

## Running it
It needs a C compiler to build, and the folder main.foreign beside it to run.

    stet build
    tmp/main example/streets.csv example/applicants.csv

That prints [example/plan.txt](example/plan.txt). Both inputs are UTF-8 CSV with a header row.
Empty rows are skipped, invisible characters in headings are ignored, and surfaces, statuses and
promises may be in any capitals.

| File | Column | Holds |
|-|-|-|
| streets | `segment` | A name that no other segment has |
| | `from`, `to` | The junctions at its ends, in either order |
| | `length_m` | Metres, above 0, with at most two decimal places |
| | `surface` | `earth`, `gravel`, `paver`, `bitumen` or `concrete` |
| | `status` | `open` to digging, `forbidden`, or `main` if it already has the gas main |
| applicants | `applicant` | A name or number that no other applicant has, in application order |
| | `junction` | Where the house is. Split a segment to put one partway along it |
| | `promised` | `yes` if they must be in the first phase, or else `no` or empty. The column may be left out |

**Applicants with no column `promised` are refused if a heading contains `promis`,** in any capitals,
as `Promised?` does. Beside a real `promised`, such a column is ignored. **Other misspellings are
ignored too,** so with the heading `promsied`, nobody is promised.

**A file with a ditto in place of a name is refused.** That's a cell under `segment`, `from`, `to`,
`applicant` or `junction` that is `-do-`, in any capitals, or holds nothing but the marks `"` `'` `“`
`”` `‘` `’` `〃`, spaces and invisible characters aside. `D'Souza` and `2" Valve` are names. **Any other
way of writing "the same" is taken for a name,** such as `do`, `ditto` or `same`.

**A file with a bare ditto mark is refused,** in any column, used or not. That's a quote (`"`) that
opens a cell, is followed, spaces aside, by a comma or the line's end, and isn't closed on that line.
Other quoted cells may span lines, as addresses do. So **any other stray quote can still join rows:**
with `"rented` on one line and `2"` on a later one, the rows from one to the other are read as one.

**Streets with two junctions that differ only in the capitals A to Z are refused,** such as `Well` and
`well`, whatever their segments' status. If they're really two places, rename one. An applicant at
`well`, when the streets have only `Well`, is listed with "no segment has this junction".

**Two segments with different names are two streets,** even if they join the same junctions and one is
forbidden. The open one can still be dug, so list each street once.

It exits with 0 if it printed a plan, even one that can't connect everyone, 1 for a mistake in an
input or a first budget that's too small for the promises, 2 for a wrong command line or a file that
can't be read, 3 if the output was lost, and 4 if a plan, a phase or a price failed its checks, which
would be a bug.

A grid of 2,000 segments takes under a second, 10,000 under 5, 20,000 under 15, and 50,000 under 90.
A long, narrow area that's fed from one end can take four times as long. A road of 5,000 segments with
a back lane takes 2 to 4 seconds, whichever way its rows are listed.

## Budgets
Give `--budget RUPEES` once for each phase, up to twelve times, before or after the files. An amount
is zero or more and below 1,000 crore, with at most two decimal places. It has no commas, or has them
where the report would.

    tmp/main example/streets.csv example/applicants.csv --budget 1,00,000 --budget 2,05,000

That prints [example/phases.txt](example/phases.txt). It's the same plan, with a phase for each
trench, each phase's metres by surface, and these tables:

    Phases
    Phase       Budget       Rupees  Left over  Applicants
    1      1,00,000.00    59,000.00  41,000.00           1
    2      2,05,000.00  2,40,000.00   6,000.00           3
    later               1,13,250.00                      1
    Total               4,12,250.00                      5

    Waiting for a later budget
    Applicant  Junction  Rupees still to dig
    Sharma     School            1,13,250.00

A phase spends its budget, and what earlier ones left over, on whole trenches of the plan. It connects
as many more applicants as any choice could, as cheaply as it can. A tie goes to the choice with the
earliest applicant whom the other leaves out. **A phase doesn't look ahead,** so two budgets may
connect fewer than one budget of their sum. Trenches that no phase digs are `later`. "Rupees still to
dig" is the cost of those on an applicant's path, which neighbors may share.

With 5,000 segments and 2,000 applicants, five budgets add about 0.2 seconds. With 50,000 and 20,000,
all equally long, twelve add 20 to 100 seconds.

## Promises
Phase 1 connects every applicant with `yes` under `promised`, by the plan's own trenches. It pays for
each of those once, and anyone whose junction they reach is connected too. The rest of its money is
spent as above, and may branch off them. A promise never changes the whole plan. It does nothing
without a budget, or for an applicant who's on the main or under "Not connected".

**If the first budget can't pay for those trenches, no plan is printed,** whatever the later budgets
are. With Sharma promised, the run above says:

    trenches: the first budget is 1,00,000.00, but the promised applicants' trenches cost 3,22,250.00

## What's checked, proved and tested
**Every proof starts from what was read, and reading the files is only tested.** So a slip in a file
can give a wrong plan that passes every check, with no warning. A misspelled junction is taken for
another place, and so is a word such as `same`. If the heading `promised` is so misspelled that it
lacks `promis`, nobody is promised.

**Both plans are checked on every run,** and nothing is printed if one fails. It's proved
(src/plan.stet, src/rules.stet) that in any plan that passes:
- Each applicant who isn't listed as unconnected has exactly one path to the existing main.
- Nobody is listed as unconnected if open streets lead to them from the main.
- Every trench is on an open street, and on some applicant's path.
- The cost is the sum of the dug segments' prices, and no segment is in it twice.

It's also checked on every run that the new plan costs no more than the old one, that the old
module's own total is right, and that each segment's surface has exactly one rate, and its price is
its length at that rate (src/design.stet).

**Each phase is checked on every run** too. It's proved (src/schedule.stet, src/phase_rules.stet) that
in any phases that pass:
- By the end of each, no more has been spent than the budgets so far.
- Each trench of the plan is in one phase or in `later`, and their costs add up to the plan's.
- By the end of each, dug trenches lead from the main to every dug trench, and each is on the path of
  an applicant who's already connected.
- One more budget at the end changes no earlier phase.
- Phase 1's trenches lead from the main to every promised applicant who isn't listed as unconnected.

It's also proved that a first budget is only refused as too small if it's less than the cost of the
trenches on promised applicants' paths, each counted once (src/promises.stet).

**That a phase connects as many as it can is only tested,** and so is that it takes the cheapest
choice, and how it settles a tie. The tests try every set of trenches in small towns, and check two
large colonies. The proofs alone would let the phases connect nobody beyond what the promises need.

**These cells of the report's tables are proved right,** apart from the commas in numbers, for any
plans and phases that pass (src/report.stet, src/serves.stet, src/totals.stet, src/phase_sheets.stet,
src/sheet.stet):
- Each trench of the new plan has one row, with its segment's name, ends, surface, metres and price.
- Serves is the number of applicants whose path to the main has that trench. So it's never 0, or
  less than that of a trench that it feeds.
- Each surface's row has its rate, and the metres and rupees that each plan digs in it. The rows
  add up to the total, whose rupees are the plan's cost.
- A trench's rupees, and a surface's, are exactly its metres at the rate that's printed.
- The costs are the two plans' own, and the saving is their difference.
- "Not connected" names just the new plan's unconnected applicants.
- With budgets, each trench's row has its phase. Each phase's rows have its budget, its cost, what's
  left over, and its metres by surface. The `Total` rows have the whole plan's.
- "Waiting for a later budget" names, in order, just the applicants at the ends of `later` trenches,
  with their junctions and the cost of the `later` trenches on their paths. None of them is promised.

It's only tested that the report is of the two files and the budgets that were given, that its cells
are laid out rightly as text, each on one line, and that nothing else is printed.

**No saving is proved.** The rerouting makes passes over the plan, and it's only proved that it doesn't
stop until a pass with groups of up to four branches, and one that looks across the main, have each
reported no change. It's tested that each branch is tried with its nearest neighbors, on either side
of the main, that their cheapest connection is found, that a long chain of savings takes only a pass
or two, and that rerouting a finished plan changes nothing.

**The rest is only tested:**
- Reading the files, including their headings, who is promised, finding ditto marks, and which names
  are the same junction or differ only in capitals.
- Reading the budgets, and the message that refuses one as too small.
- That promises don't change the whole plan.
- The C module's rates, and that its plan is the house-by-house one, which is compared with a plain
  model.
- That the searches end, and find plans that pass the checks. The rerouting is compared with trying
  every set of streets in small towns.
- In the report, where the commas go, the counts of those connected in the heading and in each phase,
  the applicants at a trench's end or on the main, and the junction and the reason of those who aren't
  connected.

Tests read the printed report back in random towns, and a script checks a large one against its
input.

The new plan isn't always the cheapest possible, even for five houses. On large random grids it
costs 5 to 16% less than the old. **Another order of applicants can give a cheaper plan:** one town
cost 15% more in one order than in the opposite.
