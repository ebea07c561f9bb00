# Notes

## Rules that must always hold
### The plan
1. Every applicant who can be reached has exactly one path to the existing main.
2. Every other applicant is listed, and nobody who could be reached is on that list.
3. No trench runs along a forbidden street.
4. No trench ends without serving someone.
5. A segment is charged exactly once, however many houses share it, at the old module's price. With
   budgets, that's in one phase or in `later`.
6. The new plan never costs more than the old module's.
7. A segment's price is exactly its length at the rate that's printed for its surface. If the old
   module's prices and rates disagree, as a minimum charge or rounding would make them, no plan is
   printed.
8. The lengths and the costs by surface add up to the totals.
9. Serves is the number of applicants whose path to the main has that trench.
10. Rerouting only stops when no branch, alone or with its three nearest neighbors, has a cheaper
    connection. The nearest are those that are the fewest open segments away, on either side of the
    main. The way to one may cross the main at a junction, but doesn't run along it. If several tie
    for third nearest, any of them will do.

### The files
11. A ditto mark never makes an applicant or a street vanish from a plan, and never becomes a
    junction, a street or an applicant. README.md says what counts as one.
12. Adding empty rows, putting invisible characters in a heading or changing the capitals of a status
    never changes the report.

### Budgets and promises
13. Budgets and promises never change the whole plan. Without a budget, the report has nothing about
    phases, and promises don't change it.
14. By the end of any phase, no more has been spent than the budgets so far, and every trench dug is
    joined to the main and serves someone already connected.
15. One more budget at the end never changes an earlier phase.
16. A phase connects as many more applicants as any choice of the plan's trenches that its money
    covers. Of those choices it takes the cheapest, and then the one with the earliest applicant whom
    only one of them connects. Phase 1 only has the choices that keep rule 17.
17. Phase 1 connects every promised applicant, so no report lists one as waiting for a later budget.
    The exceptions are those on the main or under "Not connected", whose promises don't change the
    report. A first budget that can't pay for this with the plan's own trenches is refused, even if
    later budgets, or a street outside the plan, would do.

## Other rules
### The plan
- The five rates in legacy/mainext.c stand, though they're placeholders.
- The plan goes by money, not metres. It may dig more earth to spare concrete.
- The main may be tapped at either end of any of its segments, at no charge. An applicant whose
  junction is on the main is connected, with no trench.
- A trench may cross a forbidden street at a junction.
- A trench covers a whole segment. The service pipe from a junction to a house isn't priced.
- A segment that ends where it starts is never dug.
- A branch is only rerouted if that's strictly cheaper. The same files always give the same plan, but
  the order of their rows can change it.
- The program is for a neighborhood, not a city. But the only limit on size is that all the segments'
  prices, in paise, add up to a 64-bit number.

### Rows and cells
- Streets with no `main` segment are refused.
- Every segment needs a length and a known surface, even if it's forbidden or on the main.
- Columns may come in any order, with their headings in any capitals. Others are ignored, even if
  their headings repeat.
- Spaces around a cell are dropped, including no-break ones. A row with a line break inside a cell
  is refused if it has spaces outside a cell's quotes.
- A quote is closed by the next one that isn't doubled. So if a ditto is typed before another, or
  before a quoted cell, on the same line, the file is refused, but the message may be about the row's
  quotes or its number of cells.
- A row is empty if its cells are all empty or only spaces, however many it has, even above the
  header. A row with anything in any cell, even an ignored one, is read, except that invisible
  characters above the header are ignored, like those in it.
- Line numbers count empty rows. If a row spans lines, a mistake in its cells is reported with the
  row's first line. A ditto mark is reported with the line that it's on, and ahead of any mistake in
  that file's other cells.

### Names
- Names are case-sensitive. Two are the same if they differ only in the kind or number of spaces
  between their words, in invisible characters, or in whether a letter and its mark are one character
  or two, as ज़ can be. A junction is printed as it was first written.
- The invisible characters are Unicode's default-ignorable ones, such as direction marks, joiners and
  soft hyphens. Control characters aren't among them.
- Since É is the same as an E with a mark, junctions named `École` and `école` are refused. Capitals
  in other alphabets just make two junctions.
- In the report, a run of line breaks (LF or CR) or tabs in a name, with any spaces beside it, is one
  space. Other control characters, including a vertical tab and a form feed, are shown as �. Unicode's
  own line separators are read as spaces.

### Amounts and counts
- Amounts are exact, and their digits are grouped in lakhs and crores.
- A budget is written in the digits 0 to 9, with no sign, spaces or ₹, and a point needs a digit on
  each side. Leading zeros are taken only if it has no commas. So `007` is 7, but `.5`, `5.`, `1.500`
  and `0,500` are refused.
- In "Phases", Applicants leaves out those on the main, even in the `Total` row.
