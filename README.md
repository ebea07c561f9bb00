# Shared Trenches for Gas

Plans a branching street main that connects a neighborhood's applicants to the existing gas main.

The team's old C module, in legacy/, prices each street segment by its surface and connects the
houses one at a time, in application order. This command starts from that plan. It removes a branch,
or up to four neighboring ones, finds the cheapest way to reconnect them, and repeats that until
nothing more is saved. It prints the trenches, who can't be connected and why, the lengths by
surface and both costs. Pipe sizes are left to the engineers.

**The rates in legacy/mainext.c are placeholders.** See [NOTES.md](NOTES.md).

## Running it
It needs a C compiler to build, and the folder main.foreign beside it to run.

    stet build
    tmp/main example/streets.csv example/applicants.csv

That prints [example/plan.txt](example/plan.txt). Both inputs are UTF-8 CSV with a header row.

| File | Column | Holds |
|-|-|-|
| streets | `segment` | A name that no other segment has |
| | `from`, `to` | The junctions at its ends, in either order |
| | `length_m` | Metres, above 0, with at most two decimal places |
| | `surface` | `earth`, `gravel`, `paver`, `bitumen` or `concrete` |
| | `status` | `open` to digging, `forbidden`, or `main` if it already has the gas main |
| applicants | `applicant` | A name or number that no other applicant has, in application order |
| | `junction` | Where the house is. Split a segment to put one partway along it |

It exits with 0 if it printed a plan, even one that can't connect everyone, 1 for a mistake in an
input, 2 for a wrong command line or a file that can't be read, 3 if the output was lost, and 4 if
a plan failed its checks, which would be a bug.

A grid of 10,000 segments takes about 2 seconds, 20,000 about 9, and 50,000 about 90.

## What's checked, proved and tested
**Both plans are checked on every run,** and nothing is printed if one fails. It's proved
(src/plan.stet, src/rules.stet) that in any plan that passes:
- Each applicant who isn't listed as unconnected has exactly one path to the existing main.
- Nobody is listed as unconnected if open streets lead to them from the main.
- Every trench is on an open street, and on some applicant's path.
- The cost is the sum of the dug segments' prices, and no segment is in it twice.

It's also checked on every run that the new plan costs no more than the old one, and that the old
module's own total is right.

**The rest is only tested:** reading the files, the C module and its prices, that the searches find
plans that pass the checks, and the printed report, with its lengths by surface and its reasons. The
old module is compared with a plain model, and the rerouting with trying every set of streets in
small towns. A script checks a large printed plan against its input.

The new plan isn't always the cheapest possible. On random grids it costs 8 to 9% less than the old.
