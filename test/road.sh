#!/bin/sh
# Plans a long road whose houses each have a side path to a lane behind. The old module follows the
# road, and it only pays to move a house to the lane once the one before it has moved.
set -eu
. "$(dirname "$0")/town.sh"

# Writes the files for this many houses, with the rows in this order.
write_road() {
  write_town '
    # Each house has three streets, so those of house i are numbered from 3 * i.
    function numbered_street(number,   i) {
      i = int(number / 3)
      if (number % 3 == 0) street("Road" i, "H" (i - 1), "H" i, 10, "paver", "open")
      if (number % 3 == 1) street("Lane" i, "B" (i - 1), "B" i, i > 1 ? 10 : 12, "gravel", "open")
      if (number % 3 == 2) street("Side" i, "B" i, "H" i, 14, "earth", "open")
    }
    BEGIN {
      for (n = 1; n <= houses; n++) {
        applicant("A" n, "H" n)
        i = order == "inward" ? houses + 1 - n : n
        for (kind = 0; kind < 3; kind++) numbers[++count] = 3 * i + kind
      }

      seed = 2027
      street("M", "H0", "B0", 14, "earth", "main")
      for (n = 1; n <= count; n++) {
        seed = seed * 16807 % 2147483647
        at = order == "shuffled" ? n + seed % (count + 1 - n) : n
        numbered_street(numbers[at])
        numbers[at] = numbers[n]
      }
    }' -v houses="$1" -v order="$2"
}

# The seconds are three times what README.md allows, to leave room for a slow or busy machine.
expect_plan() {
  houses=$1 seconds=$2 rupees=$3
  for order in outward inward shuffled; do
    write_road "$houses" "$order"
    timeout "$seconds" "$PROGRAM" streets.csv applicants.csv > plan.txt \
      || { echo "$houses houses, $order: no plan within $seconds seconds"; exit 1; }
    grep -q "^New, shared trenches  *$rupees\$" plan.txt \
      && [ "$(grep -c '^Lane\|^Side' plan.txt)" = $((2 * houses)) ] \
      || { echo "$houses houses, $order: expected the lane, for $rupees"; tail -4 plan.txt; exit 1; }
  done
}

expect_plan 666 12 95,25,400.00
expect_plan 1666 30 2,38,25,400.00
