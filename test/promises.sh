#!/bin/sh
# Keeps 500 promises among 2,000 applicants, who all share one long trunk.
set -eu
. "$(dirname "$0")/town.sh"

# The trunk has 3,000 segments, with a lane to a house at each of its last 2,000 junctions. They
# apply in a scattered order. The last 500 are promised, and H1999 is at the trunk's far end.
write_town 'BEGIN {
  street("Road", "Depot", "T0", 10, "earth", "main")
  for (i = 0; i < 3000; i++) street("Trunk" i, "T" i, "T" i + 1, 10, "earth", "open")
  for (i = 0; i < 2000; i++) {
    street("Lane" i, "T" 1001 + i, "E" i, 10, "earth", "open")
    applicant("H" i, "E" (i * 777 + 776) % 2000, i < 1500 ? "" : "yes")
  }
}' -v has_promises=1

# A segment costs 4,500, so the promises need 1,57,50,000.
code=0
"$PROGRAM" streets.csv applicants.csv --budget 1,57,49,999.99 > plan.txt 2> err || code=$?
[ "$code" = 1 ] && [ ! -s plan.txt ] && grep -q 'cost 1,57,50,000.00$' err || { cat err; exit 1; }

# With 4,50,000 more, phase 1 connects the first 100 as well, and phase 2 the next 200.
"$PROGRAM" streets.csv applicants.csv --budget 1,62,00,000 --budget 9,00,000 > plan.txt
sed 's/ (main)//' plan.txt | awk '
  /^Trunk[0-9]/ && $8 == 1 { trunk_count++ }
  /^Lane/ {
    house = substr($9, 2) + 0
    if ($8 == (house < 100 || house >= 1500 ? 1 : house < 300 ? 2 : "later")) lane_count++
  }

  END {
    if (trunk_count == 3000 && lane_count == 2000) exit
    print "in the right phase: " trunk_count " of the trunk, and " lane_count " lanes"
    exit 1
  }'
