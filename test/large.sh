#!/bin/sh
# Plans a large neighborhood, and checks the printed report against the input files, without any of
# the program's own code. Set SIDE and HOUSES to try another size.
set -eu
. "$(dirname "$0")/town.sh"

# A square grid of streets, with the main along a third of one edge.
write_town '
  function below(n) { seed = seed * 16807 % 2147483647; return seed % n }
  function block(x, y, to_x, to_y,   status, metres) {
    if (to_x == side || to_y == side) return
    status = to_y == 0 && x < side / 3 ? "main" : below(6) == 0 ? "forbidden" : "open"
    metres = sprintf("%d.%02d", 20 + below(70), below(100))
    street("S" (++count), "J" x "_" y, "J" to_x "_" to_y, metres, surfaces[1 + below(5)], status)
  }
  BEGIN {
    seed = 2027
    split("earth gravel paver bitumen concrete", surfaces)
    for (y = 0; y < side; y++) for (x = 0; x < side; x++) { block(x, y, x + 1, y); block(x, y, x, y + 1) }
    for (i = 1; i <= houses; i++) applicant("H" i, "J" below(side) "_" below(side))
  }' -v side="${SIDE:-70}" -v houses="${HOUSES:-1500}"

"$PROGRAM" streets.csv applicants.csv > plan.txt
tr -d , < plan.txt | sed 's/ (main)//' > plain.txt

awk '
  function check(holds, rule) { if (!holds) { print "broken: " rule; is_broken = 1 } }
  function hundredths(text) { sub(/\./, "", text); return text + 0 }
  function root(j) { while (j in joined) { if (joined[j] in joined) joined[j] = joined[joined[j]]; j = joined[j] }; return j }
  function join(a, b) { a = root(a); b = root(b); if (a != b) joined[a] = b }

  FS == "," && FNR == 1 { next }
  FILENAME == "streets.csv" {
    ends[$1] = $2 " " $3; cm[$1] = hundredths($4); surface[$1] = $5; status[$1] = $6
    if ($6 != "forbidden") join($2, $3)
    if ($6 == "main") { has_gas[$2] = has_gas[$3] = 1; join($2, "main") }
    next
  }
  FILENAME == "applicants.csv" { home[$1] = $2; next }

  NF == 0 { section = ""; next }
  section == "" { section = $1; getline; next }
  section == "Trenches" {
    check(status[$1] == "open" && (ends[$1] == $2 " " $3 || ends[$1] == $3 " " $2), $1 " is an open street")
    check(($2 in has_gas) && !($3 in has_gas), $3 " has one path to the main")
    has_gas[$3] = 1
    dug[surface[$1]] += cm[$1]
    upstream[$3] = $2; serves[$3] = $7
  }
  section == "Not" { is_listed[$1] = 1; listed_count++ }
  section == "Lengths" && $1 != "Total" {
    check(hundredths($3) == dug[$1], "the length of " $1 " adds up")
    cost += dug[$1] * $2
  }
  section == "Costs" { printed[$1] = hundredths($NF) }

  END {
    if (is_broken) exit 1  # The trenches may form a loop, and then this walk would never end.
    for (h in home) for (j = home[h]; j in upstream; j = upstream[j]) downstream[j]++
    for (j in upstream) {
      check(downstream[j] > 0, "the trench to " j " serves someone")
      check(serves[j] == downstream[j], "the trench to " j " serves " downstream[j] ", as printed")
    }
    for (h in home) {
      can_reach = root(home[h]) == root("main")
      check((home[h] in has_gas) == can_reach && (h in is_listed) != can_reach, h " has gas or is listed")
    }
    check(listed_count > 0, "the input has someone who is cut off")
    check(cost > 0 && printed["New"] == cost, "each segment is charged once")
    check(printed["New"] < 0.95 * printed["Old"], "rerouting saves over 5%")
    exit is_broken
  }' FS=, streets.csv applicants.csv FS=' ' plain.txt
