#!/bin/sh
# Splits a colony of 5,000 segments and 2,000 applicants into five phases. Every segment is equally
# long, so nearly all choices tie, and the right answer can be worked out without a search.
set -eu
. "$(dirname "$0")/town.sh"

# A road of 1,000 segments has the main, with two lanes of two segments at each of its junctions.
# Each lane has a house at its end, and they apply in a scattered order.
write_town 'BEGIN {
  for (i = 0; i < 1000; i++) street("Road" i, "R" i, "R" i + 1, 10, "earth", "main")
  for (i = 0; i < 2000; i++) {
    street("Near" i, "R" int(i / 2), "M" i, 10, "earth", "open")
    street("Far" i, "M" i, "E" i, 10, "earth", "open")
    applicant("H" i, "E" i * 777 % 2000)
  }
}'

# A house costs 9,000. So 30,00,000 a phase connects the first 333, 666, 1,000, 1,333 and 1,666.
started=$(date +%s)
"$PROGRAM" streets.csv applicants.csv --budget 30,00,000 --budget 30,00,000 --budget 30,00,000 \
  --budget 30,00,000 --budget 30,00,000 > plan.txt
seconds=$(($(date +%s) - started))
[ "$seconds" -le 5 ] || { echo "five budgets took $seconds seconds"; exit 1; }

grep -qx 'Connected within the budgets: 1666 of 2000' plan.txt || { sed -n 3p plan.txt; exit 1; }
tr -d , < plan.txt | sed 's/ (main)//' | awk '
  function check(holds, rule) { if (!holds) { print "broken: " rule; is_broken = 1 } }

  NF == 0 { section = ""; next }
  section == "" { section = $1; getline; next }
  section == "Trenches" && $1 ~ /^Near/ { phase_at[$3] = $8 }
  section == "Trenches" && $1 ~ /^Far/ {
    cost_with_earlier = 9000 * (substr($9, 2) + 1)
    phase = int((cost_with_earlier + 2999999) / 3000000)
    check($8 == (phase > 5 ? "later" : phase), $9 " is connected in turn")
    check(phase_at[$2] == $8, "the whole lane to " $9 " is dug at once")
    house_count++
  }
  section == "Waiting" {
    check($1 == "H" 1666 + waiting_count++ && $3 == 9000, $1 " waits for one lane, in turn")
  }

  END {
    check(house_count == 2000 && waiting_count == 334, "everyone is listed")
    exit is_broken
  }'
