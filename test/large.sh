#!/bin/sh
# Plans a plant with 100 leaks and 500 sites twice, on all cores, and checks that the two reports
# are the same and that the numbers in them agree.
set -eu

awk -v size=200 -v east=199 -v north=197 -v deadline=120 -v winds=0 \
  -f "$(dirname "$0")/large_plant.awk" > plant.json

# Leaks at the downwind edge have no site to catch them, so the exit code is 1.
for name in first second; do
  code=0
  "$PROGRAM" plant.json --seed 9 > "$name" || code=$?
  [ "$code" = 1 ]
done
cmp first second

awk '/^Plan:/ { detectors = $2; total = $6; gsub(",", "", total) }
/^Covered/ { covered = $3 }
/^  S[0-9]/ { sites++; costs += $4 }
/^  L[0-9]/ { lines[$1]++; if ($5 == "s" && $4 < $2) in_time++ }
END {
  for (leak in lines) if (lines[leak] == 1) leaks++
  if (sites > 0 && sites == detectors && costs == total + 0 && leaks == 100 && in_time == covered) exit 0
  print "the report does not add up:", sites, detectors, costs, total, leaks, in_time, covered
  exit 1
}' first
