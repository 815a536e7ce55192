#!/bin/sh
# Plans a plant with 100 leaks, 500 sites and eight winds, on all cores and then on one, and checks
# that the two reports are the same and that the numbers in them agree.
set -eu

awk -v size=60 -v east=59 -v north=53 -v deadline=15 -v winds=8 \
  -f "$(dirname "$0")/large_plant.awk" > plant.json

# A leak at an edge has no site to catch it when the wind blows that way, so the exit code is 1.
code=0
"$PROGRAM" plant.json --seed 9 > first || code=$?
[ "$code" = 1 ]
code=0
STET_CORES=1 "$PROGRAM" plant.json --seed 9 > second || code=$?
[ "$code" = 1 ]
cmp first second
grep -qx 'Winds: 8, making up 94.00% of the year.' first

# The last "Detected so far" is the mean of the leaks' percentages, each of which was rounded down.
awk 'function number(text) { gsub("[,%]", "", text); return text + 0 }
/^Plan:/ { detectors = $2; total = number($6) }
/^Covered/ { covered = $3 }
/^  S[0-9]/ {
  sites++; costs += $4
  if (number($5) != costs || number($6) < mean || $7 !~ /^L/) wrong++
  mean = number($6)
}
/^  L[0-9]/ {
  lines[$1]++
  if ($5 == "s") { if ($4 < $2) in_time++; percents += 94 }
  else { if (number($4) > number($5) || number($5) >= 94) wrong++; percents += number($4) }
}
END {
  for (leak in lines) if (lines[leak] == 1) leaks++
  gap = mean - percents / 100
  if (sites > 0 && sites == detectors && costs == total && leaks == 100 && in_time == covered \
    && !wrong && -0.01 < gap && gap < 0.01) exit 0
  print "the report does not add up:", sites, detectors, costs, total, leaks, in_time, covered, wrong, gap
  exit 1
}' first
