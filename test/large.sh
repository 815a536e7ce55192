#!/bin/sh
# Plans a plant with 100 leaks and 500 sites twice, on all cores, and checks that the two reports
# are the same and that the numbers in them agree.
set -eu

awk 'function cell(n) { return sprintf("{\"column\":%d,\"row\":%d}", n * 37 % 199, n * 61 % 197) }
BEGIN {
  print "{\"grid\":{\"columns\":200,\"rows\":200,\"cell_m\":2},\"alarm_mg_per_m3\":10,"
  print "\"wind\":{\"from_degrees\":250,\"speed_m_per_s\":3},\"deadline_s\":120,\"leaks\":["
  for (i = 0; i < 100; i++)
    printf "%s{\"name\":\"L%d\",\"cell\":%s,\"rate_g_per_s\":%d}\n", i ? "," : "", i, cell(i + 900), 5 + i % 70
  print "],\"sites\":["
  for (i = 0; i < 500; i++)
    printf "%s{\"name\":\"S%d\",\"cell\":%s,\"cost\":%d}\n", i ? "," : "", i, cell(i), 500 + i * 53 % 499
  print "]}"
}' > plant.json

# Leaks at the downwind edge have no site to catch them, so the exit code is 1.
for name in first second; do
  code=0
  "$PROGRAM" plant.json --seed 9 > "$name" || code=$?
  [ "$code" = 1 ]
done
cmp first second

awk '/^Plan:/ { detectors = $2; total = $6; gsub(",", "", total) }
/^Covered/ { covered = $3 }
/^  S[0-9]/ { sites++; costs += $4 }
/^  L[0-9]/ { lines[$1]++; if ($5 == "s" && $4 < $2) in_time++ }
END {
  for (leak in lines) if (lines[leak] == 1) leaks++
  if (sites > 0 && sites == detectors && costs == total + 0 && leaks == 100 && in_time == covered) exit 0
  print "the report does not add up:", sites, detectors, costs, total, leaks, in_time, covered
  exit 1
}' first
