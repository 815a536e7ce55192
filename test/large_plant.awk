# Prints a plant with 100 leaks and 500 sites, for large.sh and large_rose.sh.
#
# size       the grid's number of columns and of rows
# east north how many of those the leaks and sites are scattered over
# deadline   in seconds
# winds      the number of winds in the rose, or 0 for one `wind`
function cell(n) { return sprintf("{\"column\":%d,\"row\":%d}", n * 37 % east, n * 61 % north) }

BEGIN {
  printf "{\"grid\":{\"columns\":%d,\"rows\":%d,\"cell_m\":2},\n", size, size
  printf "\"alarm_mg_per_m3\":10,\"deadline_s\":%d,\n", deadline
  if (winds == 0) {
    print "\"wind\":{\"from_degrees\":250,\"speed_m_per_s\":3},"
  } else {
    print "\"winds\":["
    for (i = 0; i < winds; i++)
      printf "%s{\"name\":\"W%d\",\"percent\":%d.25,\"from_degrees\":%d,\"speed_m_per_s\":3}\n", i ? "," : "", i, 8 + i, 45 * i
    print "],"
  }
  print "\"leaks\":["
  for (i = 0; i < 100; i++)
    printf "%s{\"name\":\"L%d\",\"cell\":%s,\"rate_g_per_s\":%d}\n", i ? "," : "", i, cell(i + 900), 5 + i % 70
  print "],\"sites\":["
  for (i = 0; i < 500; i++)
    printf "%s{\"name\":\"S%d\",\"cell\":%s,\"cost\":%d}\n", i ? "," : "", i, cell(i), 500 + i * 53 % 499
  print "]}"
}
