# Prints a plan for large_airport.awk: a week of 10,000 visits, with a tenth unallocated. Each stand
# has 25 in turn, of any of the first `types`.

function clock(minute) {
  return sprintf("2027-03-%02d %02d:%02d", 1 + minute / 1440, minute % 1440 / 60, minute % 60)
}

function below(n) { seed = seed * 16807 % 2147483647; return seed % n }

BEGIN {
  seed = 1
  print "flight,type,stand,on,off"
  for (i = 0; i < 10000; i++) {
    on = i % 25 * 400 + below(200)
    print "F" i ",T" below(types) "," (i % 10 ? "S" int(i / 25) : "") "," clock(on) "," clock(on + 45 + below(140))
  }
}
