# Prints an airport whose outlines are as detailed as a drawing program's. It has a row of `stands`
# in the crook of an L-shaped terminal of about `terminal_corners` corners, and `types` of aircraft,
# each of about `aircraft_corners` corners. With `fence_corners`, an open line of about that many
# goes around all the stands, just clear of the tails.

function distance(x, y) { return sqrt(x * x + y * y) }

# Prints the ring through the points "x y x y …", with each edge cut into short pieces.
function print_outline(points, corners,    n, at, i, j, around, pieces, across, along) {
  n = split(points, at, " ")
  at[n + 1] = at[1]
  at[n + 2] = at[2]
  for (i = 1; i < n; i += 2) around += distance(at[i + 2] - at[i], at[i + 3] - at[i + 1])
  for (i = 1; i < n; i += 2) {
    across = at[i + 2] - at[i]
    along = at[i + 3] - at[i + 1]
    pieces = 1 + int(corners * distance(across, along) / around)
    for (j = 0; j < pieces; j++) {
      printf "%s[%d, %d]", (i + j > 1 ? ", " : "["), at[i] + across * j / pieces,
        at[i + 1] + along * j / pieces
    }
  }
  print "]"
}

BEGIN {
  print "{\"aircraft\": ["
  for (type = 0; type < types; type++) {
    tip = 2700 - 40 * type
    printf "%s{\"name\": \"T%d\", \"clearance\": 750, \"outline\": ", type ? "," : "", type
    print_outline("0 0 300 -500 300 -2000 " tip " -3600 " tip " -3900 300 -3300 300 -6000 " \
      "-300 -6000 -300 -3300 -" tip " -3900 -" tip " -3600 -300 -2000 -300 -500", aircraft_corners)
    print "}"
  }

  print "], \"stands\": ["
  heading = "{\"cos\": \"399/401\", \"sin\": \"40/401\"}"
  for (stand = 0; stand < stands; stand++) {
    printf "%s{\"name\": \"S%d\", \"stop\": [%d, 0], \"heading\": %s}\n", stand ? "," : "", stand,
      stand * 5800 + stand * 131 % 500, heading
  }

  east = stands * 5800
  print "], \"obstacles\": [{\"name\": \"Terminal\", \"clearance\": 450, \"outline\": "
  print_outline("-9000 900 " east " 1000 " east " 9000 -20000 9000 -20000 -30000 -9000 -30000",
    terminal_corners)
  if (fence_corners) {
    print "}, {\"name\": \"Fence\", \"clearance\": 300, \"open\": true, \"outline\": "
    print_outline("-21000 -7000 " east " -7000 " east " 9900 -21000 9900", fence_corners)
  }

  print "}]}"
}
