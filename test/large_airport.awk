# Prints an airport of 400 stands in 8 rows, 40 aircraft types of 43 corners each, and 400 obstacles,
# on map-grid coordinates. The stands take the headings in the input's lines, in turn. If given:
# - `types` is how many of the types to keep, and `pieces` how many to cut each of their edges into.
# - `roads` adds four roads of 3 km beside each row, as "straight" lines, one "open" line that winds
#   to and fro, or "solid" strips. The first is `road_gap` centimeters from the noses.
# - `turn` is a cosine, a sine and their denominator, by which the stops and obstacles are turned.
# - `apart` puts the stands in rows of 20 instead, that many centimeters apart, with `together` of
#   them at each place. Any roads are then the only obstacles.

function corner(x, y) { return sprintf("[%d, %d]", x, y) }

function on_map(x, y) {
  x = int(x / by[3])
  y = int(y / by[3])
  return corner(by[1] * x + by[2] * y, by[1] * y - by[2] * x)
}

function print_outline(half_span, length_cm,    n, half, i, j, x, y) {
  # Half of an outline, in thousandths of the half span and of the length.
  n = split("40 15 75 45 100 90 100 330 300 410 300 350 400 350 400 450 600 520 600 470 680 470 " \
    "680 550 980 650 1000 700 650 630 350 570 100 560 100 780 70 870 370 970 370 1000", half, " ")
  for (i = 1; i <= n / 2; i++) {
    x[i] = int(half[2 * i - 1] * half_span / 1000)
    x[n + 1 - i] = -x[i]
    y[i] = y[n + 1 - i] = -int(half[2 * i] * length_cm / 1000)
  }
  for (i = 0; i <= n; i++) {
    for (j = 0; j < pieces; j++) {
      printf "%s%s", i + j ? ", " : "[",
        corner(x[i] + (x[i + 1] - x[i]) * j / pieces, y[i] + (y[i + 1] - y[i]) * j / pieces)
    }
  }
  printf "]"
}

# Goes before each obstacle but the first.
function comma() { return obstacles++ ? "," : "" }

function print_road(name, outline) {
  printf "%s{\"name\": \"Road %d\", \"clearance\": 300, \"open\": %s, \"outline\": [%s]}\n",
    comma(), name, roads == "open" ? "true" : "false", outline
}

function eastward(y) { return on_map(49995000, y) ", " on_map(50295000, y) }
function westward(y) { return on_map(50295000, y) ", " on_map(49995000, y) }

function print_roads(row, y,    i) {
  if (roads == "open") {
    print_road(row, eastward(y) ", " westward(y + 1000) ", " eastward(y + 2000) ", " westward(y + 3000))
    return
  }
  for (i = 0; i < 4; i++) {
    print_road(4 * row + i, eastward(y) (roads == "solid" ? ", " westward(y + 500) : ""))
    y += 1000
  }
}

{ headings[NR - 1] = $0 }

END {
  if (!types) types = 40
  if (!pieces) pieces = 1
  if (!together) together = 1
  split(turn ? turn : "1 0 1", by, " ")

  print "{\"aircraft\": ["
  for (i = 0; i < types; i++) {
    printf "%s{\"name\": \"T%d\", \"clearance\": %d, \"outline\": ", i ? "," : "", i, i < 12 ? 450 : 750
    print_outline(1200 + 70 * i, 2600 + 115 * i + i * 379 % 700)
    print "}"
  }
  print "], \"stands\": ["
  for (i = 0; i < 400; i++) {
    x[i] = 50000000 + i % 50 * 5800 + i * 131 % 900
    y[i] = 570000000 + int(i / 50) * 20000
    if (apart) {
      x[i] = 50000000 + int(i / together) % 20 * apart
      y[i] = 570000000 + int(i / together / 20) * (apart + 1000)
    }
    printf "%s{\"name\": \"S%d\", \"stop\": %s, \"heading\": %s}\n", i ? "," : "", i,
      on_map(x[i], y[i]), headings[i % NR]
  }
  print "], \"obstacles\": ["
  for (i = 0; !apart && i < 400; i++) {
    printf "%s{\"name\": \"O%d\", \"clearance\": 300, \"outline\": [%s, %s, %s]}\n", comma(), i,
      on_map(x[i] - 1500, y[i] - i % 9 * 200), on_map(x[i] - 2500, y[i] + 900), on_map(x[i] - 900, y[i] + 999)
  }
  for (row = 0; roads && row < 8; row++) print_roads(row, y[50 * row] + road_gap)
  print "]}"
}
