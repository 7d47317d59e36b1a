# Reviews

## 2027-01-07, at 2c0a8fe
I found one bug, which is in speed. I saw no wrong verdict, rule, clash or offer, and no panic.

### Bug: an airport with long roads takes minutes if it lies at an angle to the map's grid
**Input.** Take large.json and week.csv as test/large.sh writes them (400 stands, 40 types, 10,000
visits), and run the script below. It gives the aircraft 516 corners, and adds 32 straight lines
such as the edges of roads and taxiways. No line is near enough to an aircraft to be in the table.
It writes that airport twice: square to the grid, and turned by about 37°, with no distance changed.

```python
import json
a = json.load(open("large.json"))
for t in a["aircraft"]:  # 43 corners become 516
    o = t["outline"]
    t["outline"] = [[p[j] + (q[j] - p[j]) * k // 12 for j in (0, 1)]
                    for p, q in zip(o, o[1:] + o[:1]) for k in range(12)]
for i in range(32):  # four straight lines of 3 km between each two rows
    y = 570005000 + i // 4 * 20000 + i % 4 * 1000
    a["obstacles"].append({"name": f"Road {i}", "clearance": 300,
                           "outline": [[49995000, y], [50295000, y]]})
for name, c, s in (("square", 5, 0), ("slanted", 4, 3)):
    def turn(p):
        x, y = p[0] // 5, p[1] // 5
        return [c * x + s * y, c * y - s * x]
    heading = {"cos": f"{c}/5", "sin": f"{s}/5"}
    stands = [{**t, "stop": turn(t["stop"]), "heading": heading} for t in a["stands"]]
    obstacles = [{**o, "outline": list(map(turn, o["outline"]))} for o in a["obstacles"]]
    json.dump({**a, "stands": stands, "obstacles": obstacles}, open(name + ".json", "w"))
```

**Right answer.** Both should take seconds. They're the same airport, and few real ones are square to
the grid. README.md gives about 6 seconds for this size and detail, and the ticket that added `check`
says that such a week "should take seconds".

**What it did,** on four cores:

| Airport | `report` | `table` | `check` with week.csv |
|-|-|-|-|
| square.json | 3.7 s | 3.0 s | 2.1 s |
| slanted.json | **60 s** | **59 s** | **108 s** (7 minutes of processor time) |
| slanted.json without the 32 lines | 2.7 s | 2.8 s | 2.0 s |

All three have the same blocking rules and the same answer to the plan. With aircraft of only 43
corners, turning the airport still takes `report` from 0.3 s to 4.9 s, and `check` from 0.6 s to 9.8 s.

### For the owner to decide
I saw each of these, but don't count them as bugs, since they're documented or could be wanted.
- **A stand's clearance can't lower the distance.** With 300 on the stand and 450 on the type, 400 cm
  is a conflict. That's the safe reading, and is NOTES.md's open question.
- **A plan can pass wrongly on the night that clocks go forward.** One visit leaves A1 at
  `2027-03-28 01:55` and the next comes at `03:00`. That passes with `--buffer 30`, though in central
  Europe they're five minutes apart. Should README.md ask for UTC?
- **The table can be misread where a stand can't take a type.** For examples/pier.json it has
  `A1,A388,,Pier A,allowed`, and no row for that A388 beside a B789 on A2, which it crosses. A program
  has to read all of a stand's obstacle rows first.
- **A lone `"` as a ditto mark hides visits** in a plan that's typed by hand. With one in the `note`
  column of each of two clashing rows, the second row becomes part of the first one's note. That's
  valid CSV, and the answer is `Visits with a problem: 0 of 1`.
- **Names can mislead.** `A1` is accepted beside `A1` with a zero-width space in it, and a stand named
  `=1+1` goes into the table as a spreadsheet formula.
- **A very long plan takes minutes.** On large.json, 100,000 visits took 13 s, and a year of 300,000
  took 133 s. Detailed aircraft need much memory, too: about 3 GB in the runs above.
- **A picture's letters can be the wrong way round.** If A and B fall in one character, B is put to
  the west. So the overview of `draw examples/pier.json A3L B763 A3R B77W` has B on the B763's side,
  though it's the B77W's point. The coordinates are right.

### Tried, with nothing found
- 2,000 generated airports and plans against a separate exact model in Python: the table, the
  report's stands, rules and tightest spot, `draw`'s warnings and verdict, and all of `check`'s answer.
  They had stand clearances, exact ties, nested outlines, open lines, coordinates near the 32-bit
  limits, the least and greatest margins and buffers, and visits across a new year or a leap day.
- Airport files that were empty, cut short, doubled or had a byte-order mark; repeated and misspelled
  fields; odd numbers, fractions and names; and the edges of `heading` and `--margin`.
- Plans with CR LF, CR, a byte-order mark, UTF-16, stray quotes, cells of several lines, a row inside a
  note, repeated rows and headers, and impossible times. Also a full disk, and `table` piped to `check`.
- 20,000 more obstacles, headings of nearly 5,000 digits, and 10,000 visits within one morning.

## 2027-01-07, at 0ac4784
This looked where the review above didn't. I found one more bug in speed, which is the smaller of
the two. The one above is still open. I saw no wrong verdict, rule, clash, offer or picture.

### Bug: `report` takes minutes with a generous `--margin`, which it tells the user to try
**Input.** Take large.json as test/large.sh writes it, and spread its 400 stands out:

```python
import json
a = json.load(open("large.json"))
for i, stand in enumerate(a["stands"]):
    stand["stop"] = [i % 20 * 11000, i // 20 * 12000]
json.dump({**a, "obstacles": []}, open("roomy.json", "w"))
```

`report roomy.json` draws no tightest spot, and says "A larger --margin looks further." Nothing says
how much larger, and `--help` offers up to 100000000000. Try a kilometer, `--margin 100000`.

**Right answer.** The report, in seconds. It shows just one spot, so once a margin reaches that spot,
a larger one changes nothing in it. README.md gives about a second for an airport of this size, and
doesn't say that a margin costs time.

**What it did,** on four cores. In each row, the two reports are the same byte for byte.

| Airport | A margin that's enough | `--margin 100000` |
|-|-|-|
| roomy.json | 0.4 s, with 5000 | **124 s** (8 minutes of processor time) |
| large.json | 0.3 s, with the default | **108 s** |

### For the owner to decide
I saw each of these with examples/pier.json, but don't count them as bugs.
- **A plan that's cut short can pass.** With `stand` as the last column, a B789 on A2 clashes with a
  B763 on `A3L`. Without the file's last two bytes that stand is `A3`, and the plan passes. It's
  still valid CSV. Should a last row with no line ending be warned of?
- **A flight's name links nothing.** One flight on both A1 and A4 at the same time passes. A B789
  that's towed from A2 to A3L at 07:00 clashes with itself under `--buffer 10`. Both follow the rules.
- **An outline may lie far from its own `[0, 0]`,** as one from a drawing program might. With the A388
  drawn 200 m too far south, the report says that A1 can take it, with no warning.
- **`--help` to a full disk exits with 101,** where README.md gives 3 for lost output. It does say
  that it couldn't write.

### Tried, with nothing found
- 1,200 pictures, read back dot by dot against a separate model, for missing or extra lines, scale
  and letters. They had any heading, open lines, far pairs and coordinates near the 32-bit limits.
- "Inside", which README.md says is partly only tested: 300 solid mazes with a small aircraft in each
  cell, and level with their corners, where the answer was known beforehand.
- 300 airports against themselves mirrored, reordered and with outlines drawn from another corner or
  backwards, with names such as `any type`, `a,b` and `Ил 76`. Also airports with no types or stands.
- `heading` on over 1,500 angles, including the edges of its 0.0005°. All were exact, and within it.
- Files reached by links, named pipes, `/dev/stdin` and odd names; closed, slow and non-blocking
  streams; odd arguments; and one core against four.
- Times from the year 0000 to 9999, plans with 16,384 columns, a million empty rows or a note of two
  million lines, two plans joined, corners of the wrong shape, and an airport file of 300 MB.
- At 400 stands: 200 types, round terminals of 5,000 corners, headings worked out from floats, and a
  week with `--buffer 1440`. None took over 5 seconds.
