# standclear

At a large airport, a wide aircraft on one parking stand can make its neighbors unusable. standclear
is a command for stand planners that works out, from the aircraft's outlines, which types each stand
can take and which may park beside each other. It reduces the conflicts to short blocking rules. It
also checks a stand plan, and offers free stands. Every decision is made in exact fractions.

## A first report
From the top of this project, build the program and ask for a report on the example airport:

    stet release -o out/standclear
    out/standclear report examples/pier.json

The report reads as follows, and ends with a close-up of A and B. The example's outlines and clearances
are illustrations, and not for real planning.

```
Aircraft types, narrowest first
  AT76, E190, A320, B752, B763, B789, B77W, A388

What each stand can take
  A1: AT76 to B752
    too close to Blast fence: B763 and up
  A2: AT76 to B789
    too close to Service road: B77W, A388
  A3L: AT76 to B77W
    too close to Service road: A388
  A3: any type
  A3R: any type
  A4: any type

Blocking rules
  B763, B789 on A2 blocks B752 and up on A3L
  B789 on A2 blocks B77W, A388 on A3
  any type on A3L blocks any type on A3
  E190 and up on A3L blocks B789 on A3R
  A320 and up on A3L blocks B752 and up on A3R
  B752 and up on A3L blocks A320 and up on A3R
  B789 on A3L blocks E190 and up on A3R
  any type on A3 blocks any type on A3R
  A388 on A3R blocks B789 and up on A4

Tightest spot
  B752 at A2 and B763 at A3L
  Allowed: 754.0 cm apart, and 750 cm is required, which leaves 4.0 cm
  A is (7502.0, -2901.0), on B752 at A2
  B is (8022.0, -3447.0), on B763 at A3L

  Overview, 106.5 m across, north up
  ┌────────────────────────────────────────────────────────────────────────┐
  │                 ⢠⢆                                                     │
  │                ⢠⠃⠈⡆                             ⢠⠚⢄                    │
  │                ⢸  ⡇                            ⢠⠃ ⠈⡆                   │
  │                ⢸  ⡇                            ⢸   ⡇                   │
  │                ⢸  ⡇                            ⢸   ⡇                   │
  │                ⢸  ⣇                            ⢸   ⡇                   │
  │             ⣀⠤⠊⠁   ⠉⠢⢄                         ⢸   ⡇                   │
  │          ⣀⠔⠊          ⠉⠢⢄                     ⡠⠜   ⠣⢄⡀                 │
  │       ⣀⠔⠊                ⠉⠒⢄⡀              ⡠⠔⠉       ⠈⠒⢄⡀              │
  │     ⡔⠉⣀⣀⡠⠤⠤⠒⠒⠊⠉⢹  ⡏⠉⠉⠒⠒⠢⠤⢄⣀⣀⠈⠒⡄         ⡠⠔⠉             ⠈⠒⢄⡀           │
  │     ⠉⠉         ⢸  ⡇         ⠉⠉A     ⢀⡠⠔⠉                   ⠈⠒⠤⡀        │
  │                ⢸  ⡇             ⠂⢀⡠⠒⠁   ⣀⣀⠤⠤⠔⠒⠊⢹   ⡏⠑⠒⠒⠤⠤⣀⣀   ⠈⠑⠤⡀     │
  │                ⢸  ⡇              B⠤⠤⠒⠒⠉⠉       ⢸   ⡇       ⠉⠉⠑⠒⠢⠤⢼     │
  │                ⢸  ⡇                            ⢸   ⡇                   │
  │               ⡠⠊  ⠑⠢⡀                          ⢸   ⡇                   │
  │             ⡔⠉      ⠈⠢⡄                        ⢸   ⡇                   │
  │             ⠓⠒⠉⠉⠉⠉⠉⠉⠑⠒⠃                        ⢸   ⡇                   │
  │                                              ⢀⠔⠊   ⠉⠢⡀                 │
  │                                            ⡠⠔⠁       ⠈⠑⢄               │
  │                                            ⠧⠤⠔⠒⠒⠒⠒⠒⠒⠒⠒⠤⠼               │
  └────────────────────────────────────────────────────────────────────────┘
```

A *pairing* is an aircraft on a stand, beside an obstacle or an aircraft on another stand. It's allowed
if the outlines are apart by at least the larger of their two clearances, and by the clearance of
each of its stands that has one. Outlines that touch or cross, or lie one inside the other, conflict.
A stand can take a type that's allowed beside every obstacle, and two such aircraft may park together
unless a rule blocks them.

A rule works both ways. "AT76 to B752" and "B763 and up" follow the order at the top of the report,
and include their ends. In a rule, they and "any type" cover only the types that the stand can take.

A pairing is *nearby* if it has less than `--margin` centimeters to spare, 500 by default. The report
looks among those for its tightest spot.

## The other commands
    out/standclear table examples/pier.json --margin 200      # every nearby pairing, as CSV
    out/standclear draw examples/pier.json A2 B752 A3L B763   # two aircraft on their stands
    out/standclear draw examples/pier.json A4 A388 "Pier A"   # an aircraft and an obstacle
    out/standclear check examples/pier.json examples/morning.csv  # the visits that have a problem
    out/standclear heading 36.87                              # prints {"cos": "4/5", "sin": "3/5"}

`table` lists the nearby pairings, with the distance, its exact square and the two closest points. It
compares two stands only on the types that each can take, and among those, a pairing that isn't
listed is allowed. **Read all of a stand's obstacle rows to know whether it can take a type,** since
one that's `allowed` beside one obstacle may be too close to another.

`draw` judges the two that it's given. Before that, it warns of each obstacle that keeps a drawn
aircraft off its stand, so `draw examples/pier.json A1 A388 A3 A388` begins:

    Warning: A1 can't take A388: too close to Blast fence

## The airport file
```json
{
  "aircraft": [{"name": "dart", "clearance": 450, "outline": [[0, 0], [1800, -3700], [-1800, -3700]]}],
  "stands": [
    {"name": "1", "stop": [0, 0], "heading": {"cos": "4/5", "sin": "3/5"}},
    {"name": "R1", "stop": [6500, 0], "heading": {"cos": "1", "sin": "0"}, "clearance": 600}
  ],
  "obstacles": [{"name": "fence", "clearance": 300, "outline": [[-5000, 600], [5000, 600]]}]
}
```
- Lengths are whole centimeters that fit in 32 bits. x runs east and y runs north.
- An aircraft's outline is drawn facing north, and its `[0, 0]` is put on the stand's stop point.
  It's a mistake if all its corners are more than 1000 cm north of `[0, 0]`, and likewise for south,
  east or west. **A smaller misplacement isn't noticed,** and the answers are then for the aircraft
  where it's drawn. An obstacle may lie anywhere.
- A heading turns it clockwise, as on a compass. The squares of `cos` and `sin` must add up to
  exactly 1. `heading` finds such a pair within 0.0005° of any angle.
- A stand may have its own `clearance`, as when it has no docking guidance. Like any clearance, it's
  0 to 2147483647. Every command then requires at least that distance between an aircraft on that
  stand and each obstacle or aircraft beside it. If both stands have one, the larger counts.
- A stand's clearance only ever raises the distance. If an aircraft or an obstacle in the pairing
  has a larger one, that's still required.
- An outline may be concave, but can't cross or touch itself. An obstacle may also be a line of two
  corners or a single point, and `obstacles` may be left out. Three or more corners make a
  closed, solid outline.
- An obstacle with `"open": true` is instead the line through its corners, such as a fence with
  bends. The last corner isn't joined back to the first, so end a perimeter fence with its first
  corner. Either way it has no inside, and it may cross, touch or run back along itself.

## Checking a stand plan
A plan is comma-separated UTF-8, as a spreadsheet saves it. This is examples/morning.csv:
```
flight,type,stand,on,off
XA1,B789,A2,2027-03-01 06:30,2027-03-01 08:00
XA2,B752,A3L,2027-03-01 08:05,2027-03-01 09:00
XA3,B763,A1,2027-03-01 10:00,2027-03-01 11:30
XA4,A320,,2027-03-01 07:00,2027-03-01 08:30
XA5,E190,A1,2027-03-01 06:00,2027-03-01 07:15
```
The header names those five columns once each, in any order. Other columns, blank lines and rows of
empty cells are ignored. Each row is a visit, and an empty stand means that it isn't allocated yet.
Times have no zone, and may have `T` for the space.

Don't use a lone `"` as a ditto mark, since two of them would join their rows into one. In any
column, a quoted cell is a mistake if its text holds a line break (LF or CR LF), and also begins with
a comma or a line break. That goes for the header too, and for a row that's otherwise blank.

`out/standclear check examples/pier.json examples/morning.csv --buffer 10` prints:
```
Line 2: XA1, B789 on A2, 2027-03-01 06:30 to 2027-03-01 08:00
  clashes with line 3: XA2, B752 on A3L: 596.6 cm apart, and 750 cm is required
  could use: A4

Line 3: XA2, B752 on A3L, 2027-03-01 08:05 to 2027-03-01 09:00
  clashes with line 2: XA1, B789 on A2: 596.6 cm apart, and 750 cm is required
  could use: A1, A3, A3R, A4

Line 4: XA3, B763 on A1, 2027-03-01 10:00 to 2027-03-01 11:30
  too close to Blast fence
  could use: A2, A3L, A3, A3R, A4

Line 5: XA4, A320 with no stand, 2027-03-01 07:00 to 2027-03-01 08:30
  could use: A4

Visits with a problem: 4 of 5
```
- A visit has a problem if it has no stand, its stand can't take it, or it clashes.
- It holds its stand from `on` up to, but not including, `off` plus `--buffer`, which is 0 (the
  default) to 1440 minutes.
- Two visits clash if at some moment they hold one stand, or a pairing that isn't allowed. A visit
  on a stand that can't take it is still there, and clashes like any other.
- `could use` lists every stand where the visit would have no problem if it alone were moved there,
  or else the line is `no stand is free`. Two visits may be offered the same stand, as A4 is here, so
  check again after a move.

`check` has these limits:
- **Write the times in UTC.** A plan in local time can pass wrongly when the clocks go forward.
- **A plan that's cut short may still be valid, and pass.**
- **A flight's name links nothing.** One flight on two stands at once can pass, and a towed aircraft
  can clash with itself under a buffer.

## Standard input and exit codes
Give `-` as a file to read standard input. For `check`, either file may be `-`, but not both.

| Code | Meaning |
|-|-|
| 0 | The command succeeded. A conflict in a report, a table or a drawing isn't an error. |
| 1 | The airport or the plan has a mistake. A plan's error names the line, as in "plan line 7". |
| 2 | An argument is wrong, or a file can't be read. |
| 3 | Output was lost. But `--help` to a full disk exits with 101, and not 3. |
| 4 | `check` found a visit that has a problem. |

## What's proved, and what's tested
The proofs begin once the files have been read, apart from where an aircraft's outline may lie, and end
before anything is put into words. These hold for every airport, plan and buffer:
- **A pairing is allowed exactly when the rule above says so,** for the whole of both outlines, and
  whichever stand comes first. The closest points, squared distance or overlap that's found is true.
- **Each thing is compared as it's drawn.** Parking only turns and moves an aircraft, and an open line
  allows just what its straight pieces would. No aircraft is accepted that's all more than 1000 cm to
  one side of its `[0, 0]`.
- **A stand takes exactly the types that are allowed beside every obstacle.** The obstacles that are
  found too close, for the report or for `draw`'s warnings, are exactly those that conflict.
- **The rules for two stands block exactly the pairings that aren't allowed,** and the search misses no
  nearby pairing. For `report`, that covers the first 500 cm of the margin, and so every conflict.
- **A plan passes exactly when no visit has a problem,** and the visits with a problem, their clashes
  and their offers are exactly those described above, in any order of the rows. Taking one offer never
  gives a problem to a visit that had none.

Between two stands, the search and the rules cover only the types that each can take, so a type that's
kept off a stand is in none of its rules, even if it would hit a neighbor. In the proofs, a point's
coordinates are fractions. They rely on the claims of Stet's libraries, such as its big integers, and
don't say that the program never panics. The library's square root isn't proved, so the program checks
on every call that a distance was rounded down, and would stop at a wrong one.

The rest is only tested, much of it against a separate, plain model on generated airports and plans:
- **Reading the files and the arguments** is tested, which includes accepting what's valid and refusing
  every other mistake, such as an outline that meets itself or ditto marks that hide a visit.
- **Joining the proved steps** is tested for `report`, `table` and `draw`. That includes going through
  every two stands that the search finds, listing only nearby pairings and each once, looking up what
  `draw` is given, and picking the tightest spot or finding one with 500 cm or more to spare.
- **All that's worded or printed** is tested: the rules, the table's rows, the warnings, the required
  distances, the order of the types, rounded coordinates, the pictures, `heading` and the exit codes.
  So are `check`'s reasons, which are the obstacles that it names and the distances for a clash.
- **That every enclosed point counts as inside an outline** is tested. To the proofs, a point is inside
  if the outline isn't open, and a ray going east passes through an odd number of its edges.

## Time and memory
An airport of 400 stands and 40 types, with 230,000 nearby pairings, takes about a second on four
cores and 270 MB (test/large.sh). Time grows about in step with the outlines' detail
(test/growth.sh). Memory is about 400 bytes for each corner of each type on each stand, so with
aircraft of 500 corners in place of 43, such an airport takes about 6 seconds and 3.2 GB. It takes
about as long at any angle to the grid (test/angles.sh).

A generous margin can make the table very long and slow, but `report` takes seconds with any margin
(test/margins.sh). It adds little there, unless every pairing within the usual margin conflicts,
which about doubles the time.

Checking a week of 10,000 visits at the airport of test/large.sh takes about a second and 300 MB, even
if most have a problem. Each visit's times are compared with every other's, so 100,000 take about 16
seconds.
