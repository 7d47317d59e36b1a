# standclear

At a large airport, a wide aircraft on one parking stand can make its neighbors unusable. standclear
is a command for stand planners that works out, from the aircraft's outlines, which types each stand
can take and which may park beside each other. It reduces the conflicts to short blocking rules. It
also checks a stand plan, and offers free stands. Every decision is made in exact fractions.

## A first report
From the top of this project, build the program and ask for a report on the example airport:

    stet release -o out/standclear
    out/standclear report examples/pier.json

It prints this, followed by a close-up of A and B. The example's outlines and clearances are
illustrations, and not for real planning.

```
Aircraft types, narrowest first
  AT76, E190, A320, B752, B763, B789, B77W, A388

What each stand can take
  A1: AT76 to B752
    too close to Blast fence: B763 and up
  A2: AT76 to B789
    too close to Service road: B77W, A388
  A3L: AT76 to B77W
    too close to Service road: A388
  A3: any type
  A3R: any type
  A4: any type

Blocking rules
  B763, B789 on A2 blocks B752 and up on A3L
  B789 on A2 blocks B77W, A388 on A3
  any type on A3L blocks any type on A3
  E190 and up on A3L blocks B789 on A3R
  A320 and up on A3L blocks B752 and up on A3R
  B752 and up on A3L blocks A320 and up on A3R
  B789 on A3L blocks E190 and up on A3R
  any type on A3 blocks any type on A3R
  A388 on A3R blocks B789 and up on A4

Tightest spot
  B752 at A2 and B763 at A3L
  Allowed: 754.0 cm apart, and 750 cm is required, which leaves 4.0 cm
  A is (7502.0, -2901.0), on B752 at A2
  B is (8022.0, -3447.0), on B763 at A3L

  Overview, 106.5 m across, north up
  ┌────────────────────────────────────────────────────────────────────────┐
  │                 ⢠⢆                                                     │
  │                ⢠⠃⠈⡆                             ⢠⠚⢄                    │
  │                ⢸  ⡇                            ⢠⠃ ⠈⡆                   │
  │                ⢸  ⡇                            ⢸   ⡇                   │
  │                ⢸  ⡇                            ⢸   ⡇                   │
  │                ⢸  ⣇                            ⢸   ⡇                   │
  │             ⣀⠤⠊⠁   ⠉⠢⢄                         ⢸   ⡇                   │
  │          ⣀⠔⠊          ⠉⠢⢄                     ⡠⠜   ⠣⢄⡀                 │
  │       ⣀⠔⠊                ⠉⠒⢄⡀              ⡠⠔⠉       ⠈⠒⢄⡀              │
  │     ⡔⠉⣀⣀⡠⠤⠤⠒⠒⠊⠉⢹  ⡏⠉⠉⠒⠒⠢⠤⢄⣀⣀⠈⠒⡄         ⡠⠔⠉             ⠈⠒⢄⡀           │
  │     ⠉⠉         ⢸  ⡇         ⠉⠉A     ⢀⡠⠔⠉                   ⠈⠒⠤⡀        │
  │                ⢸  ⡇             ⠂⢀⡠⠒⠁   ⣀⣀⠤⠤⠔⠒⠊⢹   ⡏⠑⠒⠒⠤⠤⣀⣀   ⠈⠑⠤⡀     │
  │                ⢸  ⡇              B⠤⠤⠒⠒⠉⠉       ⢸   ⡇       ⠉⠉⠑⠒⠢⠤⢼     │
  │                ⢸  ⡇                            ⢸   ⡇                   │
  │               ⡠⠊  ⠑⠢⡀                          ⢸   ⡇                   │
  │             ⡔⠉      ⠈⠢⡄                        ⢸   ⡇                   │
  │             ⠓⠒⠉⠉⠉⠉⠉⠉⠑⠒⠃                        ⢸   ⡇                   │
  │                                              ⢀⠔⠊   ⠉⠢⡀                 │
  │                                            ⡠⠔⠁       ⠈⠑⢄               │
  │                                            ⠧⠤⠔⠒⠒⠒⠒⠒⠒⠒⠒⠤⠼               │
  └────────────────────────────────────────────────────────────────────────┘
```

A *pairing* is an aircraft on a stand, beside an obstacle or an aircraft on another stand. It's allowed
if the outlines are apart by at least the larger of their two clearances, and by the clearance of
each of its stands that has one. Outlines that touch or cross, or lie one inside the other, conflict.
A stand can take a type that's allowed beside every obstacle, and two such aircraft may park together
unless a rule blocks them.

A rule works both ways. "AT76 to B752" and "B763 and up" follow the order at the top of the report,
and include their ends. In a rule, they and "any type" cover only the types that the stand can take.

A pairing is *nearby* if it has less than `--margin` centimeters to spare, 500 by default. The report
looks among those for its tightest spot.

## The other commands
    out/standclear table examples/pier.json --margin 200      # every nearby pairing, as CSV
    out/standclear draw examples/pier.json A2 B752 A3L B763   # two aircraft on their stands
    out/standclear draw examples/pier.json A4 A388 "Pier A"   # an aircraft and an obstacle
    out/standclear check examples/pier.json examples/morning.csv  # the visits that have a problem
    out/standclear heading 36.87                              # prints {"cos": "4/5", "sin": "3/5"}

`table` lists the nearby pairings, with the distance, its exact square and the two closest points. It
compares two stands only on the types that each can take, and among those, a pairing that isn't
listed is allowed. **Read all of a stand's obstacle rows to know whether it can take a type,** since
one that's `allowed` beside one obstacle may be too close to another.

`draw` judges the two that it's given. Before that, it warns of each obstacle that keeps a drawn
aircraft off its stand, so `draw examples/pier.json A1 A388 A3 A388` begins:

    Warning: A1 can't take A388: too close to Blast fence

## The airport file
```json
{
  "aircraft": [{"name": "dart", "clearance": 450, "outline": [[0, 0], [1800, -3700], [-1800, -3700]]}],
  "stands": [
    {"name": "1", "stop": [0, 0], "heading": {"cos": "4/5", "sin": "3/5"}},
    {"name": "R1", "stop": [6500, 0], "heading": {"cos": "1", "sin": "0"}, "clearance": 600}
  ],
  "obstacles": [{"name": "fence", "clearance": 300, "outline": [[-5000, 600], [5000, 600]]}]
}
```
- Lengths are whole centimeters that fit in 32 bits. x runs east and y runs north.
- An aircraft's outline is drawn facing north, and its `[0, 0]` is put on the stand's stop point.
  It's a mistake if all its corners are more than 1000 cm north of `[0, 0]`, and likewise for south,
  east or west. **A smaller misplacement isn't noticed,** and the answers are then for the aircraft
  where it's drawn. An obstacle may lie anywhere.
- A heading turns it clockwise, as on a compass. The squares of `cos` and `sin` must add up to
  exactly 1. `heading` finds such a pair within 0.0005° of any angle.
- A stand may have its own `clearance`, as when it has no docking guidance. Like any clearance, it's
  0 to 2147483647. Every command then requires at least that distance between an aircraft on that
  stand and each obstacle or aircraft beside it. If both stands have one, the larger counts.
- A stand's clearance only ever raises the distance. If an aircraft or an obstacle in the pairing
  has a larger one, that's still required.
- An outline may be concave, but can't cross or touch itself. An obstacle may also be a line of two
  corners or a single point, and `obstacles` may be left out. Three or more corners make a
  closed, solid outline.
- An obstacle with `"open": true` is instead the line through its corners, such as a fence with
  bends. The last corner isn't joined back to the first, so end a perimeter fence with its first
  corner. Either way it has no inside, and it may cross, touch or run back along itself.

## Checking a stand plan
A plan is comma-separated UTF-8, as a spreadsheet saves it. This is examples/morning.csv:
```
flight,type,stand,on,off
XA1,B789,A2,2027-03-01 06:30,2027-03-01 08:00
XA2,B752,A3L,2027-03-01 08:05,2027-03-01 09:00
XA3,B763,A1,2027-03-01 10:00,2027-03-01 11:30
XA4,A320,,2027-03-01 07:00,2027-03-01 08:30
XA5,E190,A1,2027-03-01 06:00,2027-03-01 07:15
```
The header names those five columns once each, in any order. Other columns, blank lines and rows of
empty cells are ignored. Each row is a visit, and an empty stand means that it isn't allocated yet.
Times have no zone, and may have `T` for the space.

Don't use a lone `"` as a ditto mark, since two of them would join their rows into one. In any
column, a quoted cell is a mistake if its text holds a line break (LF or CR LF), and also begins with
a comma or a line break. That goes for the header too, and for a row that's otherwise blank.

`out/standclear check examples/pier.json examples/morning.csv --buffer 10` prints:
```
Line 2: XA1, B789 on A2, 2027-03-01 06:30 to 2027-03-01 08:00
  clashes with line 3: XA2, B752 on A3L: 596.6 cm apart, and 750 cm is required
  could use: A4

Line 3: XA2, B752 on A3L, 2027-03-01 08:05 to 2027-03-01 09:00
  clashes with line 2: XA1, B789 on A2: 596.6 cm apart, and 750 cm is required
  could use: A1, A3, A3R, A4

Line 4: XA3, B763 on A1, 2027-03-01 10:00 to 2027-03-01 11:30
  too close to Blast fence
  could use: A2, A3L, A3, A3R, A4

Line 5: XA4, A320 with no stand, 2027-03-01 07:00 to 2027-03-01 08:30
  could use: A4

Visits with a problem: 4 of 5
```
- A visit has a problem if it has no stand, its stand can't take it, or it clashes.
- It holds its stand from `on` up to, but not including, `off` plus `--buffer`, which is 0 (the
  default) to 1440 minutes.
- Two visits clash if at some moment they hold one stand, or a pairing that isn't allowed. A visit
  on a stand that can't take it is still there, and clashes like any other.
- `could use` lists every stand where the visit would have no problem if it alone were moved there,
  or else the line is `no stand is free`. Two visits may be offered the same stand, as A4 is here, so
  check again after a move.

`check` has these limits:
- **Write the times in UTC.** A plan in local time can pass wrongly when the clocks go forward.
- **A plan that's cut short may still be valid, and pass.**
- **A flight's name links nothing.** One flight on two stands at once can pass, and a towed aircraft
  can clash with itself under a buffer.

## Standard input and exit codes
Give `-` as a file to read standard input. For `check`, either file may be `-`, but not both.

| Code | Meaning |
|-|-|
| 0 | The command succeeded. A conflict in a report, a table or a drawing isn't an error. |
| 1 | The airport or the plan has a mistake. A plan's error names the line, as in "plan line 7". |
| 2 | An argument is wrong, or a file can't be read. |
| 3 | Output was lost. But `--help` to a full disk exits with 101, and not 3. |
| 4 | `check` found a visit that has a problem. |

## What's proved, and what's tested
Proved, for every airport once its file has been read, whether its obstacles are solid or open:
- **A pairing is allowed if and only if** the outlines don't touch or cross, no part of either is
  inside the other, and no point on one is nearer to the other than the largest clearance of the two
  and their stands. That's about all of each outline, and not just its corners (`may_coexist` in
  src/pairing.stet).
- **What's found for a nearby pairing is true.** If the outlines are apart, the two points lie on
  them, the squared distance is exactly theirs, and no two points are closer. If they're said to
  meet, the point is on both. If one is said to be inside, all of it is, and so is the point.
- **A stand takes exactly the types that are allowed beside every obstacle.** For any other type, the
  obstacles that are found to be too close are exactly those that it conflicts with.
- **`draw`'s warnings use the same test.** It finds exactly the obstacles that the aircraft conflicts
  with, in order, so it finds none if and only if the stand can take it.
- **An open line is compared as its own pieces,** with none from its last corner back to its first.
  An aircraft is allowed beside it if and only if it would be allowed beside each straight piece,
  taken as an obstacle with the same clearance (src/proofs/pieces.stet).
- **The search misses no nearby pairing.** Any that it skips is allowed, with the whole margin to
  spare. For `report`, that covers the first 500 cm of the margin, and so every conflict.
- **The rules that are worked out for two stands block exactly the pairings that aren't allowed.**
- **Each aircraft is compared with its own outline,** turned by the stand's heading and moved to its
  stop. That keeps every distance between its corners.
- **No aircraft is accepted that's all more than 1000 cm north, south, east or west of its `[0, 0]`.**
  That nearer ones are accepted is only tested.
- **Nothing is allowed nearer to an aircraft than its own clearance, or than its stand's.**
- **A pairing has the same required distance and verdict whichever stand comes first**
  (src/proofs/stands.stet).

Proved, for every plan and buffer once the plan has been read (src/apron.stet, src/proofs/apron.stet):
- **A plan passes if and only if** every visit has a stand that can take it, and at no moment do two
  hold one stand, or a pairing that isn't allowed. "Can take" and "allowed" mean just what they do
  for the report, above.
- **The visits that are found to have a problem are exactly those that do,** and the clashes that are
  found for each are exactly its own, in the plan's order. A clash always goes both ways.
- **A stand is offered if and only if** moving that visit alone to it would leave it with no problem.
  Taking one offer never gives a problem to a visit that had none.
- **The order of the rows never changes** which visits clash or have a problem, or which stands are
  offered.

Where the proofs stop:
- Apart from where an aircraft's outline may lie, they begin after the file is read. They end before
  anything is put into words or printed.
- Between two stands, the search and the rules cover only the types that each can take. A type that
  an obstacle keeps off a stand is in none of its rules, even if it would hit a neighbor.
- For `report`, `table` and `draw`, the steps above are proved, but joining them is only tested. That
  includes going through every two stands that the search finds, and looking up what `draw` is given.
- For `check`, the reasons are only tested: which obstacles it names, and the distances for a clash.
- "Inside" means that the outline isn't an open line, and a ray going east passes through an odd
  number of its edges. It's proved that nothing beyond a box around the outline is inside it, and
  that a straight path can't get in or out without meeting it. That every enclosed point counts as
  inside is only tested.
- A point is one whose coordinates are fractions.
- They rely on the claims of Stet's own libraries, such as its big integers, and they don't say that
  the program never panics.

Checked on every call:
- A distance in millimeters is the exact one rounded down, so outlines that are too close never seem
  to have room. The library's square root isn't proved, so the program checks each answer, and
  would stop at a wrong one.

Only tested:
- Printing the report and the table: the wording of the stands, the "too close to" lines and the
  rules, the table's rows and verdicts, that only nearby pairings are listed and each once, and
  picking the tightest spot. On generated airports of up to 40 stands in no order, both are read
  back and compared with a separate, plain model of the geometry.
- Finding a tightest spot that has 500 cm or more to spare. On generated airports with many ties,
  the report is compared with the one that measuring every nearby pairing gives.
- Printing `draw`'s warnings: their wording, and that each drawn aircraft gets its own, in order.
  One aircraft's lines are compared with the same model, on the same airports.
- That `report`, `table`, `draw` and `check` print the same required distance. Each is compared with
  the same model, on airports where some stands have a clearance, and `draw` with either stand first.
- Printing `check`'s answer: the wording and order of the blocks, their obstacles and offers, and
  the reason for each clash. On generated airports and plans, the whole answer is compared with the
  same model, and whether the plan passes is compared with the report's printed rules.
- Reading `--buffer` and a plan, with its times and line numbers, and refusing a plan with a mistake.
  That ditto marks never hide a visit is tried on generated plans.
- Reading a stand's `clearance`, and taking a missing one as 0.
- Reading `open`, dropping a repeated corner, and that `open` changes nothing for one or two corners.
- Refusing an outline that meets itself, which is compared with that model on every ring of three to
  five corners on a 3 × 3 grid, and on some longer ones.
- That a picture's letters are in the order of their points, from west to east.
- The rest of reading the file, the order of the types, the exit codes, `heading`, the rest of `draw`,
  rounding coordinates, and the pictures.

## Time and memory
An airport of 400 stands and 40 types, with 230,000 nearby pairings, takes about a second on four
cores and 270 MB (test/large.sh). Time grows about in step with the outlines' detail
(test/growth.sh). Memory is about 400 bytes for each corner of each type on each stand, so with
aircraft of 500 corners in place of 43, such an airport takes about 6 seconds and 3.2 GB. It takes
about as long at any angle to the grid (test/angles.sh).

A generous margin can make the table very long and slow, but `report` takes seconds with any margin
(test/margins.sh). It adds little there, unless every pairing within the usual margin conflicts,
which about doubles the time.

Checking a week of 10,000 visits at the airport of test/large.sh takes about a second and 300 MB, even
if most have a problem. Each visit's times are compared with every other's, so 100,000 take about 16
seconds.
