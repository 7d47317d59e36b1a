# Notes

## Open questions about the spec
None.

## Rules that must always hold
1. A pairing requires exactly the largest clearance of its two things and their stands, and is never
   allowed any closer, not even by a rounding error. So a stand's clearance may be smaller than an
   aircraft's or an obstacle's, but it never lowers the distance.
2. Outlines that touch or cross, or of which one lies inside the other, are never allowed, even if
   every clearance is 0. An open line has no inside, but it can lie inside an aircraft.
3. Every other pairing is allowed, even if it has nothing to spare.
4. The short rules permit exactly the same pairings as the full table.
5. The commands agree. `report`, `table`, `draw` and `check` require the same distance of the same
   pairing, whichever of its stands comes first, and `draw` warns of an aircraft exactly when the
   report says that its stand can't take it.
6. The closest points that are shown really are the closest, and no distance is shown as more than
   it is.
7. In a picture, the letter of the point that's further east is never west of the other letter.
8. Parking an aircraft never changes its size or shape.
9. An open line keeps off a stand exactly the types that its straight pieces would, if each were an
   obstacle of its own with the same clearance.
10. An airport file with a mistake in it gives an error that says where, and never a table.
11. A plan passes exactly when every visit has a stand that can take it, and no two hold, at the same
    moment, one stand or a pairing that the report's rules block.
12. A stand is offered exactly when moving that visit alone to it would leave that visit with no
    problem.
13. The order of a plan's rows never changes which visits clash or which stands are offered.
14. Ditto marks, each a lone `"` in its cell, never hide a visit.

## Other rules that a user would notice
### The airport file
- Names are case-sensitive, and distinct among aircraft, among stands and among obstacles. They
  can't be blank, begin or end with a space, such as a no-break space, or hold control characters.
  They're compared exactly, so two that only look alike are distinct.
- An unknown or repeated field is a mistake. Only the first mistake is reported.
- A corner that's repeated at once counts once, and a closed outline may end with its first corner.
  An aircraft needs at least three corners, and an obstacle at least one.
- `open` is `true` or `false`, which is the same as leaving it out. Any other value is a mistake,
  even `null`, and so is `open` on an aircraft or a stand. With one or two corners it changes nothing.
- A stand's `clearance` of 0 is the same as leaving it out. `null` is a mistake.
- Each number in a heading has at most 5,000 digits.

### The plan
- The header is the first row that isn't ignored, and ignored lines still count in the line numbers.
  A line of only spaces is blank. A plan with no header at all is a mistake on line 1.
- Cells aren't trimmed, and column names are case-sensitive. Other columns may share a name, or have
  none.
- A row is malformed if it has more or fewer cells than the header, a stray or unclosed quote, a CR
  that's neither quoted nor at the end of a line, or bytes that aren't UTF-8, even in a column that's
  ignored. A mistake is reported at the line that its row starts on.
- A time has every digit of `2027-03-01 06:30`, and no seconds. `24:00` is impossible, and every day
  has 24 hours.
- `check` reads the airport before it opens the plan, so a mistake in the airport is reported even
  if the plan can't be read. `-` for both is a wrong argument.

### What's printed
- `--margin` changes what's listed and drawn, and never what's allowed.
- Distances are shown rounded down to a millimeter, and coordinates to the nearest one.
- Where outlines touch, cross or nest, the distance is 0 and one point that both cover is given.
- Types of equal wingspan keep their order in the file.
- The rules for two stands are few, but not always the fewest possible, and they may overlap.
- `report`, `draw` and `check` quote a type's name if it has a space, a comma or a quote, and `check`
  does the same for a flight's or a stand's. They don't quote an obstacle's.
- The table is for programs, so a name such as `=1+1` isn't escaped for a spreadsheet.
- An open line is one obstacle, with at most one row for each stand and type, and one "too close to"
  line for each stand. It's `inside` if the aircraft covers all of it. Pictures show only its pieces.
- `draw` warns first of the aircraft that's named first, and of the obstacles in their order in the
  file. The exit code is still 0.
- Where both points fall in one character of a picture, A keeps it. B takes the next to the east if
  its exact point is further east than A's, however slightly, and otherwise the next to the west. If
  that's outside the frame, both letters move one character inward.

### The tightest spot
- It's the allowed pairing with the least distance to spare, as that's shown. A type that an obstacle
  keeps off a stand has no allowed pairing there, even if the table lists one beside another obstacle.
- In a tie, an obstacle comes before a neighbor, and then the stand that's earlier in the file. After
  that, it's the one that the table lists first.
- If no allowed pairing is nearby, the report says so and draws the conflict that misses by least.
  Outlines that touch or overlap aren't a miss, and are drawn only if every conflict is like that.
