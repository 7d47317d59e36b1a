# Notes

## Open questions about the spec
- **What is an "exact fractional rotation"?** It's taken to be a cosine and a sine that are both
  fractions, such as 4/5 and 3/5. A fraction of a full turn would make most distances irrational,
  and they couldn't be compared exactly.
- **May two outlines touch if both clearances are 0?** The distance would meet the clearance, but
  the safer reading is kept: outlines that touch or overlap always conflict.
- **Which spot is "the tightest"?** It's taken to be the allowed pairing with the least distance to
  spare, since that's the closest call that can really happen on the apron.
- **What is "nearby"?** It's taken to be closer than the required clearance plus a margin. The
  margin changes what's listed and drawn, and never what's allowed.
- **Should `draw` warn of a type that can't use its stand?** It judges only the two that it's given.
  In the example, `draw … A1 A388 A3 A388` says "Allowed", though an A388 on A1 crosses the blast
  fence. It could add a line for each obstacle that rules either aircraft out.
- **Is a fence with a bend needed?** Three or more corners always make a closed, solid outline, so a
  bent or perimeter fence refuses every stand within it. Today each straight piece has to be an
  obstacle of its own. The file could mark an obstacle as an open line.
- **Will the table be opened in a spreadsheet?** It's taken to be for programs, so names aren't
  escaped, and a spreadsheet would run one such as `=1+1` as a formula. Escaping would change the
  names that other programs read.

## Rules that must always hold
1. Two things are never allowed closer than the larger of their two clearances, not even by a
   rounding error.
2. Outlines that touch or cross, or of which one lies inside the other, are never allowed.
3. Nothing is refused that keeps its clearance, even if it has nothing to spare.
4. The short rules permit exactly the same pairings as the full table.
5. The closest points that are shown really are the closest, and no distance is shown as more than
   it is.
6. Parking an aircraft never changes its size or shape.
7. An airport file with a mistake in it gives an error that says where, and never a table.

## Other rules that a user would notice
- Distances are shown rounded down to a millimeter, and coordinates to the nearest one.
- The tightest spot is chosen by the spare distance as it's shown. In a tie, an obstacle comes
  before a neighbor, and then the stand that's earlier in the file.
- If no allowed pairing is nearby, the report says so and draws the conflict that misses by least.
  Outlines that touch or overlap aren't a miss, and are drawn only if every conflict is like that.
- A type that an obstacle keeps off a stand isn't compared with that stand's neighbors, so it's in
  no rule. The table may list it as allowed beside another obstacle, but the report doesn't count
  that as an allowed pairing when it looks for the tightest spot.
- Where outlines touch, cross or nest, the distance is 0 and one point that both cover is given.
- The rules for two stands are few, but not always the fewest possible, and they may overlap.
- Types of equal wingspan keep their order in the file. A type's name is quoted in the report if it
  has a space, a comma or a quote.
- Names are case-sensitive, and distinct among aircraft, among stands and among obstacles. They
  can't be blank, begin or end with a space, such as a no-break space, or hold control characters.
  They're compared exactly, so two that only look alike are distinct.
- An unknown or repeated field in the file is a mistake. Only the first mistake is reported.
- A corner that's repeated at once counts once, and an outline may end with its first corner.
- An aircraft needs at least three corners. Each number in a heading has at most 5,000 digits.
