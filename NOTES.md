# Notes

## Open questions about the spec
- **What is an "exact fractional rotation"?** It's taken to be a cosine and a sine that are both
  fractions, such as 4/5 and 3/5. A fraction of a full turn would make most distances irrational,
  and they couldn't be compared exactly.
- **May two outlines touch if both clearances are 0?** The distance would meet the clearance, but
  the safer reading is kept: outlines that touch or overlap always conflict.
- **Which spot is "the tightest"?** It's taken to be the allowed pairing with the least distance to
  spare, since that's the closest call that can really happen on the apron.
- **What is "nearby"?** It's taken to be closer than the required clearance plus a margin. The
  margin changes what's listed and drawn, and never what's allowed.

## Rules that must always hold
1. Two things are never allowed closer than the larger of their two clearances, not even by a
   rounding error.
2. Outlines that touch or cross, or of which one lies inside the other, are never allowed.
3. Nothing is refused that keeps its clearance, even if it has nothing to spare.
4. The short rules permit exactly the same pairings as the full table.
5. The closest points that are shown really are the closest, and no distance is shown as more than
   it is.
6. Parking an aircraft never changes its size or shape.
7. An airport file with a mistake in it gives an error that says where, and never a table.
