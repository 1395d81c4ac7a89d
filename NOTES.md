# Notes

## Open questions about the spec
- **Should a split piece that lies on a crease of the same fold be bad input too?** The owner settled
  the opposite fold (rule 9). With the same fold, the two count as one crease there, so a good vertex
  fails with an odd count. That's left as it is, since verdicts were to stay. It happens to this good
  pattern if its last crease is split at 5.0004,5.000064:

      sheet 0,0 10,0 10,10 0,10
      mountain 5,5 10,5
      mountain 5,5 0,5
      valley 5,5 10,4.2
      mountain 5,5 10,5.8

## Rules that must always hold
The margin is 1/100,000 of the sheet's size.

1. A vertex that breaks any of the four conditions never passes.
2. A vertex that meets all four is never failed, even if its angles were rounded a little.
3. No place where creases meet inside the sheet is overlooked, even where they only cross. But two
   creases that both pass within the margin of a vertex meet there, even if they're so nearly parallel
   that they really cross farther off.
4. A point on the paper's edge is never judged.
5. Every failure tells me which vertex it is, and gives a reason that's true of it.
6. I'm told "locally foldable" just when every vertex passes, and always with the warning that the
   whole sheet is unproven. So a box with no failures gets "Cannot fold flat" and exit code 1 if a
   vertex outside it fails.
7. The same sheet and creases get the same verdict, vertices and reasons as text, .cp or FOLD.
8. No crease in the pattern is silently dropped or given a guessed fold.
9. Guides, and how the boundary is ordered or split, never change an answer. But if an editor splits a
   crease at a guide, it's the pieces that are judged, and that has two limits:
   - A crease that's split into nothing but slivers is bad input.
   - A split piece that's longer than a sliver is a crease of its own. If it lies within the margin of
     the opposite fold, as it can at the tip of a narrow wedge, that's an overlap. If it lies on
     the same fold, the two count as one, and a good vertex can fail.
10. Every failing vertex in a box is listed, with the very line that it gets without the box.
11. No vertex outside the box is listed.
12. Crease ends within the margin of a vertex are judged together, whichever way the drawing is turned
    or mirrored. README.md gives the limit where other ends or the edge are close by.
13. A sliver that's split off a longer crease never gets a valid pattern refused, so long as a piece
    that's longer than a sliver is left. A crease of nothing but slivers is bad input. And a longer
    piece is a crease of its own, so it's an overlap if it's within the margin of the opposite fold.
14. A crease along the paper's edge is ignored, however the boundary is split.
15. A failure names every line or edge whose crease reaches its vertex, and names each just once.

## Other rules that a user would notice
- Two creases of the same kind that overlap are one crease. A mountain that overlaps a valley makes
  the pattern invalid. A crease with both ends on another overlaps it, at whatever angle.
- A crease that goes outside the sheet makes the pattern invalid. A sheet's size is the longer side of
  the box around it.
- A sliver may start up to one margin from its crease's end, but may not run back over the crease by
  more. One that carries on from several creases joins the one whose joint is clearest of other
  creases, and any that point the same way and are as well in line with it.
- A sheet counts as convex if no dent is deeper than 1/100,000 of its size.
- A point where one straight crease is continued by another counts as a vertex with two creases.
- If one of the ends that are joined into a vertex is on the paper's edge, so is that vertex.
- A crease passes through a vertex if it's within the margin of any of the ends that meet there.
- A crease and its slivers are judged as one straight crease, from tip to tip. If that misses a vertex
  that one of its pieces reaches, the failure names the piece but doesn't count it as a crease.
- The loose end of a crease is a vertex with one crease, and fails.
- Trailing zeros don't count as decimal places, so they never narrow the default tolerance.
- The tolerance also applies to "no wider than either neighbor".
- A line of a text or .cp pattern ends with LF, CR LF or CR.
- A pattern with no interior vertex is locally foldable.
- Failing vertices are listed in order of x and then y. Of an invalid pattern's mistakes, only one
  is reported.
- A vertex passes the final test if any order of its steps does. If none does, the reason describes
  what's left after always taking the wedge that's narrowest compared with its neighbors.
- A gap in a boundary is as wide as the shortest way across it, from one piece to another. A piece
  is a dent, or crosses the inside, if any point of it is over 1/100,000 of the size inside the
  smallest convex shape around all the pieces. A piece may have no length.
- A .cp line's type is one digit, and the format has no comments. A guide's line or edge has to be
  well formed like any other, but its coordinates have no limit.
- In FOLD, letters are capitals, and an index may be written as 2.0. Every listed point has to be well
  formed, even if no edge uses it. `frame_classes` may be missing or null, and is otherwise a list of
  strings. Giving it or one of the three lists twice is bad input, but other keys may repeat.
- A box's numbers are written like a pattern's, with no spaces, and may be as large as a float can.
- A vertex that's exactly 1/100,000 of the sheet's size beyond a box is in it, however floats round.
  That widens the margin by a billionth, plus 1e-15 of the vertex's coordinate.
