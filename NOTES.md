# Notes

## Rules that must always hold
The margin is 1/100,000 of the sheet's size. README.md gives the fine limits of rules 2, 3 and 8.

1. A vertex that breaks any of the four conditions never passes.
2. A vertex that meets all four is never failed, even if its angles were rounded a little.
3. No place where creases meet inside the sheet is overlooked, even where they only cross. Crease ends
   within the margin of a vertex are judged together, whichever way the drawing is turned or mirrored.
4. A point on the paper's edge is never judged, and a crease along the edge is ignored.
5. Every failure says which vertex it is, and gives a reason that's true of it. It names every line or
   edge whose crease reaches that vertex, and names each just once.
6. A pattern is called "locally foldable" just when every vertex passes, with or without a box, and
   always with the warning that the whole sheet is unproven.
7. The same sheet and creases get the same verdict, vertices and reasons as text, .cp or FOLD.
8. Guides, and how the boundary is ordered or split, never change an answer. If an editor splits a
   crease, it's the pieces that are judged, and a sliver never gets a valid pattern refused, so long as
   a longer piece of its crease is left.
9. No crease in the pattern is silently dropped or given a guessed fold.
10. A box lists every failing vertex that's in it, with the very line that it gets without the box, and
    lists no vertex outside it.

## Other rules that a user would notice
- Two creases of the same kind that overlap are one crease, though a failure names both. A mountain that
  overlaps a valley makes the pattern invalid. A crease with both ends on another overlaps it, at
  whatever angle.
- A crease that goes outside the sheet makes the pattern invalid.
- The loose end of a crease is a vertex with one crease, and fails. A point where one straight crease
  is continued by another is a vertex with two.
- A group of ends is one vertex if no two are over twice the margin apart, and no other end is that close
  to them. It's placed at an end that has the rest within the margin, or else at their average.
- Otherwise, ends only join if steps of up to one margin lead from one to the other. The same goes for
  a group that touches the edge, a group in which three creases end at exactly one point, and two
  joints in straight creases that run side by side. Ends that such steps join are too strung out if two
  are over twice the margin apart, and they aren't all on the edge.
- If one of the ends that are joined into a vertex is on the paper's edge, so is that vertex.
- A crease passes through a vertex if it's within the margin of any of the ends that meet there.
- A sliver may have no length. It may start up to one margin from its crease's end, but may not run back
  over the crease by more. One that carries on from several creases joins the one whose joint is clearest
  of other creases, and any that point the same way and are as well in line with it.
- A crease and its slivers are judged as one straight crease, from tip to tip, so their joints aren't
  vertices. A failure at one end names the slivers at that end too. If the straight crease misses a vertex
  that one of its pieces reaches, the failure names the piece but doesn't count it as a crease.
- For the default tolerance, a crease counts as rounded at the last decimal place that any of its
  coordinates uses, and by no more than a millionth of the sheet's size.
- The tolerance also applies to "no wider than either neighbor".
- If no order of the final test's steps finishes, the reason describes what's left after always taking
  the wedge that's narrowest compared with its neighbors.
- A pattern with no interior vertex is locally foldable.
- Failing vertices are listed in order of x and then y. Of an invalid pattern's mistakes, only one
  is reported.
- A line of a text or .cp pattern ends with LF, CR LF or CR.
- A gap in a boundary is as wide as the shortest way across it, from one piece to another. A piece
  is a dent, or crosses the inside, if any point of it is over one margin inside the smallest convex
  shape around all the pieces. A piece may have no length.
- A .cp line's type is one digit, and the format has no comments. A guide's line or edge has to be
  well formed like any other, but its coordinates have no limit.
- In FOLD, letters are capitals, and an index may be written as 2.0. Every listed point has to be well
  formed, even if no edge uses it. `frame_classes` may be missing or null, and is otherwise a list of
  strings. Giving it or one of the three lists twice is bad input, but other keys may repeat.
- A FOLD point may have a third number if that's 0. Other keys and further frames are ignored, and
  vertices are found from the geometry, whichever points the file lists.
- A box's corners may come in either order. Its numbers are the pattern's own coordinates, with no spaces,
  and may be as large as a float can, so it may reach past the sheet or miss it.
- A second `--box` is bad input, and so is a bad pattern, even if its mistake is outside the box.
- If the only failures are outside the box, the report says so.
- A vertex that's exactly one margin beyond a box is in it, however floats round. That widens the
  margin by a billionth, plus 1e-15 of the vertex's coordinate.
