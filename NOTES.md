# Notes

## Open questions about the spec
- **Is the loose end of a crease a vertex?** The spec speaks of creases that meet, and a loose end
  meets nothing. Paper can't fold there, so it's judged as a vertex with one crease, and fails.
- **Does the tolerance apply to "no wider than either neighbor"?** It does here, or rounding would
  decide between wedges that were drawn equal.
- **May the default tolerance depend on the vertex?** Rules 1 and 2 pull apart where creases are
  short, since rounding their ends can turn them by more than 0.01 degrees. So the default grows
  there, as README.md says, and a real mistake that small passes too. `--tolerance` never grows.
  It errs both ways. A kink of 0.9 degrees passes beside a piece that's 1/10,000 of the sheet, and
  so does a whole circle that's drawn as 2,000 creases. A good vertex can fail if its creases are
  1/20,000 of the sheet, if 32 short ones are all rounded the worst way, or if they're written to six
  significant digits and not six places. The alternative is one fixed tolerance, or a line in the
  pattern that says how exact it is.
- **Should other projects be able to import the library?** Only files in src/ can, since the folder
  is a program and `stet add` refuses it. The alternative is to make it a package, which moves the
  command to src/flatfold/ and fixes which names are public.

## Rules that must always hold
1. A vertex that breaks any of the four conditions never passes.
2. A vertex that meets all four is never failed, even if its angles were rounded a little.
3. No place where creases meet inside the sheet is overlooked, even where they only cross.
4. A point on the paper's edge is never judged.
5. Every failure tells me which vertex it is, and gives a reason that's true of it.
6. I'm told "locally foldable" just when every vertex passes, and always with the warning that the
   whole sheet is unproven.

## Other rules that a user would notice
- Two creases of the same kind that overlap are one crease. A mountain that overlaps a valley makes
  the pattern invalid. A crease with both ends on another overlaps it, at whatever angle.
- A crease that goes outside the sheet makes the pattern invalid, and so does one that's no longer
  than 3/100,000 of the sheet's size. A sheet's size is the longer side of the box around it.
- A sheet counts as convex if no dent is deeper than 1/100,000 of its size.
- A crease that lies along the paper's edge is ignored.
- A point where one straight crease is continued by another counts as a vertex with two creases.
- A line of a pattern ends with LF, CR LF or CR.
- A pattern with no interior vertex is locally foldable.
- Failing vertices are listed in order of x and then y. Of an invalid pattern's mistakes, only one
  is reported.
- A vertex passes the final test if any order of its steps does. If none does, the reason describes
  what's left after always taking the wedge that's narrowest compared with its neighbors.
