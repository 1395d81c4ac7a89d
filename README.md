# flatfold

A library, with a small command, that checks whether each interior vertex of an origami crease
pattern can fold flat. **It never shows that the whole sheet folds flat:** even if every vertex
passes, distant layers might collide.

## The command

    stet build
    tmp/main patterns/fish-base.txt

prints

    Locally foldable (2 interior vertices, none failing). The whole sheet is unproven: distant layers might still collide.

and `tmp/main patterns/mistakes.txt` names each failing vertex, the lines of the file whose creases
reach it, and the first condition that it breaks:

    vertex (2, 2) on lines 3, 6: the number of creases is odd (3)
    vertex (6, 2) on lines 3, 9, 10: alternate angles sum to 225 and 135 degrees, not 180
    vertex (11, 2) on lines 3, 13: mountains (2) and valleys (2) don't differ by two
    vertex (16, 2) on lines 3, 16, 17, 18, 19: no wedge can be folded away with 4 creases left: the narrowest (26.565051 degrees) lies between two mountains
    Cannot fold flat (4 interior vertices, 4 failing).

Each line is named once, in ascending order. Two lines that draw the same crease are both named.

A file whose name ends in `.cp` or `.fold`, in any letter case, is read in that format, and any other
as text. With no file, it reads text from standard input. `--format cp`, `--format fold` or
`--format text` overrides those. It exits with 0 if the pattern is locally foldable, 1 if a vertex
fails, 2 for bad input and 3 if the output was lost.

## One part of a pattern

`--box X1,Y1,X2,Y2` lists and counts only the vertices in an upright box, in any format:

    tmp/main patterns/mistakes.txt --box 4,1,13,3

prints

    vertex (6, 2) on lines 3, 9, 10: alternate angles sum to 225 and 135 degrees, not 180
    vertex (11, 2) on lines 3, 13: mountains (2) and valleys (2) don't differ by two
    Cannot fold flat (2 interior vertices in the box, 2 failing).

- The numbers are two opposite corners, in either order and in the pattern's own coordinates. The box
  may reach past the sheet, or miss it.
- A vertex counts if it's no more than 1/100,000 of the sheet's size beyond the box, in x and in y. So
  a failure's position, given twice as in `--box 6,2,6,2`, picks out that vertex.
- There can only be one box, so giving `--box` twice is bad input.
- The box cuts nothing, and bad input outside it is still bad input.
- "Locally foldable" and exit code 0 still mean that every vertex of the pattern passes. If the only
  failures are outside the box, the command exits with 1, and says so:

      Cannot fold flat (1 interior vertex in the box, none failing). At least one vertex outside the box fails.

## Patterns

    # A square that's folded in half twice.
    sheet 0,0 10,0 10,10 0,10
    valley   0,5 10,5
    valley   5,0 5,5
    mountain 5,5 5,10

- `sheet` lists the corners of any convex shape, in order. Its coordinates are in any unit, from
  -1000000 to 1000000, and it's at least 0.01 across.
- The margin is 1/100,000 of the sheet's size. Points within it of each other, of a crease or of the
  edge are taken to be on it. So on a sheet that's 1 across, write at least six decimal places.
- `mountain` and `valley` give the two ends of a crease. You needn't split creases where they meet,
  since vertices are found wherever they end, touch or cross. But two creases that both pass within
  the margin of a vertex meet there, even if they're so nearly parallel that they really cross farther
  off. That crossing isn't judged by itself.
- Ends that are each within the margin of a vertex are judged together, though they may be twice that
  far apart. So a group of ends is one vertex if no two are over twice the margin apart, and no other
  end is that close to them. It's placed at an end that has the rest within the margin, or else at
  their average.
- Otherwise, ends only join if steps of up to one margin lead from one to the other. The same goes for
  a group that touches the edge, a group in which three creases end at exactly one point, and two
  joints in straight creases that run side by side. If such steps join ends that are over twice the
  margin apart, and not all on the edge, the pattern is refused as too strung out. So keep different
  vertices over four margins apart, if they're loosely drawn.
- A piece that's no longer than three margins, even one with no length, is a sliver. It's part of a
  longer crease of the same fold if it carries on from that crease's end, and stays within the margin
  of its line. So is a row of such slivers. Their joint isn't a vertex, and a failure at that end of the
  crease names the slivers' lines too. Any other sliver is bad input.
- Splitting a crease can get a good pattern refused in two ways. A crease that's split into nothing but
  slivers is bad input. And a piece that's longer than a sliver is a crease of its own, so if it lies
  within the margin of the opposite fold, as it can at the tip of a narrow wedge, that's an overlap.
- A crease that stays within the margin of the edge all the way is ignored, however the list of corners
  or the boundary divides that side.
- Angles count as equal within 0.01 degrees. Rounding can turn short creases by more than that, so
  their vertex is allowed more, up to 1 degree. With six places, that starts where four creases are
  about 1/20 of the sheet's size, and covers them down to 1/1,500. A crease counts as rounded at the
  last decimal place that any of its coordinates uses, and by no more than a millionth of the sheet's
  size. So write its coordinates to the same place. Trailing zeros don't count, since they may be
  padding, so 0.499900000000 is checked no more strictly than 0.4999. For a stricter check, use
  `--tolerance`.
- That default errs both ways. A real mistake within it passes, such as a kink of 0.9 degrees beside
  a piece that's 1/10,000 of the sheet, or a whole circle that's drawn as 2,000 creases. A good vertex
  can fail if its creases are 1/20,000 of the sheet, if 32 short ones are all rounded the worst way,
  or if they're written to six significant digits and not six places.
- `--tolerance DEGREES` sets one tolerance for every vertex, from 0.000001 to 1. It never grows.

## .cp and FOLD files

All of the above about creases, limits and tolerances holds for these too. Here is the same square as
a .cp file, with a guide along one diagonal:

    1 0 0 10 0
    1 10 0 10 10
    1 10 10 0 10
    1 0 10 0 0
    3 0 5 10 5
    3 5 0 5 5
    2 5 5 5 10
    4 0 0 10 10

Each line is `TYPE X1 Y1 X2 Y2`. Type 1 is a piece of the paper's boundary, 2 a mountain, 3 a valley,
and 0 or 4 a guide. And here it is as a FOLD file:

    {
      "vertices_coords": [[0,0], [10,0], [10,10], [0,10], [0,5], [10,5], [5,0], [5,5], [5,10]],
      "edges_vertices": [[0,1], [1,2], [2,3], [3,0], [4,5], [6,7], [7,8], [0,2]],
      "edges_assignment": ["B", "B", "B", "B", "V", "V", "M", "F"]
    }

`B` is boundary, `M` a mountain, `V` a valley, and `F` or `J` a guide. A point may have a third number
if that's 0. Any other letter is bad input, including `U` for unassigned, and so is `foldedForm` among
`frame_classes`. Other keys and further frames are ignored. Failures and errors name edges by their
index from 0, as in `vertex (2, 2) on edges 0, 5`.

- Boundary pieces may come in any order and direction, be split anywhere, and repeat or overlap.
  Together they must draw the whole outline of one convex sheet, and nothing else. A gap or a dent
  may be 1/100,000 of the sheet's size, which is the longer side of the box around them.
- Guides aren't folded, make no vertex, and may be anywhere. A crease that the editor split at a guide
  is two creases that meet there, unless one is a sliver. Close to the tip of a wedge that's under 20
  degrees, a longer piece can lie within the margin of the next crease, and so overlap or meet it. So a
  guide can get a good pattern refused, in either of the two ways above. If the next crease has the same
  fold, the piece counts as one with it, and a good vertex can fail.
- Vertices are found from the geometry, whichever points the file lists.

patterns/fish-base.cp and patterns/map-fold.fold are two more examples.

## The library

From a file in src/:

```stet
import ./format { parse }
import ./report { reason }
import ./verdict { check }

fn main() {
  pattern = parse("sheet 0,0 2,0 2,2 0,2\nvalley 0,0 1,1")
  match check(pattern, tolerance: 0.001) {
    :locally_foldable_sheet_unproven => Console.print("every vertex passes")
    :not_foldable(failures) => for failure in failures {
      Console.print("{failure.at.x},{failure.at.y}: {reason(failure.flaw)}")
    }
  }
}
```

For an editor's file, call `parse(text, :cp)` or `parse(text, :fold)`. `format_of(name)` chooses by a
file's name. A FOLD pattern's `lines` are its edges' indexes, and `report` calls them edges if it's
given `numbering: format.numbering`. `report_in_box(verdict, pattern, box)` narrows the report to an
`UprightBox`, from src/box.stet.

To skip the text, build a `Pattern(Sheet(corners), creases)`, from src/pattern.stet and
src/sheet.stet, where `Sheet.from_outline(pieces)` takes loose pieces of boundary. To judge one vertex
by its angles, use `Vertex.of(wedges)` and its `flaw(tolerance)`, from src/vertex.stet.

## What's proved, and what's only tested

A wedge is the paper between two neighboring creases at a vertex. The four conditions are an even
number of creases, alternate wedges that sum to 180 degrees, mountains and valleys that differ in
number by two, and the final test in SPEC.md. That test folds away narrow wedges one at a time, and
passes if some order of those steps leaves two creases of the same fold. Angles are compared within
the tolerance.

Proved, for any vertex's angles and folds, at any tolerance:
- A vertex passes if and only if it meets all four conditions, and judging it always ends without a
  panic. In particular, it can't pass with a wedge of over 180 degrees plus the tolerance, or with
  three or more creases that all fold the same way.
- Making a vertex from any list of wedges never panics.
- A good vertex still passes when its wedges are rounded, if the tolerance is larger by as much as
  their changes add up to.
- A failure's reason is true of its vertex. For the final test, that means that no order of steps
  finishes, that one order leads to the creases that are left, and that the narrowest wedge among
  those lies between two folds of the same kind.

Proved, for the vertices that are found in a pattern. Finding them and their creases is only tested,
so **the verdict on a drawing isn't proved**:
- A place where creases were found to meet is judged if and only if it was found to be inside the
  sheet, and off its edge.
- Of the creases that were found there, one is only left out if it was found to overlap another of the
  same fold. The rest keep their folds, and the wedges are the angles between them.
- The verdict is locally foldable if and only if each of those vertices meets the conditions. Otherwise
  it lists each one that doesn't with a true reason, and no other.
- A failure's lines or edges are in ascending order, and none is there twice.
- The report starts with "Locally foldable" if and only if that's the verdict, and then it ends with the
  warning about the whole sheet. That holds with a box too.

Proved, for any box, whichever two opposite corners are given:
- A vertex counts as in the box if it's no more than a small margin beyond it, in x and in y. It
  doesn't if it's over 1.02 times that margin beyond it.
- The report is narrowed to just the failures in the box. They keep their order, and are worded as
  they are without the box.

Proved, for a .cp or FOLD file that's accepted:
- Every FOLD edge is read, and so is every .cp line that isn't blank.
- A FOLD edge is read as a mountain if and only if its letter is `M`, and as a valley if and only if
  it's `V`.
- When what was read is sorted into creases and outline, the creases are just the mountains and
  valleys, each with its own fold, ends and number. The outline is just the boundary, so what was read
  as a guide is in neither.

Only tested:
- Finding where creases meet, measuring their directions and overlaps, and passing those on. It uses
  floating point. Turned and rounded drawings are followed from their text to their wedges, folds and
  verdict, and compared with exact geometry and with a model that stacks real layers of paper.
- That ends which are scattered within the margin of a vertex are judged together, turned or mirrored.
- That a sliver joins the crease that it was split off, and leaves the verdict as it was, if a longer
  piece is left. Each of the two ways in which splitting gets a pattern refused has an example.
- That a failure names every line or edge that reaches its vertex, including slivers in a wavy row or
  beside scattered ends.
- That every crease that was read goes on to be checked, unless it lies along the paper's edge.
- Telling the edge from the interior and the outside. That's compared with exact geometry too, on
  blunt and sharp sheets, and next to their corners. So is telling whether a crease lies along a side
  with bulges and dents.
- That the default tolerance has room for rounded coordinates, and not much more. The proofs would
  allow anything from 0.01 to 1 degree. It's tested at six places, on creases down to 1/1,500 of the
  sheet. It's worked out for the worst rounding of up to six creases at a vertex, and with more, it
  relies on their errors partly canceling.
- That the four conditions describe real paper. Every vertex of up to eight creases at multiples of
  30 degrees, exact and slightly off, is compared with the model of paper.
- That a valid pattern is accepted, that a crease that's drawn twice counts once, and that a mountain
  on a valley is refused.
- That pieces of boundary are accepted just if they outline one convex sheet, however they're ordered
  and split. That's compared with exact geometry, and tried on both sides of the limit for rounding.
- That a drawing gets the same answer in all three formats, whatever its boundary pieces, and whatever
  guides are drawn over its creases.
- Reading a box, the count of its vertices, that its margin is 1/100,000 of the sheet's size, and that a
  printed position picks out its vertex. A box's whole report is compared with exact geometry.
- Choosing the format, and the rest of reading patterns. That includes the whole text format, a .cp
  line's type, telling FOLD's boundary from its guides, and every coordinate.
- That the report has a line for each failure, their order and wording, printing it, and the exit
  codes.

Checked at run time: that the wedges measured around each vertex fill exactly one turn, and that no
arithmetic overflows outside the judging of a vertex.

## Speed

A tessellation of 100,000 creases, with its boundary in 1,000 pieces, takes about 0.5 s as a .cp or
FOLD file. That grows with the sheet's corners, and is 2 s on a disc that has 1,000. Checking the
outline grows with its corners times its pieces, and takes 2 s on a disc of 20,000.

The work at a vertex grows with the square of its creases, and 5,000 that end there take about 0.4
s. If they're drawn as 2,500 lines that cross there, they take about 3 s and 350 MB. One crease
that's repeated 5,000 times takes 6 s. If a guide leaves slivers of half the creases at one vertex,
joining them grows with the cube: 0.04 s for 200 creases, and 30 s for 2,000.

If the final test gets stuck among wedges that differ by about the tolerance, it has to search the
other orders, and that can grow with the cube: 0.3 s for 500 creases at one vertex, and 30 s for
2,000.
