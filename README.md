# flatfold

flatfold helps origami designers find mistakes in a crease pattern. It finds each vertex where creases
meet inside the sheet, and checks whether the paper can fold flat around it. It's a library, with a
small command.

**It never shows that the whole sheet folds flat.** Even if every vertex passes, distant layers might
collide.

## Checking a pattern

Build the command, and give it a pattern. This one is a square that's folded in half twice:

    stet build
    tmp/main <<END
    sheet 0,0 10,0 10,10 0,10
    valley   0,5 10,5
    valley   5,0 5,5
    mountain 5,5 5,10
    END

It prints this:

    Locally foldable (1 interior vertex, none failing). The whole sheet is unproven: distant layers might still collide.

The `sheet` line lists the corners of any convex shape, in order and in any unit. Each `mountain` or
`valley` line gives the two ends of a crease, and `#` starts a comment. You needn't split creases where
they meet, since vertices are found wherever they end, touch or cross.

A vertex passes if it meets four conditions. A wedge is the paper between two neighboring creases.

1. It has an even number of creases.
2. Its alternate wedges sum to 180 degrees.
3. Its mountains and valleys differ in number by two.
4. It passes the final test in SPEC.md. That test folds away narrow wedges one at a time, and some order
   of those steps has to leave two creases of the same fold.

The report names each failing vertex, the lines whose creases reach it, and the first condition that it
breaks. For example, `tmp/main patterns/mistakes.txt` prints this:

    vertex (2, 2) on lines 3, 6: the number of creases is odd (3)
    vertex (6, 2) on lines 3, 9, 10: alternate angles sum to 225 and 135 degrees, not 180
    vertex (11, 2) on lines 3, 13: mountains (2) and valleys (2) don't differ by two
    vertex (16, 2) on lines 3, 16, 17, 18, 19: no wedge can be folded away with 4 creases left: the narrowest (26.565051 degrees) lies between two mountains
    Cannot fold flat (4 interior vertices, 4 failing).

The command exits with 0 if the pattern is locally foldable, 1 if a vertex fails, 2 for bad input and 3
if the output was lost.

## Options

`--tolerance DEGREES` sets how far apart two angles may be and still count as equal, from 0.000001 to 1.
Without it, that's 0.01 degrees, or more where creases are short.

`--box X1,Y1,X2,Y2` lists and counts only the vertices in an upright box, which you give by two opposite
corners. For example, `tmp/main patterns/mistakes.txt --box 4,1,13,3` lists just the middle two failures
above. The whole pattern is still checked, so a vertex that fails outside the box still gets "Cannot fold
flat" and exit code 1.

`--format text`, `--format cp` or `--format fold` says how to read the pattern. Without it, a file whose
name ends in `.cp` or `.fold`, in any letter case, is read in that format, and anything else as text.

## Files from an editor

An editor's file draws the paper's boundary in pieces. They may come in any order and direction, and may
repeat or overlap, but together they must outline one convex sheet and nothing else. The file may also
have guides, which aren't folded and make no vertex.

- In a .cp file, each line is `TYPE X1 Y1 X2 Y2`. Type 1 is boundary, 2 is a mountain, 3 is a valley, and
  0 or 4 is a guide. Try `tmp/main patterns/fish-base.cp`.
- A FOLD file lists `vertices_coords`, `edges_vertices` and `edges_assignment`. `B` is boundary, `M` is a
  mountain, `V` is a valley, and `F` or `J` is a guide. Any other letter is bad input, including `U` for
  unassigned, and so is `foldedForm` among `frame_classes`. Messages name edges by their index from 0.
  Try `tmp/main patterns/map-fold.fold`.

## The library

This program works from a file in src/:

```stet
import ./format { parse }
import ./report { reason }
import ./verdict { check }

fn main() {
  pattern = parse("sheet 0,0 2,0 2,2 0,2\nvalley 0,0 1,1")
  match check(pattern, tolerance: 0.001) {
    :locally_foldable_sheet_unproven => Console.print("every vertex passes")
    :not_foldable(failures) => for failure in failures {
      Console.print("{failure.at.x},{failure.at.y}: {reason(failure.flaw)}")
    }
  }
}
```

For an editor's file, call `parse(text, :cp)` or `parse(text, :fold)`. `format_of(name)` chooses by a
file's name. A FOLD pattern's `lines` are its edges' indexes, and `report` calls them edges if it's
given `numbering: format.numbering`. `report_in_box(verdict, pattern, box)` narrows the report to an
`UprightBox`, from src/box.stet.

To skip the text, build a `Pattern(Sheet(corners), creases)`, from src/pattern.stet and
src/sheet.stet, where `Sheet.from_outline(pieces)` takes loose pieces of boundary. To judge one vertex
by its angles, use `Vertex.of(wedges)` and its `flaw(tolerance)`, from src/vertex.stet.

## What's proved, and what's only tested

Judging a vertex from its angles and folds is proved. Finding the vertices and measuring their angles is
only tested, so **the verdict on a drawing isn't proved**. To check both, run `stet prove --thorough` and
`stet test --thorough --scripts`.

These are proved for any vertex's angles and folds, at any tolerance:
- A vertex passes if and only if it meets all four conditions. So it can't pass with a wedge of over 180
  degrees plus the tolerance, or with three or more creases that all fold the same way.
- A failure's reason is true of its vertex.
- A good vertex still passes when its wedges are rounded, if the tolerance is larger by as much as
  their changes add up to.
- Making a vertex never panics, and judging it always ends without a panic.

These are proved for whatever was found in a drawing:
- A place where creases were found to meet is judged if and only if it was found to be inside the
  sheet, and off its edge.
- A crease that was found there is only left out if it was found to overlap another of the same fold.
  The rest keep their folds, and the wedges are the angles between them.
- The verdict is locally foldable if and only if each of those vertices passes. Otherwise it lists just
  those that fail, each with its lines in ascending order and none twice.
- The report starts with "Locally foldable" if and only if that's the verdict, and then it ends with the
  warning about the whole sheet. That holds with a box too.
- A box holds a vertex that's no more than a small margin beyond it in x and in y, and none that's over
  1.02 times that far. Its report lists just the failures that it holds, in the same order and words.

These are proved for a .cp or FOLD file that's accepted:
- Every FOLD edge is read, and so is every .cp line that isn't blank.
- A FOLD edge is read as a mountain if and only if its letter is `M`, and likewise as a valley for `V`.
- Of what was read, the creases are just the mountains and valleys, each with its own fold, ends and
  number. The outline is just the boundary, so a guide is in neither.

Everything else is only tested:
- Finding where creases meet, measuring their directions and overlaps, and passing those on to be judged
  all use floating point. Turned and rounded drawings are compared with exact geometry.
- Exact geometry is also the model for telling the paper's edge from its interior, for checking an
  outline, and for counting a box's vertices.
- The four conditions are compared with a model that stacks real layers of paper, for every vertex of up
  to eight creases at multiples of 30 degrees.
- Generated drawings test that scattered ends are judged together, that splitting off slivers leaves the
  verdict as it was, and that a failure names every line that reaches its vertex.
- The default tolerance is tested to have room for rounded coordinates, and not much more. The proofs
  would allow anything from 0.01 to 1 degree.
- Tests cover the rest of reading patterns and options, including the whole text format and every
  coordinate. They check that a drawing gets the same answer in all three formats, and that no crease is
  lost on the way. They also cover the size of the margin, the report's wording and order, and the exit
  codes.

Two things are checked on every run: that the wedges around each vertex fill exactly one turn, and that no
arithmetic overflows outside the judging of a vertex.

## Fine limits

These mostly matter if a pattern is loosely drawn, heavily rounded or very large. NOTES.md has the
remaining small rules.

### The margin

A sheet's size is the longer side of the box around it, and is at least 0.01. Its coordinates are from
-1000000 to 1000000. The margin is 1/100,000 of that size, so on a sheet that's 1 across, write at least
six decimal places.

- Points within the margin of each other, of a crease or of the edge are taken to be on it. A crease that
  stays that close to the edge all the way is ignored.
- A dent in the sheet, or a gap in its boundary, may be as large as the margin.
- Two creases that both pass within the margin of a vertex meet there, even if they're so nearly parallel
  that they really cross farther off. That crossing isn't judged by itself.
- Ends that are each within the margin of a vertex are judged together, unless other ends or the edge are
  close by. A row of ends that's too strung out to be one vertex is bad input. So keep loosely drawn
  vertices over four margins apart.
- A vertex is in a box if it's no more than the margin beyond it, in x and in y. So a failure's position,
  given twice as in `--box 6,2,6,2`, picks out that vertex.

### Split creases

An editor may split a crease where a guide crosses it. The pieces are then separate creases that meet
there, unless one is a sliver, which is a piece that's no longer than three margins. A sliver, or a row of
them, is part of a longer crease of the same fold if it carries on from that crease's end, and stays
within the margin of its line. Any other sliver is bad input.

Splitting can therefore get a good pattern refused or failed:
- A crease that's split into nothing but slivers is bad input.
- Near the tip of a wedge that's under 20 degrees, a piece that's longer than a sliver can lie within the
  margin of the next crease, and so meet or overlap it. If it overlaps the opposite fold, that's bad
  input. If it overlaps the same fold, the two count as one crease, even if a good vertex then fails.

### Rounded coordinates

Rounding can turn a short crease by more than 0.01 degrees, so the default tolerance grows at its vertex,
up to 1 degree. With six places, that starts where four creases are about 1/20 of the sheet's size, and
covers them down to 1/1,500. It allows for the worst rounding of six creases, and with more, it relies on
their errors partly canceling. A tolerance that you give never grows.

- Write a crease's coordinates to the same decimal place. Trailing zeros don't count, so 0.499900000000 is
  checked no more strictly than 0.4999.
- A real mistake within the default passes, such as a kink of 0.9 degrees beside a piece that's 1/10,000
  of the sheet, or a whole circle that's drawn as 2,000 creases.
- A good vertex can fail if its creases are 1/20,000 of the sheet, if 32 short ones are all rounded the
  worst way, or if they're written to six significant digits and not six places.

### Speed

A tessellation of 100,000 creases takes about 0.5 s, or 2 s on a disc with 1,000 corners. Checking an
outline grows with its corners times its pieces, and takes 2 s on a disc of 20,000.

The work at one vertex grows with the square of its creases. It takes about 0.4 s for 5,000 that end
there, 3 s and 350 MB for 2,500 that cross there, and 6 s for one that's repeated 5,000 times. It grows
with the cube if half the creases have slivers, or if the final test gets stuck among wedges that differ
by about the tolerance. Either of those takes about 30 s for 2,000 creases.
