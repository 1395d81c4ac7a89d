# Reviews

## 2027-01-06, at a68a853

### Bugs

Both need crease ends that are each within 1/100,000 of the sheet's size of a vertex, but farther than
that from each other. Rounding to six places doesn't scatter them so far, but a loose drawing can.

**1. A vertex with five creases is called locally foldable.**

    sheet 0,0 1,0 1,1 0,1
    mountain 0,0.5 0.5,0.5
    mountain 0.5,0.5 1,1
    mountain 0.5,0.5 1,0
    valley 0.5,0 0.5,0.499994
    valley 0.5,0.500006 0.5,1

- Right answer: one vertex, "the number of creases is odd (5)", and exit 1. Each valley ends 0.000006
  from (0.5, 0.5), so README.md takes it to be there. If it weren't there, it would be a loose end,
  which fails too (rules 1 and 6 in NOTES.md).
- The program prints "Locally foldable (2 interior vertices, none failing). …" and exits with 0, in all
  three formats. `--tolerance 0.000001` doesn't help, and ends that are 0.000009 away pass too. At 0,
  0.000004 or 0.000012 away, the pattern fails.

**2. A good vertex fails, though its mirror image passes.**

    sheet 0,0 1,0 1,1 0,1
    valley 0,0.5 0.5,0.5
    valley 0.5,0.5 1,0.5
    valley 0.499999,0 0.499999,0.499994
    mountain 0.499999,0.500006 0.499999,1

- Right answer: "Locally foldable (1 interior vertex, none failing). …" and exit 0. It's README.md's
  square that's folded in half twice, with every inner end within 0.0000061 of the middle (rules 2
  and 5). The program does say that with 0.500001 in place of 0.499999.
- The program lists two vertices, (0.499999, 0.499994) and (0.499999, 0.500006), each with "the number
  of creases is odd (3)", and exits with 1.

### For the owner to decide

README.md or NOTES.md allows each of these, but they could hurt a designer.

- **A mended flap still gets "Cannot fold flat".** A box with no failures exits with 1 if a vertex
  outside it fails, though the ticket says that the report is about the box. It's the open question in
  NOTES.md.
- **A guide can get a good pattern refused or failed,** if the editor splits creases at it. I split
  Miura's fold on 64 by 64 cells at one random guide, 100 times. 20 files were refused with "the
  crease's ends are too close together". Written to six places, 3 more failed for their angles, by
  more than the largest `--tolerance`. On 32 by 32 cells, 10 were refused, and on 16 by 16, none.
- **Such a split can also hide a mistake.** On the sheet above, `valley 0,0.5 0.5,0.5` with
  `valley 0.5,0.5 1,0.507` fails for its kink of 0.8 degrees. Split the first at 0.4999,0.5, and it
  passes, with no word that the tolerance grew. A circle of 2,000 creases, written to six places,
  passes too. `--tolerance 0.01` catches both.
- **Six significant digits, which C's `%g` writes, aren't always enough.** A turned Miura's fold on 128
  by 128 cells gets 145 false failures that way, and none with six places.
- **One huge vertex can take minutes.** A stuck one whose wedges differ by about the tolerance took
  1 s with 1,000 creases, 20 s with 2,000 and 195 s with 4,000. I had to build it on purpose.

### Tried, with nothing else found

- 32,000 generated patterns in all three formats, against a separate model with exact geometry. They
  were turned, scaled, moved, and rounded or given a little noise, with their boundaries split, repeated
  and shuffled. Verdicts, counts, lines and kinds of reason all agreed, and a failure's printed position
  always picked out its line as a box.
- 3,000 outlines with dents near the limit, as text and as whole and split .cp pieces. All agreed.
- Byte-order marks, odd numbers, odd and deeply nested JSON in ignored keys, a folded form in a further
  frame, empty and doubled files, a link, a folder, a full disk, and the report piped back in.
- Boxes on and just past the margin, huge, off the sheet and malformed, and odd tolerances.
- 100,000 creases crowded into a patch 1/50 of the sheet across (1.3 s), 10,000 pleats (0.7 s), and
  stars and fans of up to 2,000 creases.

The library was only tried through the command.

## 2027-01-06, at 0565239

A second look at the same code, so the two bugs above are still open.

### Bug

**Writing more places doesn't make the check stricter if they're zeros, so a kink passes.** It's a
small one, as it takes a very short crease whose coordinates are round numbers.

    sheet 0,0 1,0 1,1 0,1
    valley 0.000000000000,0.500000000000 0.499900000000,0.500000000000
    valley 0.499900000000,0.500000000000 0.500000000000,0.500000000000
    valley 0.500000000000,0.500000000000 1.000000000000,0.507000000000

- Right answer: (0.5, 0.5) fails with "alternate angles sum to 179.197911 and 180.802089 degrees", and
  exit 1. The review above lists this kink as allowed at six places, but README.md's cure is "write
  more places for a stricter check". Rounding at twelve places can't explain 0.8 degrees (rule 1).
- The program prints "Locally foldable (2 interior vertices, none failing). …" and exits with 0, in all
  three formats, and with 17 places too. With 0.499900000001 for 0.499900000000, it gives the right
  answer. If a zero isn't meant to count as a place that's used, README.md has to say so.

### For the owner to decide

- **A shallow crossing can be taken into a vertex that's far from it, and pass.** On the sheet above,
  `mountain 0,0.5 1,0.5` and `valley 0,0.496 1,0.504` cross at (0.5, 0.5), and fail there. Add
  `mountain 0.501,0 0.501,1`, and there are three crossings that can't fold. But the program says
  "Locally foldable (1 interior vertex, none failing)", even with `--tolerance 0.000001`, and
  `--box 0.5,0.5,0.5,0.5` finds no vertex. The crossing is 100 times README.md's 1/100,000 from the
  third crease, and at a tenth of the angle, 1,000 times passes too. I don't count it as a bug, since
  moving the valley by 0.000008 makes the pattern good, and a test asks for such merging. But rule 3
  says that no crossing is overlooked, and neither README.md nor NOTES.md gives this exception.
- **A second `--box` silently replaces the first.** A designer who names two flaps sees the failures of
  just the last. The exit code is still right.

### Tried, with nothing else found

- 20,000 vertices of 4 to 64 creases with many tied wedges, built by undoing the final test's steps,
  and half with two folds swapped. Their creases were whole, split, overlapping or repeated, and written
  to six places, nine places, or as 32- or 64-bit floats. Every verdict matched an exact model.
- 12,000 sharp, thin and oval sheets, down to 1,000 times as long as wide. Text and .cp gave the same
  output, with the boundary shuffled and split right beside its corners.
- The library, from a caller of my own: README.md's example, byte-order marks, file names, and NaN,
  infinite and huge coordinates in `Sheet`, `Sheet.from_outline` and `Pattern`. Nothing panicked.
- Escaped keys, lone surrogates and 400-digit numbers in FOLD, UTF-16, control characters, and repeated
  or joined options.
- A million crossings (1.8 s), a FOLD file of 980,000 creases (8 s), one with a 300 MB ignored key
  (0.4 s), 10,000 creases from one corner (4 s), and a pattern that's pasted 20 times (0.3 s).
