// Writes one drawing in all three formats, and compares what's said about it.
import random
import ./format { Format, parse }
import ./helpers { points_of, rounded, spelled, turned_and_rounded }
import ./lattice { Line }
import ./plane { Point, Segment }
import ./report { report }
import ./verdict { check }

// Each row is written from the formats' descriptions, and shares nothing with their readers.
table Pen  | keyword: Str | digit: Str | letter: Str {
  mountain | "mountain"   | "2"        | "M"
  valley   | "valley"     | "3"        | "V"
  flat     | "#"          | "0"        | "F"
  join     | "#"          | "4"        | "J"
  boundary | "#"          | "1"        | "B"
}

data Mark { pen: Pen, segment: Segment }

// The sheet comes last, so that each mark is on the same line as in the .cp file.
fn as_text(marks: [Mark], corners: [Point]) -> Text {
  lines = marks.map(
    mark => "{mark.pen.keyword} {spelled(mark.segment.from)} {spelled(mark.segment.to)}\n"
  )
  "{lines.join("")}sheet {corners.map(spelled).join(" ")}"
}

fn as_cp(marks: [Mark]) -> Text {
  lines =
    marks.map(mark => "{mark.pen.digit} {spelled(mark.segment.from)} {spelled(mark.segment.to)}\n")
  lines.join("").replace(",", " ")
}

// Edge 0 is an extra guide, so that each mark's index is its line's number in the other formats.
fn as_fold(marks: [Mark]) -> Text {
  var points: List<Text> = ["[3,3]"], pairs = "[0,0]", letters = "\"F\""
  for mark in marks {
    indexes = [mark.segment.from, mark.segment.to].map(end => {
      _ = points.push_unique("[{spelled(end)}]")
      points.find("[{spelled(end)}]") else panic("it was just added")
    })

    pairs.add(",[{indexes[0]},{indexes[1]}]")
    letters.add(",\"{mark.pen.letter}\"")
  }

  "\{\"edges_assignment\":[{letters}],\"edges_vertices\":[{pairs}],\"vertices_coords\":[{points.join(",")}]}"
}

fn answer(text: Str, format: Format) -> Text {
  pattern = parse(text, format) catch e { return e.text() }
  report(check(pattern), judged: pattern.sites.size, numbering: format.numbering)
}

// The last sheet leaves some of the lattice outside it.
const sheets = ["0,0 6,0 6,6 0,6", "0,0 0,12 12,0", "0,0 6,0 6,5 5,6 0,6"]

// Draws each side in overlapping pieces that go either way. Their ends are rounded to six places.
fn boundary_around(corners: [Point], edit rng: random.Rng) -> List<Mark> {
  var marks = List<Mark>()
  for at, corner in corners {
    side = Segment { from: corner, to: corners[(at + 1) % corners.size] }
    shares = [0.0] + List.filled_by(rng.below(4), _ => rng.float()).sorted() + [1.0]
    spots = shares.map(share => rounded(side.at(share)))
    for start in 0..spots.size - 1 {
      (from, to) = (spots[start], spots[start + 1 + rng.below(spots.size - 1 - start)])
      segment = if rng.below(2) == 0 {
        Segment { from, to }
      } else {
        Segment { from: to, to: from }
      }

      marks.push(Mark { pen: :boundary, segment })
    }
  }

  marks
}

test "a drawing gets the same answer in every format, whatever its guides and boundary pieces" (
  drawn: List<(Pen, Line)>,
  degrees: u8,
  seed: u64,
) {
  var rng = random.new(seed)
  turned = turned_and_rounded(_, F64(degrees))
  corners = points_of(sheets[each(0..3)]).map(turned)
  strokes = drawn
    .filter(((pen, _)) => pen != :boundary)
    .map(((pen, line)) => Mark { pen, segment: line.placed(turned) })

  // A long drawing is seldom valid, so its strokes are also tried a few at a time.
  for part in strokes.chunks(each(4, 1000)) {
    var marks = part + boundary_around(corners, edit rng)
    rng.shuffle(edit marks)

    expected = answer(as_text(marks, corners), :text)
    expect answer(as_cp(marks), :cp) == expected
    expect answer(as_fold(marks), :fold) == expected.replace("line", "edge")
  }
}
