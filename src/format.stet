// Reads a pattern, in one of the formats that README.md describes.
import ./cp_file { read_cp }
import ./crease { Crease, CreaseError, Numbering }
import ./fold_file { read_fold }
import ./outline { OutlineError }
import ./pattern { Pattern }
import ./plane { Point, Segment, point }
import ./sheet { Sheet, SheetError }
import ./stroke { Stroke, boundary_of, creases_of }
import ./wedge { Fold }

pub table Format | numbering: Numbering {
  text           | :line
  cp             | :line
  fold           | :edge
}

// The format that a file's name calls for.
pub fn format_of(file_name: Str) -> Format {
  name = file_name.lower_ascii()
  if name.ends_with(".cp") { :cp } else if name.ends_with(".fold") { :fold } else { :text }
}

// `line` is none if the mistake isn't on any one line or edge.
pub data InvalidPattern { line: Int?, problem: Text, numbering: Numbering = :line }

pub InvalidPattern is Shown {
  fn text(self) -> Text {
    if @line is some(line) { "{@numbering.name} {line}: {@problem}" } else { @problem }
  }
}

pub fn parse(text: Str, format: Format = :text) -> Pattern {
  match format {
    :text => parse_text(with_line_feeds(text).lines())
    :cp => pattern_of(read_cp(with_line_feeds(text).lines()), format.numbering)
    :fold => pattern_of(read_fold(text), format.numbering)
  }
}

// `lines` doesn't stop at a CR by itself, so a comment would run on over the creases after it.
fn with_line_feeds(text: Str) -> Text { text.replace("\r\n", "\n").replace("\r", "\n") }

fn pattern_of(strokes: [Stroke], numbering: Numbering) -> Pattern {
  boundary = boundary_of(strokes)
  sheet = Sheet.from_outline(boundary.map(piece => piece.segment)) catch e {
    fail match e {
      OutlineError(error) => explain_outline(error, boundary, numbering)
      SheetError(error) => InvalidPattern { line: none, problem: "in the outline, {error.message}" }
    }
  }

  Pattern(sheet, creases_of(strokes)) catch e { fail explain(e, numbering) }
}

fn parse_text(lines: [Str]) -> Pattern {
  var found_sheet: Sheet? = none, creases = List<Crease>()
  for index, content in lines {
    line = index + 1
    words = content.cut('#').0.words().list()
    keyword = words.first() else continue
    if Fold.from_name(keyword) is some(fold) {
      [from, to] = parse_points(words[1..], line)
        else fail InvalidPattern { line, problem: "a crease needs exactly two points" }

      creases.push(Crease { line, fold, segment: Segment { from, to } })
    } else if keyword == "sheet" {
      if found_sheet is not none {
        fail InvalidPattern { line, problem: "there's already a sheet" }
      }

      corners = parse_points(words[1..], line)
      found_sheet = Sheet(corners) catch e { fail InvalidPattern { line, problem: e.message } }
    } else {
      fail InvalidPattern {
        line,
        problem: "expected sheet, mountain or valley, but got '{keyword}'",
      }
    }
  }

  sheet = found_sheet else fail InvalidPattern { line: none, problem: "the pattern has no sheet" }
  Pattern(sheet, creases) catch e { fail explain(e, :line) }
}

fn parse_points(words: [Str], line: Int) -> List<Point> {
  words.map(word => parse_point(word)
    else fail InvalidPattern { line, problem: "expected a point such as 0.5,1 but got '{word}'" })
}

fn parse_point(word: Str) -> Point? {
  (x, y) = word.cut(',')
  point(try x.to_float(), try (try y).to_float())
}

fn explain(error: CreaseError, numbering: Numbering) -> InvalidPattern {
  (line, problem) = match error {
    :outside(at) => (at, "the crease goes outside the sheet")
    :too_short(at) => (at, "the crease's ends are too close together")
    :strung_out(at) =>
      (at, "the crease's end is among others that are too strung out to be one vertex")
    :opposite_overlap(at, earlier) =>
      (at, "the crease overlaps the opposite fold on {numbering.name} {earlier}")
  }

  InvalidPattern { line, problem, numbering }
}

fn explain_outline(
  error: OutlineError,
  boundary: [Stroke],
  numbering: Numbering,
) -> InvalidPattern {
  match error {
    :missing => InvalidPattern { line: none, problem: "the pattern has no outline" }
    :no_area => InvalidPattern { line: none, problem: "the outline doesn't enclose a sheet" }
    :goes_inside(piece) => InvalidPattern {
      line: boundary[piece].line,
      problem: "this piece of boundary isn't on the outline of one convex sheet",
      numbering,
    }
    :gap_beside(piece) => InvalidPattern {
      line: boundary[piece].line,
      problem: "the outline has a gap beside this piece of boundary",
      numbering,
    }
  }
}
