// Reads a pattern from text, in the format that README.md describes.
import ./pattern { Crease, CreaseError, Pattern }
import ./plane { Point, Segment, point }
import ./sheet { Sheet, SheetError }
import ./wedge { Fold }

// `line` is none if the mistake isn't on any one line.
pub data InvalidPattern { line: Int?, problem: Text }

pub InvalidPattern is Shown {
  fn text(self) -> Text {
    if @line is some(line) { "line {line}: {@problem}" } else { @problem }
  }
}

pub fn parse(text: Str) -> Pattern {
  var found_sheet: Sheet? = none, creases = List<Crease>()

  // `lines` doesn't stop at a CR by itself, so a comment would run on over the creases after it.
  with_line_feeds = text.replace("\r\n", "\n").replace("\r", "\n")
  for index, content in with_line_feeds.lines() {
    line = index + 1
    words = content.cut('#').0.words().list()
    keyword = words.first() else continue
    if Fold.from_name(keyword) is some(fold) {
      [from, to] = parse_points(words[1..], line)
        else fail InvalidPattern { line, problem: "a crease needs exactly two points" }

      creases.push(Crease { line, fold, segment: Segment { from, to } })
    } else if keyword == "sheet" {
      if found_sheet is not none {
        fail InvalidPattern { line, problem: "there's already a sheet" }
      }

      corners = parse_points(words[1..], line)
      found_sheet = Sheet(corners) catch e { fail InvalidPattern { line, problem: e.message } }
    } else {
      fail InvalidPattern {
        line,
        problem: "expected sheet, mountain or valley, but got '{keyword}'",
      }
    }
  }

  sheet = found_sheet else fail InvalidPattern { line: none, problem: "the pattern has no sheet" }
  Pattern(sheet, creases) catch e { fail explain(e) }
}

fn parse_points(words: [Str], line: Int) -> List<Point> {
  words.map(word => parse_point(word)
    else fail InvalidPattern { line, problem: "expected a point such as 0.5,1 but got '{word}'" })
}

fn parse_point(word: Str) -> Point? {
  (x, y) = word.cut(',')
  point(try x.to_float(), try (try y).to_float())
}

fn explain(error: CreaseError) -> InvalidPattern {
  match error {
    :outside(line) => InvalidPattern { line, problem: "the crease goes outside the sheet" }
    :too_short(line) => InvalidPattern { line, problem: "the crease's ends are too close together" }
    :opposite_overlap(line, earlier_line) => InvalidPattern {
      line,
      problem: "the crease overlaps the opposite fold on line {earlier_line}",
    }
  }
}
