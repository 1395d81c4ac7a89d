// Reads the text format, which has a line for the sheet, and one for each crease.
import ./crease { Crease }
import ./invalid_pattern { InvalidPattern }
import ./plane { Point, Segment, point }
import ./sheet { Sheet }
import ./wedge { Fold }

pub fn read_text(lines: [Str]) -> (Sheet, List<Crease>) {
  var found_sheet: Sheet? = none, creases = List<Crease>()
  for index, content in lines {
    line = index + 1
    words = content.cut('#').0.words().list()
    keyword = words.first() else continue
    if Fold.from_name(keyword) is some(fold) {
      [from, to] = read_points(words[1..], line)
        else fail InvalidPattern { line, problem: "a crease needs exactly two points" }

      creases.push(Crease { line, fold, segment: Segment { from, to } })
    } else if keyword == "sheet" {
      if found_sheet is not none {
        fail InvalidPattern { line, problem: "there's already a sheet" }
      }

      corners = read_points(words[1..], line)
      found_sheet = Sheet(corners) catch e { fail InvalidPattern { line, problem: e.message } }
    } else {
      fail InvalidPattern {
        line,
        problem: "expected sheet, mountain or valley, but got '{keyword}'",
      }
    }
  }

  sheet = found_sheet else fail InvalidPattern { line: none, problem: "the pattern has no sheet" }
  (sheet, creases)
}

fn read_points(words: [Str], line: Int) -> List<Point> {
  words.map(word => read_point(word)
    else fail InvalidPattern { line, problem: "expected a point such as 0.5,1 but got '{word}'" })
}

fn read_point(word: Str) -> Point? {
  (x, y) = word.cut(',')
  point(try x.to_float(), try (try y).to_float())
}
