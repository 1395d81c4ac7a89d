// Reads a .cp file, which has a line "TYPE X1 Y1 X2 Y2" for each stroke.
import ./invalid_pattern { InvalidPattern }
import ./plane { Segment, point }
import ./stroke { Kind, Stroke }

const separators = ascii_set(" \t")

table kind_of(digit: Str) -> Kind? {
  "1"        => :boundary
  "2"        => :crease(:mountain)
  "3"        => :crease(:valley)
  "0" or "4" => :guide
  else       => none
}

pub fn read_cp(lines: [Str]) -> List<Stroke> {
  // A line that isn't blank is never skipped.
  claim if succeeds {
    every index, content in lines {
      content.is_blank() or any stroke in result { stroke.line == index + 1 }
    }
  }

  var strokes = List<Stroke>()
  for index, content in lines {
    if not content.is_blank() { strokes.push(read_stroke(content, line: index + 1)) }
  }

  strokes
}

fn read_stroke(content: Str, line: Int) -> Stroke {
  claim if succeeds { result.line == line }

  [digit, x1, y1, x2, y2] = content.split_in(separators).filter(word => not word.is_empty())
    else fail InvalidPattern { line, problem: "expected a type and four numbers" }
  kind = kind_of(digit)
    else fail InvalidPattern { line, problem: "expected a type from 0 to 4, but got '{digit}'" }

  from = point(read_number(x1, line), read_number(y1, line))
  to = point(read_number(x2, line), read_number(y2, line))
  Stroke { line, kind, segment: Segment { from, to } }
}

fn read_number(word: Str, line: Int) -> F64 {
  word.to_float() else fail InvalidPattern { line, problem: "expected a number, but got '{word}'" }
}
