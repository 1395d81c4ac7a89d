// Reads a FOLD file, which is a JSON object that lists points, and edges between them.
import json { Node }
import ./invalid_pattern { InvalidPattern }
import ./plane { Point, Segment, point }
import ./stroke { Kind, Stroke }

table kind_of(letter: Str) -> Kind? {
  "B"        => :boundary
  "M"        => :crease(:mountain)
  "V"        => :crease(:valley)
  "F" or "J" => :guide
  else       => none
}

pub fn read_fold(text: Str) -> List<Stroke> {
  // The keys that are ignored may hold any JSON at all.
  options = json.Options { allow_duplicates: true, keep_deeper_raw: true }
  document = json.parse_with(text, options) catch e {
    // The parser's own message may name a line, which a FOLD file's errors never do.
    place = if e.offset is some(offset) { " at byte {offset}" } else { "" }
    fail invalid("the JSON is broken{place}")
  }

  file = document.root()

  // This comes first, or a folded form would be refused for leaving the plane.
  check_classes(file)

  points = read_points(list_at(file, "vertices_coords"))
  strokes_of(list_at(file, "edges_vertices"), list_at(file, "edges_assignment"), points)
}

fn invalid(take problem: Text, edge: Int? = none) -> InvalidPattern {
  InvalidPattern { line: edge, problem, numbering: :edge }
}

// Choosing between two values of a key would be a guess, and could drop creases.
fn value_at(file: Node, key: Str) -> Node {
  :object(members) = file.value() else fail invalid("a FOLD file must be one JSON object")
  if members.filter(member => member.name == key).size > 1 { fail invalid("{key} is given twice") }
  file.at(key)
}

fn list_at(file: Node, key: Str) -> List<Node> {
  items_of(value_at(file, key)) else fail invalid("{key} must be given as a list")
}

fn items_of(list: Node) -> List<Node>? { (try list.as_list()).list() }

fn check_classes(file: Node) {
  if not value_at(file, "frame_classes").has_value() { return }
  classes = list_at(file, "frame_classes")
  if classes.any(class => class.as_text() == "foldedForm") {
    fail invalid("this is a foldedForm, and not a crease pattern")
  }

  if classes.any(class => class.as_text() is none) {
    fail invalid("frame_classes must be a list of strings")
  }
}

fn read_points(items: [Node]) -> List<Point> {
  List.filled_by(
    items.size,
    index => read_point(items[index]) else fail invalid(
      "point {index} of vertices_coords must be two numbers, or three if the third is 0"
    ),
  )
}

fn read_point(item: Node) -> Point? {
  match try items_of(item) {
    [x, y] => point(try x.as_float(), try y.as_float())
    [x, y, z] if z.as_float() == 0.0 => point(try x.as_float(), try y.as_float())
    else => none
  }
}

fn strokes_of(pairs: [Node], letters: [Node], points: [Point]) -> List<Stroke> {
  // No edge is skipped, and each is a mountain or a valley just if its own letter says so.
  claim if succeeds {
    result.size == pairs.size == letters.size and every edge, stroke in result {
      stroke.line == edge
        and (stroke.kind == :crease(:mountain)) == (letters[edge].as_text() == "M")
        and (stroke.kind == :crease(:valley)) == (letters[edge].as_text() == "V")
    }
  }

  if pairs.size != letters.size {
    fail invalid(
      "edges_vertices and edges_assignment have different lengths ({pairs.size} and {letters.size})"
    )
  }

  List.filled_by(pairs.size, edge => Stroke {
    line: edge,
    kind: read_kind(letters[edge], edge),
    segment: read_segment(pairs[edge], points, edge),
  })
}

fn read_kind(item: Node, edge: Int) -> Kind {
  claim if succeeds { item.as_text() is some(letter) and kind_of(letter) == result }

  letter = item.as_text() else fail invalid("expected a letter, but got {item.json()}", edge)
  if letter == "U" { fail invalid("the crease is unassigned", edge) }
  kind_of(letter) else fail invalid("expected B, M, V, F or J, but got '{letter}'", edge)
}

fn read_segment(pair: Node, points: [Point], edge: Int) -> Segment {
  some([from, to]) = items_of(pair) else fail invalid("expected a pair of indexes", edge)
  Segment { from: point_at(from, points, edge), to: point_at(to, points, edge) }
}

fn point_at(item: Node, points: [Point], edge: Int) -> Point {
  if item.as_float() is some(number)
      and number == number.floor()
      and number.to_int() is some(index)
      and 0 <= index < points.size {
    return points[index]
  }

  fail invalid("there's no point with the index {item.json()}", edge)
}
