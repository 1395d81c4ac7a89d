import ./format { parse }
import ./helpers { error_of, ring_of }

// A square's corners, its center and a point far outside it.
const points = "[0,0],[1,0],[1,1],[0,1],[0.5,5e-1,-0.0],[1e300,7]"

// The square's boundary is edges 0 to 3, and these edges come after it.
fn file_of(pairs: Str, letters: Str, more: Str = "", coordinates: Str = points) -> Text {
  "\{{more}\"vertices_coords\":[{coordinates}],"
    + "\"edges_vertices\":[[0,1],[2,1],[2,3],[0,3],{pairs}],"
    + "\"edges_assignment\":[\"B\",\"B\",\"B\",\"B\",{letters}]}"
}

test "M is a mountain and V is a valley, and edges are counted from 0" {
  sites = parse(each("", "\u{feff}") + file_of("[4,2],[3.0,4]", `"M","V"`), :fold).sites
  expect sites.size == 1 and sites[0].at == point(0.5, 0.5) and sites[0].lines == [4, 5]
  expect sites[0].vertex.wedges == ring_of("M90 V270")
}

test "a guide or a listed point makes no vertex" {
  guide = each("[1,3]", "[0,2]", "[4,4]", "[4,5]")
  expect parse(file_of("[0,2],{guide}", each(`"V","F"`, `"V","J"`)), :fold).sites.is_empty()
}

test "edges meet where they cross, with no listed point" {
  file = file_of("[0,2],[1,3]", `"M","V"`, coordinates: "[0,0],[1,0],[1,1],[0,1]")
  expect parse(file, :fold).sites.map(site => site.lines) == [[4, 5]]
}

test "other keys are ignored, whatever they hold" {
  more = each(
    `"frame_classes":["creasePattern"]`,
    `"frame_classes":null`,
    `"file_classes":["foldedForm"],"frame_title":"foldedForm"`,
    `"file_frames":[{"frame_classes":["foldedForm"],"edges_assignment":["U"]}]`,
    `"edges_foldAngle":[1e999,null],"a":1,"a":{"b":1,"b":2}`,
    "\"deep\":{"[".repeat(20_000)}{"]".repeat(20_000)}",
  )

  expect parse(file_of("[0,4]", `"V"`, "{more},"), :fold).sites.size == 1
}

test "a fold is never guessed" {
  expect error_of(file_of("[0,2]", `"U"`), :fold) == "edge 4: the crease is unassigned"

  letter = each("C", "m", "u", "", "MV")
  expect error_of(file_of("[0,2]", "\"{letter}\""), :fold)
    == "edge 4: expected B, M, V, F or J, but got '{letter}'"
  expect error_of(file_of("[0,2]", "null"), :fold) == "edge 4: expected a letter, but got null"
}

test "an edge needs two points, even if it's a guide" {
  letter = each(`"M"`, `"F"`)
  index = each("6", "-1", "1.5", `"1"`, `"1.0000000000000000"`, "null", "1e30", "1e999")
  expect error_of(file_of(each("[0,{index}]", "[{index},0]"), letter), :fold)
    == "edge 4: there's no point with the index {index}"
}

test "an edge is a pair" {
  expect error_of(file_of(each("[]", "[0]", "[0,1,2]", "0", "null"), `"M"`), :fold)
    == "edge 4: expected a pair of indexes"
}

test "a point is in the plane, even if no edge uses it" {
  odd = each("[1]", "[1,1,1e-9]", "[1,1,0,0]", `[1,"1"]`, "[1,1,null]", "[1e999,0]", "null", "1")
  expect error_of(file_of("[0,2]", `"V"`, coordinates: "{points},{odd}"), :fold)
    == "point 6 of vertices_coords must be two numbers, or three if the third is 0"
}

test "each list is given just once" {
  key = each("vertices_coords", "edges_vertices", "edges_assignment")
  without = file_of("[0,2]", `"V"`).replace(key, "other")
  instead = each("", "\"{key}\":null,", "\"{key}\":\{},", "\"{key}\":\"BBBBV\",")
  expect error_of("\{{instead}{without[1..]}", :fold) == "{key} must be given as a list"
  expect error_of(file_of("[0,2]", `"V"`, "\"{key}\":[],"), :fold) == "{key} is given twice"
}

test "every edge has a pair and a letter" {
  problem = "edges_vertices and edges_assignment have different lengths"
  expect error_of(file_of("[0,2],[1,3]", `"V"`), :fold) == "{problem} (6 and 5)"
  expect error_of(file_of("[0,2]", `"V","M"`), :fold) == "{problem} (5 and 6)"
}

test "a folded form is refused as that, whatever else is wrong with it" {
  classes = `"frame_classes":["graph","foldedForm"],`
  expect error_of(file_of("[0,2]", `"U"`, classes, coordinates: "[0,0,1]"), :fold)
    == "this is a foldedForm, and not a crease pattern"
  expect error_of(file_of("[0,2]", `"V"`, `"frame_classes":[["foldedForm"]],`), :fold)
    == "frame_classes must be a list of strings"
  expect error_of(file_of("[0,2]", `"V"`, `"frame_classes":"foldedForm",`), :fold)
    == "frame_classes must be given as a list"
}

test "the file is one JSON object" {
  file = file_of("[0,2]", `"V"`)
  expect error_of(each("[{file}]", "null"), :fold) == "a FOLD file must be one JSON object"

  error = error_of(each("", file[..40], "{file}\n{file}", file.replace("1e300", "NaN")), :fold)
  expect error.starts_with("the JSON is broken") and not error.contains("line")
  expect error_of("\{\n\"a\":x", :fold) == "the JSON is broken at byte 6"
}

test "mistakes in the drawing name edges" {
  expect error_of(file_of("[0,5]", `"V"`), :fold) == "edge 4: the crease goes outside the sheet"
  expect error_of(file_of("[4,4]", `"V"`), :fold)
    == "edge 4: the crease's ends are too close together"
  expect error_of(file_of("[0,2],[1,3],[1,3],[4,0]", `"V","F","J","M"`), :fold)
    == "edge 7: the crease overlaps the opposite fold on edge 4"
  expect error_of(file_of("[0,2]", `"B"`), :fold)
    == "edge 4: this piece of boundary isn't on the outline of one convex sheet"
  expect error_of(file_of("[0,2]", `"V"`).replace(`["B"`, `["M"`), :fold)
    == "edge 1: the outline has a gap beside this piece of boundary"
}

test "a damaged file is read or refused, without a panic" (position: u8, replacement: Text) {
  text = file_of("[0,2],[4,1],[3,5]", `"V","M","F"`)
  at = Int(position) % text.size
  _ = error_of("{text[..at]}{replacement}{text[at + 1..]}", :fold)
}
