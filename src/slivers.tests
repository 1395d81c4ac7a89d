import ./format { parse }
import ./helpers { numbered_creases, points_of }

const margin = 0.0001

fn joined(texts: [Str]) -> List<WholeCrease> {
  drawn = numbered_creases(texts)
  Pieces(drawn, margin).join_slivers()
}

fn ends_of(texts: [Str]) -> List<Point> {
  joined(texts).flat_map(whole => [whole.crease.segment.from, whole.crease.segment.to])
}

test "a sliver may miss its crease's end and line by the margin" {
  sliver = each("V 5.00009,0 5.0002,0.00009", "V 5.0002,0.00009 4.99995,0")
  expect ends_of(["V 0,0 5,0", sliver]) == points_of("0,0 5.0002,0.00009")
}

test "one that leads nowhere leaves its crease as it was" {
  expect ends_of(["V 0,0 5,0", each("V 5,0 5,0", "V 5,0 5.00001,0.00009", "V 5,0 4.99991,0")])
    == points_of("0,0 5,0")
  expect ends_of(["V 0,0 4.9998,0", "V 4.9998,0 5,0", "V 5,0 5.00001,0.00009"])
    == points_of("0,0 5,0")
}

test "any other sliver is refused" {
  sliver = each(
    "M 5,0 5.0002,0",  // the other fold
    "M 5,0 5,0",
    "V 5.00011,0 5.0003,0",  // a gap
    "V 5,0 5.0002,0.00011",  // out of line
    "V 5,0 4.9998,0",        // back over the crease
    "V 2,0 2.0002,0",        // in its middle
    "V 2,0 2,0",
  )

  expect joined(["V 0,0 5,0", sliver]) fails :too_short(2)
  expect joined(["V 5,0 5.0002,0", "V 5.0002,0 5.0004,0"]) fails :too_short(1)
}

test "a row of slivers has to stay on its crease's line, and can't curl away" {
  start = ["V 0,0 5,0", "V 5,0 5.0002,0.00006"]
  expect ends_of(start + ["V 5.0002,0.00006 5.0004,0.00009"]) == points_of("0,0 5.0004,0.00009")
  expect joined(start + ["V 5.0002,0.00006 5.0004,0.00012"]) fails :too_short(3)
}

test "a sliver joins the crease that it was split off, and not one across the vertex" {
  joint = each("4.9998", "4.99996")
  expect ends_of(["V 5,0 9,0", "V 5,0 5,4", "V {joint},0 5,0", "V 0,0 {joint},0"])
    == points_of("5,0 9,0  5,0 5,4  0,0 5,0")

  // The second crease turns by 11 degrees, so the sliver is near its line too.
  expect ends_of(["V 5,0 10,1", "V {joint},0 5,0", "V 0,0 {joint},0"])
    == points_of("5,0 10,1  0,0 5,0")
  expect ends_of(["V 5,0 8,1", "V 4.99988,0 5,0", "V 4.99983,0 4.99988,0", "V 0,0 4.99983,0"])
    == points_of("5,0 8,1  0,0 5,0")
}

test "a sliver is part of both copies of a crease that's drawn twice" {
  expect ends_of(["V 0,0 5,0", "V 5,0 1,0", "V 5,0 5.0002,0"])
    == points_of("0,0 5.0002,0  5.0002,0 1,0")
}

test "neither side of a narrow wedge falls short because the other has its slivers" {
  left = ["V 0,0 4.9995,0", "V 4.9995,0 4.99975,0", "V 4.99975,0 5,0"]
  right = [
    "V 0,1 4.9992,0.00016",
    "V 4.9992,0.00016 4.99948,0.000104",
    "V 4.99948,0.000104 4.99974,0.000052",
    "V 4.99974,0.000052 5,0",
  ]
  expect ends_of(left[..] + right) == points_of("0,0 5,0  0,1 5,0")
}

test "slivers between two pieces of one crease leave one joint" {
  sites = parse(
    "sheet 0,0 10,0 10,10 0,10\nvalley 0,5 5,5\nvalley 5,5 5.0002,5.00001\n"
      + "valley 5.0002,5.00001 5.0004,5\nvalley 5.0004,5 10,5"
  ).sites
  expect sites.map(site => site.vertex.wedges.size) == [2]
}
