import ./helpers { points_of }
import ./plane { point }

test "a point is inside, on the edge or outside, whichever way the corners go" {
  sheet = Sheet(points_of(each("0,0 10,0 0,10", "0,10 10,0 0,0", "0,0 5,0 10,0 0,10 0,0")))
  expect sheet.is_interior(point(1.0, 1.0)) and sheet.is_interior(point(5.0, 0.0002))
  for on_edge in points_of("0,0 5,0 0,5 5,5 3.33333,6.66666 5,0.00009 5,-0.00009") {
    expect sheet.contains(on_edge) and not sheet.is_interior(on_edge)
  }

  for outside in points_of("6,6 5,-0.0002 11,0 1e308,1e308 -1e308,1e308") {
    expect not sheet.contains(outside) and not sheet.is_interior(outside)
  }
}

test "a segment is along the edge only if both ends are on the same side" {
  sheet = Sheet(points_of("0,0 10,0 10,10 0,10"))
  expect sheet.is_along_edge(Segment { from: point(2.0, 0.0), to: point(10.0, 0.0) })
  expect not sheet.is_along_edge(Segment { from: point(2.0, 0.0), to: point(10.0, 1.0) })
}

test "an outline that isn't a sheet is refused" {
  expect Sheet(points_of(each("", "0,0 1,1"))) fails :too_few_corners
  expect Sheet(points_of("0,0 1000001,0 0,1")) fails :too_far
  expect Sheet(points_of(each("0,0 0.009,0 0,0.009", "1,1 1,1 1,1"))) fails :too_small

  line = "0,0 1,1 2,2"
  bow_tie = "0,0 1,0 0,1 1,1"
  dart = "0,0 4,0 1,1 0,4"
  star = "0,10 6,-8 -9,3 9,3 -6,-8"
  expect Sheet(points_of(each(line, bow_tie, dart, star))) fails :not_convex
}
