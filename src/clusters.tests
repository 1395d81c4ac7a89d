// Most of these go through a whole pattern, so that the paper has a real edge. loose_drawing.tests
// tries generated ends too.
import ./helpers { points_of, ring_of, rings_of, segments_of, square_with }
import ./junctions { Junction, find_junctions }

test "ends are one vertex if none is over twice the margin from another" {
  sites = square_with(["V 0,5 4.9999,5", "V 5.0001,5 10,5"]).sites
  expect sites.size == 1 and distance(sites[0].at, point(5.0, 5.0)) < 1e-12
  expect rings_of(["V 0,5 4.9999,5", "V 5.00011,5 10,5"]).map(ring => ring.size) == [1, 1]

  // Each loose end is near the joint, but they're too far from each other.
  expect rings_of(["V 0,5 5,5", "V 5,5 10,5", "V 5,0 5,4.99988", "M 5,5.00012 5,10"])
      .map(ring => ring.size)
    == [1, 2, 1]
}

test "an end has to be within the margin of a point where three others are" {
  three = ["V 0,5 5,5", "V 5,5 10,5", "V 5,0 5,5"]
  expect rings_of(three + ["M 5,5.00009 5,10"]).map(ring => ring.size) == [4]
  expect rings_of(three + ["M 5,5.00011 5,10"]).map(ring => ring.size) == [3, 1]
}

test "ends are refused if they're strung out with no gap, unless they're all on the edge" {
  ends = ["4.99985", "4.99994", "5.00003", "5.00012"]
  row = List.filled_by(4, at => "V {ends[at]},5 {3 * at},10")
  expect rings_of(row[..3]).map(ring => ring.size) == [3]
  expect square_with(row) fails :strung_out(1)

  on_edge = List.filled_by(4, at => "V {ends[at]},0 {3 * at},10")
  expect rings_of(on_edge).is_empty()
}

test "ends that are in the same place as one on the edge are on the edge" {
  (left, right) = each(("0.00006", "0.00014"), ("0.00014", "0.00006"))
  expect rings_of(["M 0,10 5,{left}", "V 5.00001,{right} 10,10"]).is_empty()
  expect rings_of(["M 0,5 5,0", "V 5,0.00019 10,10"]) == [ring_of("V360")]
}

test "creases that run side by side don't meet where they're split, or at the edge" {
  expect rings_of(["M 5,0 5,10", "V 5.00015,0 5.00015,10"]).is_empty()
  expect rings_of(["M 5,0 5,5", "M 5,5 5,10", "V 5.00015,0 5.00015,5", "V 5.00015,5 5.00015,10"])
    == [ring_of("M180 M180"), ring_of("V180 V180")]

  // A guide splits both creases of a narrow wedge, close to its vertex.
  wedge = ["M 5,5 5.00035,5", "M 5.00035,5 10,5", "V 5,5 5.00035,5.00014", "V 5.00035,5.00014 10,7"]
  expect rings_of(wedge).map(ring => ring.size) == [2, 2, 2]
}

test "the order of the segments doesn't choose among ends that are in the same place" {
  segments = segments_of(each("0,0 4,0  0.00005,0 0,4", "0.00005,0 0,4  0,0 4,0"))
  expect find_junctions(segments, 0.0001, _ => [])[0]
    == Junction { at: point(0.0, 0.0), spots: points_of("0,0 0.00005,0"), members: [0, 1] }
}
