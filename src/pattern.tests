import ./helpers { numbered_creases, points_of, ring_of, rings_of, square_with }
import ./plane { Segment, distance, point }
import ./wedge { Fold }

test "creases become wedges, counterclockwise from the x axis" {
  sites = square_with(["M 0,0 10,10", "V 5,10 5,5", "M 5,5 10,5"]).sites
  expect sites.size == 1 and sites[0].at == point(5.0, 5.0) and sites[0].lines == [1, 2, 3]
  expect sites[0].vertex.wedges == ring_of("M45 M45 V135 M135")
}

test "a crossing and a loose end are vertices" {
  expect rings_of(["M 0,0 10,10", "V 0,10 10,0"]) == [ring_of("M90 V90 M90 V90")]
  expect rings_of(["V 0,0 3,4"]) == [ring_of("V360")]
}

test "points on the edge aren't vertices, and creases along it don't count" {
  expect rings_of([]).is_empty()
  expect rings_of(["M 5,0 0,10", "M 5,0 10,10", "V 5,0 5,10", "V 0,0 0,10", "M 0,2 0,7"]).is_empty()
  expect rings_of(["M 5,0.00009 5,10.00009"]).is_empty()
  expect rings_of(["M 5,0.0002 5,10"]) == [ring_of("M360")]
}

test "a crease that's drawn twice counts once" {
  straight = ring_of("M180 M180")
  expect rings_of(["M 0,5 6,5", "M 10,5 4,5"]) == [straight, straight]
  expect rings_of(["M 0,5 10,5", "M 4,5.00001 6,4.99999"]) == [straight, straight]
}

test "a mountain can't lie on a valley, but it may continue one" {
  expect square_with([
    "M 0,5 10,5",
    each("V 10,5 0,5", "V 4,5.00001 6,4.99999"),
  ]) fails :opposite_overlap(2, 1)
  expect rings_of(["M 0,5 5,5", "V 5,5 10,5"]) == [ring_of("V180 M180")]
}

test "a crease lies on another even if its ends miss it on opposite sides" {
  expect square_with(["V 0,5 10,5", "M 0,5.00006 10,4.99994"]) fails :opposite_overlap(2, 1)

  straight = ring_of("V180 V180")
  expect rings_of(["V 0,5 10,5", each("V 2,5.00006 4,4.99994", "V 2,5 2.0005,5.00001")])
    == [straight, straight]
}

// How far an end is above a crease, in tenths of the margin.
type Miss = Int where -9 <= it <= 9

// A point at or just off the line through the sheet's center that rises by `rise` across the sheet.
fn near_line(x: F64, rise: Int, miss: Miss) -> Text {
  "{x},{5.0 + (x - 5.0) * F64(rise) / 10.0 + F64(miss) * 0.00001}"
}

test "any crease with both ends on another is part of it, or else clashes with it" (
  start_miss: Miss,
  end_miss: Miss,
) {
  rise = each(0, 3, -7)
  (start, end) = each((0.0, 10.0), (10.0, 4.0), (7.0, 2.0), (3.0, 3.01), (5.0002, 4.9998))
  whole = "V {near_line(0.0, rise, 0)} {near_line(10.0, rise, 0)}"
  ends = "{near_line(start, rise, start_miss)} {near_line(end, rise, end_miss)}"
  for creases in [[whole, "M {ends}"], ["M {ends}", whole]] {
    expect square_with(creases) fails :opposite_overlap(2, 1)
  }

  for creases in [[whole, "V {ends}"], ["V {ends}", whole]] {
    expect rings_of(creases).all(ring => ring.size == 2)
  }
}

test "two creases also overlap if each has an end on the other" (
  left_miss: Miss,
  right_miss: Miss,
) {
  rise = each(0, 3, -7)
  left = "V {near_line(0.0, rise, 0)} {near_line(9.0, rise, 0)}"
  right = "{near_line(1.0, rise, left_miss)} {near_line(10.0, rise, right_miss)}"
  expect square_with([left, "M {right}"]) fails :opposite_overlap(2, 1)
  expect rings_of([left, "V {right}"]).map(ring => ring.size) == [2, 2]
}

test "a narrow wedge isn't an overlap" {
  expect rings_of(["M 5,5 10,5", "V 5,5 10,5.001"])[0].size == 2
}

test "creases overlap just if the shorter stays within the margin of the longer" {
  expect square_with(["M 5,5 10,5", "V 5,5 6,5.00009"]) fails :opposite_overlap(2, 1)
  expect rings_of(["M 5,5 10,5", "M 5,5 6,5.00009"]) == [ring_of("M360"), ring_of("M180 M180")]
  expect rings_of(["M 5,5 10,5", "V 5,5 6,5.00011"])[0].size == 2
}

test "the stub of a crease that overshoots a junction doesn't overlap its neighbors" {
  expect rings_of(["M 0,5 5.00025,5", "V 5,5 10,7"])[0].size == 3
  expect rings_of(["M 0,5 5.00015,5", "V 5,5 10,7", "V 5,5 5,0", "V 5,5 5,10"])[0].size == 5
}

test "a crease has to be on the sheet, and have some length" {
  expect square_with(["M 0,0 1,1", each("V 5,5 5,11", "V -1e308,5 5,5")]) fails :outside(2)
  expect square_with([each("V 5,5 5,5", "V 5,5 5,5.0002", "V 5,5 5,5.00029")]) fails :too_short(1)
  expect rings_of(["V 5,5 5,5.00031"]) == [ring_of("V360"), ring_of("V360")]
}

// Each step is 0.4 of the margin, so these ends are too close together to tell apart well.
type Nudge = Int where -6 <= it <= 6
data Scribble { fold: Fold, x: Nudge, y: Nudge, to_x: Nudge, to_y: Nudge, is_long: Bool }

test "creases that nearly meet never cause a panic" (scribbles: List<Scribble>, at_edge: Bool) {
  sheet = Sheet(points_of("0,0 10,0 10,10 0,10"))
  center = point(5.0, if at_edge { 0.0003 } else { 5.0 })
  var creases = List<Crease>()
  for scribble in scribbles {
    from = center + point(F64(scribble.x), F64(scribble.y)).scale(0.00004)
    offset = point(F64(scribble.to_x), F64(scribble.to_y))
    to = if scribble.is_long {
      point(5.0, 5.0) + offset.scale(0.5)
    } else {
      center + offset.scale(0.00004)
    }

    if distance(from, to) <= 0.00031 { continue }
    creases.push(Crease { line: 1, fold: scribble.fold, segment: Segment { from, to } })
    pattern = Pattern(sheet, creases) catch e {
      expect e is :opposite_overlap(_, _) | :strung_out(_)
      _ = creases.pop()
      continue
    }

    expect pattern.sites.all(site => sheet.is_interior(site.at))
  }
}
