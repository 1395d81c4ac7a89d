// The part of a sheet that a report is narrowed to.
import ./plane { Point, point }

// Two opposite corners, in either order.
pub data UprightBox { from: Point, to: Point }
  where not (from.x.is_nan() or from.y.is_nan() or to.x.is_nan() or to.y.is_nan())

pub UprightBox is Shown {
  fn text(self) -> Text { "{@from.x},{@from.y},{@to.x},{@to.y}" }
}

pub UprightBox is FromText {
  misfit = "must be four numbers between commas, such as 0,0,10,5"

  fn read(text: Str) -> UprightBox? {
    [x1, y1, x2, y2] = text.split(',').list() else return none
    UprightBox {
      from: point(try x1.to_float(), try y1.to_float()),
      to: point(try x2.to_float(), try y2.to_float()),
    }
  }
}

// On each of its four sides, the spot is no more than `distance` past one of the corners.
spec fn UprightBox.is_within(self, spot: Point, distance: F64) -> Bool {
  (@from.x <= spot.x + distance or @to.x <= spot.x + distance)
    and (@from.x >= spot.x - distance or @to.x >= spot.x - distance)
    and (@from.y <= spot.y + distance or @to.y <= spot.y + distance)
    and (@from.y >= spot.y - distance or @to.y >= spot.y - distance)
}

// True if the spot is in the box, or no more than `margin` beyond it in x and in y.
pub fn UprightBox.holds(self, spot: Point, margin: F64) -> Bool {
  // These ranges cover every sheet. Floats leave the last 2% beyond the margin open on the
  // smallest.
  claim if spot.x.abs() <= 1e6 and spot.y.abs() <= 1e6 and 9e-8 <= margin <= 20.1 {
    (if @is_within(spot, margin) { result }) and (if result { @is_within(spot, 1.02 * margin) })
  }

  is_between(spot.x, @from.x, @to.x, margin) and is_between(spot.y, @from.y, @to.y, margin)
}

// Floats mustn't shut out a vertex that's exactly one margin away, so the margin is padded for two
// errors. Reading the box's corner and the vertex's coordinate rounds each by up to 1.1e-16 of
// itself, and `coordinate_padding` covers nine such roundings. And a crossing, even one at 0, is
// worked out from ends that may be the sheet's size away. `margin_padding` comes to 1e-14 of that
// size, which covers ninety roundings of it.
const coordinate_padding = 1e-15
const margin_padding = 1e-9

fn is_between(coordinate: F64, end: F64, other_end: F64, margin: F64) -> Bool {
  padded = margin + margin * margin_padding + coordinate.abs() * coordinate_padding
  (low, high) = if end <= other_end { (end, other_end) } else { (other_end, end) }
  low <= coordinate + padded and coordinate - padded <= high
}
