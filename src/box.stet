// The part of a sheet that a report is narrowed to.
import ./plane { Point, point }

// Two opposite corners, in either order.
pub data UprightBox { from: Point, to: Point }
  where not (from.x.is_nan() or from.y.is_nan() or to.x.is_nan() or to.y.is_nan())

pub UprightBox is Shown {
  fn text(self) -> Text { "{@from.x},{@from.y},{@to.x},{@to.y}" }
}

pub UprightBox is FromText {
  misfit = "must be four numbers between commas, such as 0,0,10,5"

  fn read(text: Str) -> UprightBox? {
    [x1, y1, x2, y2] = text.split(',').list() else return none
    UprightBox {
      from: point(try x1.to_float(), try y1.to_float()),
      to: point(try x2.to_float(), try y2.to_float()),
    }
  }
}

// On each of its four sides, the spot is no more than `margin` past one of the corners.
spec fn UprightBox.is_within(self, spot: Point, margin: F64) -> Bool {
  (@from.x <= spot.x + margin or @to.x <= spot.x + margin)
    and (@from.x >= spot.x - margin or @to.x >= spot.x - margin)
    and (@from.y <= spot.y + margin or @to.y <= spot.y + margin)
    and (@from.y >= spot.y - margin or @to.y >= spot.y - margin)
}

// True if the spot is in the box, or no more than `snap` beyond it in x and in y.
pub fn UprightBox.holds(self, spot: Point, snap: F64) -> Bool {
  // These ranges cover every sheet. Floats leave the last 2% beyond the margin open on the
  // smallest.
  claim if spot.x.abs() <= 1e6 and spot.y.abs() <= 1e6 and 9e-8 <= snap <= 20.1 {
    (if @is_within(spot, snap) { result }) and (if result { @is_within(spot, 1.02 * snap) })
  }

  is_between(spot.x, @from.x, @to.x, snap) and is_between(spot.y, @from.y, @to.y, snap)
}

fn is_between(coordinate: F64, end: F64, other_end: F64, snap: F64) -> Bool {
  // The small terms keep a float's rounding from shutting out a vertex that's exactly `snap` away.
  reach = snap + snap * 1e-9 + coordinate.abs() * 1e-15
  (low, high) = if end <= other_end { (end, other_end) } else { (other_end, end) }
  low <= coordinate + reach and coordinate - reach <= high
}
