// Files segments under the square cells that they pass through, so that finding what's near a point
// doesn't take a look at every segment.
import ./plane { Point, Segment, extent, point }

pub type Grid {
  cell_size: F64,

  // The positions of the segments that come near each cell, in ascending order.
  pub readonly cells: Map<(Int, Int), List<Size>>,
}

// A segment is filed under every cell that it comes within `radius` of, and perhaps a few more.
pub fn Grid.new(segments: [Segment], radius: F64) -> Grid {
  require not segments.is_empty(), radius > 0.0

  size = extent(segments.map(segment => segment.from) + segments.map(segment => segment.to))
  var grid = Grid { cell_size: max(size / F64(segments.size).sqrt(), radius), cells: Map() }
  padding = point(2.0 * radius, 2.0 * radius)  // It's doubled to leave room for rounding.
  for index, segment in segments {
    pieces = floor(segment.length() / grid.cell_size) + 1
    for piece in 0..pieces {
      from = segment.at(F64(piece) / F64(pieces))
      to = segment.at(F64(piece + 1) / F64(pieces))
      grid.add_to_box(index, from.min(to) - padding, from.max(to) + padding)
    }
  }

  grid
}

// The positions of all the segments within the radius of a point, along with some that are farther.
pub fn Grid.near(self, spot: Point) -> [Size] {
  if @cells.get(@cell_of(spot)) is some(indexes) { indexes } else { [] }
}

fn Grid.add_to_box(edit self, index: Size, low: Point, high: Point) {
  (left, bottom) = @cell_of(low)
  (right, top) = @cell_of(high)
  for column in left..=right {
    for row in bottom..=top {
      edit indexes = @cells.get_or_insert((column, row), [])
      if indexes.last() != index { indexes.push(index) }
    }
  }
}

fn Grid.cell_of(self, spot: Point) -> (Int, Int) {
  (floor(spot.x / @cell_size), floor(spot.y / @cell_size))
}

fn floor(number: F64) -> Int {
  number.floor().to_int() else panic("the sheet limits coordinates")
}
