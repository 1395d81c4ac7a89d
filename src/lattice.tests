// Exact geometry in whole numbers, on a lattice so small that segments often meet and overlap.
import ./helpers { text_of }
import ./plane { Point, Segment, point }
import ./wedge { Fold }

pub type Step = Int where 0 <= it <= 6
pub data Line { x: Step, y: Step, to_x: Step, to_y: Step }
pub data LatticeCrease { fold: Fold, line: Line }

// The square that the lattice fills.
pub const lattice_square = [point(0.0, 0.0), point(6.0, 0.0), point(6.0, 6.0), point(0.0, 6.0)]

pub fn Line.has_length(self) -> Bool { (@x, @y) != (@to_x, @to_y) }

// `place` takes a point of the lattice to where it's drawn.
pub fn Line.placed(self, place: fn(Point) -> Point) -> Segment {
  Segment { from: place(point(F64(@x), F64(@y))), to: place(point(F64(@to_x), F64(@to_y))) }
}

// Writes a drawing in the text format. Its sheet is the lattice's square, unless `corners` is
// given.
pub fn lattice_text(
  creases: [LatticeCrease],
  place: fn(Point) -> Point,
  corners: [Point] = lattice_square,
) -> Text {
  text_of(corners.map(place), creases.map(crease => (crease.fold, crease.line.placed(place))))
}

// The point (x / over, y / over), in lowest terms.
pub data Exact { x: Int, y: Int, over: Int }

pub fn Exact.as_point(self) -> Point { point(F64(@x), F64(@y)).scale(1.0 / F64(@over)) }

pub fn Line.holds(self, spot: Exact) -> Bool {
  (from_x, from_y) = (spot.x - @x * spot.over, spot.y - @y * spot.over)
  (to_x, to_y) = (spot.x - @to_x * spot.over, spot.y - @to_y * spot.over)
  from_x * to_y == from_y * to_x and from_x * to_x + from_y * to_y <= 0
}

pub fn exact_junctions(lines: [Line]) -> Set<Exact> {
  var spots = Set<Exact>()
  for a in lines {
    spots.add(Exact { x: a.x, y: a.y, over: 1 })
    spots.add(Exact { x: a.to_x, y: a.to_y, over: 1 })
    for b in lines {
      over = (a.to_x - a.x) * (b.to_y - b.y) - (a.to_y - a.y) * (b.to_x - b.x)
      if over <= 0 { continue }  // They're parallel, or they'll come up in the other order.
      along = (b.x - a.x) * (b.to_y - b.y) - (b.y - a.y) * (b.to_x - b.x)
      (x, y) = (a.x * over + along * (a.to_x - a.x), a.y * over + along * (a.to_y - a.y))
      common = x.gcd(y).gcd(over)
      spot = Exact { x: x / common, y: y / common, over: over / common }
      if a.holds(spot) and b.holds(spot) { spots.add(spot) }
    }
  }

  spots
}

// Those that are inside the lattice's square, and off its edge.
pub fn interior_junctions(lines: [Line]) -> List<Exact> {
  exact_junctions(lines)
    .filter(spot => 0 < spot.x < 6 * spot.over and 0 < spot.y < 6 * spot.over)
    .keys()
}
