import random
import ./helpers { points_of, turned_and_rounded }
import ./plane { point }
import ./sheet { Sheet }

// Reads paths such as "0,0 1,0 1,1; 0,1 0,0", which has three pieces.
fn pieces_of(text: Str) -> List<Segment> {
  text.split(';').list().flat_map(path => {
    spots = points_of(path)
    List.filled_by(spots.size - 1, at => Segment { from: spots[at], to: spots[at + 1] })
  })
}

// Splits each piece in up to four, repeats some of it, and mixes up the order and the directions.
fn scrambled(pieces: [Segment], seed: u64) -> List<Segment> {
  var rng = random.new(seed), parts = List<Segment>()
  for piece in pieces {
    // Some splits are within the margin of the piece's start.
    shares = List.filled_by(rng.below(4), _ => rng.float() * [1.0, 0.00002][rng.below(2)])
    spots = [piece.from] + shares.sorted().map(share => piece.at(share)) + [piece.to]
    for at in 1..spots.size { parts.push(Segment { from: spots[at - 1], to: spots[at] }) }
    if rng.below(3) == 0 {
      parts.push(Segment { from: piece.at(rng.float()), to: piece.at(rng.float()) })
    }
  }

  rng.shuffle(edit parts)
  parts.map(part => if rng.below(2) == 0 { part } else { Segment { from: part.to, to: part.from } })
}

// On these sheets, the margin is 0.0001.
const square = "0,0 10,0 10,10 0,10 0,0"
const three_sides = "10,0 10,10 0,10 0,0"

test "an outline may be off by the margin, however it's split" (seed: u64) {
  outline = each(
    square,
    "{square}; {square}; 3,0 3,0",
    "{three_sides} 5,0; 5.00009,0 10,0",        // a gap
    "{three_sides} 5,0; 5.00006,0.00006 10,0",  // a slanting gap
    "0.00007,0 10,0 10,10 0,10 0,0.00007",      // a gap across a corner
    "0.00009,0 10,0 5,9 0,0",                   // a gap at a sharp corner
    "{three_sides} 5,0.00009 10,0",             // a dent
    "-0.00009,0 10,0 10,10 0,10 0,-0.00009",    // two sides that overshoot
    "{square}; 0,0 5,-0.00009 10,0",            // a side that's drawn twice, once bent
    "{square}; 0.00018,0 0,0.00018",            // a piece that barely cuts a corner
    "0,0 10,0 10,10 0,10 {each("6e-17", "5e-324", "1e-160")},-1e-160",
  )

  for pieces in [pieces_of(outline), scrambled(pieces_of(outline), seed)] {
    sheet = Sheet.from_outline(pieces)
    expect sheet.is_interior(point(5.0, 0.0003)) and not sheet.contains(point(5.0, -0.0003))
  }
}

test "a wider gap is never closed, however the outline is split" (seed: u64) {
  outline = each(
    three_sides,
    "{three_sides} 5,0; 5.00011,0 10,0",
    "{three_sides} 5,0; 5.00008,0.00008 10,0",
    "0.00008,0 10,0 10,10 0,10 0,0.00008",
    "0.00011,0 10,0 10,10 0,10 0,0",
    "0.00015,0 10,0 10,10 0,0",
    "{three_sides} 4,0; 0,0 4,0; 2,0 4,0; 6,0 10,0",  // Repeats make up for the missing length.
    "0,0 0,0; 10,0 10,0; 0,10 0,10",
  )

  expect Sheet.from_outline(pieces_of(outline)) fails OutlineError.gap_beside(_)
  expect Sheet.from_outline(scrambled(pieces_of(outline), seed)) fails OutlineError.gap_beside(_)
}

test "nothing may be drawn inside or outside the outline, however it's split" (seed: u64) {
  outline = each(
    "{three_sides} 5,0.00011 10,0",
    "{square}; 0,0 10,10",
    "{square}; 0.00022,0 0,0.00022",
    "{square}; 5,0 5,{each("", "-")}0.00011",
    "{square}; 4,4 6,4 5,6 4,4",
    "{square}; 5,5 5,5",
    "{square}; 12,5 12,5",
    "{square}; 10,0 20,0 20,10 10,10",
    "{square}; 12,0 22,0 22,10 12,10 12,0",
    "0,0 10,0 0,10 10,10 0,0",
  )

  expect Sheet.from_outline(pieces_of(outline)) fails OutlineError.goes_inside(_)
  expect Sheet.from_outline(scrambled(pieces_of(outline), seed)) fails OutlineError.goes_inside(_)
}

test "an error names a piece that shows it" {
  expect Sheet.from_outline(pieces_of("{square} 10,10")) fails OutlineError.goes_inside(4)
  expect Sheet.from_outline(pieces_of("{three_sides} 4,0; 6,0 10,0")) fails OutlineError.gap_beside(
    4
  )
}

test "an outline has to enclose something, within the limits on a sheet" {
  expect Sheet.from_outline([]) fails OutlineError.missing
  expect Sheet.from_outline(
    pieces_of(each("0,0 1,1", "0,0 1,0 0,0.00001 0,0"))
  ) fails OutlineError.no_area
  expect Sheet.from_outline(
    pieces_of("0,0 {each("1000001", "1e308")},0 0,1 0,0")
  ) fails sheet.SheetError.too_far
  expect Sheet.from_outline(pieces_of("0,0 0.009,0 0,0.009 0,0")) fails sheet.SheetError.too_small
  expect Sheet.from_outline(pieces_of("0.02,0.02 0.03,0.02 0.03,0.03 0.02,0.02")) succeeds
}

test "pieces have the same edge as their corners do, even in a dent" (seed: u64, degrees: u8) {
  path = each("0,0 5,0.00006 10,0 10,10 0,10 0,0", "0,0 10,2 1,10 0,0", "0,0 10,0 0,0.01 0,0")
  turned = turned_and_rounded(_, F64(degrees))
  sides = pieces_of(path).map(side => Segment { from: turned(side.from), to: turned(side.to) })
  listed = Sheet(sides.map(side => side.from))
  drawn = Sheet.from_outline(scrambled(sides, seed))

  for side in sides {
    expect drawn.is_along_edge(side)
    inward = point(-side.span().y, side.span().x).scale(listed.margin / side.length())
    for share in [0.0, 0.1, 0.5, 0.9] {
      for depth in [-1.1, -0.9, 0.0, 0.9, 1.1] {
        spot = side.at(share) + inward.scale(depth)
        expect drawn.contains(spot) == listed.contains(spot)
        expect drawn.is_interior(spot) == listed.is_interior(spot)
      }
    }
  }
}

test "each piece's ends may be rounded by themselves" (seed: u64, degrees: u8) {
  corners = each(3, 4, 100)
  var rng = random.new(seed)
  rim = List.filled_by(
    corners,
    at => turned_and_rounded(point(0.5, 0.0), F64(degrees) + 360.0 * F64(at) / F64(corners)),
  )

  sides = List.filled_by(corners, at => Segment { from: rim[at], to: rim[(at + 1) % corners] })
  error = each(1e-16, 4e-6)
  pieces = scrambled(sides, seed).map(piece => Segment {
    from: piece.from + point(rng.float() - 0.5, rng.float() - 0.5).scale(error),
    to: piece.to + point(rng.float() - 0.5, rng.float() - 0.5).scale(error),
  })

  sheet = Sheet.from_outline(pieces)
  expect sheet.is_interior(point(0.0, 0.0))
  expect rim.all(corner => sheet.contains(corner) and not sheet.is_interior(corner))
}

// The model works in whole numbers, on a lattice where any gap or dent is far beyond rounding.
type Place = Int where 0 <= it <= 2
type Spot = (Place, Place)

fn turn(from: Spot, to: Spot, spot: Spot) -> Int {
  ((to.0 - from.0) * (spot.1 - from.1) - (to.1 - from.1) * (spot.0 - from.0)).sign()
}

// Pieces are an outline if each has all the ends on one side of it, and they form a ring once
// they're cut at every lattice point.
fn is_outline(pieces: [(Spot, Spot)]) -> Bool {
  ends = pieces.map(piece => piece.0) + pieces.map(piece => piece.1)
  var neighbors = Map<(Int, Int), Set<(Int, Int)>>()
  for (from, to) in pieces {
    turns = ends.map(end => turn(from, to, end))
    if turns.has(1) == turns.has(-1) { return false }

    steps = (to.0 - from.0).gcd(to.1 - from.1)
    (run, rise) = ((to.0 - from.0) / steps, (to.1 - from.1) / steps)
    for step in 0..steps {
      (x, y) = (from.0 + run * step, from.1 + rise * step)
      neighbors.get_or_insert((x, y), Set()).add((x + run, y + rise))
      neighbors.get_or_insert((x + run, y + rise), Set()).add((x, y))
    }
  }

  not pieces.is_empty() and neighbors.all((_, others) => others.size == 2)
}

test "pieces on a lattice are a sheet just if the model calls them an outline" (
  spots: List<Spot>,
  extra: (Spot, Spot),
  seed: u64,
) {
  (size, lost, added) = (each(3..7), each(0, 1), each(0, 1))
  for ring in spots.chunks(size) {
    sides = List.filled_by(ring.size, at => (ring[at], ring[(at + 1) % ring.size]))
    drawn = (sides[lost..] + List.filled(added, extra)).filter(((from, to)) => from != to)
    pieces = drawn.map(((a, b)) => Segment {
      from: point(F64(a.0), F64(a.1)),
      to: point(F64(b.0), F64(b.1)),
    })

    if is_outline(drawn) {
      expect Sheet.from_outline(scrambled(pieces, seed)) succeeds
    } else {
      expect Sheet.from_outline(scrambled(pieces, seed)) fails _
    }
  }
}
