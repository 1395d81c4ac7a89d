// Splits slivers off the creases of a drawing, and expects what's said of it when they're whole.
import random
import ./helpers { points_of, rounded, turned_and_rounded }
import ./lattice { LatticeCrease, lattice_square }
import ./pattern { Crease, Pattern, Site }
import ./plane { Point, Segment, distance, point }
import ./sheet { Sheet }

// Each piece keeps its crease's number in the hundreds of its own.
fn split(crease: Crease, margin: F64, edit rng: random.Rng) -> List<Crease> {
  var spots = [crease.segment.from] + cuts(crease.segment, margin, edit rng)
  spots += cuts(crease.segment.reversed(), margin, edit rng).reversed() + [crease.segment.to]

  var pieces = List<Crease>()
  for at in 1..spots.size {
    (from, to) = if rng.below(2) == 0 {
      (spots[at - 1], spots[at])
    } else {
      (spots[at], spots[at - 1])
    }

    pieces.push(Crease { ..crease, line: crease.line + at, segment: Segment { from, to } })
  }

  pieces
}

// Up to three slivers from a segment's start. Some have no length, or less than the margin.
fn cuts(segment: Segment, margin: F64, edit rng: random.Rng) -> List<Point> {
  var spots = List<Point>(), length = 0.0
  for _ in 0..rng.below(4) {
    length += [0.0, 1.0, 2.9, 2.9][rng.below(4)] * rng.float() * margin
    spots.push(rounded(segment.at(length / segment.length())))
  }

  spots
}

fn passes(site: Site) -> Bool { site.vertex.flaw(site.tolerance) is none }

test "splitting slivers off its creases leaves a drawing's vertices and verdict as they were" (
  drawn: List<LatticeCrease>,
  degrees: u8,
  seed: u64,
) {
  set_time_limit(120s)
  var rng = random.new(seed), creases = List<Crease>()
  turned = turned_and_rounded(_, F64(degrees))
  sheet = Sheet(lattice_square.map(turned))
  for crease in drawn.filter(crease => crease.line.has_length()) {
    segment = crease.line.placed(turned)
    creases.push(Crease { line: 100 * creases.size, fold: crease.fold, segment })
    if Pattern(sheet, creases) fails _ { _ = creases.pop() }
  }

  var pieces = List<Crease>()
  for crease in creases { pieces += split(crease, sheet.margin, edit rng) }
  rng.shuffle(edit pieces)

  (whole, pieced) = (Pattern(sheet, creases).sites, Pattern(sheet, pieces).sites)
  expect pieced.all(other => whole.any(site => distance(other.at, site.at) < 0.001))
  for site in whole {
    near = pieced.filter(other => distance(other.at, site.at) < 0.001)
    expect not near.is_empty() and near.all(passes) == passes(site)

    // Where all the creases fold one way, a sliver may carry on from two, and be part of either.
    wedges = site.vertex.wedges
    if wedges.size > 1 and wedges.all(wedge => wedge.fold == wedges[0].fold) { continue }

    expect near.size == 1 and near[0].vertex.wedges.size == wedges.size
    expect Set.of(near[0].lines.map(line => line / 100 * 100)) == Set.of(site.lines)
    for piece in pieces {
      if piece.segment.distance_to(site.at) < 0.5 * sheet.margin {
        expect near[0].lines.has(piece.line)
      }
    }
  }
}

// Mountains come down from the top edge, and end within `margin` of a point that's just above 3,3.
fn loose_fan(margin: F64, edit rng: random.Rng) -> List<Crease> {
  middle = point(3.0, 3.0 + 2.2 * margin * rng.float())
  var creases = List<Crease>()
  for at in 1..=2 + rng.below(4) {
    radians = (360.0 * rng.float()).to_radians()
    end = middle + point(radians.cos(), radians.sin()).scale(0.999 * margin)
    segment = Segment { from: point(F64(at), 6.0), to: end }
    creases.push(Crease { line: at, fold: :mountain, segment })
  }

  creases
}

// A valley from the left edge, whose row of slivers runs through 3,3 and ends well beyond it.
fn valley_with_row(margin: F64, edit rng: random.Rng) -> List<Crease> {
  var pieces = List<Crease>(), from = point(0.0, 3.0), to = point(3.0 - 5.0 * margin, 3.0)
  while from.x < 3.0 + 5.0 * margin {
    pieces.push(Crease { line: 100 + pieces.size, fold: :valley, segment: Segment { from, to } })
    from = to
    to.x += (0.1 + 2.8 * rng.float()) * margin
  }

  pieces
}

test "a loose vertex names every piece that reaches it, and none of a crease that misses it" (
  seed: u64,
) {
  set_time_limit(120s)
  var rng = random.new(seed)
  sheet = Sheet(points_of("0,0 6,0 6,6 0,6"))
  for _ in 0..20 {
    fan = loose_fan(sheet.margin, edit rng)
    pieces = fan + valley_with_row(sheet.margin, edit rng)
    reaching = pieces
      .filter(piece => fan.any(ray => piece.segment.distance_to(ray.segment.to) <= sheet.margin))
      .map(piece => piece.line)

    sites = Pattern(sheet, pieces).sites
    site = sites.min_by(site => distance(site.at, point(3.0, 3.0))) else panic("the fan ends there")
    expect reaching.all(line => site.lines.has(line))
    if reaching.size == fan.size { expect site.lines == reaching }
  }
}

// A valley from the left edge, and a row of slivers that wander within `margin` of its line.
fn valley_with_wavy_row(margin: F64, edit rng: random.Rng) -> List<Crease> {
  var pieces = List<Crease>(), from = point(0.0, 3.0), to = point(3.0, 3.0)
  for line in 100..102 + rng.below(5) {
    pieces.push(Crease { line, fold: :valley, segment: Segment { from, to } })
    from = to
    to = point(to.x + (0.5 + 1.5 * rng.float()) * margin, 3.0 + (2.0 * rng.float() - 1.0) * margin)
  }

  pieces
}

test "a vertex names every piece that reaches it, however slivers bend their crease" (seed: u64) {
  set_time_limit(120s)
  var rng = random.new(seed)
  sheet = Sheet(points_of("0,0 6,0 6,6 0,6"))
  for _ in 0..20 {
    valley = valley_with_wavy_row(sheet.margin, edit rng)
    beside = valley[rng.below(valley.size)].segment.at(0.1 + 0.9 * rng.float())
    end = beside - point(0.0, 4.0 * rng.float() * sheet.margin)
    pieces = valley
      + [Crease { line: 1, fold: :mountain, segment: Segment { from: point(2.0, 0.0), to: end } }]

    sites = Pattern(sheet, pieces).sites.filter(site => site.lines.has(1))
    site = sites.min_by(site => distance(site.at, end)) else panic("the mountain ends there")
    for piece in pieces {
      if piece.segment.distance_to(end) <= sheet.margin { expect site.lines.has(piece.line) }
    }

    // The valley's tip may be `margin` below its line, and joins an end that's twice that from it.
    if end.y < 3.0 - 3.01 * sheet.margin { expect site.lines == [1] }
  }
}
