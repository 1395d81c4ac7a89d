// Follows a drawing from its text to its verdict, and compares each stage with exact geometry and
// the model of real paper. The sheet is the lattice's square, turned and rounded with its creases.
import ./format { parse }
import ./helpers { turned_and_rounded }
import ./lattice { Exact, LatticeCrease, Line, exact_junctions, interior_junctions, lattice_text }
import ./paper { paper_folds_flat }
import ./plane { distance, without_noise }
import ./verdict { Failure, check }
import ./wedge { Fold, Wedge }

// A crease that leaves a spot in the direction (x, y), which is in lowest terms.
data Ray { fold: Fold, x: Int, y: Int }

// The rays go counterclockwise, and a crease that's drawn twice gives just one.
fn rays_from(spot: Exact, creases: [LatticeCrease]) -> List<Ray> {
  var rays = List<Ray>()
  for crease in creases.filter(crease => crease.line.holds(spot)) {
    for (end_x, end_y) in [(crease.line.x, crease.line.y), (crease.line.to_x, crease.line.to_y)] {
      (x, y) = (end_x * spot.over - spot.x, end_y * spot.over - spot.y)
      if (x, y) == (0, 0) { continue }
      rays.push_unique(Ray { fold: crease.fold, x: x / x.gcd(y), y: y / x.gcd(y) })
    }
  }

  rays.sort_with((a, b) => if a.is_upper() == b.is_upper() {
    a.x * b.y > a.y * b.x
  } else {
    a.is_upper()
  })

  rays
}

fn Ray.is_upper(self) -> Bool { @y > 0 or (@y == 0 and @x > 0) }

fn widths_between(rays: [Ray]) -> List<F64> {
  List.filled_by(rays.size, at => {
    (a, b) = (rays[at], rays[(at + 1) % rays.size])
    lengths = F64((a.x * a.x + a.y * a.y) * (b.x * b.x + b.y * b.y)).sqrt()
    angle = (F64(a.x * b.x + a.y * b.y) / lengths).acos().to_degrees()
    if a.x * b.y > a.y * b.x { angle } else { 360.0 - angle }
  })
}

// Turning the drawing changes which wedge comes first.
fn is_same_ring(wedges: [Wedge], rays: [Ray]) -> Bool {
  if wedges.size != rays.size { return false }
  widths = widths_between(rays)
  indexes = List.filled_by(rays.size, at => at)
  indexes.any(start => indexes.all(at => {
    wedge = wedges[(start + at) % rays.size]
    wedge.fold == rays[at].fold and (F64(wedge.width) - widths[at]).abs() < 0.001
  }))
}

// Returns none if two creases land so close together that the tolerance may decide.
fn folds_flat(rays: [Ray]) -> Bool? {
  var ends: List<F64> = [0.0]
  for at, width in widths_between(rays) {
    ends.push(ends[at] + if at % 2 == 0 { width } else { -width })
  }

  if ends.any(a => ends.any(b => 1e-6 < a - b < 0.05)) { return none }

  // The paper's model takes whole numbers, and only the order of the ends matters to it.
  ranks = ends.map(end => ends.count(other => other < end - 1e-6))
  widths = List.filled_by(rays.size, at => (ranks[at + 1] - ranks[at]).abs())
  paper_folds_flat(rays.map(ray => ray.fold), widths)
}

fn checked_failures(creases: [LatticeCrease], degrees: F64) -> List<Failure> {
  pattern = parse(lattice_text(creases, spot => turned_and_rounded(spot, degrees)))
  failures = if check(pattern) is :not_foldable(found) { found } else { [] }
  spots = interior_junctions(creases.map(crease => crease.line))
  expect pattern.sites.size == spots.size
  expect failures.map(failure => (without_noise(failure.at.x), failure.at.y)).is_sorted()

  for spot in spots {
    at = turned_and_rounded(spot.as_point(), degrees)
    lines = List
      .filled_by(creases.size, index => index + 2)
      .filter(line => creases[line - 2].line.holds(spot))
    rays = rays_from(spot, creases)
    expect pattern.sites.any(
      site => distance(site.at, at) < 0.001
        and site.lines == lines
        and is_same_ring(site.vertex.wedges, rays)
    )

    is_flat = folds_flat(rays) else continue
    named = failures.count(failure => distance(failure.at, at) < 0.001 and failure.lines == lines)
    expect named == if is_flat { 0 } else { 1 }
  }

  failures
}

// True if a mountain and a valley share some length that isn't along the edge.
fn clash(one: LatticeCrease, other: LatticeCrease) -> Bool {
  Line { x, y, to_x, to_y } = one.line
  if (x == to_x and x % 6 == 0) or (y == to_y and y % 6 == 0) { return false }
  shared = exact_junctions([one.line, other.line])
    .count(spot => one.line.holds(spot) and other.line.holds(spot))

  one.fold != other.fold and shared > 1
}

test "a drawing's vertices, wedges and verdict are those of exact geometry and real paper" (
  drawn: List<LatticeCrease>,
  turn: u8,
) {
  set_time_limit(120s)
  degrees = F64(turn) * 1.5
  var creases = List<LatticeCrease>()
  for crease in drawn {
    if not crease.line.has_length() { continue }
    if creases.any(other => clash(crease, other)) {
      _ = parse(
        lattice_text(creases + [crease], spot => turned_and_rounded(spot, degrees))
      ) catch e {
        expect e.line == creases.size + 2 and e.problem.contains("overlaps the opposite fold")
        continue
      }

      panic("a mountain was allowed to lie on a valley")
    }

    creases.push(crease)
  }

  _ = checked_failures(creases, degrees)
}

// Random drawings seldom have a vertex that gets as far as the final test, so these do it.
test "so are those of every vertex whose creases go to some of eight points on the edge" {
  set_time_limit(120s)
  ends = each([(6, 3), (6, 6), (3, 6), (0, 6)], [(6, 4), (6, 5), (2, 6), (1, 6)])
  var passed = 0, stuck = 0
  for choice in 1..3.pow(8) {
    var creases = List<LatticeCrease>()
    for at, (x, y) in ends {
      ahead = Fold.all.get(choice / 9.pow(at) % 3 - 1)
      behind = Fold.all.get(choice / 9.pow(at) / 3 % 3 - 1)
      if ahead is some(fold) and behind == fold {
        creases.push(LatticeCrease { fold, line: Line { x, y, to_x: 6 - x, to_y: 6 - y } })
        continue
      }

      if ahead is some(fold) {
        creases.push(LatticeCrease { fold, line: Line { x: 3, y: 3, to_x: x, to_y: y } })
      }

      if behind is some(fold) {
        creases.push(LatticeCrease { fold, line: Line { x: 6 - x, y: 6 - y, to_x: 3, to_y: 3 } })
      }
    }

    failures = checked_failures(creases, F64(choice))
    passed += Int(failures.is_empty())
    stuck += failures.count(failure => failure.flaw is :stuck(_))
  }

  expect passed > 50 and stuck > 10
}
