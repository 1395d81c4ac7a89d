// Draws one vertex loosely, and expects what's said of it when it's drawn exactly.
import random
import ./format { parse }
import ./helpers { points_of, ring_of, text_of }
import ./plane { Point, Segment, distance, point }
import ./verdict { check }
import ./wedge { Fold, Wedge }

// The sheet is 2 across, around the vertex at 0,0. Turning it can only widen the margin.
const margin = 0.00002

data Ray { fold: Fold, segment: Segment }

data View { degrees: u8, is_mirrored: Bool }

fn View.place(self, spot: Point) -> Point {
  point(if @is_mirrored { -spot.x } else { spot.x }, spot.y).rotate(heading(F64(@degrees) * 1.5))
}

fn View.draw(self, rays: [Ray]) -> Text {
  text_of(
    points_of("-1,-1 1,-1 1,1 -1,1").map(corner => @place(corner)),
    rays.map(
      ray => (ray.fold, Segment { from: @place(ray.segment.from), to: @place(ray.segment.to) })
    ),
  )
}

fn heading(degrees: F64) -> Point {
  point(degrees.to_radians().cos(), degrees.to_radians().sin())
}

// Each crease goes from the vertex to the edge. Up to `whole` pairs that make one straight fold are
// drawn as one crease.
fn rays_of(ring: [Wedge], whole: Size) -> List<Ray> {
  var rays = List<Ray>(), direction = 0.0, joined = 0
  for wedge in ring {
    step = heading(direction)
    end = step.scale(1.0 / step.max_abs_component())
    direction += F64(wedge.width)
    if joined < whole
        and rays.find_where(ray => ray.fold == wedge.fold and distance(-ray.segment.to, end) < 1e-9)
          is some(opposite) {
      rays[opposite].segment.from = end
      joined += 1
    } else {
      rays.push(Ray { fold: wedge.fold, segment: Segment { from: point(0.0, 0.0), to: end } })
    }
  }

  rays
}

// Each end at the vertex stays there, slides along its crease, goes anywhere within the margin, or
// joins the end that went there.
fn loosened(rays: [Ray], edit rng: random.Rng) -> List<Ray> {
  var loose = copy rays, lone_end: Point? = none
  for edit ray in loose {
    if ray.segment.from != point(0.0, 0.0) { continue }
    miss = 0.999 * margin * rng.float().sqrt()
    match rng.below(5) {
      0 => {}
      1 => ray.segment.from = ray.segment.to.normalize_or_zero().scale([miss, -miss][rng.below(2)])
      2 => ray.segment.from = lone_end.take() else ray.segment.from
      else => {
        ray.segment.from = heading(360.0 * rng.float()).scale(miss)
        lone_end = ray.segment.from
      }
    }
  }

  loose
}

test "ends within the margin of a vertex are judged together, however it's turned or mirrored" (
  view: View,
  seed: u64,
) {
  (ring, is_good) = each(
    ("V180 V180", true),
    ("V90 V90 V90 M90", true),
    ("M20 V20 M160 M160", true),
    ("M45 V45 M90 M45 V45 M90", true),
    ("M45 M45 M45 M45 M45 V45 V45 V45", true),
    ("M180 V180", false),
    ("M30 M330", false),
    ("M90 V90 M180", false),
    ("M90 V90 M90 V90", false),
    ("M30 M150 M30 M150", false),
    ("M45 V90 M90 V45 M90", false),
  )

  var rng = random.new(seed)
  for whole in [0, 0, 0, 1, 2] {
    rays = rays_of(ring_of(ring), whole)
    if rays.size == 1 { continue }  // One straight crease has no vertex.
    pattern = parse(view.draw(loosened(rays, edit rng)))
    expect pattern.sites.size == 1
    site = pattern.sites[0]
    expect site.at.length() <= margin and site.lines == List.filled_by(rays.size, at => at + 2)
    expect site.vertex.wedges.size == ring_of(ring).size
    expect (check(pattern) is :locally_foldable_sheet_unproven) == is_good
  }
}
