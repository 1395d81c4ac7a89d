// Turns the creases on a sheet into the vertices that have to be judged.
import ./arms { arms_at, vertex_of, without_overlaps }
import ./crease { CreaseError }
import ./drawing { Drawing, ascend_without_repeats }
import ./plane { Point }
import ./rounding { tolerance_for }
import ./sheet { Sheet }
import ./vertex { Vertex }
import ./wedge { Tolerance }

// A caller who builds a pattern gets its creases' type from this module too.
pub type Crease = crease.Crease

// A vertex, with where it is, the creases that reach it, and a tolerance for their rounding.
pub data Site { at: Point, lines: List<Int>, vertex: Vertex, tolerance: Tolerance }

pub type Pattern { pub readonly sheet: Sheet, pub readonly sites: List<Site> }
  claim every site in @sites { @sheet.is_interior(site.at) }
  claim every site in @sites { ascend_without_repeats(site.lines) }

pub fn Pattern.new(take sheet: Sheet, creases: [Crease]) -> Pattern {
  // Every junction that's found in the interior becomes a site.
  claim if succeeds {
    every junction in Drawing(sheet, creases).junctions() {
      if result.sheet.is_interior(junction.at) {
        any site in result.sites { identical(site.at, junction.at) }
      }
    }
  }

  for crease in creases {
    if not sheet.contains(crease.segment.from) or not sheet.contains(crease.segment.to) {
      fail CreaseError.outside(crease.line)
    }
  }

  drawing = Drawing(sheet, creases)
  var sites = List<Site>()
  for junction in drawing.junctions() {
    // This comes first because two creases may overlap all the way from edge to edge.
    arms = without_overlaps(arms_at(junction, drawing.creases, sheet), sheet.margin)
    if not sheet.is_interior(junction.at) { continue }
    lines = drawing.lines_at(junction)
    tolerance = tolerance_for(arms.map(arm => arm.possible_turn))
    sites.push(Site { at: junction.at, lines, vertex: vertex_of(arms), tolerance })
  }

  Pattern { sheet, sites }
}
