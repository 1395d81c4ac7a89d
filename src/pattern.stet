// Turns the creases on a sheet into the vertices that have to be judged.
import ./arms { arms_at, vertex_of, without_overlaps }
import ./crease { CreaseError }
import ./junctions { Junction, find_junctions }
import ./plane { Point }
import ./rounding { tolerance_for }
import ./sheet { Sheet }
import ./slivers { Drawing, WholeCrease, join_slivers }
import ./vertex { Vertex }
import ./wedge { Tolerance }

// A caller who builds a pattern gets its creases' type from this module too.
pub type Crease = crease.Crease

// A vertex, with where it is, the creases that reach it, and a tolerance for their rounding.
pub data Site { at: Point, lines: List<Int>, vertex: Vertex, tolerance: Tolerance }

// Each line is greater than all those before it, so none is there twice.
pub spec fn ascend_without_repeats(lines: [Int]) -> Bool {
  every at, line in lines {
    every earlier in 0..at { lines[earlier] < line }
  }
}

pub type Pattern { pub readonly sheet: Sheet, pub readonly sites: List<Site> }
  claim every site in @sites { @sheet.is_interior(site.at) }
  claim every site in @sites { ascend_without_repeats(site.lines) }

pub fn Pattern.new(take sheet: Sheet, creases: [Crease]) -> Pattern {
  // Every junction that's found in the interior becomes a site.
  claim if succeeds {
    every junction in junctions_of(inner_creases(sheet, Drawing(creases, sheet.snap)), sheet) {
      if result.sheet.is_interior(junction.at) {
        any site in result.sites { identical(site.at, junction.at) }
      }
    }
  }

  for crease in creases {
    if not sheet.contains(crease.segment.from) or not sheet.contains(crease.segment.to) {
      fail CreaseError.outside(crease.line)
    }
  }

  drawing = Drawing(creases, sheet.snap)
  inner = inner_creases(sheet, drawing)
  var sites = List<Site>()
  for junction in junctions_of(inner, sheet) {
    // This comes first because two creases may overlap all the way from edge to edge.
    arms = without_overlaps(arms_at(junction, inner, sheet), sheet.snap)
    if not sheet.is_interior(junction.at) { continue }
    lines = lines_at(junction, inner, drawing, sheet)
    tolerance = tolerance_for(arms.map(arm => arm.possible_turn))
    sites.push(Site { at: junction.at, lines, vertex: vertex_of(arms), tolerance })
  }

  Pattern { sheet, sites }
}

fn inner_creases(sheet: Sheet, drawing: Drawing) -> List<WholeCrease> {
  join_slivers(drawing).filter(crease => not sheet.is_along_edge(crease.segment))
}

fn junctions_of(creases: [WholeCrease], sheet: Sheet) -> List<Junction> {
  segments = creases.map(crease => crease.segment)
  find_junctions(segments, sheet.snap, ends => sheet.on_edge(ends)) catch e {
    fail CreaseError.strung_out(creases[e.segment].line)
  }
}

// The lines that draw a junction's creases, and any other piece that reaches it. One line can be
// found several times, as when two creases share a sliver.
fn lines_at(
  junction: Junction,
  creases: [WholeCrease],
  drawing: Drawing,
  sheet: Sheet,
) -> List<Int> {
  claim ascend_without_repeats(result)

  // No crease goes unnamed, even if another line draws it too.
  claim every index in junction.members { result.has(creases[index].line) }

  known =
    each_once(junction.members.flat_map(index => creases[index].lines_at(junction.at, sheet.snap)))
  missed =
    drawing.missed_at(junction.spots, known).filter(piece => not sheet.is_along_edge(piece.segment))
  if missed.is_empty() { known } else { each_once(known + missed.map(piece => piece.line)) }
}

fn each_once(take lines: List<Int>) -> List<Int> {
  claim ascend_without_repeats(result)
  claim every line in lines { result.has(line) }

  var ordered = lines.sorted()
  ordered.dedup()
  ordered
}
