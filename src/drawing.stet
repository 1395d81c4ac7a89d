// Works out which creases a drawing has, where they meet, and which of its lines reach each of
// those places.
import ./crease { Crease, CreaseError }
import ./junctions { Junction, find_junctions }
import ./sheet { Sheet }
import ./slivers { Pieces, WholeCrease, is_sliver }

pub type Drawing {
  sheet: read Sheet,

  // The creases that are judged. Slivers have joined them, and none is along the paper's edge.
  pub readonly creases: List<WholeCrease>,

  origin: Origin,
}

// Most drawings have no slivers, so their creases are just as they were drawn.
type Origin = as_drawn | joined_from(Pieces)

// What's drawn has to be on the sheet. This fails if a sliver doesn't carry on from any crease.
pub fn Drawing.new(sheet: Sheet, drawn: [Crease]) -> Drawing {
  has_slivers = drawn.any(piece => is_sliver(piece.segment, sheet.margin))
  origin: Origin = if has_slivers { :joined_from(Pieces(drawn, sheet.margin)) } else { :as_drawn }
  var creases = match origin {
    :as_drawn => drawn.map(crease => WholeCrease { crease })
    :joined_from(pieces) => pieces.join_slivers()
  }

  creases.retain(whole => not sheet.is_along_edge(whole.crease.segment))
  Drawing { sheet, creases, origin }
}

// A junction's members are positions in `creases`.
pub fn Drawing.junctions(self) -> List<Junction> {
  segments = @creases.map(whole => whole.crease.segment)
  find_junctions(segments, @sheet.margin, ends => @sheet.points_on_edge(ends)) catch e {
    fail CreaseError.strung_out(@creases[e.segment].crease.line)
  }
}

// Each line is greater than all those before it, so none is there twice.
pub spec fn ascend_without_repeats(lines: [Int]) -> Bool {
  every at, line in lines {
    every earlier in 0..at { lines[earlier] < line }
  }
}

// The lines that a failure at the junction names. Joining straightens a crease, so a line can reach
// the junction as it's judged, or as it was drawn. Neither implies the other, and both count.
pub fn Drawing.lines_at(self, junction: Junction) -> List<Int> {
  claim ascend_without_repeats(result)

  // No crease goes unnamed, even if another line draws it too.
  claim every index in junction.members { result.has(@creases[index].crease.line) }

  // As judged, it's one of the junction's creases, or in the row of slivers that leads one there.
  // This measures from the vertex, which may be twice the margin from its ends.
  var lines = List<Int>()
  for index in junction.members {
    whole = @creases[index]
    lines.push(whole.crease.line)
    for sliver in whole.slivers {
      if whole.extension(sliver).distance_to(junction.at) <= 2.0 * @sheet.margin {
        lines.push(sliver.line)
      }
    }
  }

  judged = each_once(lines)
  :joined_from(pieces) = @origin else return judged

  // As drawn, it passes the test that makes a crease a member. Skipping the lines that are already
  // named only saves time.
  var others = List<Int>()
  for spot in junction.spots {
    for index in pieces.near(spot) {
      piece = pieces.all[index]
      if piece.segment.distance_to(spot) <= @sheet.margin
          and not is_among(piece.line, judged)
          and not @sheet.is_along_edge(piece.segment) {
        others.push(piece.line)
      }
    }
  }

  if others.is_empty() { judged } else { each_once(judged + others) }
}

fn is_among(line: Int, ascending: [Int]) -> Bool {
  ascending.get(ascending.partition_point(other => other < line)) == line
}

// One line can be found several times, as when two creases share a sliver.
fn each_once(take lines: List<Int>) -> List<Int> {
  claim ascend_without_repeats(result)
  claim every line in lines { result.has(line) }

  var ordered = lines.sorted()
  ordered.dedup()
  ordered
}
