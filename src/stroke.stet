// Editors save a pattern as one list of straight strokes, which draw its sheet too.
import ./crease { Crease }
import ./plane { Segment }
import ./wedge { Fold }

// A guide is a mark that isn't folded.
pub type Kind = boundary | crease(Fold) | guide

// `line` names the stroke in failures and errors, as it does a crease.
pub data Stroke { line: Int, kind: Kind, segment: Segment }

pub fn boundary_of(strokes: [Stroke]) -> List<Stroke> {
  // No guide or crease ever becomes part of the outline, and no piece of boundary is left out.
  claim every piece in result {
    piece.kind is :boundary and any stroke in strokes { identical(piece, stroke) }
  }

  claim every stroke in strokes {
    if stroke.kind is :boundary {
      any piece in result { identical(piece, stroke) }
    }
  }

  strokes.filter(stroke => stroke.kind is :boundary)
}

spec fn draws(stroke: Stroke, crease: Crease) -> Bool {
  stroke.kind == :crease(crease.fold)
    and stroke.line == crease.line
    and identical(stroke.segment, crease.segment)
}

pub fn creases_of(strokes: [Stroke]) -> List<Crease> {
  // No guide or piece of boundary is ever folded, and no crease is dropped or changed.
  claim every crease in result {
    any stroke in strokes { draws(stroke, crease) }
  }

  claim every stroke in strokes {
    if stroke.kind is :crease(_) {
      any crease in result { draws(stroke, crease) }
    }
  }

  strokes.filter_map(stroke => {
    :crease(fold) = stroke.kind else return none
    Crease { line: stroke.line, fold, segment: stroke.segment }
  })
}
