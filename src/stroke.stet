// Editors save a pattern as one list of straight strokes, which draw its sheet too.
import ./pattern { Crease }
import ./plane { Segment }
import ./wedge { Fold }

// A guide is a mark that isn't folded.
pub type Kind = boundary | crease(Fold) | guide

// `line` names the stroke in failures and errors, as it does a crease.
pub data Stroke { line: Int, kind: Kind, segment: Segment }

pub fn boundary_of(strokes: [Stroke]) -> List<Stroke> {
  strokes.filter(stroke => stroke.kind is :boundary)
}

pub fn creases_of(strokes: [Stroke]) -> List<Crease> {
  strokes.filter_map(stroke => {
    :crease(fold) = stroke.kind else return none
    Crease { line: stroke.line, fold, segment: stroke.segment }
  })
}
