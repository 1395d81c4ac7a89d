// The error for input that isn't a pattern, and the words for mistakes that any format can hold.
import ./crease { CreaseError, Numbering }
import ./outline { OutlineError }
import ./sheet { SheetError }
import ./stroke { Stroke }

// `line` is none if the mistake isn't on any one line or edge.
pub data InvalidPattern { line: Int?, problem: Text, numbering: Numbering = :line }

pub InvalidPattern is Shown {
  fn text(self) -> Text {
    if @line is some(line) { "{@numbering.name} {line}: {@problem}" } else { @problem }
  }
}

pub fn explain_crease(error: CreaseError, numbering: Numbering) -> InvalidPattern {
  (line, problem) = match error {
    :outside(at) => (at, "the crease goes outside the sheet")
    :too_short(at) => (at, "the crease's ends are too close together")
    :strung_out(at) =>
      (at, "the crease's end is among others that are too strung out to be one vertex")
    :opposite_overlap(at, earlier) =>
      (at, "the crease overlaps the opposite fold on {numbering.name} {earlier}")
  }

  InvalidPattern { line, problem, numbering }
}

pub fn explain_outline(
  error: OutlineError,
  boundary: [Stroke],
  numbering: Numbering,
) -> InvalidPattern {
  match error {
    :missing => InvalidPattern { line: none, problem: "the pattern has no outline" }
    :no_area => InvalidPattern { line: none, problem: "the outline doesn't enclose a sheet" }
    :goes_inside(piece) => InvalidPattern {
      line: boundary[piece].line,
      problem: "this piece of boundary isn't on the outline of one convex sheet",
      numbering,
    }
    :gap_beside(piece) => InvalidPattern {
      line: boundary[piece].line,
      problem: "the outline has a gap beside this piece of boundary",
      numbering,
    }
  }
}

// The outline is too far out or too small, which is no one piece's fault.
pub fn explain_outline_limit(error: SheetError) -> InvalidPattern {
  InvalidPattern { line: none, problem: "in the outline, {error.message}" }
}
