// Chooses among the formats that README.md describes, and makes a pattern of what its reader finds.
import ./cp_file { read_cp }
import ./crease { Crease, Numbering }
import ./fold_file { read_fold }
import ./invalid_pattern { explain_crease, explain_outline, explain_outline_limit }
import ./outline { OutlineError }
import ./pattern { Pattern }
import ./sheet { Sheet, SheetError }
import ./stroke { Stroke, boundary_of, creases_of }
import ./text_file { read_text }

pub table Format | numbering: Numbering {
  text           | :line
  cp             | :line
  fold           | :edge
}

// The format that a file's name calls for.
pub fn format_of(file_name: Str) -> Format {
  name = file_name.lower_ascii()
  if name.ends_with(".cp") { :cp } else if name.ends_with(".fold") { :fold } else { :text }
}

pub fn parse(text: Str, format: Format = :text) -> Pattern {
  (sheet, creases) = match format {
    :text => read_text(with_line_feeds(text).lines())
    :cp => sheet_and_creases(read_cp(with_line_feeds(text).lines()), format.numbering)
    :fold => sheet_and_creases(read_fold(text), format.numbering)
  }

  Pattern(sheet, creases) catch e { fail explain_crease(e, format.numbering) }
}

// `lines` doesn't stop at a CR by itself, so a comment would run on over the creases after it.
fn with_line_feeds(text: Str) -> Text { text.replace("\r\n", "\n").replace("\r", "\n") }

fn sheet_and_creases(strokes: [Stroke], numbering: Numbering) -> (Sheet, List<Crease>) {
  boundary = boundary_of(strokes)
  sheet = Sheet.from_outline(boundary.map(piece => piece.segment)) catch e {
    fail match e {
      OutlineError(error) => explain_outline(error, boundary, numbering)
      SheetError(error) => explain_outline_limit(error)
    }
  }

  (sheet, creases_of(strokes))
}
