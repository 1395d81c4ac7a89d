// flatfold [FILE] [--format text|cp|fold] [--tolerance DEGREES] [--box X1,Y1,X2,Y2]
import cli
import io
import system
import ./box { UprightBox }
import ./format { Format, format_of, parse }
import ./report { report, report_in_box }
import ./verdict { check }
import ./wedge { Tolerance }

// Checks whether each interior vertex of a crease pattern can fold flat. Even if they all can, the
// whole sheet is unproven. Reads standard input if there's no FILE.
//
// A text pattern has one line "sheet X,Y X,Y X,Y ..." that lists the paper's corners, and a line
// "mountain X,Y X,Y" or "valley X,Y X,Y" for each crease. An editor's .cp and FOLD files are read
// too.
data Options {
  file: cli.FileOrDash?,
  format: Format?,        // how to read the pattern (text, unless FILE ends in .cp or .fold)
  tolerance: Tolerance?,  // how far apart equal angles may be (0.01, or more for short creases)
  box: UprightBox?,       // list and count only the vertices between these two opposite corners
}

Options is cli.Cli {
  file as "FILE",
  format as "--format",
  tolerance as "--tolerance DEGREES",
  box as "--box X1,Y1,X2,Y2"
}

const exit_locally_foldable: u8 = 0
const exit_not_foldable: u8 = 1
const exit_bad_input: u8 = 2
const exit_output_lost: u8 = 3

fn report_error(exit_code: u8, message: Str) -> u8 {
  io.report(exit_code, "flatfold: {system.unquoted_line(message)}")
}

// `cli.read` keeps only an option's last value. A list would get them all, but then the help would
// say that the option can be repeated.
fn count_boxes() -> Size {
  args = Env.args()
  options = args[..args.find_where(arg => arg == "--") else args.size]
  options.count(arg => arg == "--box" or arg.starts_with("--box="))
}

fn main() -> u8 {
  options = cli.read<Options>("flatfold") catch e { return cli.report(e) }
  if count_boxes() > 1 {
    return cli.report(cli.invalid("flatfold", "--box may only be given once"))
  }

  input = io.reader_or_stdin(options.file?.path()).read_all() catch e {
    return report_error(exit_bad_input, "{e}")
  }

  format = options.format else format_of(options.file?.text() else "")

  // Bytes that aren't UTF-8 do no harm in a comment or an ignored key, and anywhere else they fail
  // to parse.
  pattern = parse(input.utf8_lossy(), format) catch e {
    return report_error(exit_bad_input, e.text())
  }

  verdict = check(pattern, options.tolerance)
  output = if options.box is some(box) {
    report_in_box(verdict, pattern, box, format.numbering)
  } else {
    report(verdict, judged: pattern.sites.size, numbering: format.numbering)
  }

  io.with_stdout(add => add(output)) catch e {
    return report_error(exit_output_lost, "the output is incomplete: {e}")
  }

  match verdict {
    :locally_foldable_sheet_unproven => exit_locally_foldable
    :not_foldable(_) => exit_not_foldable
  }
}
