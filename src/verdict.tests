import ./format { parse }
import ./helpers { points_of, text_of, turned_and_rounded }
import ./plane { Segment, point }
import ./wedge { Fold }

const map_fold: [u8] = embed "../patterns/map-fold.txt"
const fish_base: [u8] = embed "../patterns/fish-base.txt"
const mistakes: [u8] = embed "../patterns/mistakes.txt"

fn failures_of(pattern: Pattern, tolerance: Tolerance? = none) -> List<Failure> {
  if check(pattern, tolerance) is :not_foldable(failures) { failures } else { [] }
}

test "real models are locally foldable" {
  expect check(parse(each(map_fold, fish_base).utf8_lossy())) is :locally_foldable_sheet_unproven
}

test "so is a sheet with no interior vertex" {
  expect check(parse("sheet 0,0 1,0 0,1\n" + each("", "valley 0,0 0.5,0.5")))
    is :locally_foldable_sheet_unproven
}

test "every failing vertex is named, with its reason" {
  failures = failures_of(parse(mistakes.utf8_lossy()))
  expect failures.map(failure => failure.at) == [2.0, 6.0, 11.0, 16.0].map(x => point(x, 2.0))
  expect failures[0].lines == [3, 6] and failures[0].flaw == :odd_count(3)
  expect failures[1].flaw == :alternate_angles(225)
  expect failures[2].flaw == :fold_counts(2, 2)
  expect failures[3].flaw is :stuck(_)
}

test "a tighter tolerance notices rounded coordinates" {
  expect failures_of(parse(fish_base.utf8_lossy()), 0.000001).size == 2
}

// Miura's fold on five by five cells, drawn one side of a cell at a time.
fn miura(degrees: F64, flipped_row: Int?) -> Text {
  var creases = List<(Fold, Segment)>()
  for row in 0..5 {
    for column in 0..5 {
      from = miura_point(column, row, degrees)
      zigzag = Segment { from, to: miura_point(column, row + 1, degrees) }
      is_flipped = column == 2 and flipped_row == row
      creases.push((if (column % 2 == 0) != is_flipped { :mountain } else { :valley }, zigzag))
      straight = Segment { from, to: miura_point(column + 1, row, degrees) }
      creases.push((if (row + column) % 2 == 1 { :mountain } else { :valley }, straight))
    }
  }

  text_of(points_of("0,0 5,0 5,5 0,5").map(spot => turned_and_rounded(spot, degrees)), creases)
}

fn miura_point(column: Int, row: Int, degrees: F64) -> Point {
  shift = if 0 < column < 5 and row % 2 == 1 { 0.3 } else { 0.0 }
  turned_and_rounded(point(F64(column) + shift, F64(row)), degrees)
}

test "a tessellation passes at any angle, and one wrong fold fails just at its ends" {
  degrees = F64(each(0..52)) * 7.0
  pattern = parse(miura(degrees, flipped_row: none))
  expect pattern.sites.size == 16 and failures_of(pattern).is_empty()

  failures = failures_of(parse(miura(degrees, flipped_row: 2)))
  expect failures.size == 2
  for end in [point(2.0, 2.0), point(2.3, 3.0)] {
    expect failures.any(failure => failure.at == turned_and_rounded(end, degrees))
  }
}
