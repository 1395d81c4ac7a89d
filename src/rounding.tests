import random
import ./format { parse }
import ./helpers { points_of, ring_of, rounded, text_of }
import ./plane { point }
import ./verdict { check }
import ./wedge { Fold }

const square = "sheet 0,0 1,0 1,1 0,1"

fn passes(text: Str, tolerance: Tolerance? = none) -> Bool {
  check(parse(text), tolerance) is :locally_foldable_sheet_unproven
}

fn place_of(text: Str) -> F64 {
  ends = points_of(text)
  rounding_step(Segment { from: ends[0], to: ends[1] }, coarsest: 3e-4)
}

test "a crease is rounded at the last place that any of its coordinates uses" {
  expect place_of("0,0 300,20") == 3e-4 and place_of("0,0 300,0.001") == 3e-4
  expect place_of("0,0 300,0.0001") == 1e-4
  expect place_of("0.5,0.25 1,-0.123456") == 1e-6
  expect place_of("999999.123456789,0 0.1,0") == 1e-9
  expect place_of("0,0 0.12345678901234567,1") == 0.0
}

test "the tolerance is 0.01 degrees unless creases are short, and never more than 1" {
  expect tolerance_for([0.0]) == 0.01 and tolerance_for([1e-5, 1e-5, 1e-5, 1e-5]) == 0.01
  expect tolerance_for([3e-4, 4e-4]) == 0.11459156
  expect tolerance_for([0.04]) == 1
}

// A fold across the sheet, whose middle piece is 1/100 long, and is bent by its rise.
fn kinked(rise: Str) -> Text {
  "{square}\nvalley 0,0.5 0.5,0.5\nvalley 0.5,0.5 0.51,0.5{rise}\nvalley 0.51,0.5{rise} 1,0.5{rise}"
}

test "a short crease may only be as far off as its digits explain" {
  expect passes(kinked("00003"))        // 0.017 degrees
  expect not passes(kinked("00005"))    // 0.029 degrees
  expect not passes(kinked("0000301"))  // 0.017 degrees, and too exact to be rounding
  expect not passes(kinked("00003"), 0.01)
}

test "trailing zeros don't make the check stricter, but a tolerance does" {
  zeros = each("", "00000000")
  text = "{square}\nvalley 0,0.5 0.4999{zeros},0.5\nvalley 0.4999{zeros},0.5 0.5,0.5\nvalley 0.5,0.5 1,0.507"
  expect passes(text) and not passes(text, 0.01)
}

test "a drawing in round numbers isn't taken to be roughly rounded" {
  expect not passes("sheet 0,0 400,0 400,4 0,4\nvalley 0,2 1,2\nvalley 1,2 400,3")
}

type Shortness = Int where 5 <= it <= 1500

// Each crease is drawn as a short piece and a long one, and the short ones differ in length.
test "a good vertex passes at six decimal places, however short its creases" (
  shortness: Shortness,
  seed: u64,
) {
  ring = ring_of(
    each(
      "V180 V180",
      "M90 M90 M90 V90",
      "M60 V120 M120 M60",
      "M45 V45 M90 M45 V45 M90",
      "M60 M60 M60 M60 V60 V60",
      "M45 M45 M45 M45 M45 V45 V45 V45",
    )
  )

  var rng = random.new(seed)
  for _ in 0..10 {
    center = point(0.45 + 0.1 * rng.float(), 0.45 + 0.1 * rng.float())
    var creases = List<(Fold, Segment)>(), direction = 360.0 * rng.float()
    for wedge in ring {
      step = point(direction.to_radians().cos(), direction.to_radians().sin())
      joint = center + step.scale((1.0 + rng.float()) / F64(shortness))
      end = center + step.scale(min(to_edge(center.x, step.x), to_edge(center.y, step.y)))
      for (from, to) in [(center, joint), (joint, end)] {
        creases.push((wedge.fold, Segment { from: rounded(from), to: rounded(to) }))
      }

      direction += F64(wedge.width)
    }

    text = text_of(points_of("0,0 1,0 1,1 0,1"), creases)
    expect parse(text).sites.size == ring.size + 1 and passes(text)
  }
}

fn to_edge(from: F64, step: F64) -> F64 { max((1.0 - from) / step, -from / step) }
