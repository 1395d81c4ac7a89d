import ./format { parse }

fn box_of(text: Str) -> UprightBox { UprightBox.read(text) else panic("that's a box") }

test "a box is read as x and y, and then x and y" {
  box = box_of("-200,.5,+3,4E-2")
  expect box == UprightBox { from: point(-200.0, 0.5), to: point(3.0, 0.04) }
  expect UprightBox.read("{box}") == box
}

test "anything but four numbers between commas is refused" {
  expect UprightBox.read(each("", "0,0,1", "0,0,1,1,1", "0,0,1,1,", ",0,0,1,1", "0 0 1 1")) is none

  var numbers: List<Text> = ["0", "0", "1", "1"]
  numbers[each(0..4)] = each("", "x", " 1", "1mm", "nan", "inf", "1e999")
  expect UprightBox.read(numbers.join(",")) is none
}

test "a box holds just what's within the margin in x and in y, whichever corners are given" {
  box = box_of(each("1,-20,3,-10", "3,-10,1,-20", "1,-10,3,-20", "3,-20,1,-10"))
  (x, is_x_in) = each((0.49, false), (0.5, true), (1.0, true), (3.5, true), (3.51, false))
  (y, is_y_in) = each((-20.51, false), (-20.5, true), (-15.0, true), (-9.5, true), (-9.49, false))
  expect box.holds(point(x, y), margin: 0.5) == (is_x_in and is_y_in)
}

test "a box may be as large or as far away as a float allows" {
  expect box_of("-1.7e308,1.7e308,1.7e308,-1.7e308").holds(point(1.0, 2.0), margin: 1e-7)
  expect not box_of("1e308,0,1.7e308,5").holds(point(1.0, 2.0), margin: 1e-7)
}

// The lengths here are exact, in billionths.
test "the margin ends at 1/100,000 of the sheet's size, on any sheet" (thousandths: u16) {
  size = each(10_000_000, 1_000_000_000, 10_000_000_000, 400_000_000_000, 999_000_000_000_000)
  low = each(0, -size / 2, -1_000_000_000_000_000)
  high = low + size
  at = low + size / 1000 * (1 + Int(thousandths) % 999)
  pattern = parse(
    "sheet {low}e-9,{low}e-9 {high}e-9,{low}e-9 {high}e-9,{high}e-9 {low}e-9,{high}e-9\n"
      + "valley {at}e-9,{low}e-9 {at}e-9,{high}e-9\nvalley {low}e-9,{at}e-9 {high}e-9,{at}e-9"
  )

  margin = size / 100_000
  too_far = margin + max(2, margin / 1_000_000)
  for gap in [margin, -margin, too_far, -too_far] {
    for (x, y) in [(at + gap, at), (at, at + gap), (at + gap, at - gap)] {
      box = box_of("{x}e-9,{y}e-9,{x}e-9,{y}e-9")
      expect box.holds(pattern.sites[0].at, pattern.sheet.margin) == (gap.abs() == margin)
    }
  }
}
