import random
import ./crease { Crease }
import ./format { Format, parse }
import ./pattern { Pattern }
import ./plane { Point, Segment, point }
import ./sheet { Sheet }
import ./wedge { Degrees, Fold, Wedge }

// Reads a ring such as "M30 V90": a mountain, a 30 degree wedge, a valley and a 90 degree wedge.
pub fn ring_of(text: Str) -> List<Wedge> {
  text.words().map(word => {
    fold: Fold = if word.starts_with("M") { :mountain } else { :valley }
    Wedge { fold, width: Degrees.read(word[1..]) else panic("a width is a number") }
  })
}

// Reads points such as "0,0 1,0.5".
pub fn points_of(text: Str) -> List<Point> {
  text.words().map(word => {
    numbers = word.split(',').map(part => part.to_float() else panic("a coordinate is a number"))
    point(numbers[0], numbers[1])
  })
}

// Reads segments such as "0,0 4,0  2,0 3,1", two points at a time.
pub fn segments_of(text: Str) -> List<Segment> {
  points_of(text).chunks(2).map(ends => Segment { from: ends[0], to: ends[1] })
}

// Reads creases such as "M 0,0 10,10", and numbers them from 1.
pub fn numbered_creases(texts: [Str]) -> List<Crease> {
  List.filled_by(texts.size, at => {
    ends = points_of(texts[at][1..])
    fold: Fold = if texts[at].starts_with("M") { :mountain } else { :valley }
    Crease { line: at + 1, fold, segment: Segment { from: ends[0], to: ends[1] } }
  })
}

// The sheet is a square that's 10 across, so the margin is 0.0001.
pub fn square_with(texts: [Str]) -> Pattern {
  Pattern(Sheet(points_of("0,0 10,0 10,10 0,10")), numbered_creases(texts))
}

pub fn rings_of(texts: [Str]) -> List<List<Wedge>> {
  square_with(texts).sites.map(site => site.vertex.wedges)
}

// Writes a point as the text format does, with all of its digits.
pub fn spelled(spot: Point) -> Text { "{spot.x},{spot.y}" }

// Writes a pattern in the text format. The sheet is line 1, and the creases follow it in order.
pub fn text_of(corners: [Point], creases: [(Fold, Segment)]) -> Text {
  var text = "sheet {corners.map(spelled).join(" ")}"
  for (fold, segment) in creases {
    text.add("\n{fold.name} {spelled(segment.from)} {spelled(segment.to)}")
  }

  text
}

pub fn error_of(text: Str, format: Format) -> Text {
  _ = parse(text, format) catch e { return e.text() }
  "no error"
}

// Keeps six decimal places, as a drawing program might.
pub fn rounded(spot: Point) -> Point { spot.map(coordinate => (coordinate * 1e6).round() / 1e6) }

// The turn is about the origin.
pub fn turned_and_rounded(spot: Point, degrees: F64) -> Point {
  rounded(spot.rotate(point(degrees.to_radians().cos(), degrees.to_radians().sin())))
}

// The final test as the spec words it, tried in every order.
pub fn passes_in_some_order(ring: [Wedge], tolerance: Degrees) -> Bool {
  if ring.size == 2 { return ring[0].fold == ring[1].fold }
  for start in 0..ring.size {
    turned = ring[start..] + ring[..start]
    (before, middle, after) = (turned[0], turned[1], turned[2])
    if middle.fold == after.fold or middle.width - tolerance > min(before.width, after.width) {
      continue
    }

    merged = Wedge { fold: before.fold, width: before.width + after.width - middle.width }
    if passes_in_some_order([merged] + turned[3..], tolerance) { return true }
  }

  false
}

// Makes vertices of 4 to 10 creases that meet the first three conditions at a tolerance of 0.01.
// Many of their wedges are equal, until each is changed by up to `noise` thousandths of a degree.
pub fn near_ties(seed: u64, count: Size, noise: Size = 8) -> List<List<Wedge>> {
  var rng = random.new(seed)
  List.filled_by(count, _ => {
    half = 2 + rng.below(4)
    (most, fewest) = if rng.below(2) == 0 {
      (Fold.mountain, Fold.valley)
    } else {
      (:valley, :mountain)
    }

    var folds = List.filled(half + 1, most) + List.filled(half - 1, fewest)
    rng.shuffle(edit folds)

    var ring = folds.map(fold => Wedge { fold, width: Degrees(180 / half) })
    for at in 0..ring.size {
      shift = Degrees(7 * Int(rng.below(6) == 0)) + thousandths(rng.below(noise + 1))
      ring[at].width -= shift
      ring[(at + 2) % ring.size].width += shift
    }

    miss = thousandths(rng.below(noise + 1) - noise / 2)
    ring[0].width += miss
    ring[1].width -= miss
    ring
  })
}

fn thousandths(count: Int) -> Degrees { Degrees.units(count * 1_000_000) }
