import ./plane { Point, point }
import ./wedge { Degrees, Fold, Wedge }

// Reads a ring such as "M30 V90": a mountain, a 30 degree wedge, a valley and a 90 degree wedge.
pub fn ring_of(text: Str) -> List<Wedge> {
  text.words().map(word => {
    fold: Fold = if word.starts_with("M") { :mountain } else { :valley }
    Wedge { fold, width: Degrees.read(word[1..]) else panic("a width is a number") }
  })
}

// Reads points such as "0,0 1,0.5".
pub fn points_of(text: Str) -> List<Point> {
  text.words().map(word => {
    numbers = word.split(',').map(part => part.to_float() else panic("a coordinate is a number"))
    point(numbers[0], numbers[1])
  })
}

// Turns a point about the origin, and keeps six decimal places, as a drawing program might.
pub fn turned_and_rounded(spot: Point, degrees: F64) -> Point {
  turned = spot.rotate(point(degrees.to_radians().cos(), degrees.to_radians().sin()))
  turned.map(coordinate => (coordinate * 1e6).round() / 1e6)
}
