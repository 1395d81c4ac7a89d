import ./helpers { numbered_creases, points_of }
import ./plane { point }

test "slivers are named at their own end of a crease" {
  sheet = Sheet(points_of("0,0 10,0 10,10 0,10"))
  drawn = numbered_creases(["V 5.0005,5 5.00025,5", "V 1,5 5,5", "V 5,5 5.00025,5", "V 1,5 1,5"])
  drawing = Drawing(sheet, drawn)

  // With no spots, nothing is named for how it was drawn.
  junctions = [5.0005, 3.0, 1.0].map(x => Junction { at: point(x, 5.0), spots: [], members: [0] })
  expect junctions.map(junction => drawing.lines_at(junction)) == [[1, 2, 3], [2], [2, 4]]
}
