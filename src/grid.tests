import random

test "a segment is found from every point within the radius of it, whichever cell that's in" (
  seed: u64,
) {
  radius = 0.02
  var rng = random.new(seed)
  segments = List.filled_by(30, _ => {
    from = point(rng.float() - 0.5, rng.float() - 0.5)
    Segment { from, to: from + point(rng.float() - 0.5, rng.float() - 0.5).scale(rng.float()) }
  })

  grid = Grid(segments, radius)
  for index, segment in segments {
    for along in [0.0, rng.float(), 1.0] {
      angle = (360.0 * rng.float()).to_radians()
      near = grid.near(segment.at(along) + point(angle.cos(), angle.sin()).scale(radius))
      expect near.has(index) and near.is_sorted() and near.count(other => other == index) == 1
    }
  }
}
