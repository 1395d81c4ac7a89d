// A sliver is a piece that's too short to be a crease. An editor leaves one if it splits a crease
// close to its end, and this joins the two again.
import ./crease { Crease, CreaseError }
import ./grid { Grid }
import ./plane { Point, Segment, distance }
import ./wedge { Fold }

// A sliver's greatest length, in margins. Both ends of a crease that's this short could join one
// vertex, and it would vanish.
const max_length = 3.0

// How much farther rounding can put one piece from a crease's line than another, in margins.
const rounding = 0.25

// A crease that's been lengthened to the tips of its slivers, if it has any.
pub data WholeCrease { crease: Crease, slivers: List<Sliver> = [] }

// `joint` is where the crease that it's part of was drawn to end.
pub data Sliver { line: Int, joint: Point, is_at_start: Bool }

// What the row of slivers that this one is in adds to the crease.
pub fn WholeCrease.extension(self, sliver: Sliver) -> Segment {
  Segment {
    from: sliver.joint,
    to: if sliver.is_at_start { @crease.segment.from } else { @crease.segment.to },
  }
}

pub fn is_sliver(segment: Segment, margin: F64) -> Bool { segment.length() <= max_length * margin }

// Creases and slivers as they were drawn, with a grid to look them up in.
pub type Pieces { pub readonly all: [Crease], margin: F64, grid: Grid }

// The pieces have to be on the sheet.
pub fn Pieces.new(all: [Crease], margin: F64) -> Pieces {
  require not all.is_empty(), margin > 0.0

  Pieces { all, margin, grid: Grid(all.map(piece => piece.segment), radius: margin) }
}

// The positions of all the pieces within the margin of a point, and of some that are farther.
pub fn Pieces.near(self, spot: Point) -> [Size] { @grid.near(spot) }

// Fails if a sliver doesn't carry on from any crease.
pub fn Pieces.join_slivers(self) -> List<WholeCrease> {
  var joined = @all.map(piece => WholeCrease { crease: piece })
  links = @all_links()
  for index, piece in @all {
    if not is_sliver(piece.segment, @margin) { continue }
    rivals = links.get(index) else fail CreaseError.too_short(piece.line)
    best = rivals.max_by(link => link.fit) else panic("a sliver is listed by its first link")

    // Creases that overlap, or close a narrow wedge, come to the same place, so they share it.
    for link in rivals {
      if link.end.points_with(best.end) and link.stray <= best.stray + rounding * @margin {
        joined[link.end.crease].add(piece.line, link)
      }
    }
  }

  joined.filter(whole => not is_sliver(whole.crease.segment, @margin))
}

fn WholeCrease.add(edit self, line: Int, link: Link) {
  end = link.end
  @slivers.push(Sliver { line, joint: end.outward.to, is_at_start: end.is_start })

  // A sliver that goes more across than along would only bend the crease.
  edit tip = if end.is_start { @crease.segment.from } else { @crease.segment.to }
  if end.beyond(link.tip) - end.aside(link.tip) > end.beyond(tip) - end.aside(tip) {
    tip = link.tip
  }
}

// One end of the crease at a position. `outward` is that crease, pointing toward this end.
data End { crease: Size, is_start: Bool, fold: Fold, outward: Segment }

// How far a point is past the end. It's negative beside the crease.
fn End.beyond(self, spot: Point) -> F64 {
  @outward.span().dot(spot - @outward.to) / @outward.length()
}

fn End.aside(self, spot: Point) -> F64 { @outward.offset(spot).abs() }

fn End.points_with(self, other: End) -> Bool { @outward.span().dot(other.outward.span()) > 0.0 }

// How far a segment gets from the crease's line.
fn End.stray(self, segment: Segment) -> F64 { max(@aside(segment.from), @aside(segment.to)) }

// A sliver carries on from `end`, as far as `tip`, and gets `stray` from its line.
//
// Beside a vertex, it may also carry on backward from the crease across the vertex. But it was
// split off where nothing else meets it. So `fit` is how far the joints on the way to it stay from
// other creases, less how far it strays.
data Link { end: End, tip: Point, stray: F64, fit: F64 }

// The links of each sliver that has any, by its position.
fn Pieces.all_links(self) -> Map<Size, List<Link>> {
  var links = Map<Size, List<Link>>()
  for index, piece in @all {
    if is_sliver(piece.segment, @margin) { continue }
    for (is_start, outward) in [(true, piece.segment.reversed()), (false, piece.segment)] {
      end = End { crease: index, is_start, fold: piece.fold, outward }
      for sliver, link in @links_from(end) { links.get_or_insert(sliver, []).push(link) }
    }
  }

  links
}

// Follows the slivers that carry on from an end, and those that carry on from them.
fn Pieces.links_from(self, end: End) -> Map<Size, Link> {
  var links = Map<Size, Link>()
  var open: List<Link> = [Link { end, tip: end.outward.to, stray: 0.0, fit: @margin }]
  while open.pop() is some(last) {
    for index in @near(last.tip) {
      Crease { fold, segment, .. } = @all[index]
      if not is_sliver(segment, @margin) or fold != end.fold or links.has(index) { continue }

      is_forward = end.beyond(segment.from) <= end.beyond(segment.to)
      Segment { from, to } = if is_forward { segment } else { segment.reversed() }
      stray = end.stray(segment)
      if distance(from, last.tip) > @margin or end.beyond(from) < -@margin or stray > @margin {
        continue
      }

      room = min(@room_at(last.tip, end, stray), @room_at(from, end, stray))
      link = Link { end, tip: to, stray, fit: min(last.fit, room - stray) }
      links[index] = link
      if end.beyond(to) > end.beyond(last.tip) { open.push(link) }
    }
  }

  links
}

// How far a joint is from every other crease, up to `margin`. Pieces of the end's fold don't count
// if they stray no farther than the sliver does, with a little extra for rounding.
fn Pieces.room_at(self, joint: Point, end: End, stray: F64) -> F64 {
  var room = @margin
  for index in @near(joint) {
    piece = @all[index]
    if piece.fold != end.fold or end.stray(piece.segment) > stray + rounding * @margin {
      room = min(room, piece.segment.distance_to(joint))
    }
  }

  room
}
