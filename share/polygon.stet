// The shape of a project's limits, which is given by its corners in order. The sums are all in
// whole tenths of a metre, so a hole that's exactly on a slanted edge is never rounded off it.
import ./points { Bounds, Point }

part proofs/polygon

// What it is to be inside: on an edge, or with an odd number of edges due east. This and its
// helpers share nothing with the code, and their sums can't overflow.
pub spec fn encloses(corners: [Point], point: Point) -> Bool {
  opaque

  (any i in 0..corners.size { lies_between(point, corners[i], corner_after(corners, i)) })
    or edges_east_of(point, corners, corners.size) % 2 == 1
}

spec fn corner_after(corners: [Point], i: Int) -> Point {
  if i + 1 < corners.size { corners[i + 1] } else { corners[0] }
}

spec fn lies_between(point: Point, a: Point, b: Point) -> Bool {
  (north, east) = (point.north.units - a.north.units, point.east.units - a.east.units)
  (a.north <= point.north <= b.north or b.north <= point.north <= a.north)
    and (a.east <= point.east <= b.east or b.east <= point.east <= a.east)
    and east * (b.north.units - a.north.units) == north * (b.east.units - a.east.units)
}

// Of the first `count` edges. An edge has its southern end and not its northern one, so that a
// corner which is due east isn't counted twice.
spec fn edges_east_of(point: Point, corners: [Point], count: Int) -> Int {
  claim result >= 0

  if count <= 0 or count > corners.size { return 0 }
  (a, b) = (corners[count - 1], corner_after(corners, count - 1))
  is_east = rises_east_of(point, a, b) or rises_east_of(point, b, a)
  edges_east_of(point, corners, count - 1) + if is_east { 1 } else { 0 }
}

spec fn rises_east_of(point: Point, low: Point, high: Point) -> Bool {
  (north, east) = (point.north.units - low.north.units, point.east.units - low.east.units)
  low.north <= point.north < high.north
    and east * (high.north.units - low.north.units) < north * (high.east.units - low.east.units)
}

// A point on an edge counts as inside.
pub fn contains(corners: [Point], point: Point) -> Bool {
  claim result == encloses(corners, point)

  var is_inside = false
  for i, from in corners {
    invariant is_inside == (edges_east_of(point, corners, i) % 2 == 1)
    invariant every j in 0..i {
      not lies_between(point, corners[j], corner_after(corners, j))
    }

    to = corners[(i + 1) % corners.size]
    if is_on_edge(point, from, to) { return true }

    // A ray that goes east from a point inside crosses an odd number of edges.
    spans_ray = (from.north > point.north) != (to.north > point.north)
    if spans_ray and (turn(from, to, point) > 0) == (to.north > from.north) {
      is_inside = not is_inside
    }
  }

  is_inside
}

// Whether the edges go round once, and meet only where one ends and the next begins.
pub fn is_simple(corners: [Point]) -> Bool {
  count = corners.size
  for i in 0..count {
    (from, to) = (corners[i], corners[(i + 1) % count])
    for j in 0..count {
      is_own_corner = j == i or j == (i + 1) % count
      if not is_own_corner and is_on_edge(corners[j], from, to) { return false }
      if edges_cross(from, to, corners[j], corners[(j + 1) % count]) { return false }
    }
  }

  count >= 3
}

// This is 1 if `point` is to the left of the line, -1 if it's to the right, and 0 if it's on it.
fn turn(from: Point, to: Point, point: Point) -> Int {
  cross = (to.east - from.east).units * (point.north - from.north).units
    - (to.north - from.north).units * (point.east - from.east).units
  cross.clamp(-1, 1)
}

fn is_on_edge(point: Point, from: Point, to: Point) -> Bool {
  claim result == lies_between(point, from, to)

  turn(from, to, point) == 0 and Bounds.around([from, to]).has(point)
}

fn edges_cross(a: Point, b: Point, c: Point, d: Point) -> Bool {
  turn(a, b, c) * turn(a, b, d) < 0 and turn(c, d, a) * turn(c, d, b) < 0
}
