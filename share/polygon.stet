// The shape of a project's limits, which is given by its corners in order. The sums are all in
// whole tenths of a metre, so a hole that's exactly on a slanted edge is never rounded off it.
import ./points { Bounds, Point }

// A point on an edge counts as inside.
pub fn contains(corners: [Point], point: Point) -> Bool {
  var is_inside = false
  for i, from in corners {
    to = corners[(i + 1) % corners.size]
    if is_on_edge(point, from, to) { return true }

    // A ray that goes east from a point inside crosses an odd number of edges.
    spans_ray = (from.north > point.north) != (to.north > point.north)
    if spans_ray and (turn(from, to, point) > 0) == (to.north > from.north) {
      is_inside = not is_inside
    }
  }

  is_inside
}

// Whether the edges go round once, and meet only where one ends and the next begins.
pub fn is_simple(corners: [Point]) -> Bool {
  count = corners.size
  for i in 0..count {
    (from, to) = (corners[i], corners[(i + 1) % count])
    for j in 0..count {
      is_own_corner = j == i or j == (i + 1) % count
      if not is_own_corner and is_on_edge(corners[j], from, to) { return false }
      if edges_cross(from, to, corners[j], corners[(j + 1) % count]) { return false }
    }
  }

  count >= 3
}

// This is 1 if `point` is to the left of the line, -1 if it's to the right, and 0 if it's on it.
fn turn(from: Point, to: Point, point: Point) -> Int {
  cross = (to.east - from.east).units * (point.north - from.north).units
    - (to.north - from.north).units * (point.east - from.east).units
  cross.clamp(-1, 1)
}

fn is_on_edge(point: Point, from: Point, to: Point) -> Bool {
  turn(from, to, point) == 0 and Bounds.around([from, to]).has(point)
}

fn edges_cross(a: Point, b: Point, c: Point, d: Point) -> Bool {
  turn(a, b, c) * turn(a, b, d) < 0 and turn(c, d, a) * turn(c, d, b) < 0
}
