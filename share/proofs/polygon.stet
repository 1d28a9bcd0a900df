// Counting edges is a rule that could itself be wrong, so these hold it to what anyone can see.
part of polygon

pub proof fn corners_are_inside(corners: [Point]) {
  claim every i in 0..corners.size { encloses(corners, corners[i]) }
}

// Most limits are rectangles.
pub proof fn a_rectangle_has_just_its_own_ground(bounds: Bounds, point: Point) {
  require bounds.south < bounds.north and bounds.west < bounds.east

  spec corners = [
    Point { north: bounds.south, east: bounds.west },
    Point { north: bounds.north, east: bounds.west },
    Point { north: bounds.north, east: bounds.east },
    Point { north: bounds.south, east: bounds.east },
  ]

  claim encloses(corners, point) == bounds.has(point)
}

// The harm would be to send a crew onto land that's nowhere near the project.
pub proof fn nothing_beyond_the_corners_is_inside(corners: [Point], bounds: Bounds, point: Point) {
  require every corner in corners { bounds.has(corner) }
  require not bounds.has(point)
  claim not encloses(corners, point)

  edges_cancel_out(corners, bounds, point, corners.size)
}

// From the west, the edges that go north past the point alternate with those that come back.
proof fn edges_cancel_out(corners: [Point], bounds: Bounds, point: Point, count: Int) {
  require every corner in corners { bounds.has(corner) }
  require not bounds.has(point) and 0 <= count <= corners.size
  claim (edges_east_of(point, corners, count) % 2 == 1)
    == (count > 0
      and point.east < bounds.west
      and (corners[0].north > point.north)
        != (corner_after(corners, count - 1).north > point.north))

  if count > 0 {
    (a, b) = (corners[count - 1], corner_after(corners, count - 1))
    edge_beside(point, a, b)
    edge_beside(point, b, a)
    edges_cancel_out(corners, bounds, point, count - 1)
  }
}

proof fn edge_beside(point: Point, low: Point, high: Point) {
  claim if point.east < low.east and point.east < high.east {
    rises_east_of(point, low, high) == (low.north <= point.north < high.north)
  }

  claim if point.east > low.east and point.east > high.east { not rises_east_of(point, low, high) }
}
