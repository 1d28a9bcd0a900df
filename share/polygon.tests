import ./points { Metres }

fn at(north: Int, east: Int) -> Point {
  Point { north: Metres.units(north * 10), east: Metres.units(east * 10) }
}

type Small = Int where -6 <= it <= 6

test "an L has its two arms and their edges, whichever way round it's given" {
  corners = [at(0, 0), at(4, 0), at(4, 2), at(2, 2), at(2, 4), at(0, 4)]
  (north, east) = (each(-1..=5), each(-1..=5))
  is_in_arm = (0 <= north <= 4 and 0 <= east <= 2) or (0 <= north <= 2 and 0 <= east <= 4)
  expect contains(corners, at(north, east)) == is_in_arm
  expect contains(corners.reversed(), at(north, east)) == is_in_arm
}

test "a diamond has the points on its slanted edges, and none beyond" (north: Small, east: Small) {
  diamond = [at(4, 0), at(0, 4), at(-4, 0), at(0, -4)]
  expect contains(diamond, at(north, east)) == (north.abs() + east.abs() <= 4)
}

test "limits may bend inward, or have a corner partway along a side" {
  expect is_simple([at(0, 0), at(4, 0), at(1, 1), at(0, 4)])
  expect is_simple([at(0, 0), at(2, 0), at(4, 0), at(0, 4)])
}

test "limits may not cross, touch, double back or lie in a line" {
  expect not is_simple([at(0, 0), at(4, 4), at(4, 0), at(0, 4)])
  expect not is_simple([at(0, 0), at(4, 0), at(0, 2), at(4, 4), at(0, 4)])
  expect not is_simple([at(0, 0), at(4, 0), at(4, 0), at(0, 4)])
  expect not is_simple([at(0, 0), at(2, 0), at(4, 0)])
  expect not is_simple([at(0, 0), at(4, 4)])
}
