import ./points { Metres }

fn at(north: Int, east: Int) -> Point {
  Point { north: Metres.units(north * 10), east: Metres.units(east * 10) }
}

type Small = Int where -6 <= it <= 6

test "an L has its two arms and their edges, whichever way round it's given" {
  corners = [at(0, 0), at(4, 0), at(4, 2), at(2, 2), at(2, 4), at(0, 4)]
  (north, east) = (each(-1..=5), each(-1..=5))
  is_in_arm = (0 <= north <= 4 and 0 <= east <= 2) or (0 <= north <= 2 and 0 <= east <= 4)
  expect contains(corners, at(north, east)) == is_in_arm
  expect contains(corners.reversed(), at(north, east)) == is_in_arm
}

test "a diamond has the points on its slanted edges, and none beyond" (north: Small, east: Small) {
  diamond = [at(4, 0), at(0, 4), at(-4, 0), at(0, -4)]
  expect contains(diamond, at(north, east)) == (north.abs() + east.abs() <= 4)
}

test "limits may bend inward, or have a corner partway along a side" {
  expect is_simple([at(0, 0), at(4, 0), at(1, 1), at(0, 4)])
  expect is_simple([at(0, 0), at(2, 0), at(4, 0), at(0, 4)])
}

test "limits may not cross, touch, double back or lie in a line" {
  expect not is_simple([at(0, 0), at(4, 4), at(4, 0), at(0, 4)])
  expect not is_simple([at(0, 0), at(4, 0), at(0, 2), at(4, 4), at(0, 4)])
  expect not is_simple([at(0, 0), at(4, 0), at(4, 0), at(0, 4)])
  expect not is_simple([at(0, 0), at(2, 0), at(4, 0)])
  expect not is_simple([at(0, 0), at(4, 4)])
}

// ## Every small shape

// Each way to put this many corners on a grid of four points each way, two metres apart.
fn outlines(count: Int) -> List<List<Point>> {
  if count == 0 { return [[]] }
  outlines(count - 1)
    .flat_map(start => { List.filled_by(16, i => start + [at(i / 4 * 2, i % 4 * 2)]) })
}

// Twice the triangle's area, which is negative if it goes clockwise.
fn area(a: Point, b: Point, c: Point) -> Int {
  [(a, b), (b, c), (c, a)].sum(
    ((p, q)) => p.east.units * q.north.units - q.east.units * p.north.units
  )
}

fn is_on_side(point: Point, a: Point, b: Point) -> Bool {
  toward_both = (a.north - point.north).units * (b.north - point.north).units
    + (a.east - point.east).units * (b.east - point.east).units
  area(a, b, point) == 0 and toward_both <= 0
}

// The model casts no ray. It walks round the edges, and adds up the angle that it turns through as
// seen from the point, which is a whole turn from inside and nothing from outside.
fn is_surrounded(point: Point, corners: [Point]) -> Bool {
  var angle = 0.0
  for i, a in corners {
    b = corners[(i + 1) % corners.size]
    if is_on_side(point, a, b) { return true }
    along = (a.north - point.north).units * (b.north - point.north).units
      + (a.east - point.east).units * (b.east - point.east).units
    angle += F64(area(point, a, b)).atan2(F64(along))
  }

  angle.abs() > 3.0
}

// Whether two sides share a point, found by solving for how far along each they meet.
fn sides_meet(a: Point, b: Point, c: Point, d: Point) -> Bool {
  whole = area(a, c, d) - area(b, c, d)
  if whole == 0 {
    return is_on_side(a, c, d) or is_on_side(b, c, d) or is_on_side(c, a, b) or is_on_side(d, a, b)
  }

  [area(a, c, d), -area(c, a, b)].all(part => 0.0 <= F64(part) / F64(whole) <= 1.0)
}

fn goes_round_once(corners: [Point]) -> Bool {
  count = corners.size
  for i in 0..count {
    (a, b, c) = (corners[i], corners[(i + 1) % count], corners[(i + 2) % count])
    if is_on_side(c, a, b) or is_on_side(a, b, c) { return false }
    for j in i + 2..i + count - 1 {
      if sides_meet(a, b, corners[j % count], corners[(j + 1) % count]) { return false }
    }
  }

  true
}

fn expect_as_modelled(corners: [Point], points: [Point]) {
  expect is_simple(corners) == goes_round_once(corners)
  if not is_simple(corners) { return }
  for point in points {
    expect contains(corners, point) == is_surrounded(point, corners)
  }
}

// Every whole metre from `low` to `high`, each way.
fn square_of_points(low: Int, high: Int) -> List<Point> {
  side = high - low + 1
  List.filled_by(side * side, i => at(low + i / side, low + i % side))
}

test "every small triangle and four-sided shape agrees with the model" {
  set_time_limit(2m)
  points = square_of_points(-1, 7)
  for corners in outlines(3) + outlines(4) { expect_as_modelled(corners, points) }
}

test "a shape that's grown corner by corner agrees with the model, wherever it lies" (
  added: List<(u8, Small, Small)>,
) {
  // The second is a UTM coordinate near the largest that's allowed.
  offset = each(0, 9_999_990)
  var corners: List<Point> = [at(-6, -6), at(6, -6), at(0, 6)]
  for (position, north, east) in added {
    var grown = copy corners
    grown.insert(Int(position) % corners.size, at(north, east))
    expect is_simple(grown) == goes_round_once(grown)
    if is_simple(grown) { corners = grown }
  }

  shift = Metres.units(offset * 10)
  moved = corners.map(it => Point { north: it.north + shift, east: it.east - shift })
  for point in square_of_points(-7, 7) {
    expect contains(moved, Point { north: point.north + shift, east: point.east - shift })
      == is_surrounded(point, corners)
  }
}

test "a comb of 40 corners has its teeth, and not the gaps between them" {
  teeth = List.filled_by(10, i => 4 * i)
  corners = teeth.flat_map(east => {
    (start, end) = (if east == 0 { 0 } else { 2 }, if east == 36 { 0 } else { 2 })
    [at(start, east), at(6, east), at(6, east + 2), at(end, east + 2)]
  })

  expect corners.size == 40 and is_simple(corners)
  for point in square_of_points(-1, 39) {
    (north, east) = (point.north.units / 10, point.east.units / 10)
    is_in_comb = 0 <= east <= 38 and 0 <= north <= if east % 4 == 3 { 2 } else { 6 }
    expect contains(corners, point) == is_in_comb
  }
}

test "a point that's a tenth of a metre off a long slanted edge is on the right side of it" {
  corners = [at(0, 0), at(9_000, 3_000), at(0, 6_000)]
  expect contains(corners, Point { north: 4_500.3, east: 1_500.1 })
  expect contains(corners, Point { north: 4_500.2, east: 1_500.1 })
  expect not contains(corners, Point { north: 4_500.4, east: 1_500.1 })
}
