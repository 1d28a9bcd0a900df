fn square(side: Metres, spacing: Spacing) -> Plan {
  rectangle(Bounds { south: 0, north: side, west: 0, east: side }, spacing)
}

test "the holes line up with the datum, even one that's outside the limits" {
  grid = Grid { datum: Point { north: -2.5, east: 100 }, spacing: 7.5 }
  plan = Plan { grid, limits: square(15, 1).limits }
  expect plan.holes().map(hole => hole.label()) == ["N12.5 E2.5", "N12.5 E10", "N5 E2.5", "N5 E10"]
  expect plan.holes().all(hole => plan.has_hole(hole))
}

test "a hole may be on the limits, but not beyond them or off the grid" {
  plan = square(20, 10)
  expect plan.holes().size == 9 and plan.has_hole(Point { north: 20, east: 0 })
  expect not plan.has_hole(Point { north: 30, east: 0 })
  expect not plan.has_hole(Point { north: 10, east: 10.1 })
  expect not plan.has_hole(Point { north: 5, east: 10 })
}

test "a plan that a crew couldn't work to is explained" {
  expect square(990, 10).problem() is none
  expect square(1000, 10).problem()?.contains("over 10,000 grid points") == true
  expect square(0, 10).problem()?.contains("cross or touch") == true
  expect square(10_000_001, 10).problem()?.contains("from zero") == true
  expect Plan { ..square(20, 10), limits: [] }.problem() == "The limits need from 3 to 40 corners."

  missing = Grid { datum: Point { north: 50, east: 50 }, spacing: 100 }
  expect Plan { ..square(20, 10), grid: missing }.problem()
    == "No point of the grid is inside these limits."
}

test "the largest offset is less than half the spacing" {
  pairs: List<(Spacing, Metres)> = [(10, 4.9), (7.5, 3.7), (0.5, 0.2)]
  (spacing, largest) = pairs[each(0..3)]
  plan = Plan { ..square(20, spacing), largest_offset: largest }
  expect plan.problem() is none
  expect Plan {
    ..plan,
    largest_offset: each(largest + 0.1, Metres.units(Int.max_value())),
  }.problem() == "The largest offset has to be less than half the spacing."
}

test "no numbers that a caller sends cause a panic" (plan: Plan, point: Point) {
  _ = square(20, 10).has_hole(point)
  if plan.problem() is none { _ = plan.has_hole(point) }
}

type Tenths = Int where -20 <= it <= 20
type Pace = Int where 5 <= it <= 12

fn in_tenths(north: Int, east: Int) -> Point {
  Point { north: Metres.units(north), east: Metres.units(east) }
}

test "the map offers just the holes that may be reported" (
  corners: [(Tenths, Tenths); 3],
  datum: (Tenths, Tenths),
  pace: Pace,
) {
  grid = Grid { datum: in_tenths(datum.0, datum.1), spacing: Metres.units(pace) }
  plan = Plan { grid, limits: corners.map(((north, east)) => in_tenths(north, east)) }
  everywhere = List.filled_by(45 * 45, i => in_tenths(22 - i / 45, i % 45 - 22))
  expect plan.holes() == everywhere.filter(point => plan.has_hole(point))
}

test "a square kilometre with a hole in the middle of each 10 metre square is allowed" {
  grid = Grid { datum: Point { north: 5, east: 5 }, spacing: 10 }
  plan = Plan { grid, limits: square(1000, 10).limits }
  expect plan.holes().size == 10_000 and plan.problem() is none
}

type Rows = Int where 1 <= it <= 200
type Margin = Int where 1 <= it <= 99  // in tenths, so less than a spacing

test "limits are too large just when they span over 10,000 points, wherever the grid falls" (
  rows: Rows,
  has_extra_column: Bool,
  margins: [Margin; 4],
) {
  columns = 10_000 / rows + if has_extra_column { 1 } else { 0 }
  bounds = Bounds {
    south: Metres.units(-margins[0]),
    north: Metres.units((rows - 1) * 100 + margins[1]),
    west: Metres.units(-margins[2]),
    east: Metres.units((columns - 1) * 100 + margins[3]),
  }

  grid = Grid { datum: in_tenths(0, 0), spacing: 10 }
  plan = Plan { grid, limits: rectangle(bounds, 10).limits }
  expect plan.holes().size == rows * columns
  expect (plan.problem() is none) == (rows * columns <= 10_000)
}

test "the longest strip between two columns has no point of the grid" {
  strip = rectangle(Bounds { south: -10_000_000, north: 10_000_000, west: 0.1, east: 0.4 }, 0.5)
  expect Plan { ..strip, grid: Grid { datum: in_tenths(0, 0), spacing: 0.5 } }.problem()
    == "No point of the grid is inside these limits."
}
