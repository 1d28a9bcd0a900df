// Places on the ground, as a crew names them: so many metres north and east.

// Tenths are needed because crews often halve a 15 metre grid.
pub type Metres = Decimal(1)

pub data Point { north: Metres, east: Metres }

// These are in clockwise order.
pub table Direction | north_steps: Int | east_steps: Int {
  north             | 1                | 0
  east              | 0                | 1
  south             | -1               | 0
  west              | 0                | -1
}

pub fn Direction.clockwise(self) -> Direction { Direction.all[(Int(self) + 1) % 4] }
pub fn Direction.opposite(self) -> Direction { @clockwise().clockwise() }

pub fn Point.moved(self, direction: Direction, distance: Metres) -> Point {
  Point {
    north: @north + distance * direction.north_steps,
    east: @east + distance * direction.east_steps,
  }
}

pub fn Point.halfway_to(self, other: Point) -> Point {
  Point { north: halfway(@north, other.north), east: halfway(@east, other.east) }
}

// These may be as someone typed them, so their sum needn't fit in Metres.
fn halfway(a: Metres, b: Metres) -> Metres {
  Metres.units(Int((i128(a.units) + i128(b.units)) / 2))
}

// What's written on the hole's flag and its bag of finds, such as "N510 E492.5".
pub fn Point.label(self) -> Text { "N{short(@north)} E{short(@east)}" }

pub fn short(length: Metres) -> Text { length.text().without_trailing_zeros() }

// A rectangle, with its edges included.
pub data Bounds { south: Metres, north: Metres, west: Metres, east: Metres }

pub fn Bounds.around(points: [Point]) -> Bounds {
  require not points.is_empty()

  (norths, easts) = (points.map(point => point.north), points.map(point => point.east))
  Bounds {
    south: norths.min() else never,
    north: norths.max() else never,
    west: easts.min() else never,
    east: easts.max() else never,
  }
}

pub fn Bounds.near(point: Point, reach: Metres) -> Bounds {
  Bounds {
    south: point.north - reach,
    north: point.north + reach,
    west: point.east - reach,
    east: point.east + reach,
  }
}

pub fn Bounds.has(self, point: Point) -> Bool {
  @south <= point.north <= @north and @west <= point.east <= @east
}

expect Point { north: 510, east: 492.5 }.label() == "N510 E492.5"
expect Point { north: 0, east: -100 }.label() == "N0 E-100"
