// Where a project's holes may be dug: on its grid, and inside its limits.
import ./finding { Finding, Offset }
import ./points { Bounds, Direction, Metres, Point, short }
import ./polygon

pub type Spacing = Metres where 0.5 <= it <= 100, "Choose a spacing from 0.5 to 100 metres."

// The datum is any one point of the grid. The others are whole numbers of spacings from it.
pub data Grid { datum: Point, spacing: Spacing }

pub type LargestOffset = Metres where it >= 0, "Enter a distance in metres, or 0 for no offsets."

// `limits` has the corners of the project's area, in order around it. `largest_offset` is how far
// from its grid point a hole may be dug.
pub data Plan { grid: Grid, limits: List<Point>, largest_offset: LargestOffset = 0 }

const max_corners = 40

// The map draws each point of the grid, so it gets slow beyond this.
const max_grid_points = 10_000

// This is enough for UTM coordinates, and too little for any sum to overflow.
const world = Bounds { south: -10_000_000, north: 10_000_000, west: -10_000_000, east: 10_000_000 }

pub fn Grid.next(self, point: Point, direction: Direction) -> Point {
  claim match direction {
    :north => result.north == point.north + @spacing and result.east == point.east
    :east => result.north == point.north and result.east == point.east + @spacing
    :south => result.north == point.north - @spacing and result.east == point.east
    :west => result.north == point.north and result.east == point.east - @spacing
  }

  point.moved(direction, @spacing)
}

spec data Steps { count: Int }

spec fn is_whole_spacings(distance: Int, spacing: Spacing) -> Bool {
  any steps: Steps { distance == steps.count * spacing.units }
}

proof fn is_whole_if_it_divides(distance: Int, spacing: Spacing, steps: Steps) {
  require steps.count == distance / spacing.units
  claim is_whole_spacings(distance, spacing) == (distance % spacing.units == 0)
}

spec fn Grid.passes_through(self, point: Point) -> Bool {
  opaque

  is_whole_spacings(point.north.units - @datum.north.units, @spacing)
    and is_whole_spacings(point.east.units - @datum.east.units, @spacing)
}

// These two are for claims, since they can't overflow as `is_within_limits` and `has_hole` might.
pub spec fn Plan.encloses(self, point: Point) -> Bool {
  world.has(point) and polygon.encloses(@limits, point)
}

pub spec fn Plan.allows(self, point: Point) -> Bool {
  @grid.passes_through(point) and @encloses(point)
}

// Whether a hole may be dug at this offset from `point`.
pub spec fn Plan.allows_offset(self, point: Point, offset: Offset) -> Bool {
  opaque

  offset.distance <= @largest_offset
    and any spot: Point { offset.leads(point, spot) and @encloses(spot) }
}

pub fn Grid.has(self, point: Point) -> Bool {
  claim result == (world.has(point) and @passes_through(point))

  spec north = point.north.units - @datum.north.units
  spec east = point.east.units - @datum.east.units
  proof is_whole_if_it_divides(north, @spacing, Steps { count: north / @spacing.units })
  proof is_whole_if_it_divides(east, @spacing, Steps { count: east / @spacing.units })
  world.has(point)
    and (point.north - @datum.north).units % @spacing.units == 0
    and (point.east - @datum.east).units % @spacing.units == 0
}

// The northings of the grid's rows within these bounds, from south to north.
pub fn Grid.rows(self, bounds: Bounds) -> List<Metres> {
  lines(@datum.north, @spacing, bounds.south, bounds.north)
}

// The eastings of its columns, from west to east.
pub fn Grid.columns(self, bounds: Bounds) -> List<Metres> {
  lines(@datum.east, @spacing, bounds.west, bounds.east)
}

fn lines(datum: Metres, spacing: Spacing, low: Metres, high: Metres) -> List<Metres> {
  (first, count) = line_range(datum, spacing, low, high)
  List.filled_by(count, i => datum + spacing * (first + i))
}

// How many spacings the first of those lines is from the datum, and how many lines there are.
fn line_range(datum: Metres, spacing: Spacing, low: Metres, high: Metres) -> (Int, Int) {
  first = (low - datum).units.ceil_div(spacing.units)
  last = (high - datum).units.floor_div(spacing.units)
  (first, max(0, last - first + 1))
}

fn Grid.count_points(self, bounds: Bounds) -> Int {
  (_, row_count) = line_range(@datum.north, @spacing, bounds.south, bounds.north)
  (_, column_count) = line_range(@datum.east, @spacing, bounds.west, bounds.east)
  row_count * column_count
}

pub fn Plan.bounds(self) -> Bounds { Bounds.around(@limits) }

pub fn Plan.is_within_limits(self, point: Point) -> Bool {
  claim result == @encloses(point)

  world.has(point) and polygon.contains(@limits, point)
}

pub fn Plan.has_hole(self, point: Point) -> Bool {
  claim result == @allows(point)

  @grid.has(point) and @is_within_limits(point)
}

pub fn Plan.why_no_hole(self, point: Point) -> Text? {
  claim (result is none) == @allows(point)

  if not @grid.has(point) { return "{point.label()} isn't on the project's grid." }
  if not @is_within_limits(point) { return "{point.label()} is outside the project limits." }
  none
}

pub fn Plan.has_offsets(self) -> Bool { @largest_offset > 0 }

pub fn Plan.reaches(self, point: Point, offset: Offset) -> Bool {
  claim result == @allows_offset(point, offset)

  offset.distance <= @largest_offset and @is_within_limits(offset.spot(point))
}

// Says why this can't be reported at `point`, or none if it can.
pub fn Plan.why_refused(self, point: Point, finding: Finding) -> Text? {
  claim (result is none)
    == (@allows(point)
      and (@largest_offset > 0 or not finding.has_no_room)
      and if finding.offset is some(offset) { @allows_offset(point, offset) })

  if @why_no_hole(point) is some(reason) { return reason }
  if not @has_offsets() and (finding.offset is not none or finding.has_no_room) {
    return "This project allows no offsets, so a report can't have one, or say that there's no room for one."
  }

  offset = try finding.offset
  if offset.distance > @largest_offset {
    return "An offset of {offset.label()} is over this project's largest, which is {short(@largest_offset)} m."
  }

  if @reaches(point, offset) { return none }
  "{offset.label()} of {point.label()} is outside the project limits."
}

// Every place where a hole may be dug, in rows from north to south.
pub fn Plan.holes(self) -> List<Point> { @holes_in(@bounds()) }

pub fn Plan.holes_in(self, bounds: Bounds) -> List<Point> {
  columns = @grid.columns(bounds)
  @grid.rows(bounds)
    .reversed()
    .flat_map(north => columns.map(east => Point { north, east }))
    .filter(point => @is_within_limits(point))
}

// Says why a crew couldn't work to this plan, or none if they could. The other methods are only
// for a plan that has passed.
pub fn Plan.problem(self) -> Text? {
  // Otherwise a hole could be dug as near to another point of the grid as to its own.
  claim if result is none { @largest_offset.units * 2 < @grid.spacing.units }

  if @largest_offset >= @grid.spacing - @largest_offset {
    return "The largest offset has to be less than half the spacing."
  }

  if not (3 <= @limits.size <= max_corners) {
    return "The limits need from 3 to {max_corners} corners."
  }

  if not world.has(@grid.datum) or not @limits.all(corner => world.has(corner)) {
    return "Coordinates can't be more than 10,000,000 metres from zero."
  }

  if not polygon.is_simple(@limits) {
    return "The limits cross or touch themselves. List the corners in order around the area."
  }

  spanned = @grid.count_points(@bounds())
  if spanned > max_grid_points {
    return "The limits span over {max_grid_points.with_commas()} grid points. Widen the spacing, or split the project."
  }

  // A strip between two columns spans no points, but may have too many rows to list.
  if spanned == 0 or @holes().is_empty() { return "No point of the grid is inside these limits." }
  none
}

// A plan with its datum in the south-west corner of a rectangle.
pub fn rectangle(bounds: Bounds, spacing: Spacing) -> Plan {
  Bounds { south, north, west, east } = bounds
  corners = [(south, west), (north, west), (north, east), (south, east)]
  Plan {
    grid: Grid { datum: Point { north: south, east: west }, spacing },
    limits: corners.map(corner => Point { north: corner.0, east: corner.1 }),
  }
}
