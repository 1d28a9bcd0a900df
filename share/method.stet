// The firm's method: every hole with finds needs another such hole, or two consecutive empty ones,
// in each of the four compass directions.
import ./finding { Outcome }
import ./plan { Plan }
import ./points { Direction, Point }

// `results` has the outcome that counts for each hole, with finds in the order they were found.
// `no_room` has the undiggable holes whose result says that there's no room for an offset either.
pub data Survey { plan: Plan, results: Map<Point, Outcome>, no_room: Set<Point> = Set() }

// What's known of one point of the grid. One that's `avoidable` couldn't be dug, but may take an
// offset.
pub type Ground = finds | empty | avoidable | undiggable | undug | outside

pub fn Survey.ground(self, point: Point) -> Ground {
  if not @plan.is_within_limits(point) { return :outside }
  match @results.get(point) {
    some(:finds) => :finds
    some(:empty) => :empty
    some(:undiggable) if @plan.has_offsets() and not @no_room.has(point) => :avoidable
    some(:undiggable) => :undiggable
    none => :undug
  }
}

// How far a side of a hole, or a whole site, is from being closed.
pub table Status | label: Str {
  closed         | "Closed"
  to_dig         | "Open: more to dig"
  blocked        | "Open: can't be closed"
}

// What lies in one direction from a hole with finds.
pub table Side     | status: Status | label: Str {
  continues        | :closed        | "More finds"
  two_empty        | :closed        | "Two empty holes"
  dig_first        | :to_dig        | "Dig the next hole"
  dig_second       | :to_dig        | "Needs a second empty hole"
  offset_first     | :to_dig        | "Needs an offset at the next hole"
  offset_second    | :to_dig        | "Needs an offset at the second hole"
  meets_undiggable | :blocked       | "Meets an undiggable hole"
  meets_limit      | :blocked       | "Meets the project limit"
}

table side_for(first: Ground, second: Ground) -> Side {
  :finds      | _           => :continues
  :undug      | _           => :dig_first
  :avoidable  | _           => :offset_first
  :undiggable | _           => :meets_undiggable
  :outside    | _           => :meets_limit
  :empty      | :finds      => :continues
  :empty      | :empty      => :two_empty
  :empty      | :undug      => :dig_second
  :empty      | :avoidable  => :offset_second
  :empty      | :undiggable => :meets_undiggable
  :empty      | :outside    => :meets_limit
}

// The point that's one spacing away.
pub fn Survey.first(self, from: Point, direction: Direction) -> Point {
  // The claims below share this and `second` with the code, so both need claims of their own.
  claim result == from.moved(direction, @plan.grid.spacing)

  @plan.grid.next(from, direction)
}

// The point that's two spacings away.
pub fn Survey.second(self, from: Point, direction: Direction) -> Point {
  claim result == from.moved(direction, @plan.grid.spacing * 2)

  @first(@first(from, direction), direction)
}

pub spec fn Survey.was_reported(self, point: Point, outcome: Outcome) -> Bool {
  @plan.encloses(point) and @results.get(point) == outcome
}

// This is the only kind of result that anyone may be sent to dig again.
spec fn Survey.takes_an_offset(self, point: Point) -> Bool {
  @results.get(point) == :undiggable and @plan.largest_offset > 0 and not @no_room.has(point)
}

spec fn Survey.can_be_dug(self, point: Point) -> Bool {
  @plan.encloses(point) and (not @results.has(point) or @takes_an_offset(point))
}

// The method, as the brief words it.
pub spec fn Survey.is_settled(self, from: Point, direction: Direction) -> Bool {
  (first, second) = (@first(from, direction), @second(from, direction))
  @was_reported(first, :finds)
    or (@was_reported(first, :empty) and @was_reported(second, :finds))
    or (@was_reported(first, :empty) and @was_reported(second, :empty))
}

// Whether the method, looking this way from a hole with finds, has stopped at `point` for want of
// a result or an offset.
spec fn Survey.waits_for(self, from: Point, direction: Direction, point: Point) -> Bool {
  first = @first(from, direction)
  @can_be_dug(point)
    and (point == first or (@was_reported(first, :empty) and point == @second(from, direction)))
}

spec fn Survey.is_obstacle(self, point: Point) -> Bool {
  not @plan.encloses(point) or (@results.get(point) == :undiggable and not @takes_an_offset(point))
}

// Whether the method, looking this way from a hole with finds, has stopped at a hole to dig.
pub spec fn Survey.is_waiting(self, from: Point, direction: Direction) -> Bool {
  @waits_for(from, direction, @first(from, direction))
    or @waits_for(from, direction, @second(from, direction))
}

// Whether it has stopped at the limits, or at an undiggable hole that takes no offset.
pub spec fn Survey.is_blocked(self, from: Point, direction: Direction) -> Bool {
  first = @first(from, direction)
  @is_obstacle(first) or (@was_reported(first, :empty) and @is_obstacle(@second(from, direction)))
}

// "Can't be closed" would be a lie if digging could close it. `later` has had more holes dug, and
// any offsets.
pub proof fn digging_never_settles_a_blocked_side(
  survey: Survey,
  later: Survey,
  from: Point,
  direction: Direction,
) {
  require later.plan == survey.plan and survey.plan.encloses(from)
  require every point, outcome in survey.results {
    survey.takes_an_offset(point) or later.results.get(point) == outcome
  }

  claim if survey.is_blocked(from, direction) { not later.is_settled(from, direction) }
}

pub fn Survey.side(self, from: Point, direction: Direction) -> Side {
  claim (result.status == :closed) == @is_settled(from, direction)
  claim (result == :continues)
    == (@is_settled(from, direction)
      and not (@was_reported(@first(from, direction), :empty)
        and @was_reported(@second(from, direction), :empty)))
  claim (result.status == :to_dig) == @is_waiting(from, direction)
  claim (result.status == :blocked) == @is_blocked(from, direction)

  // The harm would be to close an edge on ground that nobody has seen.
  claim every point in [@first(from, direction), @second(from, direction)] {
    if result.status == :closed and @results.get(@first(from, direction)) != :finds {
      @plan.encloses(point) and @results.has(point) and @results.get(point) != :undiggable
    }
  }

  side_for(@ground(@first(from, direction)), @ground(@second(from, direction)))
}

// The hole that has to be dug next to settle this side, if digging can.
pub fn Survey.hole_for(self, from: Point, direction: Direction) -> Point? {
  claim every point: Point { (result == point) == @waits_for(from, direction, point) }

  match @side(from, direction) {
    :dig_first | :offset_first => @first(from, direction)
    :dig_second | :offset_second => @second(from, direction)
    else => none
  }
}

// The status of the site that has these holes with finds.
pub fn Survey.status(self, finds: [Point]) -> Status {
  claim (result == :closed) == every from in finds {
    every direction: Direction { @is_settled(from, direction) }
  }

  // So a site "can't be closed" only once digging has nothing more to offer.
  claim (result == :to_dig) == any from in finds {
    any direction: Direction { @is_waiting(from, direction) }
  }

  if finds.any(from => @has_side(from, :to_dig)) { return :to_dig }
  if finds.any(from => @has_side(from, :blocked)) { :blocked } else { :closed }
}

fn Survey.has_side(self, from: Point, status: Status) -> Bool {
  Direction.all.any(direction => @side(from, direction).status == status)
}

pub spec fn Survey.finds_in_order(self) -> [Point] {
  @results.keys().filter(point => @results.get(point) == :finds)
}

pub fn Survey.finds(self) -> List<Point> {
  claim result == @finds_in_order()
  claim every point: Point { result.has(point) == (@results.get(point) == :finds) }

  @results.keys().filter(point => @results.get(point) == :finds)
}

spec fn Survey.needs(self, from: Point, point: Point) -> Bool {
  @waits_for(from, :north, point)
    or @waits_for(from, :east, point)
    or @waits_for(from, :south, point)
    or @waits_for(from, :west, point)
}

fn Survey.holes_around(self, from: Point) -> List<Point> {
  claim every point: Point { result.has(point) == @needs(from, point) }

  Direction.all.filter_map(direction => @hole_for(from, direction))
}

// The holes that the method asks for now. One that has a result is asked for as an offset.
pub fn Survey.holes_to_dig(self) -> Set<Point> {
  claim every point: Point {
    result.has(point) == any from in @finds() { @needs(from, point) }
  }

  // The harm would be to send someone to dig a hole twice, or on land that isn't the project's.
  claim every point in result {
    @plan.encloses(point) and not @was_reported(point, :finds) and not @was_reported(point, :empty)
  }

  // Or to send them back to an obstacle that they can't get round.
  claim every point in result {
    if @results.has(point) { @plan.largest_offset > 0 and not @no_room.has(point) }
  }

  Set.of(@finds().flat_map(from => @holes_around(from)))
}

// The holes that it will ask for afterward, if all of those turn out empty.
pub fn Survey.holes_to_follow(self) -> Set<Point> {
  claim every point in result { @can_be_dug(point) }

  var hoped = copy self
  for point in @holes_to_dig() {
    invariant identical(hoped.plan, @plan) and identical(hoped.no_room, @no_room)
    invariant every other: Point {
      hoped.results.get(other) == @results.get(other) or hoped.results.get(other) == :empty
    }

    hoped.results[point] = :empty
  }

  hoped.holes_to_dig()
}
