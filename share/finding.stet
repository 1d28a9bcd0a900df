// What a digger says about a hole.
import ./details { Note }
import ./points { Direction, Metres, Point, short }

pub table Outcome | label: Str {
  finds           | "Finds"
  empty           | "Empty"
  undiggable      | "Can't dig"
}

pub type FindCount = Int where 1 <= it <= 9_999, "Enter a count from 1 to 9,999, or leave it blank."
pub type Depth = Int where 0 <= it <= 999, "Enter a depth of up to 999 cm, or leave it blank."

pub type Distance = Metres where it >= 0.1, "Enter a distance of at least 0.1 m."

// Where a hole was dug, from its grid point.
pub data Offset { direction: Direction, distance: Distance }

// Such as "2 m east".
pub fn Offset.label(self) -> Text { "{short(@distance)} m {@direction.name}" }

// This shares nothing with the code, and its sums can't overflow.
pub spec fn Offset.leads(self, from: Point, to: Point) -> Bool {
  (north, east) = (to.north.units - from.north.units, to.east.units - from.east.units)
  match @direction {
    :north => north == @distance.units and east == 0
    :east => north == 0 and east == @distance.units
    :south => north == -@distance.units and east == 0
    :west => north == 0 and east == -@distance.units
  }
}

pub fn Offset.spot(self, point: Point) -> Point {
  claim every spot: Point { (result == spot) == @leads(point, spot) }

  point.moved(@direction, @distance)
}

// Only the outcome is needed, since a bag may not be counted until it's back in the lab.
pub data Finding {
  outcome: Outcome,
  count: FindCount? = none,
  depth_cm: Depth? = none,
  note: Note = "",
  offset: Offset? = none,
  has_no_room: Bool = false,  // An offset can't be dug either.
}
  where outcome == :finds or count is none, "Only a hole with finds can have a count.",
    outcome != :undiggable or offset is none, "A hole that can't be dug takes no offset.",
    outcome == :undiggable or not has_no_room,
    "Only a hole that can't be dug can have no room for an offset."

// Such as "2 finds, dug to 45 cm".
pub fn Finding.summary(self) -> Text {
  what = @count.map(count => count.with_noun("find", "finds")) else Text(@outcome.label)
  if @depth_cm is some(depth) { "{what}, dug to {depth} cm" } else { what }
}

// Such as "2 m east" or "No room".
pub fn Finding.offset_label(self) -> Text? {
  if @has_no_room { "No room" } else { @offset.map(offset => offset.label()) }
}

// The spot that was dug, for a report at `point`.
pub fn Finding.spot(self, point: Point) -> Point? {
  if @outcome is :undiggable { return none }
  @offset.map(offset => offset.spot(point)) else point
}
