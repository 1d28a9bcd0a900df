// Turns metres on the ground into positions on the drawing, which has north at the top.
import /share/method { Status, Survey }
import /share/outline { Crossing }
import /share/plan { Plan }
import /share/points { Bounds, Metres, Point }
import /share/sites { Site }

// Holes are this far apart on the drawing, whatever their spacing on the ground.
pub const cell = 10.0

pub data Position { x: F64, y: F64 }

pub fn Position.text(self) -> Text {
  "{@x.to_fixed(2).without_trailing_zeros()} {@y.to_fixed(2).without_trailing_zeros()}"
}

fn Position.halfway_to(self, other: Position) -> Position {
  Position { x: (@x + other.x) / 2.0, y: (@y + other.y) / 2.0 }
}

// The origin is the north-west corner of the bounds.
pub data Paper { bounds: Bounds, spacing: Metres }

pub fn Paper.new(plan: Plan) -> Paper {
  Paper { bounds: plan.bounds(), spacing: plan.grid.spacing }
}

pub fn Paper.length(self, distance: Metres) -> F64 {
  cell * F64(distance.units) / F64(@spacing.units)
}

pub fn Paper.x(self, east: Metres) -> F64 { @length(east - @bounds.west) }
pub fn Paper.y(self, north: Metres) -> F64 { @length(@bounds.north - north) }

pub fn Paper.at(self, point: Point) -> Position {
  Position { x: @x(point.east), y: @y(point.north) }
}

pub fn Paper.width(self) -> F64 { @x(@bounds.east) }
pub fn Paper.height(self) -> F64 { @y(@bounds.south) }

// Where the whole drawing is shown, lettering grows with it, to be about one size on the screen.
pub fn Paper.letter(self) -> F64 { max(max(@width(), @height()), 6.0 * cell) / 50.0 }

// The room round the limits, for the coordinates, the scale bar and the north arrow.
pub fn Paper.margin(self) -> F64 { cell / 2.0 + 2.2 * @letter() }

pub fn Paper.whole_width(self) -> F64 { @width() + 2.0 * @margin() }
pub fn Paper.whole_height(self) -> F64 { @height() + 2.0 * @margin() }

pub fn Paper.view_box(self) -> Text {
  "{-@margin()} {-@margin()} {@whole_width()} {@whole_height()}"
}

pub fn Paper.polygon(self, corners: [Point]) -> Text {
  corners.map(corner => @at(corner).text()).join(", ")
}

// A piece of an outline. It curves from `start` to `end`, and is pulled toward `bend`.
pub data Stretch { start: Position, bend: Position, end: Position, status: Status }

// The site's loops, one after another, with a stretch for each hole that they pass.
pub fn Paper.outline(self, survey: Survey, site: Site) -> List<Stretch> {
  outline.loops(survey, site).flat_map(crossings => {
    bends = crossings.map(crossing => @bend_at(survey, crossing))
    count = bends.size
    List.filled_by(count, i => Stretch {
      start: bends[i].halfway_to(bends[(i + count - 1) % count]),
      bend: bends[i],
      end: bends[i].halfway_to(bends[(i + 1) % count]),
      status: outline.status_at(survey, site, crossings[i]),
    })
  })
}

fn Paper.bend_at(self, survey: Survey, crossing: Crossing) -> Position {
  @at(crossing.inside).halfway_to(@at(survey.first(crossing.inside, crossing.direction)))
}

// An SVG path through these stretches, which lifts the pen wherever they don't join.
pub fn path(stretches: [Stretch]) -> Text {
  var steps = List<Text>()
  for i, stretch in stretches {
    if i == 0 or stretches[i - 1].end != stretch.start { steps.push("M{stretch.start.text()}") }
    steps.push("Q{stretch.bend.text()} {stretch.end.text()}")
  }

  steps.join(" ")
}
