// Groups the holes with finds into sites.
import ./method { Side, Status, Survey }
import ./points { Bounds, Direction, Metres, Point }

pub data OpenSide { from: Point, direction: Direction, side: Side }

// `area` has the holes with finds, and any single empty hole that lies between two of them.
pub data Site {
  key number: Int,
  finds: List<Point>,
  area: Set<Point>,
  status: Status,
  open_sides: List<OpenSide>,
}

// Sites are numbered in the order that they were found.
pub fn sites_in(survey: Survey) -> List<Site> {
  var ungrouped = site_ground(survey), found = List<Site>()
  for first_find in survey.finds() {
    if not ungrouped.has(first_find) { continue }
    area = take_touching(survey, edit ungrouped, first_find)
    finds = area.filter(point => survey.results.get(point) == :finds)
    found.push(Site {
      number: found.size + 1,
      status: survey.status(finds),
      open_sides: finds.flat_map(from => open_sides_of(survey, from)),
      finds,
      area: Set.of(area),
    })
  }

  found
}

fn site_ground(survey: Survey) -> Set<Point> {
  var ground = Set.of(survey.finds())
  for from in survey.finds() {
    for direction in Direction.all {
      if survey.side(from, direction) is :continues { ground.add(survey.first(from, direction)) }
    }
  }

  ground
}

// Removes and returns `start` and all that's joined to it. Touching at a corner is enough.
fn take_touching(survey: Survey, edit ground: Set<Point>, start: Point) -> List<Point> {
  var area: List<Point> = [start], visited = 0
  ground.swap_remove(start)
  while visited < area.size {
    for direction in Direction.all {
      beside = survey.first(area[visited], direction)
      for neighbor in [beside, survey.first(beside, direction.clockwise())] {
        if ground.swap_remove(neighbor) { area.push(neighbor) }
      }
    }

    visited += 1
  }

  area
}

fn open_sides_of(survey: Survey, from: Point) -> List<OpenSide> {
  Direction.all
    .map(direction => OpenSide { from, direction, side: survey.side(from, direction) })
    .filter(it => it.side.status != :closed)
}

// How far the outline reaches from north to south, and from east to west. It runs half a spacing
// beyond the outermost finds.
pub fn Site.extent(self, spacing: Metres) -> (Metres, Metres) {
  bounds = Bounds.around(@finds)
  (bounds.north - bounds.south + spacing, bounds.east - bounds.west + spacing)
}

// Whether a different result at `point` could change this site.
pub fn Site.is_near(self, survey: Survey, point: Point) -> Bool {
  @area.has(point) or Direction.all.any(direction => {
    beside = survey.first(point, direction)
    [beside, survey.first(beside, direction.clockwise()), survey.second(point, direction)].any(
      other => @area.has(other)
    )
  })
}

// Such as "3 sites, 2 open".
pub fn summary(found: [Site]) -> Text {
  if found.is_empty() { return "no finds" }
  open = found.count(site => site.status != :closed)
  "{found.size.with_noun("site", "sites")}, {if open == 0 { "closed" } else { "{open} open" }}"
}
