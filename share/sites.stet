// Groups the holes with finds into sites.
import ./grouping {
  are_sites_of, first_finds, is_apart, is_around, is_between_finds, is_joined, is_judged_by,
  is_open, is_site_ground, touches,
}
import ./method { Side, Status, Survey }
import ./points { Bounds, Direction, Metres, Point }

pub data OpenSide { from: Point, direction: Direction, side: Side }

// `area` has the holes with finds, and any single empty hole that lies between two of them.
pub data Site {
  key number: Int,
  finds: List<Point>,
  area: Set<Point>,
  status: Status,
  open_sides: List<OpenSide>,
}

// Sites are numbered in the order that they were found.
pub fn sites_in(survey: Survey) -> List<Site> {
  claim are_sites_of(survey, survey.finds_in_order(), result)
  claim every site in result { is_judged_by(site, survey) }

  // The harm would be to leave finds off the map, or to count them in two sites.
  claim every point, outcome in survey.results {
    if outcome is :finds {
      any site in result { site.finds.has(point) }
    }
  }

  claim grouping.never_overlap(result)

  finds = survey.finds()
  var ungrouped = site_ground(survey), found = List<Site>()
  for done, first_find in finds {
    invariant are_sites_of(survey, finds[..done], found) and grouping.never_overlap(found)
    invariant every site in found { is_judged_by(site, survey) }
    invariant is_apart(survey, ungrouped.keys())
    invariant every point in finds[..done] { not ungrouped.has(point) }
    invariant every point: Point {
      ungrouped.has(point)
        == (is_site_ground(survey, point) and not any site in found { site.area.has(point) })
    }

    prove is_site_ground(survey, first_find)
    prove ungrouped.has(first_find)
      != any first in first_finds(survey, finds[..done]) { is_joined(survey, first, first_find) }
    if not ungrouped.has(first_find) { continue }
    area = take_touching(survey, edit ungrouped, first_find)
    prove every point in finds[..done + 1] { not ungrouped.has(point) }
    site = site_of(survey, found.size + 1, area)
    prove is_around(site, survey, first_find)
    found.push(site)
  }

  found
}

fn site_of(survey: Survey, number: Int, area: [Point]) -> Site {
  claim result.number == number and is_judged_by(result, survey)
  claim every point: Point { result.area.has(point) == area.has(point) }
  claim every point: Point {
    result.finds.has(point) == (area.has(point) and survey.results.get(point) == :finds)
  }

  finds = area.filter(point => survey.results.get(point) == :finds)
  open_sides = finds.flat_map(from => open_sides_of(survey, from))
  prove every open in open_sides { finds.has(open.from) and is_open(survey, open) }
  prove every from in finds { grouping.lists_open_sides(survey, from, open_sides) }
  Site { number, status: survey.status(finds), open_sides, finds, area: Set.of(area) }
}

fn site_ground(survey: Survey) -> Set<Point> {
  claim every point: Point { result.has(point) == is_site_ground(survey, point) }

  finds = survey.finds()
  beside = finds.flat_map(from => continuing_from(survey, from))
  prove every before: Point {
    every point: Point {
      every after: Point {
        if is_between_finds(survey, before, point, after) {
          finds.has(before) and beside.has(point)
        }
      }
    }
  }

  Set.of(finds + beside)
}

// The holes beside one with finds, on each side where the site goes on.
fn continuing_from(survey: Survey, from: Point) -> List<Point> {
  claim if survey.results.get(from) == :finds {
    every point in result { is_site_ground(survey, point) }
  }

  claim every point: Point {
    every after: Point {
      if is_between_finds(survey, from, point, after) { result.has(point) }
    }
  }

  Direction.all.filter_map(direction => continuing(survey, from, direction))
}

fn continuing(survey: Survey, from: Point, direction: Direction) -> Point? {
  claim if survey.results.get(from) == :finds and result is some(point) {
    is_site_ground(survey, point)
  }

  claim every point: Point {
    every after: Point {
      if is_between_finds(survey, from, point, after)
          and grouping.is_step(survey.plan.grid.spacing, from, direction, point) {
        result == point
      }
    }
  }

  if survey.side(from, direction) is not :continues { return none }
  prove survey.results.get(from) != :finds
    or survey.results.get(survey.first(from, direction)) == :finds
    or is_between_finds(survey, from, survey.first(from, direction), survey.second(from, direction))
  survey.first(from, direction)
}

// Removes and returns `start` and all that's joined to it. Touching at a corner is enough.
fn take_touching(survey: Survey, edit ground: Set<Point>, start: Point) -> List<Point> {
  proved require ground.has(start) and is_apart(survey, ground.keys())
  proved require every point in ground { is_site_ground(survey, point) }
  claim every point: Point { result.has(point) == is_joined(survey, start, point) }
  claim result.has(start) and every point in result { (old ground).has(point) }
  claim every point: Point {
    ground.has(point) == ((old ground).has(point) and not result.has(point))
  }

  claim is_apart(survey, ground.keys())

  var area: List<Point> = [start], visited = 0
  ground.swap_remove(start)
  proof grouping.joined_to_itself(survey, start)
  while visited < area.size {
    invariant 0 <= visited <= area.size
    invariant is_spreading(survey, start, old ground, ground, area, visited)

    middle = copy area[visited]
    around = neighbors(survey, middle)
    for done, neighbor in around {
      invariant visited < area.size and area[visited] == middle
      invariant is_spreading(survey, start, old ground, ground, area, visited)
      invariant every point in around[..done] { not ground.has(point) }

      proof grouping.joined_by_touching(survey, start, middle, neighbor)
      if ground.swap_remove(neighbor) { area.push(neighbor) }
    }

    visited += 1
  }

  proof grouping.no_walk_leaves(survey, area, start)
  area
}

// `area` has been taken out of `whole`, and nothing that's left touches the part that's been
// visited.
spec fn is_spreading(
  survey: Survey,
  start: Point,
  whole: Set<Point>,
  left: Set<Point>,
  area: [Point],
  visited: Int,
) -> Bool {
  area.has(start)
    and (every point in area { is_joined(survey, start, point) and whole.has(point) })
    and (every point: Point {
      left.has(point) == (whole.has(point) and not area.has(point))
    })
    and every i in 0..min(visited, area.size) {
      every point in left { not touches(survey.plan.grid.spacing, area[i], point) }
    }
}

// Clockwise from the north.
fn neighbors(survey: Survey, middle: Point) -> [Point; 8] {
  claim every point: Point {
    result.has(point) == (point != middle and touches(survey.plan.grid.spacing, middle, point))
  }

  (north, east) = (survey.first(middle, :north), survey.first(middle, :east))
  (south, west) = (survey.first(middle, :south), survey.first(middle, :west))
  [
    north, survey.first(north, :east), east, survey.first(east, :south),
    south, survey.first(south, :west), west, survey.first(west, :north),
  ]
}

fn open_sides_of(survey: Survey, from: Point) -> List<OpenSide> {
  claim every open in result { open.from == from and is_open(survey, open) }
  claim grouping.lists_open_sides(survey, from, result)

  Direction.all
    .map(direction => OpenSide { from, direction, side: survey.side(from, direction) })
    .filter(it => it.side.status != :closed)
}

// How far the outline reaches from north to south, and from east to west. It runs half a spacing
// beyond the outermost finds.
pub fn Site.extent(self, spacing: Metres) -> (Metres, Metres) {
  bounds = Bounds.around(@finds)
  (bounds.north - bounds.south + spacing, bounds.east - bounds.west + spacing)
}

// Whether a different result at `point` could change this site.
pub fn Site.is_near(self, survey: Survey, point: Point) -> Bool {
  @area.has(point) or Direction.all.any(direction => {
    beside = survey.first(point, direction)
    [beside, survey.first(beside, direction.clockwise()), survey.second(point, direction)].any(
      other => @area.has(other)
    )
  })
}

// Such as "3 sites, 2 open".
pub fn summary(found: [Site]) -> Text {
  if found.is_empty() { return "no finds" }
  open = found.count(site => site.status != :closed)
  "{found.size.with_noun("site", "sites")}, {if open == 0 { "closed" } else { "{open} open" }}"
}
