// What a site is, for the claims in sites.stet. None of this runs.
import ./method { Survey }
import ./points { Direction, Metres, Point }
import ./sites { OpenSide, Site }

part proofs/grouping

pub spec fn is_step(spacing: Metres, from: Point, direction: Direction, to: Point) -> Bool {
  (north, east) = (to.north.units - from.north.units, to.east.units - from.east.units)
  match direction {
    :north => north == spacing.units and east == 0
    :east => north == 0 and east == spacing.units
    :south => north == -spacing.units and east == 0
    :west => north == 0 and east == -spacing.units
  }
}

// Two holes touch if they're neighbors on the grid, even at a corner.
pub spec fn touches(spacing: Metres, a: Point, b: Point) -> Bool {
  (north, east) = (b.north.units - a.north.units, b.east.units - a.east.units)
  (north == 0 or north == spacing.units or north == -spacing.units)
    and (east == 0 or east == spacing.units or east == -spacing.units)
}

pub spec fn is_between_finds(survey: Survey, before: Point, point: Point, after: Point) -> Bool {
  spacing = survey.plan.grid.spacing
  survey.results.get(before) == :finds
    and survey.was_reported(point, :empty)
    and survey.was_reported(after, :finds)
    and any direction: Direction {
      is_step(spacing, before, direction, point) and is_step(spacing, point, direction, after)
    }
}

// A hole with finds, or one empty hole between two of those.
pub spec fn is_site_ground(survey: Survey, point: Point) -> Bool {
  opaque

  survey.results.get(point) == :finds or any before: Point {
    any after: Point { is_between_finds(survey, before, point, after) }
  }
}

pub spec data Walk { steps: Int }

// Whether one can walk from `start` to `point` over site ground alone.
pub spec fn is_joined(survey: Survey, start: Point, point: Point) -> Bool {
  opaque

  any walk: Walk { is_reached(survey, start, point, walk.steps) }
}

spec fn is_reached(survey: Survey, start: Point, point: Point, steps: Int) -> Bool {
  is_site_ground(survey, point)
    and if steps <= 0 {
      point == start
    } else {
      any last: Point {
        is_reached(survey, start, last, steps - 1)
          and touches(survey.plan.grid.spacing, last, point)
      }
    }
}

// Of these holes with finds, each that isn't joined to an earlier one begins a site.
pub spec fn first_finds(survey: Survey, finds: [Point]) -> [Point] {
  claim every first in result { finds.has(first) }

  last = finds.last() else return []
  earlier = first_finds(survey, finds[..finds.size - 1])
  if any first in earlier { is_joined(survey, first, last) } { earlier } else { earlier + [last] }
}

// Whether this is the site that has the hole `first`, whatever its number.
pub spec fn is_around(site: Site, survey: Survey, first: Point) -> Bool {
  opaque

  (every point: Point { site.area.has(point) == is_joined(survey, first, point) })
    and (every point: Point {
      site.finds.has(point) == (site.area.has(point) and survey.results.get(point) == :finds)
    })
}

// Whether its status and its open sides are what the method makes of its holes with finds.
pub spec fn is_judged_by(site: Site, survey: Survey) -> Bool {
  opaque

  ((site.status == :closed) == every from in site.finds {
    every direction: Direction { survey.is_settled(from, direction) }
  })
    and ((site.status == :to_dig) == any from in site.finds {
      any direction: Direction { survey.is_waiting(from, direction) }
    })
    and (every open in site.open_sides { site.finds.has(open.from) and is_open(survey, open) })
    and every from in site.finds { lists_open_sides(survey, from, site.open_sides) }
}

pub spec fn is_open(survey: Survey, open: OpenSide) -> Bool {
  not survey.is_settled(open.from, open.direction)
    and open.side.status
      == if survey.is_waiting(open.from, open.direction) { :to_dig } else { :blocked }
}

pub spec fn lists_open_sides(survey: Survey, from: Point, open_sides: [OpenSide]) -> Bool {
  every direction: Direction {
    survey.is_settled(from, direction)
      or any open in open_sides { open.from == from and open.direction == direction }
  }
}

pub spec fn are_sites_of(survey: Survey, finds: [Point], found: [Site]) -> Bool {
  firsts = first_finds(survey, finds)
  found.size == firsts.size and every i in 0..found.size {
    found[i].number == i + 1 and is_around(found[i], survey, firsts[i])
  }
}

pub spec fn never_overlap(found: [Site]) -> Bool {
  every i in 0..found.size {
    every j in 0..i {
      every point in found[i].area { not found[j].area.has(point) }
    }
  }
}

// Whether no other site ground touches this area.
pub spec fn is_apart(survey: Survey, area: [Point]) -> Bool {
  every inside in area {
    every point: Point {
      if is_site_ground(survey, point) and touches(survey.plan.grid.spacing, inside, point) {
        area.has(point)
      }
    }
  }
}
