// Traces a site's outline, which runs halfway between its holes and those around it.
import ./grouping { is_around, is_judged_by, is_site_ground, is_step }
import ./method { Status, Survey }
import ./points { Direction, Point }
import ./sites { OpenSide, Site }

part proofs/outline

// Where the outline passes one of the site's holes, on the side that faces `direction`.
pub data Crossing { inside: Point, direction: Direction }

// Whether this leads from one of the site's holes to one that isn't the site's.
spec fn is_on_outline(survey: Survey, site: Site, crossing: Crossing) -> Bool {
  site.area.has(crossing.inside) and every point in site.area {
    not is_step(survey.plan.grid.spacing, crossing.inside, crossing.direction, point)
  }
}

spec fn passes(traced: [List<Crossing>], crossing: Crossing) -> Bool {
  any crossings in traced { crossings.has(crossing) }
}

// Each loop has the site on its right. There's more than one if the site has gaps inside it.
pub fn loops(survey: Survey, site: Site) -> List<List<Crossing>> {
  claim every crossing: Crossing {
    passes(result, crossing) == is_on_outline(survey, site, crossing)
  }

  starts = site.area.keys().flat_map(inside => ways_out(survey, site, inside))
  var traced = Set<Crossing>(), found = List<List<Crossing>>()
  for done, start in starts {
    invariant every crossing: Crossing { traced.has(crossing) == passes(found, crossing) }
    invariant every crossing in traced { is_on_outline(survey, site, crossing) }
    invariant every crossing in starts[..done] { traced.has(crossing) }

    crossings = trace_from(survey, site, edit traced, start)
    if not crossings.is_empty() { found.push(crossings) }
  }

  found
}

fn ways_out(survey: Survey, site: Site, inside: Point) -> List<Crossing> {
  claim if site.area.has(inside) {
    every crossing: Crossing {
      result.has(crossing) == (crossing.inside == inside and is_on_outline(survey, site, crossing))
    }
  }

  Direction.all
    .filter(direction => not site.area.has(survey.first(inside, direction)))
    .map(direction => Crossing { inside, direction })
}

// Follows the outline until it comes to a part that's been traced.
fn trace_from(
  survey: Survey,
  site: Site,
  edit traced: Set<Crossing>,
  start: Crossing,
) -> List<Crossing> {
  proved require is_on_outline(survey, site, start)
  claim traced.has(start) and every it in result { is_on_outline(survey, site, it) }
  claim every it: Crossing { traced.has(it) == ((old traced).has(it) or result.has(it)) }

  var crossing = copy start, crossings = List<Crossing>()
  while not traced.has(crossing) {
    invariant is_on_outline(survey, site, crossing) and (crossing == start or traced.has(start))
    invariant every it in crossings { is_on_outline(survey, site, it) }
    invariant every it: Crossing {
      traced.has(it) == ((old traced).has(it) or crossings.has(it))
    }

    traced.add(crossing)
    crossings.push(crossing)
    crossing = following(survey, site, crossing)
  }

  crossings
}

// The outline turns left, goes straight on or turns right, whichever is first to meet the site.
fn following(survey: Survey, site: Site, crossing: Crossing) -> Crossing {
  claim if is_on_outline(survey, site, crossing) { is_on_outline(survey, site, result) }

  Crossing { inside, direction } = crossing
  heading = direction.clockwise()
  ahead = survey.first(inside, heading)
  corner = survey.first(ahead, direction)
  if site.area.has(corner) {
    return Crossing { inside: corner, direction: heading.opposite() }
  }

  if site.area.has(ahead) { return Crossing { inside: ahead, direction } }
  Crossing { inside, direction: heading }
}

// Beside a hole with finds, the outline says how that side stands. Beside an empty hole, it shows
// any open side that runs through that hole, and invents none.
spec fn may_be_drawn_as(survey: Survey, site: Site, crossing: Crossing, status: Status) -> Bool {
  Crossing { inside, direction } = crossing
  if survey.was_reported(inside, :finds) {
    return (status == :closed) == survey.is_settled(inside, direction)
      and (status == :to_dig) == survey.is_waiting(inside, direction)
      and (status == :blocked) == survey.is_blocked(inside, direction)
  }

  (status == :closed or any open in site.open_sides { open.side.status == status })
    and every open in site.open_sides {
      if open.direction == direction
          and is_step(survey.plan.grid.spacing, open.from, direction, inside) {
        Int(status) >= Int(open.side.status)
      }
    }
}

// How to draw the outline there. The method asks nothing of an empty hole inside a site, so beside
// one of those the outline is open if a hole with finds is open close by.
pub fn status_at(survey: Survey, site: Site, crossing: Crossing) -> Status {
  claim may_be_drawn_as(survey, site, crossing, result)

  if survey.ground(crossing.inside) is :finds {
    return survey.side(crossing.inside, crossing.direction).status
  }

  nearby = site.open_sides.filter(open => bears_on(survey, open, crossing))
  nearby.map(open => open.side.status).max_by(status => Int(status)) else :closed
}

fn bears_on(survey: Survey, open: OpenSide, crossing: Crossing) -> Bool {
  is_beside = Direction.all.any(way => survey.first(open.from, way) == crossing.inside)
  (is_beside and open.direction == crossing.direction)
    or survey.first(open.from, open.direction) == survey.first(crossing.inside, crossing.direction)
}
