// Traces a site's outline, which runs halfway between its holes and those around it.
import ./method { Status, Survey }
import ./points { Direction, Point }
import ./sites { OpenSide, Site }

// Where the outline passes one of the site's holes, on the side that faces `direction`.
pub data Crossing { inside: Point, direction: Direction }

// Each loop has the site on its right. There's more than one if the site has gaps inside it.
pub fn loops(survey: Survey, site: Site) -> List<List<Crossing>> {
  var traced = Set<Crossing>(), found = List<List<Crossing>>()
  for inside in site.area {
    for direction in Direction.all {
      if site.area.has(survey.first(inside, direction)) { continue }
      var crossing = Crossing { inside, direction }, crossings = List<Crossing>()
      while not traced.has(crossing) {
        traced.add(crossing)
        crossings.push(crossing)
        crossing = following(survey, site, crossing)
      }

      if not crossings.is_empty() { found.push(crossings) }
    }
  }

  found
}

// The outline turns left, goes straight on or turns right, whichever is first to meet the site.
fn following(survey: Survey, site: Site, crossing: Crossing) -> Crossing {
  Crossing { inside, direction } = crossing
  heading = direction.clockwise()
  ahead = survey.first(inside, heading)
  corner = survey.first(ahead, direction)
  if site.area.has(corner) {
    return Crossing { inside: corner, direction: heading.opposite() }
  }

  if site.area.has(ahead) { return Crossing { inside: ahead, direction } }
  Crossing { inside, direction: heading }
}

// How to draw the outline there. The method asks nothing of an empty hole inside a site, so beside
// one of those the outline is open if a hole with finds is open close by.
pub fn status_at(survey: Survey, site: Site, crossing: Crossing) -> Status {
  if survey.ground(crossing.inside) is :finds {
    return survey.side(crossing.inside, crossing.direction).status
  }

  nearby = site.open_sides.filter(open => bears_on(survey, open, crossing))
  nearby.map(open => open.side.status).max_by(status => Int(status)) else :closed
}

fn bears_on(survey: Survey, open: OpenSide, crossing: Crossing) -> Bool {
  is_beside = Direction.all.any(way => survey.first(open.from, way) == crossing.inside)
  (is_beside and open.direction == crossing.direction)
    or survey.first(open.from, open.direction) == survey.first(crossing.inside, crossing.direction)
}
