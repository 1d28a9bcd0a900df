// Facts about walks over a site's ground.
part of grouping

proof fn joined_by(survey: Survey, start: Point, point: Point, walk: Walk) {
  require is_reached(survey, start, point, walk.steps)
  claim is_joined(survey, start, point)
}

pub proof fn joined_to_itself(survey: Survey, start: Point) {
  require is_site_ground(survey, start)
  claim is_joined(survey, start, start)

  joined_by(survey, start, start, Walk { steps: 0 })
}

pub proof fn joined_by_touching(survey: Survey, start: Point, last: Point, point: Point) {
  claim if is_joined(survey, start, last)
      and is_site_ground(survey, point)
      and touches(survey.plan.grid.spacing, last, point) {
    is_joined(survey, start, point)
  }

  prove every walk: Walk {
    if is_reached(survey, start, last, walk.steps)
        and is_site_ground(survey, point)
        and touches(survey.plan.grid.spacing, last, point) {
      is_joined(survey, start, point)
    }
  } by {
    joined_by(survey, start, point, Walk { steps: max(walk.steps, 0) + 1 })
  }
}

pub proof fn no_walk_leaves(survey: Survey, area: [Point], start: Point) {
  require is_apart(survey, area) and area.has(start)
  claim every point: Point {
    if is_joined(survey, start, point) { area.has(point) }
  }

  prove every walk: Walk {
    every point: Point {
      if is_reached(survey, start, point, walk.steps) { area.has(point) }
    }
  } by {
    stays_inside(survey, area, start, walk.steps)
  }
}

proof fn stays_inside(survey: Survey, area: [Point], start: Point, steps: Int) {
  require is_apart(survey, area) and area.has(start)
  claim every point: Point {
    if is_reached(survey, start, point, steps) { area.has(point) }
  }

  if steps > 0 { stays_inside(survey, area, start, steps - 1) }
}
