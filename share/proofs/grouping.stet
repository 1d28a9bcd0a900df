// Facts about walks over a site's ground.
part of grouping

proof fn joined_by(survey: Survey, start: Point, point: Point, walk: Walk) {
  require is_reached(survey, start, point, walk.steps)
  claim is_joined(survey, start, point)
}

pub proof fn joined_to_itself(survey: Survey, start: Point) {
  require is_site_ground(survey, start)
  claim is_joined(survey, start, start)

  joined_by(survey, start, start, Walk { steps: 0 })
}

pub proof fn joined_by_touching(survey: Survey, start: Point, last: Point, point: Point) {
  claim if is_joined(survey, start, last)
      and is_site_ground(survey, point)
      and touches(survey.plan.grid.spacing, last, point) {
    is_joined(survey, start, point)
  }

  prove every walk: Walk {
    if is_reached(survey, start, last, walk.steps)
        and is_site_ground(survey, point)
        and touches(survey.plan.grid.spacing, last, point) {
      is_joined(survey, start, point)
    }
  } by {
    joined_by(survey, start, point, Walk { steps: max(walk.steps, 0) + 1 })
  }
}

pub proof fn no_walk_leaves(survey: Survey, area: [Point], start: Point) {
  require is_apart(survey, area) and area.has(start)
  claim every point: Point {
    if is_joined(survey, start, point) { area.has(point) }
  }

  prove every walk: Walk {
    every point: Point {
      if is_reached(survey, start, point, walk.steps) { area.has(point) }
    }
  } by {
    stays_inside(survey, area, start, walk.steps)
  }
}

proof fn stays_inside(survey: Survey, area: [Point], start: Point, steps: Int) {
  require is_apart(survey, area) and area.has(start)
  claim every point: Point {
    if is_reached(survey, start, point, steps) { area.has(point) }
  }

  if steps > 0 { stays_inside(survey, area, start, steps - 1) }
}

// ## Comparing two surveys

// Whether the two have the same plan, and the same results everywhere else.
pub spec fn differs_only_at(survey: Survey, later: Survey, point: Point) -> Bool {
  later.plan == survey.plan and every other: Point {
    other == point or later.results.get(other) == survey.results.get(other)
  }
}

pub spec fn have_same_walks(survey: Survey, later: Survey, finds: [Point]) -> Bool {
  every first in finds {
    every point: Point {
      is_joined(survey, first, point) == is_joined(later, first, point)
    }
  }
}

pub proof fn same_results_have_same_walks(survey: Survey, later: Survey, finds: [Point]) {
  require later.plan == survey.plan
  require every point: Point { later.results.get(point) == survey.results.get(point) }
  claim have_same_walks(survey, later, finds)

  prove every point: Point {
    is_site_ground(survey, point) == is_site_ground(later, point)
  }

  prove every first in finds {
    every point: Point {
      is_joined(survey, first, point) == is_joined(later, first, point)
    }
  } by {
    walks_carry_over(survey, later, first)
    walks_carry_over(later, survey, first)
  }
}

pub proof fn finds_apart_change_no_walk(
  survey: Survey,
  later: Survey,
  finds: [Point],
  added: Point,
) {
  require differs_only_at(survey, later, added) and later.results.get(added) == :finds
  require survey.results.get(added) != :finds
  require every first in finds { not is_joined(later, first, added) }
  claim have_same_walks(survey, later, finds)

  prove every point: Point {
    if is_site_ground(survey, point) { is_site_ground(later, point) }
  } by {
    ground_stays(survey, later, added, point)
  }

  prove every first in finds {
    every point: Point {
      if is_joined(later, first, point) { is_site_ground(survey, point) }
    }
  } by {
    new_ground_touches(survey, later, added, point)
    joined_by_touching(later, first, point, added)
  }

  prove every first in finds {
    every point: Point {
      is_joined(survey, first, point) == is_joined(later, first, point)
    }
  } by {
    walks_carry_over(survey, later, first)
    walks_carry_over(later, survey, first)
  }
}

proof fn ground_stays(survey: Survey, later: Survey, added: Point, point: Point) {
  require differs_only_at(survey, later, added) and later.results.get(added) == :finds
  require is_site_ground(survey, point)
  claim is_site_ground(later, point)

  prove every before: Point {
    every after: Point {
      if point != added and is_between_finds(survey, before, point, after) {
        is_between_finds(later, before, point, after)
      }
    }
  }
}

proof fn new_ground_touches(survey: Survey, later: Survey, added: Point, point: Point) {
  require differs_only_at(survey, later, added) and is_site_ground(later, point)
  claim is_site_ground(survey, point) or touches(survey.plan.grid.spacing, point, added)

  prove every before: Point {
    every after: Point {
      if is_between_finds(later, before, point, after) {
        is_between_finds(survey, before, point, after)
          or touches(survey.plan.grid.spacing, point, added)
      }
    }
  }
}

proof fn walks_carry_over(from: Survey, to: Survey, start: Point) {
  require from.plan == to.plan
  require every point: Point {
    if is_joined(from, start, point) { is_site_ground(to, point) }
  }

  claim every point: Point {
    if is_joined(from, start, point) { is_joined(to, start, point) }
  }

  prove every walk: Walk {
    every point: Point {
      if is_reached(from, start, point, walk.steps) { is_reached(to, start, point, walk.steps) }
    }
  } by {
    steps_carry_over(from, to, start, walk)
  }
}

proof fn steps_carry_over(from: Survey, to: Survey, start: Point, walk: Walk) {
  require from.plan == to.plan
  require every point: Point {
    if is_joined(from, start, point) { is_site_ground(to, point) }
  }

  claim every point: Point {
    if is_reached(from, start, point, walk.steps) { is_reached(to, start, point, walk.steps) }
  }

  decreases max(walk.steps, 0)

  prove every point: Point {
    if is_reached(from, start, point, walk.steps) { is_site_ground(to, point) }
  } by {
    joined_by(from, start, point, walk)
  }

  if walk.steps > 0 {
    steps_carry_over(from, to, start, Walk { steps: walk.steps - 1 })
  }
}

pub proof fn same_walks_begin_same_sites(survey: Survey, later: Survey, finds: [Point]) {
  require have_same_walks(survey, later, finds)
  claim first_finds(survey, finds) == first_finds(later, finds)

  if not finds.is_empty() {
    same_walks_begin_same_sites(survey, later, finds[..finds.size - 1])
  }
}
