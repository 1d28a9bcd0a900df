// What `loops` and `status_at` come to, for a site that `sites_in` has given.
part of outline

pub proof fn a_closed_site_is_drawn_solid(
  survey: Survey,
  site: Site,
  first: Point,
  crossing: Crossing,
  status: Status,
) {
  require is_around(site, survey, first) and is_judged_by(site, survey) and site.status == :closed
  require is_on_outline(survey, site, crossing) and may_be_drawn_as(survey, site, crossing, status)
  claim status == :closed
}

// The harm would be a solid line all round a site that's still open, which tells the crew to stop.
// An open side shows at its own hole, or just beyond the next if that's an empty one in the site.
pub proof fn every_open_side_is_drawn(
  survey: Survey,
  site: Site,
  first: Point,
  from: Point,
  direction: Direction,
) {
  require is_around(site, survey, first) and is_judged_by(site, survey)
  require every point, _ in survey.results { survey.plan.encloses(point) }
  require site.finds.has(from) and not survey.is_settled(from, direction)
  claim is_drawn_open(survey, site, Crossing { inside: from, direction })
    or is_drawn_open(survey, site, Crossing { inside: survey.first(from, direction), direction })

  prove site.area.has(from) and survey.was_reported(from, :finds)
  prove every point in site.area { is_site_ground(survey, point) }
  prove grouping.lists_open_sides(survey, from, site.open_sides)
}

spec fn is_drawn_open(survey: Survey, site: Site, crossing: Crossing) -> Bool {
  is_on_outline(survey, site, crossing) and not may_be_drawn_as(survey, site, crossing, :closed)
}
