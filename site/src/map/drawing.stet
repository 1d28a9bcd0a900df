// The plan of a project: its limits, its sites and its holes.
import /share/board { Board }
import /share/method { Status, Survey }
import /share/plan { Plan }
import /share/points { Metres, Point, short }
import /share/sites { Site, sites_in }
import ./names { SiteName, names_for }
import ./paper { Paper, cell }
import ./spots { Spot, spots_on }
import ./symbols { OutlineStroke, Pointer, Symbol, WaitingMark }

// A frame that zooms fits itself round a picture that has a size of its own, as a photo does. The
// style sheets shrink the drawing from this size.
const pixels_per_unit = 40.0

// The width of a letter in the margins, as a share of its height.
const letter_shape = 0.62

// `children` is drawn on top, in the positions that the plan's Paper gives.
pub view Drawing(board: Board, on.choose: Point, children: view()) {
  live sheet = Paper(board.plan)
  live survey = board.survey()
  live found = sites_in(@survey)
  live site_names = names_for(@sheet, @found)
  live all_spots = spots_on(board, @sheet.bounds)

  <svg
    class="drawing"
    width={@sheet.whole_width() * pixels_per_unit}
    height={@sheet.whole_height() * pixels_per_unit}
    viewBox={@sheet.view_box()}
    role="group"
    aria-label="Map of the holes"
  >
    <Limits plan={board.plan} sheet={@sheet}/>
    for site in @found {
      <SiteOutline site={site} survey={@survey} sheet={@sheet}/>
    }
    for spot in @all_spots {
      <Hole spot={spot} sheet={@sheet} on.choose={on.choose(spot.point)}/>
    }
    for name in @site_names { <SiteName name={name} sheet={@sheet}/> }
    children()
  </svg>
}

pub view Limits(plan: Plan, sheet: Paper) {
  <polygon class="limits" points={sheet.polygon(plan.limits)}/>
}

pub view SiteOutline(site: Site, survey: Survey, sheet: Paper) {
  live stretches = sheet.outline(survey, site)

  <g class="outline" role="img" aria-label="Outline of site {site.number}">
    <path class="area" d={paper.path(@stretches)}/>
    for status in Status.all if @stretches.any(it => it.status == status) {
      <OutlineStroke status={status} d={paper.path(@stretches.filter(it => it.status == status))}/>
    }
  </g>
}

// Tab skips the holes, since there may be thousands. The panel beside the map leads to each of
// them.
view Hole(spot: Spot, sheet: Paper, on.choose) {
  <g
    class="hole"
    role="button"
    aria-label={spot.description()}
    transform="translate({sheet.at(spot.point).text()})"
    tabindex="-1"
    on.click={on.choose()}
    on.keydown.enter={on.choose()}
  >
    <rect class="target" x="-5" y="-5" width="10" height="10" rx="2"/>
    <Symbol look={spot.look}/>
    if spot.count is some(count) {
      <text class="count" class.long={count > 99}>"{count}"</text>
    }
    if spot.offset is some(offset) { <Pointer direction={offset.direction}/> }
    if spot.has_waiting { <WaitingMark transform="translate(2.4 -2.4)"/> }
  </g>
}

// The coordinates along the top and the left, and a scale bar and a north arrow below. These are
// for a Drawing that's always shown whole. One that zooms has a `Lettering` instead.
pub view Margins(plan: Plan, sheet: Paper) {
  live letter = sheet.letter()
  live gap = cell / 2.0 + 0.3 * @letter

  // On a large grid only every few lines are named, so that the names don't collide.
  live longest = max(short(sheet.bounds.north).size, short(sheet.bounds.east).size) + 3
  live step = (letter_shape * F64(@longest) * @letter / cell).ceil().to_int_clamped(1, 10_000)
  live bar: Metres = sheet.spacing * @step

  <g class="margins" font-size={@letter} stroke-width={@letter / 9.0} aria-hidden="true">
    for i, east in plan.grid.columns(sheet.bounds) if i % @step == 0 key i {
      <text class="easting" x={sheet.x(east)} y={-@gap}>"E{short(east)}"</text>
    }
    for i, north in plan.grid.rows(sheet.bounds) if i % @step == 0 key i {
      <text class="northing" transform="translate({-@gap} {sheet.y(north)}) rotate(-90)">
        "N{short(north)}"
      </text>
    }
    <g transform="translate(0 {sheet.height() + @gap + @letter})">
      <path d="M0 {-@letter / 2.0} V0 H{sheet.length(@bar)} V{-@letter / 2.0}"/>
      <text class="scale" x={sheet.length(@bar) + @letter / 2.0}>"{short(@bar)} m"</text>
      <text class="north" x={sheet.length(@bar) + 7.0 * @letter}>"↑ North"</text>
    </g>
  </g>
}

// The limits and the sites alone, for a list of projects.
pub view Thumbnail(survey: Survey, found: [Site]) {
  live sheet = Paper(survey.plan)

  <svg class="thumbnail" viewBox={@sheet.view_box()} aria-hidden="true">
    <Limits plan={survey.plan} sheet={@sheet}/>
    for site in found {
      <SiteOutline site={site} survey={survey} sheet={@sheet}/>
    }
  </svg>
}
