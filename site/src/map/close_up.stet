// The ground round one hole, so that a director can see what a result does to the outline.
import /share/board { Board }
import /share/points { Bounds, Point }
import /share/sites { sites_in }
import ./drawing { Limits, SiteOutline }
import ./paper { Paper }
import ./spots { spots_on }
import ./symbols { Pointer, Symbol }

pub view CloseUp(board: Board, middle: Point) {
  live sheet = Paper(board.plan)
  live survey = board.survey()
  live found = sites_in(@survey)
  live centre = @sheet.at(middle)
  live nearby = Bounds.near(middle, board.plan.grid.spacing * 4)

  <figure>
    <svg viewBox="{@centre.x - 45.0} {@centre.y - 25.0} 90 50" aria-hidden="true">
      <Limits plan={board.plan} sheet={@sheet}/>
      for site in @found if site.finds.any(point => @nearby.has(point)) {
        <SiteOutline site={site} survey={@survey} sheet={@sheet}/>
      }
      for spot in spots_on(board, @nearby) {
        <g transform="translate({@sheet.at(spot.point).text()})">
          <Symbol look={spot.look}/>
          if spot.offset is some(offset) { <Pointer direction={offset.direction}/> }
        </g>
      }
      <circle class="chosen" r="4.4" cx={@centre.x} cy={@centre.y}/>
    </svg>
    <figcaption>
      "With this result: {sites.summary(@found)}, {@survey.holes_to_dig().size} to dig"
    </figcaption>
  </figure>
}
