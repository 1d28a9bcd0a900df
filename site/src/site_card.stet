// How one site stands, and what's keeping it open.
import /share/board { Board, Marker }
import /share/method { Survey }
import /share/points { Point, short }
import /share/sites { Site }

pub view SiteCard(site: Site, board: Board, survey: Survey, on.choose: Point) {
  live blocked = site.open_sides.filter(open => open.side.status == :blocked)
  live is_in_doubt = board.markers.any(it => it.has_waiting and site.is_near(survey, it.point))

  <section class="site" aria-label="Site {site.number}">
    <header>
      <h2>"Site {site.number}"</h2>
      <span
        class="badge"
        class.success={site.status is :closed}
        class.to-dig={site.status is :to_dig}
        class.danger={site.status is :blocked}
      >
        {site.status.label}
      </span>
    </header>
    <p>{size_of(site, survey)}{counted(board.markers_in(site.area))}</p>
    if @is_in_doubt {
      <p class="warning">"A second result here is waiting for a director, so this may change."</p>
    }
    if not @blocked.is_empty() {
      <ul>
        for open in @blocked key (open.from, open.direction) {
          <li>
            <button class="link" on.click={on.choose(open.from)}>
              "{open.from.label()}, {open.direction.name}"
            </button>
            ": {open.side.label.lower_ascii()}"
          </li>
        }
      </ul>
    }
  </section>
}

fn size_of(site: Site, survey: Survey) -> Text {
  (north_south, east_west) = site.extent(survey.plan.grid.spacing)
  "{site.finds.size.with_noun("hole", "holes")} with finds · {short(north_south)} m N–S by {short(east_west)} m E–W"
}

// A total that leaves out some holes' finds says so.
fn counted(markers: [Marker]) -> Text {
  total = markers.sum(marker => marker.count else 0)
  if total == 0 { return "" }
  is_partial = markers.any(marker => marker.outcome is :finds and marker.count is none)
  " · {if is_partial { "over " } else { "" }}{total.with_noun("find", "finds")}"
}
