// What's beside the map while no hole is chosen: the holes to dig, and how each site stands.
import calls
import drafts
import /share/board { Board }
import /share/method { Survey }
import /share/plan { Plan }
import /share/points { Metres, Point }
import /share/sites { sites_in }
import /src/digging { Taken }
import ./layout { Field }
import ./report_form { has_unsent_report }
import ./site_card { SiteCard }

pub view Overview(
  board: Board,
  survey: Survey,
  taken: List<Taken>,
  briefing: Str,
  on.choose: Point,
) {
  live found = sites_in(survey)
  live to_dig = survey.holes_to_dig().keys().sorted_by(point => (-point.north, point.east))
  live waiting = Set.of(board.markers.filter(it => it.has_waiting).map(it => it.point))

  <div class="overview">
    if not drafts.all.is_empty() {
      <Unsent plan={survey.plan} on.choose={on.choose(value)}/>
    }
    <dl class="tally">
      <div><dt>"With finds"</dt><dd>"{board.count(:finds)}"</dd></div>
      <div><dt>"Empty"</dt><dd>"{board.count(:empty)}"</dd></div>
      <div><dt>"Can't dig"</dt><dd>"{board.count(:undiggable)}"</dd></div>
      <div><dt>"To dig"</dt><dd class="to-dig">"{@to_dig.size}"</dd></div>
    </dl>
    if not briefing.is_blank() { <p class="briefing">{briefing}</p> }
    <section>
      <h2>"Dig next"</h2>
      <p class="outlook">{outlook(survey)}</p>
      <div class="holes" style.--letters="{longest_name(@to_dig)}">
        for point in @to_dig key point {
          if @waiting.has(point) or taken.any(dig => dig.point == point) { continue }
          <button on.click={on.choose(point)}>
            {point.label()}
            if survey.results.has(point) { " " <small>"offset"</small> }
          </button>
        }
      </div>
      <ul class="under-way">
        for dig in taken {
          <li>
            if dig.is_mine { "You're digging " } else { "{dig.digger} is digging " }
            <button class="link" on.click={on.choose(dig.point)}>{dig.point.label()}</button>
            if survey.results.has(dig.point) { " at an offset" }
          </li>
        }
        for point in @to_dig if @waiting.has(point) key point {
          <li>
            <button class="link" on.click={on.choose(point)}>{point.label()}</button>
            " is waiting for a director"
          </li>
        }
      </ul>
    </section>
    for site in @found {
      <SiteCard site={site} board={board} survey={survey} on.choose={on.choose(value)}/>
    }
    <HoleFinder survey={survey} on.choose={on.choose(value)}/>
  </div>
}

view Unsent(plan: Plan, on.choose: Point) {
  live unsent = plan.holes().filter(point => has_unsent_report(point))

  if not @unsent.is_empty() {
    <section class="unsent">
      <h2>"Not sent yet"</h2>
      <div class="holes" style.--letters="{longest_name(@unsent)}">
        for point in @unsent key point {
          <button aria-label="Open your report for {point.label()}" on.click={on.choose(point)}>
            {point.label()}
          </button>
        }
      </div>
    </section>
  }
}

fn longest_name(holes: [Point]) -> Size { holes.map(point => point.label().size).max() else 0 }

fn outlook(survey: Survey) -> Text {
  if survey.finds().is_empty() {
    return "No finds yet. Choose any point on the map to report a hole."
  }

  (now, later) = (survey.holes_to_dig().size, survey.holes_to_follow().size)
  if now > 0 {
    return "{(now + later).with_noun("hole", "holes")} left if there are no more finds, starting with:"
  }

  if survey.status(survey.finds()) is :closed {
    "Nothing is left to dig. Every site is closed."
  } else {
    "Nothing more can be dug, and the blocked edges stay open."
  }
}

view HoleFinder(survey: Survey, on.choose: Point) {
  fn go_to(north: Metres, east: Metres) {
    point = Point { north, east }
    if survey.plan.why_no_hole(point) is some(reason) { fail calls.invalid(reason) }
    on.choose(point)
  }

  <section>
    <h2>"Find a hole"</h2>
    <form on.submit={go_to(form)}>
      <Field label="North" name="north" inputmode="decimal" required/>
      <Field label="East" name="east" inputmode="decimal" required/>
      <button>"Go"</button>
    </form>
  </section>
}
