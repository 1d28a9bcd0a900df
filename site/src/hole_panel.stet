// One hole: why it matters, what has been reported for it, and the form to report it.
import icons { Icon }
import /share/method { Survey }
import /share/points { Direction, Point, short }
import /src/digging { Taken }
import /src/holes
import ./hole_record { HoleRecord }
import ./report_form { ReportForm, has_unsent_report }

pub view HolePanel(
  project_id: Text,
  survey: Survey,
  point: Point,
  taken: Taken?,
  has_waiting: Bool,
  may_report: Bool,
  may_decide: Bool,
  on.close,
) {
  live history = Server.holes.history(project_id, point)
  live has_result = survey.results.has(point)
  live is_to_dig = not @has_result
    or (survey.ground(point) is :avoidable and not sides_tested_by(survey, point).is_empty())

  var is_reporting = not survey.results.has(point) or has_unsent_report(point)

  // Once it's open the form stays, since someone else may report the hole while it's being filled
  // in.
  task open_form {
    run while @is_to_dig and not has_waiting

    @is_reporting = true
  }

  <section class="hole-panel" aria-label="Hole {point.label()}" on.keydown.escape={on.close()}>
    <header>
      <h2 tabindex="-1" autofocus>{point.label()}</h2>
      <button class="ghost icon" aria-label="Close" on.click={on.close()}>
        <Icon name={icons.x}/>
      </button>
    </header>
    if may_report and @is_to_dig {
      <p class="why">{why_dig(survey, point)}</p>
      if has_waiting {
        <p class="who">"A result here is waiting for a director, so leave it for now."</p>
      } else {
        <WhoIsDigging project_id={project_id} point={point} taken={taken}/>
      }
    }
    if @history is some(history) and not history.entries.is_empty() {
      <HoleRecord project_id={project_id} history={history} may_decide={may_decide}/>
    }
    if survey.ground(point) is :finds { <Sides survey={survey} point={point}/> }
    if not may_report {
      <p class="muted">"This project is finished, so it takes no more reports."</p>
    } else if @is_reporting {
      <ReportForm
        project_id={project_id}
        plan={survey.plan}
        point={point}
        has_result={@has_result}
        on.saved={on.close()}
      />
    } else {
      <button on.click={@is_reporting = true}>"Report a second result"</button>
    }
  </section>
}

view WhoIsDigging(project_id: Text, point: Point, taken: Taken?) {
  <div class="who row" tabindex="-1">
    if taken is some(dig) {
      <Icon name={icons.shovel}/>
      if dig.is_mine {
        "You're digging this one."
        <button class="ghost end" on.click={await Server.digging.give_up(project_id, point)}>
          "Give it up"
        </button>
      } else {
        "{dig.digger} is digging this one."
      }
    } else {
      <button on.click={await Server.digging.take_hole(project_id, point)}>
        <Icon name={icons.shovel}/>
        "I'll dig this one"
      </button>
    }
  </div>
}

fn sides_tested_by(survey: Survey, point: Point) -> List<Text> {
  var sides = List<Text>()
  for from in survey.finds() {
    for direction in Direction.all {
      if survey.hole_for(from, direction) == point {
        sides.push("the {direction.name} side of {from.label()}")
      }
    }
  }

  sides
}

fn why_dig(survey: Survey, point: Point) -> Text {
  sides = sides_tested_by(survey, point).join(" and ")
  if sides.is_empty() {
    return "No site needs this hole yet, but you can still report it."
  }

  if not survey.results.has(point) { return "Dig this next, to test {sides}." }
  "An offset here would test {sides}. It may be up to {short(survey.plan.largest_offset)} m north, east, south or west, inside the limits."
}

view Sides(survey: Survey, point: Point) {
  <dl class="sides">
    for direction in Direction.all {
      side = survey.side(point, direction)
      <dt>{direction.name}</dt>
      <dd class={side.status.name}>{side.label}</dd>
    }
  </dl>
}
