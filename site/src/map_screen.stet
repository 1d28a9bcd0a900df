// The pooled grid, with a panel beside it. The hole that's chosen is kept in the address.
import drafts
import /share/plan { Plan }
import /share/points { Metres, Point, short }
import /src/account
import /src/boards
import /src/digging { Taken }
import /src/projects
import ./hole_panel { HolePanel }
import ./map/drawing { Drawing }
import ./map/framing
import ./map/paper { Paper }
import ./map/symbols { Legend }
import ./map/viewer { Viewer }
import ./overview { Overview }
import ./project_layout { ProjectLayout }

view MapScreen(
  project_id: Text,
  edit north: Metres? = none,
  edit east: Metres? = none,
) at "/projects/{project_id}" in ProjectLayout {
  live board = await Server.boards.pooled(project_id)
  live setup = await Server.projects.setup(project_id)
  live is_finished = await Server.projects.is_finished(project_id)
  live taken = await Server.digging.list(project_id)
  live is_director = await Server.account.is_director()
  live survey = @board.survey()
  live sheet = Paper(@board.plan)
  live chosen = hole_at(@board.plan, @north, @east)
  var zoom = framing.showing(@sheet, if @chosen is some(point) { [point] } else { @survey.finds() })

  fn choose(point: Point?) { (@north, @east) = (point?.north, point?.east) }

  // A hole that's chosen from the panel may be out of sight, or too small to see.
  fn go_to(point: Point) {
    choose(point)
    scale = max(@zoom.scale, framing.showing(@sheet, [point]).scale)
    @zoom = framing.centred_on(@sheet, point, scale)
  }

  <main class="field">
    <div class="chart">
      <Viewer grid={@board.plan.grid} sheet={@sheet} zoom={edit @zoom}>
        <Drawing board={@board} on.choose={choose(value)}>
          for dig in @taken { <Digger dig={dig} sheet={@sheet}/> }
          if @chosen is some(point) {
            <circle class="chosen" r="4.4" cx={@sheet.x(point.east)} cy={@sheet.y(point.north)}/>
          }
        </Drawing>
      </Viewer>
      <Legend has_offsets={@board.plan.has_offsets()}/>
    </div>
    <aside tabindex="-1">
      if @chosen is some(point) {
        <HolePanel
          key={point.label()}
          project_id={project_id}
          survey={@survey}
          point={point}
          taken={@taken.first_where(dig => dig.point == point)}
          has_waiting={@board.markers.any(it => it.point == point and it.has_waiting)}
          may_report={not @is_finished}
          may_decide={@is_director and not @is_finished}
          on.close={choose(none)}
        />
      } else {
        <Overview
          board={@board}
          survey={@survey}
          taken={@taken}
          briefing={@setup.details.briefing}
          on.choose={go_to(value)}
        />
      }
      // Under a hole's form, another hole's draft could be taken for its own.
      <div class="drafts" hidden={@chosen is not none}><drafts.UnsavedDrafts/></div>
    </aside>
  </main>
}

// The initial of whoever is digging a hole.
view Digger(dig: Taken, sheet: Paper) {
  <g class="digger" transform="translate({sheet.at(dig.point).text()})" aria-hidden="true">
    <circle r="2.9"/>
    <text>{dig.digger.trim().first_chars(1)}</text>
  </g>
}

pub fn hole_address(project_id: Str, point: Point) -> Href {
  "/projects/{project_id}?north={short(point.north)}&east={short(point.east)}"
}

// An address may name a hole that the project doesn't have.
fn hole_at(plan: Plan, north: Metres?, east: Metres?) -> Point? {
  point = Point { north: try north, east: try east }
  if plan.has_hole(point) { point } else { none }
}
