// The pooled grid, with a panel beside it. The hole that's chosen is kept in the address.
import extra/zoomable { Zoom, Zoomable }
import /share/plan { Plan }
import /share/points { Metres, Point }
import /src/boards
import ./hole_panel { HolePanel }
import ./map/drawing { Drawing }
import ./map/paper { Paper }
import ./map/symbols { Legend }
import ./project_layout { ProjectLayout }

view MapScreen(
  project_id: Text,
  edit north: Metres? = none,
  edit east: Metres? = none,
) at "/projects/{project_id}" in ProjectLayout {
  live board = await Server.boards.pooled(project_id)
  live survey = @board.survey()
  live sheet = Paper(@board.plan)
  live chosen = hole_at(@board.plan, @north, @east)
  var zoom = Zoom()

  fn choose(point: Point?) { (@north, @east) = (point?.north, point?.east) }

  <main class="field">
    <div class="chart">
      <div class="frame">
        <Zoomable label="Map" fills={true} most={@sheet.most_zoom()} zoom={edit @zoom}>
          <Drawing board={@board} on.choose={choose(value)}>
            if @chosen is some(point) {
              <circle class="chosen" r="4.4" cx={@sheet.x(point.east)} cy={@sheet.y(point.north)}/>
            }
          </Drawing>
        </Zoomable>
      </div>
      <Legend/>
    </div>
    <aside tabindex="-1">
      if @chosen is some(point) {
        <HolePanel
          key={point.label()}
          project_id={project_id}
          survey={@survey}
          point={point}
          on.close={choose(none)}
        />
      }
    </aside>
  </main>
}

// An address may name a hole that the project doesn't have.
fn hole_at(plan: Plan, north: Metres?, east: Metres?) -> Point? {
  point = Point { north: try north, east: try east }
  if plan.has_hole(point) { point } else { none }
}
