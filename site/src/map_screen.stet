// The pooled grid.
import extra/zoomable { Zoomable }
import /src/boards
import ./map/drawing { Drawing }
import ./map/paper { Paper, cell }
import ./map/symbols { Legend }
import ./project_layout { ProjectLayout }

view MapScreen(project_id: Text) at "/projects/{project_id}" in ProjectLayout {
  live board = await Server.boards.pooled(project_id)
  live sheet = Paper(@board.plan)

  // However large the grid is, it can be enlarged until about five holes fill the frame.
  live most_zoom = max(2.0, max(@sheet.width(), @sheet.height()) / (5.0 * cell))

  <main class="field">
    <div class="chart">
      <div class="frame">
        <Zoomable label="Map" fills={true} most={@most_zoom}><Drawing board={@board}/></Zoomable>
      </div>
      <Legend/>
    </div>
  </main>
}
