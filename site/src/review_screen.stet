// The holes that have a second result waiting. The crew can see these, and a director decides.
import /src/account
import /src/boards
import /src/review
import ./hole_record { HoleRecord }
import ./map/close_up { CloseUp }
import ./map_screen { hole_address }
import ./project_layout { ProjectLayout }

view ReviewScreen(project_id: Text) at "/projects/{project_id}/review" in ProjectLayout {
  live queue = await Server.review.queue(project_id)
  live board = await Server.boards.pooled(project_id)
  live is_director = await Server.account.is_director()

  <main class="flow" tabindex="-1">
    <hgroup>
      <h2>"Second results"</h2>
      <p>"The first result for a hole stays on the map until a director accepts another."</p>
    </hgroup>
    if @queue.is_empty() { <p class="empty">"No results are waiting."</p> }
    // Each picture works out the whole map afresh, so only the holes near the window are drawn.
    for history in @queue key history.version.point row_height 420 {
      point = history.version.point
      <section aria-label={point.label()}>
        <header>
          <h3>{point.label()}</h3>
          <a href={hole_address(project_id, point)}>"See it on the map"</a>
        </header>
        <HoleRecord project_id={project_id} history={history} may_decide={@is_director}>
          view picture(entry) {
            if entry.standing is :counts | :waiting {
              <CloseUp board={@board.supposing(point, entry.finding)} middle={point}/>
            }
          }
        </HoleRecord>
      </section>
    }
  </main>
}
