// The first screen, which lists the projects that this person may work on.
import router
import /share/board { Board }
import /share/sites { sites_in }
import /src/account
import /src/practice
import /src/projects { Listed }
import ./layout { Shell }
import ./map/drawing { Thumbnail }

view ProjectsScreen() at "/" in Shell {
  live listed = await Server.projects.list()
  live is_director = await Server.account.is_director()
  live finished = @listed.filter(project => project.board is none)

  <title>"Projects"</title>
  <main class="flow">
    <header>
      <h1>"Projects"</h1>
      if @is_director {
        <button
          class="ghost"
          on.click={
            id = await Server.practice.create()
            router.push("/projects/{id}")
          }
        >
          "Add a practice project"
        </button>
        <a class="button primary" href="/new-project">"New project"</a>
      }
    </header>
    if @listed.is_empty() {
      <p class="empty">
        if @is_director {
          "There are no projects yet. Start one, or add a practice project to see how it works."
        } else {
          "You aren't on a crew yet. Ask a director to add you, and the project will appear here."
        }
      </p>
    }
    <ul class="cards">
      for project in @listed {
        if project.board is some(board) { <ProjectCard project={project} board={board}/> }
      }
    </ul>
    if not @finished.is_empty() {
      <section>
        <h2>"Finished"</h2>
        <ul class="list">
          for project in @finished {
            <li><a href="/projects/{project.id}">{project.name}</a></li>
          }
        </ul>
      </section>
    }
  </main>
}

view ProjectCard(project: Listed, board: Board) {
  live survey = board.survey()
  live found = sites_in(@survey)
  live to_dig = @survey.holes_to_dig().size
  live to_review = board.markers.count(marker => marker.has_waiting)

  <li class="card">
    <Thumbnail survey={@survey} found={@found}/>
    <h2><a href="/projects/{project.id}">{project.name}</a></h2>
    <p class="muted">
      "{board.markers.size.with_noun("hole", "holes")} reported · {sites.summary(@found)}"
    </p>
    <div class="row">
      if @to_dig > 0 {
        <span class="badge to-dig">"{@to_dig} to dig"</span>
      }
      if @to_review > 0 { <span class="badge warning">"{@to_review} to review"</span> }
    </div>
  </li>
}
