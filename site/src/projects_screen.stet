// The first screen, which lists the projects that this person may work on.
import ../../src/projects
import ./layout { Shell }

view ProjectsScreen() at "/" in Shell {
  live listed = await Server.projects.list()

  <title>"Projects"</title>
  <main class="flow">
    <h1>"Projects"</h1>
    for project in @listed { <h2>{project.details.name}</h2> }
  </main>
}
