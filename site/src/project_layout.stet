// What a project's screens share.
import router
import /src/projects
import ./layout { Shell }

pub view ProjectLayout(project_id: Text, children: view()) at "/projects/{project_id}" in Shell {
  live setup = await Server.projects.setup(project_id)

  <title>{@setup.details.name}</title>
  <div class="project">
    <header>
      <h1>{@setup.details.name}</h1>
      <nav aria-label="Project">
        <Tab href="/projects/{project_id}" section="">"Map"</Tab>
      </nav>
    </header>
    children()
  </div>
}

view Tab(section: Str, children: view(), ...a) {
  <a aria-current={if (router.segments().get(2) else "") == section { "page" }} ...>
    children()
  </a>
}
