// What a project's screens share.
import router
import /src/account
import /src/projects
import /src/review
import ./layout { Shell }

pub view ProjectLayout(project_id: Text, children: view()) at "/projects/{project_id}" in Shell {
  live setup = await Server.projects.setup(project_id)
  live is_director = await Server.account.is_director()
  live is_finished = await Server.projects.is_finished(project_id)
  live queue = await Server.review.queue(project_id)

  <title>{@setup.details.name}</title>
  <div class="project">
    <header>
      <h1>{@setup.details.name}</h1>
      if @is_finished { <span class="badge">"Finished"</span> }
      <nav aria-label="Project">
        <Tab href="/projects/{project_id}" section="">"Map"</Tab>
        <Tab href="/projects/{project_id}/review" section="review">
          "Review"
          if not @queue.is_empty() { <span class="badge warning">"{@queue.size}"</span> }
        </Tab>
        <Tab href="/projects/{project_id}/log" section="log">"Log"</Tab>
        <Tab href="/projects/{project_id}/crew" section="crew">"Crew"</Tab>
        if @is_director {
          <Tab href="/projects/{project_id}/setup" section="setup">"Setup"</Tab>
        }
      </nav>
    </header>
    children()
  </div>
}

view Tab(section: Str, children: view(), ...a) {
  <a aria-current={if (router.segments().get(2) else "") == section { "page" }} ...>
    children()
  </a>
}
