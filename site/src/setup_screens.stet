// Where a director starts a project, or changes its grid and limits.
import editing { Draft }
import notices
import router
import widgets/toasts
import /share/plan { Plan }
import /share/points { Bounds }
import /src/account
import /src/boards
import /src/projects { Setup }
import ./layout { Shell }
import ./project_layout { ProjectLayout }
import ./setup_fields { SetupFields }

// Crews often number their grid from 500, so that no coordinate is negative.
const usual_plan: Plan = plan.rectangle(Bounds { south: 500, north: 600, west: 500, east: 600 }, 10)

view NewProjectScreen() at "/new-project" in Shell {
  live is_director = await Server.account.is_director()
  var draft = Draft<Setup>.blank().preset((edit new) => new.plan.set(usual_plan))

  <title>"New project"</title>
  <main class="flow">
    <h1>"New project"</h1>
    if @is_director {
      <form
        edits={edit @draft}
        key={1}
        on.submit={
          id = await Server.projects.create(form)
          toasts.show("The project is started. Add its diggers under Crew.", kind: :success)
          router.push("/projects/{id}")
        }
      >
        <SetupFields draft={edit @draft} saved_limits={usual_plan.limits} markers={[]}>
          <button class="primary">"Start the project"</button>
          <button type="button" on.click={router.push("/")}>"Cancel"</button>
        </SetupFields>
      </form>
    } else {
      <p class="empty">"Only a director can start a project."</p>
    }
  </main>
}

view SetupScreen(project_id: Text) at "/projects/{project_id}/setup" in ProjectLayout {
  live is_director = await Server.account.is_director()
  live setup = await Server.projects.setup(project_id)
  live board = await Server.boards.pooled(project_id)
  live is_finished = await Server.projects.is_finished(project_id)
  var draft = Draft.of(@setup)

  // Stet's own notice quotes what was typed, but doesn't say what the form has in its place.
  live is_not_put_back = notices.all.any(it => it.kind is :text_removed)
    and @draft.plan.limits.value() == @setup.plan.limits

  <main class="flow" tabindex="-1">
    if not @is_director {
      <p class="empty">"Only a director can change the grid or the limits."</p>
    } else if @is_finished {
      <div class="empty">
        <p>"This project is finished, so its plan and its holes can't change."</p>
        <button on.click={await Server.projects.set_finished(project_id, false)}>
          "Reopen it"
        </button>
      </div>
    } else {
      if @is_not_put_back {
        <p class="alert warning">
          "Your unsaved change wasn't put back. The form has the saved limits."
        </p>
      }
      <form
        edits={edit @draft}
        key={project_id}
        on.submit={
          await Server.projects.change_setup(project_id, form)
          toasts.show("The setup is saved.", kind: :success)
        }
      >
        <SetupFields draft={edit @draft} saved_limits={@setup.plan.limits} markers={@board.markers}>
          <button class="primary">"Save"</button>
        </SetupFields>
      </form>
      <section>
        <h2>"When the fieldwork is over"</h2>
        <p class="muted">
          "A finished project takes no more reports, and any open edges stay marked as open. You can reopen it."
        </p>
        <p>
          <button on.click={await Server.projects.set_finished(project_id, true)}>
            "Finish the project"
          </button>
        </p>
      </section>
    }
  </main>
}
