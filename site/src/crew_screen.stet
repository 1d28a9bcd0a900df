// Who is on a project's crew, and how much each has dug.
import avatar { Avatar }
import text_search
import extra/data_table
import widgets/combobox { Combobox }
import widgets/relative_time { RelativeTime }
import /src/account
import /src/crews { Member }
import /src/people
import ./project_layout { ProjectLayout }

view CrewScreen(project_id: Text) at "/projects/{project_id}/crew" in ProjectLayout {
  live crew = await Server.crews.list(project_id)
  live is_director = await Server.account.is_director()
  live columns = [
    data_table.column("name", "Name"),
    data_table.column("holes", "Holes"),
    data_table.column("with_finds", "With finds"),
    data_table.column("last_report", "Last report"),
    data_table.actions_column("Actions", width: 110),
  ]
  live table = data_table.table(@crew, member => member.id, @columns, is_paged: false)

  <main class="flow">
    <hgroup>
      <h2>"Crew"</h2>
      <p>"Only these people, and the firm's directors, can see this project."</p>
    </hgroup>
    if @is_director { <CrewPicker project_id={project_id} crew={@crew}/> }
    <data_table.Table table={@table} label="Crew" empty="Nobody is on the crew yet.">
      view cell(member, field) {
        match field {
          "name" => <span class="row"><Avatar name={member.name}/><span>{member.name}</span></span>
          "last_report" => if member.last_report is some(at) {
            <RelativeTime at={at} is_past={true}/>
          }
          "actions" => if @is_director {
            <button
              class="ghost small"
              aria-label="Remove {member.name}"
              on.click={await Server.crews.remove(project_id, member.id)}
            >
              "Remove"
            </button>
          }
          else => "{@table.cell_text(member, field)}"
        }
      }
    </data_table.Table>
  </main>
}

// Anyone can join under any name, so the list shows each person's confirmed address.
view CrewPicker(project_id: Text, crew: List<Member>) {
  var typed = ""
  live everyone = Server.people.list()
  live offered = (@everyone else []).filter(person => {
    not person.is_disabled
      and not crew.any(member => member.id == person.id)
      and text_search.contains("{person.name} {person.email}", @typed)
  })

  <label style.max-width="26rem">
    "Add someone"
    <Combobox
      aria-label="Add someone"
      placeholder="Name or email"
      text={@typed}
      options={@offered}
      mode={:auto_highlight}
      no_options="Nobody else has an account like that."
      on.input={@typed = value}
      on.pick={
        @typed = ""
        await Server.crews.add(project_id, value.id)
      }
    >
      view row(person) { "{person.name} ({person.email})" }
    </Combobox>
    <small>"If they have no account yet, " <a href="/people">"invite them"</a> "."</small>
  </label>
}
