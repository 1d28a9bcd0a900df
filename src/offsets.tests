// Holes that are dug a little way from their grid points, beside an obstacle.
import test_tabs { css }
import server/scenarios
import ./account { signed_in }
import ./fieldwork { mill_creek }
import ./main { play }
import ./practice
import ./projects

with scenarios, test_tabs

// ## The setup

test "new and practice projects start with no offsets" {
  play(() => {
    director = signed_in("admin")
    tab = director.open_tab("/new-project")
    tab.type("Project name", "Route 9")
    tab.click("Start the project")
    _ = director.send(Server.practice.create())
    expect director.send(Server.projects.list()).map(it => it.board?.plan.largest_offset == 0)
      == [true, true]
  })
}

test "a director sets the largest offset, to less than half the spacing" {
  play(() => {
    team = mill_creek()
    tab = team.dee.open_tab("/projects/{team.project}/setup")
    tab.type("Largest offset", "-1")
    tab.click("Save")
    expect tab.is_visible("Enter a distance in metres, or 0 for no offsets.")
    tab.type("Largest offset", "5")
    tab.click("Save")
    expect tab.has_text(css(".form-error"), "less than half the spacing")
    expect team.ann.send(Server.projects.setup(team.project)).plan.largest_offset == 0

    tab.type("Largest offset", "4.9")
    tab.click("Save")
    expect team.ann.send(Server.projects.setup(team.project)).plan.largest_offset == 4.9
  })
}
