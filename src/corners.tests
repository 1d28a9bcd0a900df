// Dee changes the limits and leaves the screen before saving, while another director changes them.
import calls { Edit }
import test_tabs { BrowserTab, css }
import server/scenarios { TestClient, wait }
import ../share/points { Metres, Point }
import ./fieldwork { Team, at, mill_creek }
import ./main { play }
import ./people { invited }
import ./projects

with scenarios, test_tabs

const square = [at(460, 460), at(540, 460), at(540, 540), at(460, 540)]
const widened = [at(460, 460), at(500, 440), at(540, 460), at(540, 540), at(460, 540)]
const reshaped = [at(460, 460), at(500, 440), at(540, 460), at(540, 540)]

const not_put_back = "Your unsaved change wasn't put back. The form has the saved limits."

fn saved_limits(team: Team) -> List<Point> {
  team.dee.send(Server.projects.setup(team.project)).plan.limits
}

fn save_limits(team: Team, director: TestClient, limits: [Point]) {
  saved = director.send(Server.projects.setup(team.project))
  var wanted = copy saved
  wanted.plan.limits = limits
  _ = director.send(Server.projects.change_setup(team.project, Edit.of(saved, wanted)))
  wait(5s)
}

fn shown_limits(tab: BrowserTab) -> List<Point> {
  List.filled_by(tab.count(css(".corners li")), i => {
    at(metres_in(tab, "Corner {i + 1} north"), metres_in(tab, "Corner {i + 1} east"))
  })
}

fn metres_in(tab: BrowserTab, field: Str) -> Metres {
  Metres.read(tab.value(field)) else panic("every corner is filled in")
}

type Trip = reload | map_and_back

fn leave_and_return(tab: BrowserTab, trip: Trip, meanwhile: fn()) {
  if trip is :map_and_back { tab.click("Map") }
  meanwhile()
  if trip is :map_and_back { tab.back() } else { tab.reload() }
  wait(2s)
}

test "a corner that was typed over other limits isn't put back, and the form says so" {
  play(() => {
    (team, (eve, _)) = (mill_creek(), invited("Eve", :director))
    theirs = each(widened[..], reshaped[..])
    tab = team.dee.open_tab("/projects/{team.project}/setup")
    tab.type("Corner 3 north", "560")
    tab.type("Briefing for the crew", "Mind the bull.")
    save_limits(team, eve, theirs)
    leave_and_return(tab, each(Trip.all), () => {})
    expect shown_limits(tab) == theirs and tab.value("Briefing for the crew") == "Mind the bull."
    expect tab.is_visible(not_put_back) and tab.has_text(css("body"), "You had typed: “560”")

    tab.click("Save")
    expect tab.is_visible("The setup is saved.") and saved_limits(team) == theirs
  })
}

test "a corner comes back if the limits are still those that it was typed over" {
  play(() => {
    team = mill_creek()
    tab = team.dee.open_tab("/projects/{team.project}/setup")
    tab.type("Corner 3 north", "560")
    if each(false, true) { team.set_largest_offset(3) }
    leave_and_return(tab, each(Trip.all), () => {})
    expect tab.value("Corner 3 north") == "560" and not tab.is_visible(not_put_back)

    tab.click("Save")
    expect saved_limits(team) == [at(460, 460), at(540, 460), at(560, 540), at(460, 540)]
  })
}
