// Dee changes the limits and leaves the screen before saving, while another director changes them.
import random
import test_tabs { BrowserTab, css }
import server/scenarios { TestClient, wait }
import ../share/plan { Plan }
import ../share/points { Metres, Point }
import ./fieldwork { Team, at, mill_creek }
import ./main { play }
import ./people { invited }

with scenarios, test_tabs

const square = [at(460, 460), at(540, 460), at(540, 540), at(460, 540)]
const widened = [at(460, 460), at(500, 440), at(540, 460), at(540, 540), at(460, 540)]
const reshaped = [at(460, 460), at(500, 440), at(540, 460), at(540, 540)]

const not_put_back = "Your unsaved change wasn't put back. The form has the saved limits."

// Another director saves these limits, and Dee's screen has time to hear of it.
fn overtake(team: Team, director: TestClient, limits: [Point]) {
  _ = director.send(team.new_plan(Plan { ..team.plan(), limits }))
  wait(5s)
}

fn shown_limits(tab: BrowserTab) -> List<Point> {
  List.filled_by(tab.count(css(".corners li")), i => {
    at(metres_in(tab, "Corner {i + 1} north"), metres_in(tab, "Corner {i + 1} east"))
  })
}

fn metres_in(tab: BrowserTab, field: Str) -> Metres {
  Metres.read(tab.value(field)) else panic("every corner is filled in")
}

type Trip = reload | map_and_back

fn leave_and_return(tab: BrowserTab, trip: Trip, meanwhile: fn()) {
  if trip is :map_and_back { tab.click("Map") }
  meanwhile()
  if trip is :map_and_back { tab.back() } else { tab.reload() }
  wait(2s)
}

test "a corner that was typed over other limits isn't put back, and the form says so" {
  play(() => {
    (team, (eve, _)) = (mill_creek(), invited("Eve", :director))
    theirs = each(widened[..], reshaped[..])
    tab = team.dee.open_tab(team.address("/setup"))
    tab.type("Corner 3 north", "560")
    tab.type("Briefing for the crew", "Mind the bull.")
    overtake(team, eve, theirs)
    leave_and_return(tab, each(Trip.all), () => {})
    expect shown_limits(tab) == theirs and tab.value("Briefing for the crew") == "Mind the bull."
    expect tab.is_visible(not_put_back) and tab.has_text(css("body"), "You had typed: “560”")

    tab.click("Save")
    expect tab.is_visible("The setup is saved.") and team.plan().limits == theirs
  })
}

test "a corner comes back if the limits are still those that it was typed over" {
  play(() => {
    team = mill_creek()
    tab = team.dee.open_tab(team.address("/setup"))
    tab.type("Corner 3 north", "560")
    if each(false, true) { team.set_largest_offset(3) }
    leave_and_return(tab, each(Trip.all), () => {})
    expect tab.value("Corner 3 north") == "560" and not tab.is_visible(not_put_back)

    tab.click("Save")
    expect team.plan().limits == [at(460, 460), at(540, 460), at(560, 540), at(460, 540)]
  })
}

test "a corner that's saved from its own field isn't said to be lost, and the next one comes back" {
  play(() => {
    team = mill_creek()
    tab = team.dee.open_tab(team.address("/setup"))
    tab.type("Corner 3 north", "560")
    tab.press("enter")
    wait(2s)
    expect team.plan().limits[2] == at(560, 540) and not tab.has_text(css("body"), "You had typed")

    tab.type("Corner 2 north", "550")
    tab.reload()
    expect tab.value("Corner 2 north") == "550" and not tab.is_visible(not_put_back)
  })
}

// Each has a corner that's the same, number for number, as a different corner of another.
const layouts: List<List<Point>> = [
  square,
  widened,
  reshaped,
  [at(540, 460), at(540, 540), at(460, 540), at(460, 460)],
  [at(460, 460), at(540, 460), at(540, 540)],
]

test "whatever either director does, Dee only gets back or saves her own limits or the saved ones" {
  set_time_limit(2m)
  play(() => {
    (team, (eve, _)) = (mill_creek(), invited("Eve", :director))
    tab = team.dee.open_tab(team.address("/setup"))
    var rng = random.new(each(0..16))
    var typed_over: List<Point>? = none  // It's none while her form has no change of her own.
    for step in 1..=25 {
      (saved, shown) = (team.plan().limits, shown_limits(tab))
      if shown == saved { typed_over = none }
      (corner, layout) = (rng.below(shown.size), layouts[rng.below(layouts.size)])
      match rng.below(12) {
        0..=3 => {
          (axis, was) = if rng.chance(0.5) {
            ("north", shown[corner].north)
          } else {
            ("east", shown[corner].east)
          }

          tab.type("Corner {corner + 1} {axis}", "{was + Metres.units(step)}")
          typed_over = typed_over else saved
        }
        4 => {
          is_adding = shown.size == 3 or rng.chance(0.5)
          tab.click("{if is_adding { "Add a corner after" } else { "Remove corner" }} {corner + 1}")
          typed_over = typed_over else saved
        }
        5..=6 => overtake(team, eve, layout)
        7..=9 => {
          is_changed = rng.chance(0.3)
          leave_and_return(tab, Trip.all[rng.below(2)], () => {
            if is_changed { overtake(team, eve, layout) }
          })

          (now_saved, now_shown) = (team.plan().limits, shown_limits(tab))
          expect now_shown == now_saved or (now_shown == shown and typed_over == now_saved)
        }
        else => {
          tab.click("Save")
          expect [copy saved, copy shown].has(team.plan().limits)
          if tab.is_visible("Use theirs") { tab.click(["Keep mine", "Use theirs"][rng.below(2)]) }
        }
      }

      wait(1s)
    }
  })
}
