import test_tabs { css }
import server/scenarios { anonymous, becomes_true, wait }
import ./account { joined, signed_in }
import ./fieldwork { at, mill_creek, small_plan, start_project }
import ./practice
import ./main { play }
import ./on_screen { offered }

with scenarios

test "a director's projects are listed, newest first" with test_tabs {
  play(() => {
    director = signed_in("admin")
    for name in ["Mill Creek", "Route 9"] { _ = start_project(director, name) }

    expect director.open_tab("/").texts(css("h2")) == ["Route 9", "Mill Creek"]
  })
}

test "only a director can start a project" {
  play(() => {
    creating =
      Server.projects.create(Setup { details: Details { name: "Mill Creek" }, plan: small_plan() })
    expect joined("ann").send(creating) fails e and e.kind is :forbidden
    expect anonymous().send(creating) fails e and e.kind is :signed_out
  })
}

test "the server refuses a plan that a crew couldn't work to" {
  play(() => {
    plan = Plan { ..small_plan(), limits: [] }
    creating = Server.projects.create(Setup { details: Details { name: "Mill Creek" }, plan })
    expect signed_in("admin").send(creating) fails e and e.message.contains("3 to 40 corners")
  })
}

test "a project's card sums it up" with test_tabs {
  play(() => {
    team = mill_creek()
    team.dig([(500, 500, :finds), (510, 500, :empty), (510, 500, :finds)])
    tab = team.ann.open_tab("/")
    expect tab.texts(css(".card p")) == ["2 holes reported · 1 site, 1 open"]
    expect tab.texts(css(".card .badge")) == ["4 to dig", "1 to review"]
    tab.click("Mill Creek")
    expect tab.address() == team.address()
  })
}

test "a director can make a practice project, and a newcomer is told to wait" with test_tabs {
  play(() => {
    tab = signed_in("admin").open_tab("/")
    tab.click("Add a practice project")
    expect tab.texts(css(".site-name")) == ["Site 1", "Site 2", "Site 3"]

    newcomer = joined("ann")
    theirs = newcomer.open_tab("/", browser: "phone")
    expect theirs.has_text(css(".empty"), "Ask a director to add you")
    expect not theirs.is_visible("Add a practice project")
    expect newcomer.send(Server.practice.create()) fails e and e.kind is :forbidden
  })
}

// ## The grid and the limits

test "a director starts a project with a corner cut off, and sees it as they type" with test_tabs {
  play(() => {
    tab = signed_in("admin").open_tab("/")
    tab.click("New project")
    expect tab.texts(css("figcaption")) == ["121 points of the grid inside the limits"]

    tab.type("Project name", "Route 9")
    tab.type("Spacing", "50")
    tab.click("Add a corner after 2")
    expect tab.value("Corner 3 east") == "550.0"
    tab.type("Corner 4 north", "550")
    expect tab.texts(css("figcaption")) == ["8 points of the grid inside the limits"]

    tab.type("Corner 1 east", "700")
    tab.click("Start the project")
    expect tab.has_text(css(".form-error"), "The limits cross or touch themselves.")
    tab.type("Corner 1 east", "500")
    tab.click("Start the project")
    expect tab.texts(css("h1")) == ["Route 9"] and tab.count(css(".hole")) == 8
  })
}

test "a corner can be added between two huge ones, though they can't be saved" with test_tabs {
  play(() => {
    tab = signed_in("admin").open_tab("/new-project")
    tab.type("Project name", "Route 9")
    for corner in [1, 2] { tab.type("Corner {corner} north", "900000000000000000") }
    tab.click("Add a corner after 1")
    expect tab.count(css(".corners li")) == 5

    tab.click("Start the project")
    expect tab.has_text(css(".form-error"), "more than 10,000,000 metres from zero")
  })
}

// The ends of what a field can hold, on the server and in a browser, and of what a plan may have.
const extremes: List<Text> = [
  "922337203685477580.7", "-922337203685477580.8", "900719925474099.1", "-900719925474099.1",
  "90000000000000000", "10000000", "-10000000", "99999999999999999999", "",
]

test "whatever numbers are typed in a plan, a corner can be added to each side" with test_tabs {
  set_time_limit(2m)
  play(() => {
    (tab, first) = (signed_in("admin").open_tab("/new-project"), each(0..extremes.size))
    (one, other) = (extremes[first], extremes[(first + 1) % extremes.size])
    for (field, typed) in [
      ("Datum", one),
      ("Corner 1", one),
      ("Corner 2", one),
      ("Corner 3", other),
    ] {
      for axis in ["north", "east"] { tab.type("{field} {axis}", typed) }
    }

    for corner in reverse 1..=4 { tab.click("Add a corner after {corner}") }
    expect tab.count(css(".corners li")) == 8
    expect ["", "{one}", "{one}.0"].has(tab.value("Corner 2 north"))
  })
}

test "a double click removes one corner, and not the next as well" with test_tabs {
  play(() => {
    tab = signed_in("admin").open_tab("/new-project")
    for corner in [2, 1] { tab.click("Add a corner after {corner}") }
    tab.double_click("Remove corner 2")
    expect tab.count(css(".corners li")) == 5
    expect tab.texts(css("figcaption")) == ["121 points of the grid inside the limits"]

    // A later press removes the next corner, and the keyboard keeps its place.
    wait(1s)
    tab.press_in("Remove corner 2", "enter")
    expect tab.count(css(".corners li")) == 4 and tab.is_focused(css(".corners li:nth-child(2)"))
  })
}

test "a change of plan can't leave a result out, and only a director can make one" {
  play(() => {
    team = mill_creek()
    team.dig([(480, 500, :finds)])
    expect team.dee.send(team.new_plan(small_plan(south: 490))) fails e
      and e.message == "N480 E500 has a result, and this would leave it outside the limits."
    expect team.dee.send(team.new_plan(small_plan(spacing: 15))) fails e
      and e.message.contains("off the grid")
    expect team.ann.send(team.new_plan(small_plan(south: 480, spacing: 5))) fails e
      and e.kind is :forbidden

    _ = team.dee.send(team.new_plan(small_plan(south: 480, spacing: 5)))
    expect team.ann.send(team.report(485, 500, :empty)) == :counts
    expect team.ann.send(team.report(470, 500, :empty)) fails e and e.message.contains("outside")
  })
}

test "the limits may be drawn in past a hole once its result is struck out" {
  play(() => {
    team = mill_creek()
    team.dig([(480, 500, :finds)])
    team.dee.send(team.decision(480, 500, 0, :struck_out))
    expect team.dee.send(team.new_plan(small_plan(south: 490))).plan.bounds().south == 490
    expect team.record(480, 500) == ["Ann: Finds, Struck out"]
  })
}

test "a change of plan is refused if a crew couldn't work to it" {
  play(() => {
    team = mill_creek()
    expect team.dee.send(team.new_plan(small_plan(south: 540))) fails e
      and e.message.contains("cross or touch")
    expect team.dee.send(team.new_plan(small_plan(spacing: 0.5))) fails e
      and e.message.contains("10,000 grid points")
  })
}

test "widening the limits turns a blocked edge into holes to dig" with test_tabs {
  play(() => {
    team = mill_creek()
    team.dig([(460, 500, :finds)])
    field = team.ann.open_tab(team.address(), browser: "phone")
    expect field.texts(css(".site li")) == ["N460 E500, south: meets the project limit"]
    expect not field.is_visible("Setup")

    office = team.dee.open_tab(team.address())
    office.click("Setup")
    office.type("Corner 1 north", "440")
    office.type("Corner 4 north", "440")
    office.click("Save")
    expect becomes_true(5s, () => offered(field).has("N450 E500"))
    expect field.count(css(".site li")) == 0
  })
}

test "a director's save doesn't undo another's" {
  play(() => {
    team = mill_creek()
    behind = team.new_plan(small_plan(south: 470))
    _ = team.dee.send(team.new_plan(small_plan(south: 440)))
    expect team.dee.send(behind) fails e and e.code == "changed_elsewhere"
  })
}

// ## Finishing

test "a finished project takes no changes until a director reopens it" {
  play(() => {
    team = mill_creek()
    team.dig([(500, 500, :finds), (500, 500, :empty)])
    finishing = Server.projects.set_finished(team.project, true)
    expect team.dee.send(finishing) fails e and e.message.contains("still waiting")
    team.dee.send(team.decision(500, 500, 1, :rejected))
    expect team.ann.send(finishing) fails e and e.kind is :forbidden
    team.dee.send(finishing)

    refusal = "This project is finished. A director has to reopen it first."
    expect team.ann.send(team.report(510, 500, :empty)) fails e and e.message == refusal
    expect team.dee.send(team.decision(500, 500, 0, :struck_out)) fails e and e.message == refusal
    expect team.dee.send(team.new_plan(small_plan(south: 440))) fails e and e.message == refusal
    expect team.ann.send(team.take_hole(510, 500)) fails e and e.message == refusal

    team.dee.send(Server.projects.set_finished(team.project, false))
    expect team.ann.send(team.report(510, 500, :empty)) == :counts
  })
}

test "a finished project's open edges stay open, and its form goes" with test_tabs {
  play(() => {
    team = mill_creek()
    team.dig([(500, 500, :finds)])
    field = team.ann.open_tab(team.hole_address(510, 500), browser: "phone")
    expect field.is_visible("Report N510 E500")

    team.dee.open_tab(team.address("/setup")).click("Finish the project")
    expect becomes_true(5s, () => field.is_visible("Finished"))
    expect not field.is_visible("Report N510 E500") and field.count(css(".outline .to_dig")) == 1

    field.visit("/")
    expect field.texts(css("section li")) == ["Mill Creek"] and field.count(css(".card")) == 0
  })
}
