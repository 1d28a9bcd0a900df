// Starting, listing and finishing projects.
import test_tabs { css }
import server/scenarios { anonymous, becomes_true }
import ./account { joined, signed_in }
import ./fieldwork { mill_creek, small_plan, start_project }
import ./main { play }
import ./practice

with scenarios

test "a director's projects are listed, newest first" with test_tabs {
  play(() => {
    director = signed_in("admin")
    for name in ["Mill Creek", "Route 9"] { _ = start_project(director, name) }

    expect director.open_tab("/").texts(css("h2")) == ["Route 9", "Mill Creek"]
  })
}

test "only a director can start a project" {
  play(() => {
    creating =
      Server.projects.create(Setup { details: Details { name: "Mill Creek" }, plan: small_plan() })
    expect joined("ann").send(creating) fails e and e.kind is :forbidden
    expect anonymous().send(creating) fails e and e.kind is :signed_out
  })
}

test "the server refuses a plan that a crew couldn't work to" {
  play(() => {
    plan = Plan { ..small_plan(), limits: [] }
    creating = Server.projects.create(Setup { details: Details { name: "Mill Creek" }, plan })
    expect signed_in("admin").send(creating) fails e and e.message.contains("3 to 40 corners")
  })
}

test "a project's card sums it up" with test_tabs {
  play(() => {
    team = mill_creek()
    team.dig([(500, 500, :finds), (510, 500, :empty), (510, 500, :finds)])
    tab = team.ann.open_tab("/")
    expect tab.texts(css(".card p")) == ["2 holes reported · 1 site, 1 open"]
    expect tab.texts(css(".card .badge")) == ["4 to dig", "1 to review"]
    tab.click("Mill Creek")
    expect tab.address() == team.address()
  })
}

test "a director can make a practice project, and a newcomer is told to wait" with test_tabs {
  play(() => {
    tab = signed_in("admin").open_tab("/")
    tab.click("Add a practice project")
    expect tab.texts(css(".site-name")) == ["Site 1", "Site 2", "Site 3"]

    newcomer = joined("ann")
    theirs = newcomer.open_tab("/", browser: "phone")
    expect theirs.has_text(css(".empty"), "Ask a director to add you")
    expect not theirs.is_visible("Add a practice project")
    expect newcomer.send(Server.practice.create()) fails e and e.kind is :forbidden
  })
}

// ## Finishing

test "a finished project takes no changes until a director reopens it" {
  play(() => {
    team = mill_creek()
    team.dig([(500, 500, :finds), (500, 500, :empty)])
    finishing = Server.projects.set_finished(team.project, true)
    expect team.dee.send(finishing) fails e and e.message.contains("still waiting")
    team.dee.send(team.decision(500, 500, 1, :rejected))
    expect team.ann.send(finishing) fails e and e.kind is :forbidden
    team.dee.send(finishing)

    refusal = "This project is finished. A director has to reopen it first."
    expect team.ann.send(team.report(510, 500, :empty)) fails e and e.message == refusal
    expect team.dee.send(team.decision(500, 500, 0, :struck_out)) fails e and e.message == refusal
    expect team.dee.send(team.new_plan(small_plan(south: 440))) fails e and e.message == refusal
    expect team.ann.send(team.take_hole(510, 500)) fails e and e.message == refusal

    team.dee.send(Server.projects.set_finished(team.project, false))
    expect team.ann.send(team.report(510, 500, :empty)) == :counts
  })
}

test "a finished project's open edges stay open, and its form goes" with test_tabs {
  play(() => {
    team = mill_creek()
    team.dig([(500, 500, :finds)])
    field = team.ann.open_tab(team.hole_address(510, 500), browser: "phone")
    expect field.is_visible("Report N510 E500")

    team.dee.open_tab(team.address("/setup")).click("Finish the project")
    expect becomes_true(5s, () => field.is_visible("Finished"))
    expect not field.is_visible("Report N510 E500") and field.count(css(".outline .to_dig")) == 1

    field.visit("/")
    expect field.texts(css("section li")) == ["Mill Creek"] and field.count(css(".card")) == 0
  })
}
