import test_tabs { css }
import server/scenarios { anonymous }
import ./account { joined, signed_in }
import ./fieldwork { small_plan, start_project }
import ./main { play }

with scenarios

test "a director's projects are listed, newest first" with test_tabs {
  play(() => {
    director = signed_in("admin")
    for name in ["Mill Creek", "Route 9"] { _ = start_project(director, name) }

    expect director.open_tab("/").texts(css("h2")) == ["Route 9", "Mill Creek"]
  })
}

test "only a director can start a project" {
  play(() => {
    creating =
      Server.projects.create(Setup { details: Details { name: "Mill Creek" }, plan: small_plan() })
    expect joined("ann").send(creating) fails e and e.kind is :forbidden
    expect anonymous().send(creating) fails e and e.kind is :signed_out
  })
}

test "the server refuses a plan that a crew couldn't work to" {
  play(() => {
    plan = Plan { ..small_plan(), limits: [] }
    creating = Server.projects.create(Setup { details: Details { name: "Mill Creek" }, plan })
    expect signed_in("admin").send(creating) fails e and e.message.contains("3 to 40 corners")
  })
}
