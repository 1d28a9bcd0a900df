import test_tabs { css }
import server/scenarios { anonymous }
import ./account { joined, signed_in }
import ./main { play }

with scenarios

test "a director's projects are listed, newest first" with test_tabs {
  play(() => {
    director = signed_in("admin")
    for name in ["Mill Creek", "Route 9"] {
      _ = director.send(Server.projects.create(Details { name }))
    }

    expect director.open_tab("/").texts(css("h2")) == ["Route 9", "Mill Creek"]
  })
}

test "only a director can start a project" {
  play(() => {
    creating = Server.projects.create(Details { name: "Mill Creek" })
    expect joined("ann").send(creating) fails e and e.kind is :forbidden
    expect anonymous().send(creating) fails e and e.kind is :signed_out
  })
}
