import test_tabs { css, role }
import server/scenarios { becomes_true, wait }
import ./account { joined }
import ./fieldwork { at, mill_creek, start_project }
import ./main { play }
import ./people { id_of }
import ./projects

with scenarios

test "a digger sees only the projects whose crew they're on, for as long as they are" {
  play(() => {
    team = mill_creek()
    other = start_project(team.dee, "Route 9")
    expect team.ann.send(Server.projects.list()).map(it => it.name) == ["Mill Creek"]
    expect team.ann.send(Server.projects.setup(other)) fails e and e.kind is :not_found

    team.dee.send(Server.crews.remove(team.project, id_of(team.dee, "Ann")))
    expect team.ann.send(Server.projects.list()).is_empty()
    expect team.ann.send(Server.projects.setup(team.project)) fails e and e.kind is :not_found
  })
}

test "a digger can't change a crew, and a stranger can't join one" {
  play(() => {
    (team, mal) = (mill_creek(), joined("mal"))
    adding = Server.crews.add(team.project, id_of(team.dee, "mal"))
    removing = Server.crews.remove(team.project, id_of(team.dee, "Bo"))
    for caller in [copy team.ann, mal] {
      expect caller.send(adding) fails e and e.message == "Only a director can do that."
      expect caller.send(removing) fails e and e.message == "Only a director can do that."
    }
  })
}

test "someone whose invitation is withdrawn leaves their crews, and can't be added again" {
  play(() => {
    team = mill_creek()
    team.dee.send(Server.people.invite("Cy", "cy@example.com", :digger))
    cy_id = id_of(team.dee, "Cy")
    team.dee.send(Server.crews.add(team.project, cy_id))
    team.dee.send(Server.people.withdraw(cy_id))
    expect team.bo.send(Server.crews.list(team.project)).map(it => it.name) == ["Ann", "Bo"]
    expect team.dee.send(Server.crews.add(team.project, cy_id)) fails e and e.kind is :not_found
  })
}

// ## Through the page

test "each person's tally has only their results that count" with test_tabs {
  play(() => {
    team = mill_creek()
    team.dig([(500, 500, :finds), (510, 500, :empty), (520, 500, :undiggable)])
    _ = team.bo.send(team.report(510, 500, :finds))
    wait(3h)
    team.dig([(520, 500, :undiggable)])
    tab = team.bo.open_tab(team.address("/crew"))
    expect tab.texts(css("tbody td:nth-child(2)")) == ["3", "0"]
    expect tab.texts(css("tbody td:nth-child(3)")) == ["1", "0"]
    expect tab.texts(css("tbody td:nth-child(4)")) == ["now", "3 hours ago"]
    expect not tab.is_visible("Add someone") and not tab.is_visible("Remove Ann")
  })
}

test "a moved result leaves its digger's tally" with test_tabs {
  play(() => {
    team = mill_creek()
    team.dig([(500, 500, :finds), (470, 470, :empty)])
    tab = team.ann.open_tab(team.address("/crew"))
    (holes, with_finds) = (css("tbody td:nth-child(2)"), css("tbody td:nth-child(3)"))
    expect tab.texts(holes) == ["2", "0"] and tab.texts(with_finds) == ["1", "0"]
    _ = team.dee.send(team.move(at(500, 500), at(500, 520)))
    expect becomes_true(5s, () => tab.texts(holes) == ["1", "0"])
    expect tab.texts(with_finds) == ["0", "0"]
  })
}

test "a director adds a newcomer, whose open map goes when they're removed" with test_tabs {
  play(() => {
    team = mill_creek()
    field = joined("cy").open_tab("/", browser: "phone")
    office = team.dee.open_tab(team.address("/crew"))
    office.type(role(:field, "Add someone"), "cy")
    office.click("cy (cy@example.com)")
    expect becomes_true(5s, () => field.is_visible("Mill Creek"))

    field.visit(team.address())
    expect field.count(css(".hole")) == 81
    office.click("Remove cy")
    expect becomes_true(10s, () => field.count(css(".hole")) == 0)
    expect field.is_visible("There's no such project, or you aren't on its crew.")
  })
}
