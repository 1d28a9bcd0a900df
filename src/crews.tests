import server/scenarios
import ./account { joined }
import ./fieldwork { mill_creek, start_project }
import ./main { play }
import ./people { id_of }
import ./projects

with scenarios

test "a digger sees only the projects whose crew they're on, for as long as they are" {
  play(() => {
    team = mill_creek()
    other = start_project(team.dee, "Route 9")
    expect team.ann.send(Server.projects.list()).map(it => it.details.name) == ["Mill Creek"]
    expect team.ann.send(Server.projects.setup(other)) fails e and e.kind is :not_found

    team.dee.send(Server.crews.remove(team.project, id_of(team.dee, "Ann")))
    expect team.ann.send(Server.projects.list()).is_empty()
    expect team.ann.send(Server.projects.setup(team.project)) fails e and e.kind is :not_found
  })
}

test "a digger can't change a crew, and a stranger can't join one" {
  play(() => {
    (team, mal) = (mill_creek(), joined("mal"))
    adding = Server.crews.add(team.project, id_of(team.dee, "mal"))
    removing = Server.crews.remove(team.project, id_of(team.dee, "Bo"))
    for caller in [copy team.ann, mal] {
      expect caller.send(adding) fails e and e.message == "Only a director can do that."
      expect caller.send(removing) fails e and e.message == "Only a director can do that."
    }
  })
}

test "someone whose invitation is withdrawn leaves their crews, and can't be added again" {
  play(() => {
    team = mill_creek()
    team.dee.send(Server.people.invite("Cy", "cy@example.com", :digger))
    cy_id = id_of(team.dee, "Cy")
    team.dee.send(Server.crews.add(team.project, cy_id))
    team.dee.send(Server.people.withdraw(cy_id))
    expect team.bo.send(Server.crews.list(team.project)).map(it => it.name) == ["Ann", "Bo"]
    expect team.dee.send(Server.crews.add(team.project, cy_id)) fails e and e.kind is :not_found
  })
}
