import tasks
import test_tabs { css }
import server/scenarios { becomes_true, wait }
import ./fieldwork { Team, at, mill_creek }
import ./main { play }
import ./people { id_of }
import ./crews
import ./projects

with scenarios

fn taken(team: Team) -> List<Text> {
  team.dee.send(Server.digging.list(team.project)).map(it => "{it.digger}: {it.point.label()}")
}

test "of two people who take one hole at once, one gets it, but either may report it" {
  play(() => {
    team = mill_creek()
    simulate(only: [], () => {
      diggers = [copy team.ann, copy team.bo]
      taking = Server.digging.take_hole(team.project, at(500, 500))
      replies = tasks.map_index(2, i => diggers[i].post_call(taking))
      loser =
        replies.find_where(it => it.contains("is already digging N500 E500")) else panic("both won")
      expect taken(team) == ["{["Bo", "Ann"][loser]}: N500 E500"]

      expect diggers[loser].send(team.report(500, 500, :empty)) == :counts
      expect taken(team).is_empty()
      expect team.ann.send(taking) fails e and e.message == "N500 E500 has already been reported."
    })
  })
}

test "a hole is free again when its digger takes another, leaves the crew, or takes two hours" {
  play(() => {
    team = mill_creek()
    team.ann.send(Server.digging.take_hole(team.project, at(500, 500)))
    team.ann.send(Server.digging.take_hole(team.project, at(510, 500)))
    team.ann.send(Server.digging.give_up(team.project, at(500, 500)))
    team.bo.send(Server.digging.take_hole(team.project, at(500, 500)))
    expect taken(team).sorted() == ["Ann: N510 E500", "Bo: N500 E500"]

    team.dee.send(Server.crews.remove(team.project, id_of(team.dee, "Bo")))
    wait(119m)
    expect taken(team) == ["Ann: N510 E500"]
    wait(1m)
    expect taken(team).is_empty()
  })
}

test "nobody is shown digging on a finished project" {
  play(() => {
    team = mill_creek()
    team.ann.send(Server.digging.take_hole(team.project, at(500, 500)))
    team.dee.send(Server.projects.set_finished(team.project, true))
    expect taken(team).is_empty()
  })
}

test "the rest of the crew sees who has taken a hole" with test_tabs {
  play(() => {
    team = mill_creek()
    team.dig([(460, 460, :finds)])
    address = "/projects/{team.project}"
    (ann, bo) = (team.ann.open_tab(address), team.bo.open_tab(address, browser: "phone"))
    ann.click("N470 E460")
    ann.click("I'll dig this one")
    expect becomes_true(5s, () => bo.texts(css(".holes button")) == ["N460 E470"])
    expect bo.texts(css(".under-way li")) == ["Ann is digging N470 E460"]
    expect bo.texts(css(".digger text")) == ["A"]

    ann.click("Give it up")
    expect becomes_true(5s, () => bo.texts(css(".holes button")) == ["N470 E460", "N460 E470"])
  })
}
