import tasks
import test_tabs { css }
import server/scenarios { becomes_true, kill, start, wait }
import ./fieldwork { Team, at, mill_creek, mill_creek_with_offsets }
import ./main { play }
import ./people { id_of }
import ./crews
import ./projects

with scenarios

fn taken(team: Team) -> List<Text> {
  team.dee.send(Server.digging.list(team.project)).map(it => "{it.digger}: {it.point.label()}")
}

test "of two people who take one hole at once, one gets it, but either may report it" {
  play(() => {
    team = mill_creek()
    simulate(only: [], () => {
      diggers = [copy team.ann, copy team.bo]
      taking = Server.digging.take_hole(team.project, at(500, 500))
      replies = tasks.map_index(2, i => diggers[i].post_call(taking))
      loser =
        replies.find_where(it => it.contains("is already digging N500 E500")) else panic("both won")
      expect taken(team) == ["{["Bo", "Ann"][loser]}: N500 E500"]

      expect diggers[loser].send(team.report(500, 500, :empty)) == :counts
      expect taken(team).is_empty()
      expect team.ann.send(taking) fails e and e.message == "N500 E500 has already been reported."
    })
  })
}

test "a hole is free again when its digger takes another, leaves the crew, or takes two hours" {
  play(() => {
    team = mill_creek()
    team.ann.send(Server.digging.take_hole(team.project, at(500, 500)))
    team.ann.send(Server.digging.take_hole(team.project, at(510, 500)))
    team.ann.send(Server.digging.give_up(team.project, at(500, 500)))
    team.bo.send(Server.digging.take_hole(team.project, at(500, 500)))
    expect taken(team).sorted() == ["Ann: N510 E500", "Bo: N500 E500"]

    team.dee.send(Server.crews.remove(team.project, id_of(team.dee, "Bo")))
    wait(119m)
    expect taken(team) == ["Ann: N510 E500"]
    wait(1m)
    expect taken(team).is_empty()
  })
}

test "nobody is shown digging on a finished project" {
  play(() => {
    team = mill_creek()
    team.ann.send(Server.digging.take_hole(team.project, at(500, 500)))
    team.dee.send(Server.projects.set_finished(team.project, true))
    expect taken(team).is_empty()
  })
}

test "the rest of the crew sees who has taken a hole" with test_tabs {
  play(() => {
    team = mill_creek()
    team.dig([(460, 460, :finds)])
    address = "/projects/{team.project}"
    (ann, bo) = (team.ann.open_tab(address), team.bo.open_tab(address, browser: "phone"))
    ann.click("N470 E460")
    ann.click("I'll dig this one")
    expect becomes_true(5s, () => bo.texts(css(".holes button")) == ["N460 E470"])
    expect bo.texts(css(".under-way li")) == ["Ann is digging N470 E460"]
    expect bo.texts(css(".digger text")) == ["A"]

    ann.click("Give it up")
    expect becomes_true(5s, () => bo.texts(css(".holes button")) == ["N470 E460", "N460 E470"])
  })
}

// ## Offsets

// The finds at N500 E500 meet an obstacle to the north, and Bo has taken the offset there.
fn with_offset_taken() -> Team {
  team = mill_creek_with_offsets()
  team.dig([(500, 500, :finds), (510, 500, :undiggable)])
  team.bo.send(Server.digging.take_hole(team.project, at(510, 500)))
  expect taken(team) == ["Bo: N510 E500"]
  team
}

type Lapse = struck_out | moved | no_offsets | finished

test "a freed offset stays free when it's asked for again, even after a restart" with test_tabs {
  play(() => {
    (team, lapse) = (with_offset_taken(), each(Lapse.all))
    match lapse {
      :struck_out => team.dee.send(team.decision(500, 500, 0, :struck_out))
      :moved => _ = team.dee.send(team.move(at(500, 500), at(470, 470)))
      :no_offsets => team.set_largest_offset(0)
      :finished => team.dee.send(Server.projects.set_finished(team.project, true))
    }

    if each(false, true) {
      kill()
      start([])
    }

    wait(30m)
    match lapse {
      :struck_out => team.dig([(500, 500, :finds)])
      :moved => _ = team.dee.send(team.move(at(470, 470), at(500, 500)))
      :no_offsets => team.set_largest_offset(3)
      :finished => team.dee.send(Server.projects.set_finished(team.project, false))
    }

    expect taken(team).is_empty()
    tab = team.ann.open_tab("/projects/{team.project}")
    expect tab.count(css(".under-way li")) == 0
    tab.click("N510 E500 offset")
    tab.click("I'll dig this one")
    expect taken(team) == ["Ann: N510 E500"]
  })
}

test "a move frees neither an offset that's still asked for, nor a hole with no result" {
  play(() => {
    team = with_offset_taken()
    team.ann.send(Server.digging.take_hole(team.project, at(500, 510)))
    _ = team.dee.send(team.move(at(500, 500), at(520, 500)))
    expect taken(team).sorted() == ["Ann: N500 E510", "Bo: N510 E500"]
    expect team.ann.send(Server.digging.take_hole(team.project, at(510, 500))) fails e
      and e.message == "Bo is already digging N510 E500."
  })
}
