import tasks
import test_tabs { css, in_row }
import server/scenarios { becomes_true, wait }
import ../share/points { Point }
import ./boards
import ./fieldwork { Team, mill_creek, small_plan }
import ./main { play }
import ./people { invited }

with scenarios

// Ann says that N500 E500 is empty, and Bo that it has finds.
fn disagreeing_team() -> Team {
  team = mill_creek()
  _ = team.ann.send(team.report(500, 500, :empty))
  _ = team.bo.send(team.report(500, 500, :finds))
  team
}

fn queued(team: Team) -> List<Text> {
  team.ann.send(Server.review.queue(team.project)).map(it => it.version.point.label())
}

test "a director accepts a second result, and the first stays in the record" {
  play(() => {
    team = disagreeing_team()
    team.dee.send(team.decision(500, 500, 1, :accepted))
    expect team.record(500, 500) == ["Ann: Empty, Replaced", "Bo: Finds, On the map"]
    expect team.history(500, 500).entries[1].rulings.map(it => it.director) == ["Dee"]
    expect queued(team).is_empty()
  })
}

test "a second result waits however long it takes, and the longest wait is first" {
  play(() => {
    team = disagreeing_team()
    wait(1h)
    for _ in 0..2 { _ = team.ann.send(team.report(460, 460, :empty)) }
    _ = team.ann.send(team.report(470, 460, :empty))
    wait(100h)
    expect queued(team) == ["N500 E500", "N460 E460"]
    expect team.record(500, 500) == ["Ann: Empty, On the map", "Bo: Finds, Waiting"]
  })
}

test "a digger can't decide, even on their own report" {
  play(() => {
    team = disagreeing_team()
    for verdict in Verdict.all {
      expect team.bo.send(team.decision(500, 500, 1, verdict)) fails e and e.kind is :forbidden
    }
  })
}

test "a decision is refused if another result has come in since the director looked" {
  play(() => {
    team = disagreeing_team()
    accepting = team.decision(500, 500, 1, :accepted)
    _ = team.ann.send(team.report(500, 500, :undiggable))
    expect team.dee.send(accepting) fails e and e.message.contains("has changed since you saw it")
  })
}

test "of two directors who decide at once, only one does" {
  play(() => {
    team = disagreeing_team()
    directors = [copy team.dee, invited("Eve", :director).0]
    simulate(only: [], () => {
      decisions = [team.decision(500, 500, 1, :accepted), team.decision(500, 500, 1, :rejected)]
      is_saved = tasks.map_index(2, i => directors[i].post_call(decisions[i]).status() < 300)
      expect is_saved[0] != is_saved[1]
      expect team.history(500, 500).entries[1].standing
        == if is_saved[0] { :counts } else { :rejected }
    })
  })
}

test "striking out takes a reason, and never lets a waiting result in" {
  play(() => {
    team = disagreeing_team()
    expect team.dee.send(team.decision(500, 500, 0, :struck_out)) fails e
      and e.message == "Accept or reject the waiting results for this hole first."

    team.dee.send(team.decision(500, 500, 1, :rejected))
    expect team.dee.send(team.decision(500, 500, 0, :struck_out, reason: " ")) fails e
      and e.message == "Say why, for the record."

    team.dee.send(team.decision(500, 500, 0, :struck_out))
    expect team.record(500, 500) == ["Ann: Empty, Struck out", "Bo: Finds, Rejected"]
  })
}

// ## Through the page

test "a director compares the results and uses one, while the digger watches" with test_tabs {
  play(() => {
    team = disagreeing_team()
    address = team.address("/review")
    (office, field) = (team.dee.open_tab(address), team.bo.open_tab(address, browser: "phone"))
    expect field.texts(css(".record strong")) == ["Empty", "Finds"]
    expect field.texts(css(".record .badge")) == ["On the map", "Waiting"]
    expect field.texts(css("nav .badge")) == ["1"] and not field.is_visible("Use this result")
    expect office.texts(css("figcaption"))
      == ["With this result: no finds, 0 to dig", "With this result: 1 site, 1 open, 4 to dig"]

    office.click("Use this result")
    expect becomes_true(5s, () => field.is_visible("No results are waiting."))
    expect team.record(500, 500) == ["Ann: Empty, Replaced", "Bo: Finds, On the map"]
  })
}

test "a director is stopped once if a third result arrives under their eyes" with test_tabs {
  play(() => {
    team = disagreeing_team()
    tab = team.dee.open_tab(team.address("/review"))
    team.dig([(500, 500, :undiggable)])
    wait(5s)
    tab.click(in_row("Can't dig", "Reject it"))
    expect tab.has_text(css("body"), "has changed since")
    tab.click(in_row("Can't dig", "Reject it"))
    expect tab.texts(css(".record .badge")) == ["On the map", "Waiting", "Rejected"]
  })
}

test "a director strikes out a result from the map, and the hole can be dug again" with test_tabs {
  play(() => {
    team = mill_creek()
    team.dig([(500, 500, :finds)])
    address = team.hole_address(500, 500)
    expect not team.ann.open_tab(address, browser: "phone").is_visible("Strike out…")

    tab = team.dee.open_tab(address)
    tab.click("Strike out…")
    tab.click("Strike it out")
    expect tab.is_visible("Say why, for the record.")
    tab.type("Reason", "Wrong flag")
    tab.click("Strike it out")
    expect tab.has_text(css(".ruling"), "Struck out by Dee")
      and tab.has_text(css(".ruling"), "Wrong flag")
    expect tab.count(css(".outline")) == 0 and tab.is_visible("Report N500 E500")
  })
}

// Ann reports each of these holes as empty, and then as holding finds.
fn dispute(team: Team, disputed: [Point]) {
  for hole in disputed {
    team.dig([(hole.north, hole.east, :empty), (hole.north, hole.east, :finds)])
  }
}

test "a long queue is drawn a few holes at a time, and a director works through it all"
    with test_tabs {
  set_time_limit(2m)
  play(() => {
    team = mill_creek()
    disputed = small_plan().holes()[..24]
    dispute(team, disputed)
    tab = team.dee.open_tab(team.address("/review"))
    for hole in disputed.map(point => point.label()) {
      expect tab.texts(css("h3"))[0] == hole and 2 <= tab.count(css("figure")) <= 20
      tab.click(css(`section[aria-label="` + hole + `"] button`, text: "Use this result"))
      wait(1s)
    }

    expect tab.is_visible("No results are waiting.")
    expect team.dee.send(Server.boards.pooled(team.project)).count(:finds) == 24
  })
}

// Each picture of the sites is worked out from the whole map, and again whenever anyone reports.
test "no screen has more pictures to draw because more results are waiting" with test_tabs {
  set_time_limit(2m)
  play(() => {
    team = mill_creek()
    screen = each("/", "", "?north=540&east=460", "/review", "/log", "/crew", "/setup")
    address = if screen == "/" { "/" } else { team.address(screen) }
    var pictures = List<Int>()
    for holes in small_plan().holes()[..40].chunks(20) {
      dispute(team, holes)
      tab = team.dee.open_tab(address)
      pictures.push(tab.count(css(".limits")))
      tab.close()
    }

    expect pictures[1] <= pictures[0]
  })
}
