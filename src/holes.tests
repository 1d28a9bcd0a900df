import tasks
import test_tabs { css, role }
import server/scenarios { anonymous, becomes_true, kill, start, wait }
import ../share/finding { Outcome }
import ./account { joined }
import ./fieldwork { at, mill_creek }
import ./main { play }
import ./on_screen { drawn_as, send_form }

with scenarios

test "a second result waits, even a director's, and the first survives a restart" {
  play(() => {
    team = mill_creek()
    expect team.ann.send(team.report(500, 510, :empty)) == :counts
    expect team.bo.send(team.report(500, 510, :finds)) == :waiting
    expect team.dee.send(team.report(500, 510, :empty)) == :waiting
    expect team.bo.send(team.report(510, 500, :finds)) == :counts

    kill()
    start([])
    expect team.record(500, 510)
      == ["Ann: Empty, On the map", "Bo: Finds, Waiting", "Dee: Empty, Waiting"]
  })
}

test "of three people who report one hole at once, exactly one counts, and none is lost" {
  play(() => {
    team = mill_creek()
    simulate(only: [], () => {
      people = [copy team.ann, copy team.bo, copy team.dee]
      answers = tasks.map_index(3, i => people[i].send(team.report(500, 500, Outcome.all[i])))
      expect answers.count(it => it == :counts) == 1 and answers.count(it => it == :waiting) == 2

      entries = team.history(500, 500).entries
      expect entries.map(entry => entry.standing) == [:counts, :waiting, :waiting]
      expect answers[Int(entries[0].finding.outcome)] == :counts
    })
  })
}

test "a report that's sent again after a crash isn't taken for a second result" {
  play(() => {
    team = mill_creek()
    same_call = team.ann.with_header("idempotency-key", "first-hole")
    _ = simulate(() => same_call.post_call(team.report(500, 500, :finds)))
    expect same_call.send(team.report(500, 500, :finds)) == :counts
    expect team.record(500, 500) == ["Ann: Finds, On the map"]
  })
}

test "a hole has to be on the grid and inside the limits" {
  play(() => {
    team = mill_creek()
    expect team.ann.send(team.report(505, 500, :empty)) fails e
      and e.message == "N505 E500 isn't on the project's grid."
    expect team.ann.send(team.report(550, 500, :empty)) fails e
      and e.message == "N550 E500 is outside the project limits."
    expect team.ann.send(team.report(540, 460, :empty)) == :counts
  })
}

test "someone who isn't on the crew can't report a hole or read one" {
  play(() => {
    (team, mal) = (mill_creek(), joined("mal"))
    expect mal.send(team.report(500, 500, :empty)) fails e and e.kind is :not_found
    expect mal.send(Server.holes.history(team.project, at(500, 500))) fails e
      and e.kind is :not_found
    expect anonymous().send(team.report(500, 500, :empty)) fails e and e.kind is :signed_out
  })
}

// ## Through the page

test "a digger picks a hole on the map and reports it, and a mistake is explained" with test_tabs {
  play(() => {
    team = mill_creek()
    tab = team.ann.open_tab(team.address())
    tab.click("N510 E480: Not dug")
    tab.click(role(:radio, "Finds"))
    tab.type("Number of finds", "0")
    tab.type("Depth (cm)", "45")
    tab.type("Note", "Two flakes")
    tab.click("Report N510 E480")
    expect tab.is_visible("Enter a count from 1 to 9,999, or leave it blank.")

    tab.type("Number of finds", "2")
    tab.click("Report N510 E480")
    expect tab.is_visible("N510 E480 is on the map.") and tab.texts(css(".hole .count")) == ["2"]
    tab.click("N510 E480: Finds")
    expect tab.texts(css(".record strong")) == ["2 finds, dug to 45 cm"]
    expect tab.texts(css(".record .note")) == ["Two flakes"]
  })
}

test "a hole's panel says why it's needed, or how each of its sides stands" with test_tabs {
  play(() => {
    team = mill_creek()
    team.dig([(530, 470, :finds), (540, 470, :empty), (530, 480, :undiggable), (520, 470, :empty)])
    tab = team.bo.open_tab(team.hole_address(510, 470))
    expect tab.texts(css(".why")) == ["Dig this next, to test the south side of N530 E470."]

    tab.click("N530 E470: Finds")
    expect tab.texts(css(".sides dd")) == [
      "Meets the project limit",
      "Meets an undiggable hole",
      "Needs a second empty hole",
      "Dig the next hole",
    ]
  })
}

test "if someone else reports the hole first, the form stays, and its result waits" with test_tabs {
  play(() => {
    team = mill_creek()
    tab = team.bo.open_tab(team.hole_address(500, 500))
    tab.type("Note", "One sherd")
    team.dig([(500, 500, :empty)])
    expect becomes_true(5s, () => tab.has_text(css(".alert"), "already has a result"))
    expect tab.value("Note") == "One sherd"

    wait(1s)
    send_form(tab, "N500 E500", "Finds")
    expect tab.is_visible("N500 E500 already had a result, so yours is waiting for a director.")
    expect drawn_as(tab, "Empty, second result waiting") == ["N500 E500"]
  })
}

test "a bad connection doesn't turn one report into two" with test_tabs {
  play(() => {
    team = mill_creek()
    tab = team.ann.open_tab(team.hole_address(500, 500))
    tab.set_network(each(:lost_request(1), :lost_reply(1), :repeat(5s)))
    send_form(tab, "N500 E500", "Empty")
    wait(45s)
    expect team.record(500, 500) == ["Ann: Empty, On the map"]
  })
}

test "the form stays too if the hole's result was struck out after it was chosen" with test_tabs {
  play(() => {
    team = mill_creek()
    team.dig([(500, 500, :finds)])
    tab = team.bo.open_tab(team.hole_address(500, 500))
    team.dee.send(team.decision(500, 500, 0, :struck_out))
    expect becomes_true(5s, () => tab.is_visible("Report N500 E500"))
    tab.type("Note", "One sherd")

    team.dig([(500, 500, :empty)])
    expect becomes_true(5s, () => drawn_as(tab, "Empty") == ["N500 E500"])
    expect tab.is_visible("Report N500 E500") and tab.value("Note") == "One sherd"
  })
}
