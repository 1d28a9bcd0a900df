// The panel beside the map while no hole is chosen: the tally, the holes to dig and the sites'
// cards.
import test_tabs { css }
import server/scenarios { becomes_true, wait }
import ../share/finding { Finding }
import ../share/points { Metres }
import ./fieldwork { at, mill_creek, mill_creek_with_offsets, practice_team }
import ./holes
import ./main { play }
import ./on_screen { drawn_as, offered, statuses, tally }

with scenarios, test_tabs

test "a site closes with its last empty hole, and is in doubt while a second result waits" {
  play(() => {
    team = mill_creek()
    team.dig_site(undug: [at(500, 520)])
    tab = team.bo.open_tab(team.address())
    expect tally(tab) == "1 7 0 1"
    expect offered(tab) == ["N500 E520"]
    expect statuses(tab) == ["Open: more to dig"]

    team.dig([(500, 520, :empty), (460, 460, :empty), (460, 460, :finds)])
    expect becomes_true(5s, () => drawn_as(tab, "Empty, second result waiting").size == 1)
    expect statuses(tab) == ["Closed"] and tab.count(css(".site .warning")) == 0
    expect tab.texts(css(".outlook")) == ["Nothing is left to dig. Every site is closed."]

    team.dig([(500, 520, :finds)])
    expect becomes_true(5s, () => tab.has_text(css(".site .warning"), "this may change"))
  })
}

test "a site whose last hole can't be dug stays open, and says why" {
  play(() => {
    team = mill_creek()
    team.dig_site(undug: [at(500, 520)])
    team.dig([(500, 520, :undiggable)])
    tab = team.bo.open_tab(team.address())
    expect tally(tab) == "1 7 1 0"
    expect statuses(tab) == ["Open: can't be closed"]
    expect tab.texts(css(".site li")) == ["N500 E500, east: meets an undiggable hole"]
    expect tab.has_text(css(".outlook"), "the blocked edges stay open")
  })
}

test "each site has its own size and count of finds" {
  play(() => {
    team = mill_creek()
    for (point, count) in [(at(540, 540), 7), (at(460, 460), 3), (at(460, 470), 2)] {
      _ = team.ann.send(Server.holes.report(team.project, point, Finding {
        outcome: :finds,
        count,
      }))

      wait(1m)
    }

    team.dig([(460, 480, :finds)])
    tab = team.bo.open_tab(team.address())
    expect tab.texts(css(".site p")) == [
      "1 hole with finds · 10 m N–S by 10 m E–W · 7 finds",
      "3 holes with finds · 10 m N–S by 30 m E–W · over 5 finds",
    ]

    // Site 1 has two sides inside the limits, and site 2 has four. Each needs two empty holes.
    expect tab.texts(css(".outlook"))
      == ["12 holes left if there are no more finds, starting with:"]
    expect tab.count(css(".holes button")) == 6
  })
}

test "a hole can be found by its coordinates" {
  play(() => {
    team = mill_creek()
    tab = team.bo.open_tab(team.address())
    tab.type("North", "505")
    tab.type("East", "470")
    tab.click("Go")
    expect tab.is_visible("N505 E470 isn't on the project's grid.")
    tab.type("North", "510")
    tab.click("Go")
    expect tab.is_visible("Report N510 E470")
  })
}

// ## Offsets

test "an offset at a hole with no result counts at once, and closes a site" {
  play(() => {
    team = mill_creek_with_offsets()
    team.dig_site(undug: [at(510, 500), at(520, 500)])
    expect team.ann.send(team.report_offset(510, 500, :empty, 2, :east)) == :counts
    expect team.ann.send(team.report(520, 500, :empty)) == :counts
    tab = team.bo.open_tab(team.address(), browser: "phone")
    expect statuses(tab) == ["Closed"] and tally(tab) == "1 8 0 0"
  })
}

test "once there's no room for an offset, a site can't be closed, even with a larger one" {
  play(() => {
    (team, is_ticked_at_first) = (mill_creek_with_offsets(), each(false, true))
    team.dig_site(undug: [at(510, 500), at(520, 500)])
    if not is_ticked_at_first { team.dig([(510, 500, :undiggable)]) }
    expect team.ann.send(team.report_no_room(510, 500))
      == if is_ticked_at_first { :counts } else { :waiting }
    tab = team.bo.open_tab(team.address(), browser: "phone")
    if not is_ticked_at_first {
      expect statuses(tab) == ["Open: more to dig"]
      office = team.dee.open_tab(team.address("/review"))
      expect office.texts(css("figcaption")) == [
        "With this result: 1 site, 1 open, 1 to dig",
        "With this result: 1 site, 1 open, 0 to dig",
      ]
      office.click("Use this result")
    }

    for largest in [4, 0] {
      wait(5s)
      expect statuses(tab) == ["Open: can't be closed"] and tally(tab) == "1 6 1 0"
      team.set_largest_offset(Metres.units(largest * 10))
    }

    wait(5s)
    expect tab.texts(css(".site li")) == ["N500 E500, north: meets an undiggable hole"]
  })
}

test "finds at an offset join two sites by their grid point, until they're struck out" {
  play(() => {
    team = mill_creek_with_offsets()
    team.dig([(500, 490, :finds), (500, 510, :finds), (500, 500, :undiggable)])
    tab = team.bo.open_tab(team.address(), browser: "phone")
    expect tab.texts(css(".site h2")) == ["Site 1", "Site 2"] and tally(tab) == "2 0 1 7"
    expect offered(tab).count(it => it.starts_with("N500 E500")) == 1

    expect team.ann.send(team.report_offset(500, 500, :finds, 2, :north)) == :waiting
    team.dee.send(team.decision(500, 500, 1, :accepted))
    expect becomes_true(5s, () => tally(tab) == "3 0 0 8")
    expect tab.texts(css(".site h2")) == ["Site 1"]
    expect tab.texts(css(".site p")) == ["3 holes with finds · 10 m N–S by 30 m E–W"]

    team.dee.send(team.decision(500, 500, 1, :struck_out))
    expect becomes_true(5s, () => tally(tab) == "2 0 0 7")
    expect tab.texts(css(".site h2")) == ["Site 1", "Site 2"]
    expect offered(tab).has("N500 E500") and tab.is_visible("N500 E500: Dig next")
  })
}

test "a practice project gains two offsets once they're allowed" {
  play(() => {
    team = practice_team()
    tab = team.bo.open_tab(team.address(), browser: "phone")
    sizes = tab.texts(css(".site p"))
    expect tally(tab) == "16 31 2 11"

    team.set_largest_offset(3)
    expect becomes_true(5s, () => tally(tab) == "16 31 2 13")
    expect offered(tab).filter(it => it.ends_with("offset"))
      == ["N540 E550 offset", "N500 E600 offset"]
    expect tab.texts(css(".site p")) == sizes
    expect statuses(tab) == ["Open: more to dig", "Open: more to dig", "Closed"]
    expect tab.texts(css(`[aria-label="Site 1"] li`)).sorted()
      == ["N500 E590, south: meets the project limit", "N510 E580, south: meets the project limit"]
  })
}
