// These scenes read the map back from the page.
import test_tabs { BrowserTab, css }
import server/scenarios { becomes_true, wait }
import ../share/details { Details }
import ../share/finding { Finding }
import ../share/plan
import ../share/points { Bounds }
import ./fieldwork { at, mill_creek }
import ./main { play }
import ./on_screen { drawn_as, offered, statuses, tally }
import ./projects { Setup }
import ./holes

with scenarios, test_tabs

fn stroke(tab: BrowserTab, status: Str) -> Text? {
  edge = css(".outline .edge.{status}")
  if tab.count(edge) == 0 { none } else { tab.attribute(edge, "d") }
}

test "the map pools the crew's results, and marks where to dig" {
  play(() => {
    team = mill_creek()
    tab = team.bo.open_tab(team.address())
    expect tab.count(css(".hole")) == 81 and tab.count(css(".outline")) == 0

    team.dig([(510, 480, :finds), (520, 480, :empty), (510, 470, :undiggable)])
    expect becomes_true(5s, () => drawn_as(tab, "Can't dig") == ["N510 E470"])
    expect drawn_as(tab, "Finds") == ["N510 E480"] and drawn_as(tab, "Empty") == ["N520 E480"]
    expect drawn_as(tab, "Dig next") == ["N530 E480", "N510 E490", "N500 E480"]
    expect drawn_as(tab, "Likely after that") == ["N510 E500", "N490 E480"]

    symbols = [
      ("N510 E480", "finds"), ("N520 E480", "hollow"), ("N510 E470", "undiggable"),
      ("N530 E480", "next"), ("N510 E500", "later"),
    ]
    for (hole, symbol) in symbols {
      expect tab.count(css(`.hole[aria-label^="` + hole + `"] .` + symbol)) == 1
    }
  })
}

test "north is up, and each side of the outline is drawn as closed, open or blocked" {
  play(() => {
    team = mill_creek()
    team.dig([(510, 470, :finds), (520, 470, :empty), (530, 470, :empty), (510, 460, :empty)])
    tab = team.bo.open_tab(team.address())

    // The hole is one spacing from the west limit, and three from the north one.
    expect tab.attribute("N510 E470: Finds", "transform") == "translate(10 30)"
    expect stroke(tab, "closed") == "M7.5 27.5 Q10 25 12.5 27.5"
    expect stroke(tab, "to_dig") == "M12.5 27.5 Q15 30 12.5 32.5 Q10 35 7.5 32.5"
    expect stroke(tab, "blocked") == "M7.5 32.5 Q5 30 7.5 27.5"
    expect tab.attribute(css(".limits"), "points") == "0 80, 0 0, 80 0, 80 80"
    expect tab.texts(css(".eastings span")).first() == "E460"
    expect tab.texts(css(".scale")) == ["10 m"]

    tab.click("N510 E470: Finds")
    ring = css(".chosen")
    expect tab.attribute(ring, "cx") == "10" and tab.attribute(ring, "cy") == "30"
  })
}

test "the plan under Setup, which doesn't zoom, has its coordinates in its own margins" {
  play(() => {
    team = mill_creek()
    tab = team.dee.open_tab(team.address("/setup"))
    expect tab.texts(css(".easting")).first() == "E460" and tab.texts(css(".scale")) == ["10 m"]
    expect tab.attribute(css(".northing", text: "N510"), "transform")?.contains(" 30)") == true
  })
}

test "a second result is flagged, but changes the map only once it's accepted" {
  play(() => {
    team = mill_creek()
    team.dig([(500, 500, :empty), (500, 500, :finds)])
    tab = team.bo.open_tab(team.address())
    expect drawn_as(tab, "Empty, second result waiting") == ["N500 E500"]
    expect drawn_as(tab, "Dig next").is_empty() and tab.count(css(".outline")) == 0

    team.dee.send(team.decision(500, 500, 1, :accepted))
    expect becomes_true(5s, () => drawn_as(tab, "Finds") == ["N500 E500"])
    expect drawn_as(tab, "Dig next").size == 4 and tab.count(css(".outline")) == 1
  })
}

// ## The panel beside the map

test "a site closes with its last empty hole, and is in doubt while a second result waits" {
  play(() => {
    team = mill_creek()
    team.dig_site(undug: [at(500, 520)])
    tab = team.bo.open_tab(team.address())
    expect tally(tab) == "1 7 0 1"
    expect offered(tab) == ["N500 E520"]
    expect statuses(tab) == ["Open: more to dig"]

    team.dig([(500, 520, :empty), (460, 460, :empty), (460, 460, :finds)])
    expect becomes_true(5s, () => drawn_as(tab, "Empty, second result waiting").size == 1)
    expect statuses(tab) == ["Closed"] and tab.count(css(".site .warning")) == 0
    expect tab.texts(css(".outlook")) == ["Nothing is left to dig. Every site is closed."]

    team.dig([(500, 520, :finds)])
    expect becomes_true(5s, () => tab.has_text(css(".site .warning"), "this may change"))
  })
}

test "a site whose last hole can't be dug stays open, and says why" {
  play(() => {
    team = mill_creek()
    team.dig_site(undug: [at(500, 520)])
    team.dig([(500, 520, :undiggable)])
    tab = team.bo.open_tab(team.address())
    expect tally(tab) == "1 7 1 0"
    expect statuses(tab) == ["Open: can't be closed"]
    expect tab.texts(css(".site li")) == ["N500 E500, east: meets an undiggable hole"]
    expect tab.has_text(css(".outlook"), "the blocked edges stay open")
  })
}

test "each site has its own size and count of finds" {
  play(() => {
    team = mill_creek()
    for (point, count) in [(at(540, 540), 7), (at(460, 460), 3), (at(460, 470), 2)] {
      _ = team.ann.send(Server.holes.report(team.project, point, Finding {
        outcome: :finds,
        count,
      }))

      wait(1m)
    }

    team.dig([(460, 480, :finds)])
    tab = team.bo.open_tab(team.address())
    expect tab.texts(css(".site p")) == [
      "1 hole with finds · 10 m N–S by 10 m E–W · 7 finds",
      "3 holes with finds · 10 m N–S by 30 m E–W · over 5 finds",
    ]

    // Site 1 has two sides inside the limits, and site 2 has four. Each needs two empty holes.
    expect tab.texts(css(".outlook"))
      == ["12 holes left if there are no more finds, starting with:"]
    expect tab.count(css(".holes button")) == 6
  })
}

test "a hole can be found by its coordinates" {
  play(() => {
    team = mill_creek()
    tab = team.bo.open_tab(team.address())
    tab.type("North", "505")
    tab.type("East", "470")
    tab.click("Go")
    expect tab.is_visible("N505 E470 isn't on the project's grid.")
    tab.type("North", "510")
    tab.click("Go")
    expect tab.is_visible("Report N510 E470")
  })
}

test "an address that names no hole of the project opens the map with none chosen" {
  play(() => {
    team = mill_creek()
    team.dig([(500, 500, :finds)])
    query = each("?north=505&east=500", "?north=550&east=500", "?north=500")
    tab = team.ann.open_tab(team.address(query))
    expect tab.count(css(".hole-panel, .chosen")) == 0
    expect offered(tab) == ["N510 E500", "N500 E490", "N500 E510", "N490 E500"]
  })
}

test "a large grid opens on its finds, and moves to a hole that's asked for" {
  play(() => {
    team = mill_creek()
    wide = plan.rectangle(Bounds { south: 0, north: 100, west: 0, east: 900 }, 10)
    id = team.dee.send(Server.projects.create(Setup {
      details: Details { name: "Road" },
      plan: wide,
    }))

    _ = team.dee.send(Server.holes.report(id, at(50, 700), Finding { outcome: :finds }))
    tab = team.dee.open_tab("/projects/{id}")
    expect is_in_middle(tab, "N50 E700: Finds")

    tab.type("North", "50")
    tab.type("East", "200")
    tab.click("Go")
    expect becomes_true(2s, () => is_in_middle(tab, "N50 E200: Not dug"))
  })
}

// Whether the hole is in the middle of the frame, and large enough to press.
fn is_in_middle(tab: BrowserTab, label: Str) -> Bool {
  (frame, target) = (tab.bounding_box(css(".frame")), tab.bounding_box(label))
  target.width > 24.0 and target.x < frame.x + frame.width / 2.0 < target.x + target.width
}

test "every screen fits a phone" {
  play(() => {
    team = mill_creek()
    team.dig([(500, 500, :finds), (500, 500, :empty)])
    tab = team.dee.open_tab("/")
    tab.resize(360, 740)
    for screen in ["", "?north=500&east=500", "/review", "/log", "/crew", "/setup"] {
      tab.visit(team.address(screen))
      expect tab.is_visible("Mill Creek") and not tab.overflows_horizontally(css("html"))
    }
  })
}
