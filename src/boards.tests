// These scenes read the map back from the page.
import test_tabs { BrowserTab, css }
import server/scenarios { becomes_true, wait }
import ../share/details { Details }
import ../share/finding { Finding }
import ../share/points { Direction }
import ./fieldwork { at, mill_creek, mill_creek_with_offsets }
import ./holes
import ./main { play }
import ./on_screen { drawn_as, offered }
import ./projects { Setup }

with scenarios, test_tabs

fn stroke(tab: BrowserTab, status: Str) -> Text? {
  edge = css(".outline .edge.{status}")
  if tab.count(edge) == 0 { none } else { tab.attribute(edge, "d") }
}

test "the map pools the crew's results, and marks where to dig" {
  play(() => {
    team = mill_creek()
    tab = team.bo.open_tab(team.address())
    expect tab.count(css(".hole")) == 81 and tab.count(css(".outline")) == 0

    team.dig([(510, 480, :finds), (520, 480, :empty), (510, 470, :undiggable)])
    expect becomes_true(5s, () => drawn_as(tab, "Can't dig") == ["N510 E470"])
    expect drawn_as(tab, "Finds") == ["N510 E480"] and drawn_as(tab, "Empty") == ["N520 E480"]
    expect drawn_as(tab, "Dig next") == ["N530 E480", "N510 E490", "N500 E480"]
    expect drawn_as(tab, "Likely after that") == ["N510 E500", "N490 E480"]

    symbols = [
      ("N510 E480", "finds"), ("N520 E480", "hollow"), ("N510 E470", "undiggable"),
      ("N530 E480", "next"), ("N510 E500", "later"),
    ]
    for (hole, symbol) in symbols {
      expect tab.count(css(`.hole[aria-label^="` + hole + `"] .` + symbol)) == 1
    }
  })
}

test "north is up, and each side of the outline is drawn as closed, open or blocked" {
  play(() => {
    team = mill_creek()
    team.dig([(510, 470, :finds), (520, 470, :empty), (530, 470, :empty), (510, 460, :empty)])
    tab = team.bo.open_tab(team.address())

    // The hole is one spacing from the west limit, and three from the north one.
    expect tab.attribute("N510 E470: Finds", "transform") == "translate(10 30)"
    expect stroke(tab, "closed") == "M7.5 27.5 Q10 25 12.5 27.5"
    expect stroke(tab, "to_dig") == "M12.5 27.5 Q15 30 12.5 32.5 Q10 35 7.5 32.5"
    expect stroke(tab, "blocked") == "M7.5 32.5 Q5 30 7.5 27.5"
    expect tab.attribute(css(".limits"), "points") == "0 80, 0 0, 80 0, 80 80"
    expect tab.texts(css(".eastings span")).first() == "E460"
    expect tab.texts(css(".scale")) == ["10 m"]

    tab.click("N510 E470: Finds")
    ring = css(".chosen")
    expect tab.attribute(ring, "cx") == "10" and tab.attribute(ring, "cy") == "30"
  })
}

test "the plan under Setup, which doesn't zoom, has its coordinates in its own margins" {
  play(() => {
    team = mill_creek()
    tab = team.dee.open_tab(team.address("/setup"))
    expect tab.texts(css(".easting")).first() == "E460" and tab.texts(css(".scale")) == ["10 m"]
    expect tab.attribute(css(".northing", text: "N510"), "transform")?.contains(" 30)") == true
  })
}

test "a second result is flagged, but changes the map only once it's accepted" {
  play(() => {
    team = mill_creek()
    team.dig([(500, 500, :empty), (500, 500, :finds)])
    tab = team.bo.open_tab(team.address())
    expect drawn_as(tab, "Empty, second result waiting") == ["N500 E500"]
    expect drawn_as(tab, "Dig next").is_empty() and tab.count(css(".outline")) == 0

    team.dee.send(team.decision(500, 500, 1, :accepted))
    expect becomes_true(5s, () => drawn_as(tab, "Finds") == ["N500 E500"])
    expect drawn_as(tab, "Dig next").size == 4 and tab.count(css(".outline")) == 1
  })
}

// ## Offsets

test "an offset result is drawn at its grid point, and points to where it was dug" {
  play(() => {
    (team, direction) = (mill_creek_with_offsets(), each(Direction.all))
    _ = team.ann.send(team.report_offset(510, 500, :empty, 2, direction))
    team.dig([(520, 500, :empty)])
    tab = team.bo.open_tab(team.address(), browser: "phone")
    expect tab.attribute("N510 E500: Empty, 2 m {direction.name}", "transform")
      == "translate(40 30)"
    expect tab.count(css(".hole .pointer")) == 1

    // The pointer is clear of the symbol, on the side that it names.
    (symbol, pointer) = (
      tab.bounding_box(css(".hole:has(.pointer) .hollow")),
      tab.bounding_box(css(".hole .pointer")),
    )
    sides = [
      pointer.y + pointer.height < symbol.y,
      pointer.x > symbol.x + symbol.width,
      pointer.y > symbol.y + symbol.height,
      pointer.x + pointer.width < symbol.x,
    ]
    expect sides.count(it => it) == 1 and sides[Int(direction)]
  })
}

test "a hole that's asked for as an offset has its own mark, on the map and in a preview" {
  play(() => {
    team = mill_creek_with_offsets()
    team.dig_site(undug: [at(510, 500), at(520, 500)])
    team.dig([(510, 500, :undiggable), (460, 460, :undiggable)])
    tab = team.bo.open_tab(team.address(), browser: "phone")
    expect drawn_as(tab, "Dig an offset") == ["N510 E500"] and tab.count(css(".hole .offset")) == 1
    expect drawn_as(tab, "Can't dig") == ["N460 E460"] and drawn_as(tab, "Dig next").is_empty()

    _ = team.bo.send(team.report_offset(510, 500, :empty, 1.5, :west))
    expect becomes_true(5s, () => tab.is_visible("N510 E500: Dig an offset, second result waiting"))
    expect tab.count(css(".hole .pointer")) == 0

    tab.visit(team.address("/review"))
    for (standing, marks) in [("counts", [1, 0]), ("waiting", [0, 1])] {
      expect ["offset", "pointer"].map(mark => tab.count(css(".{standing} figure .{mark}")))
        == marks
    }
  })
}

test "the legend explains both marks, where offsets are allowed" {
  play(() => {
    team = mill_creek()
    tab = team.bo.open_tab(team.address(), browser: "phone")
    before = tab.texts(css(".legend li"))
    team.set_largest_offset(3)
    wait(5s)
    expect tab.texts(css(".legend li")).filter(it => not before.has(it))
      == ["Dig an offset", "Offset, dug this way"]
    expect tab.count(css(".legend .offset")) == 1 and tab.count(css(".legend .pointer")) == 1
  })
}

// ## How the map opens

test "an address that names no hole of the project opens the map with none chosen" {
  play(() => {
    team = mill_creek()
    team.dig([(500, 500, :finds)])
    query = each("?north=505&east=500", "?north=550&east=500", "?north=500")
    tab = team.ann.open_tab(team.address(query))
    expect tab.count(css(".hole-panel, .chosen")) == 0
    expect offered(tab) == ["N510 E500", "N500 E490", "N500 E510", "N490 E500"]
  })
}

test "a large grid opens on its finds, and moves to a hole that's asked for" {
  play(() => {
    team = mill_creek()
    wide = plan.rectangle(Bounds { south: 0, north: 100, west: 0, east: 900 }, 10)
    id = team.dee.send(Server.projects.create(Setup {
      details: Details { name: "Road" },
      plan: wide,
    }))

    _ = team.dee.send(Server.holes.report(id, at(50, 700), Finding { outcome: :finds }))
    tab = team.dee.open_tab("/projects/{id}")
    expect is_in_middle(tab, "N50 E700: Finds")

    tab.type("North", "50")
    tab.type("East", "200")
    tab.click("Go")
    expect becomes_true(2s, () => is_in_middle(tab, "N50 E200: Not dug"))
  })
}

// Whether the hole is in the middle of the frame, and large enough to press.
fn is_in_middle(tab: BrowserTab, label: Str) -> Bool {
  (frame, target) = (tab.bounding_box(css(".frame")), tab.bounding_box(label))
  target.width > 24.0 and target.x < frame.x + frame.width / 2.0 < target.x + target.width
}

test "every screen fits a phone" {
  play(() => {
    team = mill_creek()
    team.dig([(500, 500, :finds), (500, 500, :empty)])
    tab = team.dee.open_tab("/")
    tab.resize(360, 740)
    for screen in ["", "?north=500&east=500", "/review", "/log", "/crew", "/setup"] {
      tab.visit(team.address(screen))
      expect tab.is_visible("Mill Creek") and not tab.overflows_horizontally(css("html"))
    }
  })
}
