// The proofs stop short of the drawing, so these scenes read each kind of outline back from it.
import test_tabs { BrowserTab, css }
import server/scenarios { becomes_true }
import ../share/method { Status }
import ../share/points { Metres }
import ./fieldwork { mill_creek, small_plan }
import ./main { play }
import ./on_screen { offered, statuses }

with scenarios, test_tabs

// Where the outline passes between holes with this status. N500 E500 is drawn at "40 40".
fn bends(tab: BrowserTab, within: Str, status: Status) -> List<Text> {
  edge = css("{within} .edge.{status.name}")
  if tab.count(edge) == 0 { return [] }
  path = tab.attribute(edge, "d") else panic("an edge has no path")
  path.split('Q').list()[1..].map(curve => curve.words().list()[..2].join(" ")).sorted()
}

fn site(number: Int) -> Text { `.outline[aria-label="Outline of site ` + "{number}" + `"]` }

test "an undiggable hole in the middle of a site has a blocked outline of its own" {
  play(() => {
    team = mill_creek()
    lines: List<Metres> = [490, 500, 510]
    for north in lines {
      for east in lines {
        team.dig([(north, east, if north == 500 and east == 500 { :undiggable } else { :finds })])
      }
    }

    tab = team.ann.open_tab(team.address())
    expect bends(tab, site(1), :blocked) == ["35 40", "40 35", "40 45", "45 40"]
    expect bends(tab, site(1), :to_dig).size == 12 and bends(tab, site(1), :closed).is_empty()
  })
}

test "a closed site doesn't hide a blocked one, on the map or on the project's card" {
  play(() => {
    team = mill_creek()
    team.dig_site()
    team.dig([(460, 460, :finds), (470, 460, :undiggable), (460, 470, :undiggable)])
    tab = team.ann.open_tab(team.address())
    expect tab.texts(css(".outlook"))
      == ["Nothing more can be dug, and the blocked edges stay open."]
    expect tab.texts(css(".site .badge.success")) == ["Closed"]
    expect tab.texts(css(".site .badge.danger")) == ["Open: can't be closed"]

    for address in [team.address(), "/"] {
      tab.visit(address)
      expect bends(tab, site(1), :closed) == ["35 40", "40 35", "40 45", "45 40"]
      expect bends(tab, site(2), :blocked) == ["-5 80", "0 75", "0 85", "5 80"]
      expect tab.count(css(".outline .edge")) == 2
    }

    expect tab.texts(css(".card p")) == ["12 holes reported · 2 sites, 1 open"]
  })
}

test "halving the spacing opens a closed site again, and the map follows the new grid" {
  play(() => {
    team = mill_creek()
    team.dig_site()
    tab = team.ann.open_tab(team.address())
    _ = team.dee.send(team.new_plan(small_plan(spacing: 5)))

    expect becomes_true(5s, () => statuses(tab) == ["Open: more to dig"])
    expect offered(tab) == ["N505 E500", "N500 E495", "N500 E505", "N495 E500"]
    expect tab.attribute("N500 E500: Finds", "transform") == "translate(80 80)"
    expect bends(tab, site(1), :to_dig) == ["75 80", "80 75", "80 85", "85 80"]
  })
}

test "a director is shown the edge that a second result would block" {
  play(() => {
    team = mill_creek()
    team.dig_site()
    team.dig([(500, 520, :undiggable)])
    tab = team.dee.open_tab(team.address("/review"))
    expect tab.texts(css("figcaption")) == [
      "With this result: 1 site, closed, 0 to dig",
      "With this result: 1 site, 1 open, 0 to dig",
    ]
    expect tab.count(css(".outline")) == 2 and bends(tab, ".outline", :blocked) == ["45 40"]
  })
}
