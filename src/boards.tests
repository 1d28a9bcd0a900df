// These scenes read the map back from the page.
import test_tabs { BrowserTab, css }
import server/scenarios { becomes_true }
import ./fieldwork { mill_creek }
import ./main { play }

with scenarios, test_tabs

// The holes that the map draws with this label, from the north-west to the south-east.
pub fn drawn_as(tab: BrowserTab, label: Str) -> List<Text> {
  var found = List<Text>()
  for north in reverse 46..=54 {
    for east in 46..=54 {
      hole = "N{north}0 E{east}0"
      if tab.count(css(`.hole[aria-label="` + "{hole}: {label}" + `"]`)) == 1 { found.push(hole) }
    }
  }

  found
}

fn stroke(tab: BrowserTab, status: Str) -> Text? {
  edge = css(".outline .edge.{status}")
  if tab.count(edge) == 0 { none } else { tab.attribute(edge, "d") }
}

test "the map pools the crew's results, and marks where to dig" {
  play(() => {
    team = mill_creek()
    tab = team.bo.open_tab("/projects/{team.project}")
    expect tab.count(css(".hole")) == 81 and tab.count(css(".outline")) == 0

    team.dig([(510, 480, :finds), (520, 480, :empty), (510, 470, :undiggable)])
    expect becomes_true(5s, () => drawn_as(tab, "Can't dig") == ["N510 E470"])
    expect drawn_as(tab, "Finds") == ["N510 E480"] and drawn_as(tab, "Empty") == ["N520 E480"]
    expect drawn_as(tab, "Dig next") == ["N530 E480", "N510 E490", "N500 E480"]
    expect drawn_as(tab, "Likely after that") == ["N510 E500", "N490 E480"]
  })
}

test "north is up, and each side of the outline is drawn as closed, open or blocked" {
  play(() => {
    team = mill_creek()
    team.dig([(510, 470, :finds), (520, 470, :empty), (530, 470, :empty), (510, 460, :empty)])
    tab = team.bo.open_tab("/projects/{team.project}")

    // The hole is one spacing from the west limit, and three from the north one.
    expect tab.attribute("N510 E470: Finds", "transform") == "translate(10 30)"
    expect stroke(tab, "closed") == "M7.5 27.5 Q10 25 12.5 27.5"
    expect stroke(tab, "to_dig") == "M12.5 27.5 Q15 30 12.5 32.5 Q10 35 7.5 32.5"
    expect stroke(tab, "blocked") == "M7.5 32.5 Q5 30 7.5 27.5"
    expect tab.attribute(css(".limits"), "points") == "0 80, 0 0, 80 0, 80 80"
    expect tab.texts(css(".easting")).first() == "E460" and tab.texts(css(".scale")) == ["10 m"]
  })
}

test "a second result is flagged, but changes the map only once it's accepted" {
  play(() => {
    team = mill_creek()
    team.dig([(500, 500, :empty), (500, 500, :finds)])
    tab = team.bo.open_tab("/projects/{team.project}")
    expect drawn_as(tab, "Empty, second result waiting") == ["N500 E500"]
    expect drawn_as(tab, "Dig next").is_empty() and tab.count(css(".outline")) == 0

    team.dee.send(team.decision(500, 500, 1, :accepted))
    expect becomes_true(5s, () => drawn_as(tab, "Finds") == ["N500 E500"])
    expect drawn_as(tab, "Dig next").size == 4 and tab.count(css(".outline")) == 1
  })
}
