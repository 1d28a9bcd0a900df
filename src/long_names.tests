// Holes' names are long on a grid in UTM coordinates, and have to fit wherever they're listed.
import test_tabs { BrowserTab, css, role }
import server/scenarios { wait }
import ../share/plan { Plan }
import ../share/points { Bounds, Metres }
import ./fieldwork { Team, at, mill_creek }
import ./main { play }

with scenarios, test_tabs

// The holes are 7.5 m apart. The sixth each way has finds, and the next one north can't be dug.
fn site_from(south: Metres, west: Metres) -> Team {
  team = mill_creek()
  square = plan.rectangle(Bounds { south, north: south + 90, west, east: west + 90 }, 7.5)
  _ = team.dee.send(team.new_plan(Plan { ..square, largest_offset: 3 }))
  team.dig([(south + 37.5, west + 37.5, :finds), (south + 45, west + 37.5, :undiggable)])
  team
}

fn fill_in(tab: BrowserTab, button: Str) {
  tab.click(button)
  tab.click(role(:radio, "Empty"))
  tab.click("Close")
  wait(1s)
}

fn spills(tab: BrowserTab) -> Bool {
  tab.overflows_horizontally(css("button")) or tab.overflows_horizontally(css("html, aside"))
}

test "each name under Dig next and Not sent yet is inside its own button" {
  play(() => {
    team = site_from(4_512_300, 654_300)
    tab = team.ann.open_tab("/projects/{team.project}")
    tab.resize(each(320, 390, 1280), 800)
    offered: List<Text> = [
      "N4512345 E654337.5 offset",
      "N4512337.5 E654330",
      "N4512337.5 E654345",
      "N4512330 E654337.5",
    ]
    expect tab.texts(css(".holes button")) == offered and not spills(tab)

    for button in offered { fill_in(tab, button) }
    expect tab.count(css(".unsent button")) == 4 and not spills(tab)
  })
}
