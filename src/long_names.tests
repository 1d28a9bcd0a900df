// Holes' names are long on a grid in UTM coordinates, and have to fit wherever they're listed.
import test_tabs { BrowserTab, css, open_blank_tab, role }
import server/scenarios { wait }
import ../share/plan { Plan }
import ../share/points { Bounds, Metres }
import ./fieldwork { Team, at, mill_creek }
import ./main { play }
import ./on_screen { offered }

with scenarios, test_tabs

// The holes are 7.5 m apart. The sixth each way has finds, and the next one north can't be dug.
fn site_from(south: Metres, west: Metres) -> Team {
  team = mill_creek()
  square = plan.rectangle(Bounds { south, north: south + 90, west, east: west + 90 }, 7.5)
  _ = team.dee.send(team.new_plan(Plan { ..square, largest_offset: 3 }))
  team.dig([(south + 37.5, west + 37.5, :finds), (south + 45, west + 37.5, :undiggable)])
  team
}

fn fill_in(tab: BrowserTab, button: Str) {
  tab.click(button)
  tab.click(role(:radio, "Empty"))
  tab.click("Close")
  wait(1s)
}

fn spills(tab: BrowserTab) -> Bool {
  tab.overflows_horizontally(css("button")) or tab.overflows_horizontally(css("html, aside"))
}

test "each name under Dig next and Not sent yet is inside its own button" {
  play(() => {
    team = site_from(4_512_300, 654_300)
    tab = team.ann.open_tab(team.address())
    tab.resize(each(320, 390, 1280), 800)
    names: List<Text> = [
      "N4512345 E654337.5 offset",
      "N4512337.5 E654330",
      "N4512337.5 E654345",
      "N4512330 E654337.5",
    ]
    expect offered(tab) == names and not spills(tab)

    for button in names { fill_in(tab, button) }
    expect tab.count(css(".unsent button")) == 4 and not spills(tab)
  })
}

// From the shortest names that a plan can have to the longest.
const origins: List<(Metres, Metres)> = [
  (-37.5, -37.5),
  (460, 460),
  (10_000, 2_000),
  (512_000, -74_000),
  (-9_999_999.9, -9_999_999.9),
]

test "a name of any length fits every button and screen that it's on" {
  set_time_limit(2m)
  play(() => {
    (south, west) = each(origins)
    (team, north, east) = (site_from(south, west), south + 37.5, west + 37.5)
    _ = team.ann.send(team.report_no_room(north, east + 7.5))
    team.dig([(north - 7.5, east, :undiggable), (north - 7.5, east, :empty)])
    team.dig([(north + 7.5, east + 7.5, :finds)])
    team.bo.send(team.take_hole(north, east - 7.5))
    open_blank_tab(browser: "phone").add_touch_screen()  // This makes the text larger.
    tab = team.dee.open_tab(team.address(), browser: "phone")
    fill_in(tab, "{at(north + 7.5, east).label()} offset")
    expect tab.count(css(".holes button")) == 4 and tab.count(css("li button.link")) == 4

    for screen in ["", "?north={north + 7.5}&east={east}", "/review", "/log"] {
      tab.visit(team.address(screen))
      for width in [320, 360, 390, 768, 1280] {
        tab.resize(width, 800)
        expect not spills(tab)
      }
    }
  })
}
