// Where the map writes the sites' names, while the whole of it is shown.
import random
import test_tabs { BoundingBox, BrowserTab, css }
import server/scenarios
import ../share/plan
import ../share/points { Bounds, Metres }
import ./fieldwork { mill_creek }
import ./main { play }

with scenarios, test_tabs

fn is_inside(box: BoundingBox, outer: BoundingBox) -> Bool {
  outer.x <= box.x
    and outer.y <= box.y
    and box.x + box.width <= outer.x + outer.width
    and box.y + box.height <= outer.y + outer.height
}

fn distance(a: BoundingBox, b: BoundingBox) -> F64 {
  across = max(0.0, max(a.x - b.x - b.width, b.x - a.x - a.width))
  down = max(0.0, max(a.y - b.y - b.height, b.y - a.y - a.height))
  across.hypot(down)
}

fn expect_in_the_clear(tab: BrowserTab) {
  frame = tab.bounding_box(css(".lettering"))
  covers = tab.bounding_boxes(css(".eastings, .northings, .key, .frame button"))
  for name in tab.bounding_boxes(css(".site-name")) {
    expect is_inside(name, frame) and not covers.any(cover => cover.overlaps(name))
  }
}

// No name is written over another, and none is nearer to another site's outline than to its own.
fn expect_each_by_its_site(tab: BrowserTab) {
  (names, outlines) = (tab.bounding_boxes(css(".site-name")), tab.bounding_boxes(css(".outline")))
  for i, name in names {
    expect names.count(other => other.overlaps(name)) == 1
    own = distance(name, outlines[i])
    expect own < name.height and outlines.all(other => distance(name, other) >= own)
  }
}

test "sites on the limits have names that can be read, each beside its outline" {
  play(() => {
    team = mill_creek()
    team.dig([(500, 500, :finds), (540, 460, :finds), (480, 460, :finds)])
    team.dig([(540, 520, :finds), (460, 540, :finds)])
    tab = team.ann.open_tab(team.address())
    tab.resize(each(390, 1280), 800)
    expect tab.texts(css(".site-name")) == ["Site 1", "Site 2", "Site 3", "Site 4", "Site 5"]
    expect_in_the_clear(tab)
    expect_each_by_its_site(tab)
  })
}

// Rows and columns of holes.
const shapes = [
  (1, 1), (1, 9), (9, 1), (3, 3), (9, 9), (9, 9), (8, 12), (14, 14), (24, 24), (60, 60), (4, 80),
  (80, 4),
]

// Half of the lines that this draws are on a limit, and many of the rest are near one.
fn any_line(count: Int, edit rng: random.Rng) -> Metres {
  inward = min(count - 1, [0, 0, 0, 1, 2, rng.below(count)][rng.below(6)])
  Metres(10) * if rng.chance(0.5) { inward } else { count - 1 - inward }
}

test "wherever its sites are, a whole map of any shape has their names in the clear" {
  set_time_limit(2m)
  play(() => {
    (team, seed) = (mill_creek(), each(0..shapes.size))
    (rows, columns) = shapes[seed]
    (north, east) = (max(Metres(10) * (rows - 1), 1), max(Metres(10) * (columns - 1), 1))
    _ = team.dee.send(team.new_plan(plan.rectangle(Bounds { south: 0, north, west: 0, east }, 10)))
    var rng = random.new(seed)
    for _ in 0..16 {
      team.dig([(any_line(rows, edit rng), any_line(columns, edit rng), :finds)])
    }

    tab = team.ann.open_tab(team.address())
    if tab.attribute("Show all", "aria-disabled") == "false" { tab.click("Show all") }
    for (width, height) in [(320, 640), (390, 800), (740, 360), (800, 1000), (1280, 800)] {
      tab.resize(width, height)
      expect_in_the_clear(tab)

      // Where holes are only a few pixels apart, the lettering and the buttons hide whole sites.
      if tab.bounding_box(css(`[aria-label^="N0 E0:"] .target`)).width > 20.0 {
        expect_each_by_its_site(tab)
      }
    }
  })
}
