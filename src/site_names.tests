// Where the map writes the sites' names, while the whole of it is shown.
import test_tabs { BoundingBox, BrowserTab, css }
import server/scenarios
import ./fieldwork { mill_creek }
import ./main { play }

with scenarios, test_tabs

fn is_inside(box: BoundingBox, outer: BoundingBox) -> Bool {
  outer.x <= box.x
    and outer.y <= box.y
    and box.x + box.width <= outer.x + outer.width
    and box.y + box.height <= outer.y + outer.height
}

fn distance(a: BoundingBox, b: BoundingBox) -> F64 {
  across = max(0.0, max(a.x - b.x - b.width, b.x - a.x - a.width))
  down = max(0.0, max(a.y - b.y - b.height, b.y - a.y - a.height))
  across.hypot(down)
}

fn expect_in_the_clear(tab: BrowserTab) {
  frame = tab.bounding_box(css(".lettering"))
  covers = tab.bounding_boxes(css(".eastings, .northings, .key, .frame button"))
  for name in tab.bounding_boxes(css(".site-name")) {
    expect is_inside(name, frame) and not covers.any(cover => cover.overlaps(name))
  }
}

// No name is written over another, and none is nearer to another site's outline than to its own.
fn expect_each_by_its_site(tab: BrowserTab) {
  (names, outlines) = (tab.bounding_boxes(css(".site-name")), tab.bounding_boxes(css(".outline")))
  for i, name in names {
    expect names.count(other => other.overlaps(name)) == 1
    own = distance(name, outlines[i])
    expect own < name.height and outlines.all(other => distance(name, other) >= own)
  }
}

test "sites on the limits have names that can be read, each beside its outline" {
  play(() => {
    team = mill_creek()
    team.dig([(500, 500, :finds), (540, 460, :finds), (480, 460, :finds)])
    team.dig([(540, 520, :finds), (460, 540, :finds)])
    tab = team.ann.open_tab("/projects/{team.project}")
    tab.resize(each(390, 1280), 800)
    expect tab.texts(css(".site-name")) == ["Site 1", "Site 2", "Site 3", "Site 4", "Site 5"]
    expect_in_the_clear(tab)
    expect_each_by_its_site(tab)
  })
}
