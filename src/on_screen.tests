// What the scenes share for reading the map's screen, and for filling in a hole's form.
import test_tabs { BrowserTab, css, role }

// The holes that the map draws with this label, from the north-west to the south-east.
pub fn drawn_as(tab: BrowserTab, label: Str) -> List<Text> {
  var found = List<Text>()
  for north in reverse 46..=54 {
    for east in 46..=54 {
      hole = "N{north}0 E{east}0"
      if tab.count(css(`.hole[aria-label="` + "{hole}: {label}" + `"]`)) == 1 { found.push(hole) }
    }
  }

  found
}

// The holes with finds, the empty ones, those that can't be dug, and those to dig.
pub fn tally(tab: BrowserTab) -> Text { tab.texts(css(".tally dd")).join(" ") }

// How each site stands.
pub fn statuses(tab: BrowserTab) -> List<Text> { tab.texts(css(".site .badge")) }

// The holes under "Dig next", after any under "Not sent yet".
pub fn offered(tab: BrowserTab) -> List<Text> { tab.texts(css(".holes button")) }

pub const offset_box = "Dug at an offset"
pub const no_room_box = "No room for an offset either"

pub fn fill_in_offset(tab: BrowserTab, outcome: Str, distance: Str, direction: Str) {
  tab.click(role(:radio, outcome))
  tab.click(offset_box)
  tab.type("Direction", direction)
  tab.type("Distance (m)", distance)
}

pub fn send_form(tab: BrowserTab, hole: Str, outcome: Str) {
  tab.click(role(:radio, outcome))
  tab.click("Report {hole}")
}
