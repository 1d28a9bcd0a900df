// Where each site's name is written. `names_for` places it on the paper: off the other names, and
// out of the margins if it can, since those are for the coordinates. names.css then moves it clear
// of whatever lies over the frame, which depends on the screen.
import /share/sites { Site }
import ./paper { Paper, Position, cell }

// The room that a name takes on the paper.
data Box { left: F64, top: F64, right: F64, bottom: F64 }

// These are for the font size of 3.6 that names.css gives a phone, and have to change with it. The
// device chooses the font, so they allow for a wide one.
const letter_width = 2.1
const ascent = 3.4
const descent = 0.9

// Unless it's centred, the name ends at `at`.
pub data Name { key number: Int, at: Position, is_centred: Bool = true }

fn Name.text(self) -> Text { "Site {@number}" }

fn Name.width(self) -> F64 { letter_width * F64(@text().size) }

fn Name.box(self) -> Box {
  width = @width()
  right = if @is_centred { @at.x + width / 2.0 } else { @at.x }
  Box { left: right - width, top: @at.y - ascent, right, bottom: @at.y + descent }
}

fn Box.area_shared_with(self, other: Box) -> F64 {
  across = min(@right, other.right) - max(@left, other.left)
  down = min(@bottom, other.bottom) - max(@top, other.top)
  max(0.0, across) * max(0.0, down)
}

// names.css is told where the name's edges are, from the middle of the paper.
pub view SiteName(name: Name, sheet: Paper) {
  box = name.box()

  <text
    class="site-name"
    class.centred={name.is_centred}
    x={name.at.x}
    y={name.at.y}
    style.--left="{box.left - sheet.width() / 2.0}px"
    style.--right="{box.right - sheet.width() / 2.0}px"
    style.--top="{box.top - sheet.height() / 2.0}px"
    style.--bottom="{box.bottom - sheet.height() / 2.0}px"
  >
    {name.text()}
  </text>
}

pub fn names_for(sheet: Paper, found: [Site]) -> List<Name> {
  var names = List<Name>(), taken = List<Box>()

  // Those with the fewest places choose first, and the rest give way from west to east.
  for places in found.map(site => places_for(sheet, site)).sorted_by(it => (it.size, it[0].at.x)) {
    best = places.first_where(name => crowding(name.box(), taken) == 0.0)
      else places.min_by(name => crowding(name.box(), taken))
      else never
    taken.push(best.box())
    names.push(best)
  }

  names.sorted_by(name => name.number)
}

fn crowding(box: Box, taken: [Box]) -> F64 { taken.sum(other => box.area_shared_with(other)) }

// How far east and south of a hole a name is written, so that it's in the gap between two rows.
const to_north_west = Position { x: -0.25 * cell, y: -0.55 * cell }
const just_above = -0.49 * cell
const just_below = 0.72 * cell

// The places for a name, best first: north-west of the site's top row, just above that, and just
// below its bottom row or its top one.
fn places_for(sheet: Paper, site: Site) -> List<Name> {
  top = sheet.at(site.finds.min_by(point => (-point.north, point.east)) else panic("it has finds"))
  bottom = sheet.at(site.finds.min_by(point => (point.north, point.east)) else never)
  usual = Name {
    number: site.number,
    at: Position { x: top.x + to_north_west.x, y: top.y + to_north_west.y },
    is_centred: false,
  }

  half = min(usual.width(), sheet.width()) / 2.0
  beside = [(top, just_above), (bottom, just_below), (top, just_below)]
  centred = beside.map(((hole, down)) => Name {
    number: site.number,
    at: Position { x: hole.x.clamp(half, sheet.width() - half), y: hole.y + down },
  })

  places = (if usual.box().left >= 0.0 { [usual] + centred } else { centred }).filter(
    name => name.box().top >= 0.0 and name.box().bottom <= sheet.height()
  )
  if places.is_empty() { centred } else { places }
}
