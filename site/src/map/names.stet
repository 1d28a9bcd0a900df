// Where each site's name is written. The margins are for the coordinates, so a name keeps out of
// them if it can, and off the other names.
import /share/sites { Site }
import ./paper { Paper, Position, cell }

// The room that a name takes on the paper. The device chooses the font, so this allows for a wide
// one, at the size that it has on a phone.
pub data Box { left: F64, top: F64, right: F64, bottom: F64 }

const letter_width = 2.1
const ascent = 3.4
const descent = 0.9

// Unless it's centred, the name ends at `at`.
pub data Name { key number: Int, at: Position, is_centred: Bool = true }

pub fn Name.text(self) -> Text { "Site {@number}" }

fn Name.width(self) -> F64 { letter_width * F64(@text().size) }

pub fn Name.box(self) -> Box {
  width = @width()
  right = if @is_centred { @at.x + width / 2.0 } else { @at.x }
  Box { left: right - width, top: @at.y - ascent, right, bottom: @at.y + descent }
}

fn Box.area_shared_with(self, other: Box) -> F64 {
  across = min(@right, other.right) - max(@left, other.left)
  down = min(@bottom, other.bottom) - max(@top, other.top)
  max(0.0, across) * max(0.0, down)
}

pub fn names_for(sheet: Paper, found: [Site]) -> List<Name> {
  var names = List<Name>(), taken = List<Box>()

  // Those with the fewest places choose first, and the rest give way from west to east.
  for places in found.map(site => places_for(sheet, site)).sorted_by(it => (it.size, it[0].at.x)) {
    best = places.first_where(name => crowding(name.box(), taken) == 0.0)
      else places.min_by(name => crowding(name.box(), taken))
      else never
    taken.push(best.box())
    names.push(best)
  }

  names.sorted_by(name => name.number)
}

fn crowding(box: Box, taken: [Box]) -> F64 { taken.sum(other => box.area_shared_with(other)) }

// These are in gaps between the holes, best first: north-west of the site's top row, just above
// that, and just below its bottom row or its top one.
fn places_for(sheet: Paper, site: Site) -> List<Name> {
  top = sheet.at(site.finds.min_by(point => (-point.north, point.east)) else panic("it has finds"))
  bottom = sheet.at(site.finds.min_by(point => (point.north, point.east)) else never)
  usual = Name {
    number: site.number,
    at: Position { x: top.x - 0.25 * cell, y: top.y - 0.55 * cell },
    is_centred: false,
  }

  half = min(usual.width(), sheet.width()) / 2.0
  centred = [(top, -0.49), (bottom, 0.72), (top, 0.72)].map(((hole, down)) => Name {
    number: site.number,
    at: Position { x: hole.x.clamp(half, sheet.width() - half), y: hole.y + down * cell },
  })

  places = (if usual.box().left >= 0.0 { [usual] + centred } else { centred }).filter(
    name => name.box().top >= 0.0 and name.box().bottom <= sheet.height()
  )
  if places.is_empty() { centred } else { places }
}
