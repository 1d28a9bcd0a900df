// The coordinates, the scale bar and the north arrow of a map that zooms. They lie over the frame,
// so they keep their size. Only the style sheet knows how large that is, so it places each label,
// and hides those that have no room.
import viewport
import extra/zoomable { Zoom }
import /share/plan { Grid }
import /share/points { Metres, short }
import ./paper { Paper, cell }

// The Viewer gives it the whole paper's size, as --paper-width and --paper-height.
pub view Lettering(grid: Grid, sheet: Paper, zoom: Zoom) {
  live eastings =
    labels_for("E", grid.columns(sheet.bounds), east => sheet.x(east) - sheet.width() / 2.0)
  live northings =
    labels_for("N", grid.rows(sheet.bounds), north => sheet.height() / 2.0 - sheet.y(north))
  live bar = bar_length(sheet, zoom.scale)

  <div class="lettering" aria-hidden="true" style.--scale="{zoom.scale}">
    <Edge class="eastings" labels={@eastings} middle={(zoom.x - 0.5) * sheet.whole_width()}/>
    <Edge class="northings" labels={@northings} middle={(0.5 - zoom.y) * sheet.whole_height()}/>
    <div class="key">
      <span class="bar" style.--length="{sheet.length(@bar)}"></span>
      <span class="scale">"{short(@bar)} m"</span>
      <span class="north">"↑ North"</span>
    </div>
  </div>
}

// `at` is how far east or north of the paper's middle its line is. `room` is how far that is from
// the nearest label that outlasts it: every other label goes first, then every other one left.
data Label { key text: Text, at: F64, room: F64 }

fn labels_for(letter: Str, lines: [Metres], place: fn(Metres) -> F64) -> List<Label> {
  List.filled_by(lines.size, i => {
    var step = 1
    while step < most_skipped and i % (2 * step) == 0 { step *= 2 }
    Label { text: "{letter}{short(lines[i])}", at: place(lines[i]), room: cell * F64(step) }
  })
}

// No grid has this many lines, so the first line's label always has room.
const most_skipped = 65_536

// In pixels, at the font size in lettering.css.
const narrowest_letter = 7.0

view Edge(labels: List<Label>, middle: F64, ...div) {
  // Each label is given as much room as the longest, and a letter to spare.
  live letters = (labels.map(label => label.text.size).max() else 0) + 1

  // A label that's this many times its room from the middle is either crowded out or beyond the
  // window, even if the middle is at one end of the frame. Leaving those out keeps a large map
  // quick to move.
  live reach = F64(max(viewport.width, viewport.height)) / (F64(@letters) * narrowest_letter)

  // Restyling every label would make a drag jerky. So they slide along as one, and those that an
  // end cuts through are only looked for when the map is at rest.
  var at_rest = middle

  task settle {
    restart on middle

    await sleep(100ms)
    @at_rest = middle
  }

  <div class="edge" style.--at-rest="{@at_rest}" style.--need="{@letters}ch" ...>
    <div style.translate="clamp(-1 * var(--slack), {-middle} * var(--unit), var(--slack))">
      for label in labels if (label.at - middle).abs() < @reach * label.room {
        <span style.--at="{label.at}" style.--room="{label.room}">{label.text}</span>
      }
    </div>
  </div>
}

// The longest round distance that takes up to a fifth of the frame.
fn bar_length(sheet: Paper, scale: F64) -> Metres {
  room = max(sheet.whole_width(), sheet.whole_height()) / scale / 5.0
  var power: Metres = 0.1
  while sheet.length(power * 10) <= room { power = power * 10 }
  [power * 5, power * 2].first_where(length => sheet.length(length) <= room) else power
}
