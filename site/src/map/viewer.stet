// The frame that the map is dragged and zoomed in, made steady enough for a finger in a glove. The
// lettering lies over it, and viewer.css has the sizes that the map's style sheets share.
import browser
import extra/zoomable { Zoom, Zoomable }
import /share/plan { Grid }
import ./framing
import ./lettering { Lettering }
import ./paper { Paper }

// A finger isn't dragging until it has gone this many pixels. Otherwise a slip could fling the map.
const longest_slip = 24.0

// `zoom` may be centred too near an edge for the map to fill the frame. `framing.as_drawn` says
// where it's drawn then.
pub view Viewer(grid: Grid, sheet: Paper, edit zoom: Zoom, children: view()) {
  var pressed: Element? = none      // The hole that the last press came down on.
  var tap_from: (F64, F64)? = none  // Where a lone finger came down, until it drags.

  // These hear each event before the Zoomable and the holes do.
  fn listen(frame: HTMLElement) {
    frame.on_pointerdown(down => {
      @pressed = closest(down, ".hole")
      @tap_from = if down.is_primary and down.pointer_type != "mouse" {
        (down.client_x, down.client_y)
      } else {
        none
      }

      // The buttons zoom in on what was asked for, and a gesture starts from what's drawn.
      if closest(down, "button") is none { settle_in(frame) }
    }, capture: true)

    frame.on_wheel(_ => settle_in(frame), capture: true, passive: true)
    frame.on_pointermove(move => {
      (x, y) = @tap_from else return
      if (move.client_x - x).hypot(move.client_y - y) <= longest_slip {
        move.stop_propagation()
      } else {
        @tap_from = none
      }
    }, capture: true)

    // A click goes to whatever is under the finger by then. One that no press led to has no count.
    frame.on_click(click => {
      if click.detail > 0 and closest(click, ".hole") != @pressed { click.stop_propagation() }
    }, capture: true)
  }

  fn settle_in(frame: HTMLElement) {
    size = frame.get_bounding_client_rect()
    @zoom = framing.as_drawn(sheet, @zoom, size.width, size.height)
  }

  <div
    class="frame"
    style.--paper-width="{sheet.whole_width()}"
    style.--paper-height="{sheet.whole_height()}"
  >
    // New limits may leave the map larger than it could be made, and a drag mustn't shrink it.
    <Zoomable
      label="Map"
      fills={true}
      most={max(framing.most_zoom(sheet), @zoom.scale)}
      zoom={edit @zoom}
      on.mount={listen(element)}
    >
      <div
        class="picture"
        class.whole={@zoom.scale == 1.0}
        style.--aim-x="{100.0 * @zoom.x - 50.0}%"
        style.--aim-y="{100.0 * @zoom.y - 50.0}%"
        style.--aim-scale="{@zoom.scale}"
      >
        children()
      </div>
    </Zoomable>
    <Lettering grid={grid} sheet={sheet} zoom={@zoom}/>
  </div>
}

fn closest(happened: Event, selector: Str) -> Element? {
  (try (try happened.target).as<Element>()).closest(selector)
}
