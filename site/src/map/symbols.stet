// The map's symbols and its key. Each differs in shape as well as color, for sunlight and for
// paper.
import /share/method { Status }
import /share/points { Direction }
import ./spots { Look }

// This is drawn round the origin.
pub view Symbol(look: Look) {
  match look {
    :finds => <circle class="finds" r="2.6"/>
    :empty => <circle class="hollow" r="1.7"/>
    :undiggable => <path class="undiggable" d="M-1.7 -1.7 L1.7 1.7 M-1.7 1.7 L1.7 -1.7"/>
    :next => <rect class="next" x="-2.1" y="-2.1" width="4.2" height="4.2" rx="0.7"/>
    :offset => {
      <path class="offset" d="M0 -3 L3 0 L0 3 L-3 0 Z"/>
      <path class="obstacle" d="M-1 -1 L1 1 M-1 1 L1 -1"/>
    }
    :later => <rect class="later" x="-1.6" y="-1.6" width="3.2" height="3.2" rx="0.5"/>
    :undug => <circle class="undug" r="0.4"/>
  }
}

// This goes beside the symbol of a result that was dug at an offset, and points the way to it.
pub view Pointer(direction: Direction) {
  <path class="pointer" d="M0 -5 L1.8 -2.4 H-1.8 Z" transform="rotate({Int(direction) * 90})"/>
}

// This goes on a hole whose second result is waiting.
pub view WaitingMark(...g) {
  <g class="waiting" ...><circle r="1.6"/><path d="M0 -0.85 V0.1 M0 0.85 V0.86"/></g>
}

pub view OutlineStroke(status: Status, ...path) {<path class="edge {status.name}" .../>}

// A symbol to put in a line of text.
pub view Swatch(look: Look) {
  <svg class="swatch" viewBox="-3 -3 6 6" aria-hidden="true"><Symbol look={look}/></svg>
}

table edge_label(status: Status) -> Str {
  :closed  => "Closed edge"
  :to_dig  => "Open edge"
  :blocked => "Blocked edge"
}

pub view Legend(has_offsets: Bool) {
  <ul class="legend" aria-label="Key to the map">
    for look in Look.all if look != :undug and (has_offsets or look != :offset) {
      <li><Swatch look={look}/>{look.label}</li>
    }
    if has_offsets {
      <li>
        <svg class="swatch pointing" viewBox="-2.4 -3 7.8 6" aria-hidden="true">
          <Symbol look={:empty}/>
          <Pointer direction={:east}/>
        </svg>
        "Offset, dug this way"
      </li>
    }
    <li>
      <svg class="swatch" viewBox="-2 -2 4 4" aria-hidden="true"><WaitingMark/></svg>
      "Second result"
    </li>
    for status in Status.all {
      <li>
        <svg class="swatch line" viewBox="0 -2 8 4" aria-hidden="true">
          <OutlineStroke status={status} d="M0.5 0 H7.5"/>
        </svg>
        {edge_label(status)}
      </li>
    }
  </ul>
}
