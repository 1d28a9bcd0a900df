// The fields that set up a project, beside a drawing of what they say so far.
import editing { Draft }
import icons { Icon }
import /share/board { Board, Marker }
import /share/points { Point }
import /src/projects { Setup }
import ./layout { Field }
import ./map/drawing { Drawing, Margins }
import ./map/paper { Paper }

// `saved_limits` are those that the draft follows, `markers` are the results so far, and `children`
// are the form's buttons.
pub view SetupFields(
  edit draft: Draft<Setup>,
  saved_limits: List<Point>,
  markers: List<Marker>,
  children: view(),
) {
  <div class="setup">
    <div class="stack">
      <Field label="Project name" value={edit @draft.details.name} required/>
      <label>
        "Briefing for the crew"
        <textarea
          value={edit @draft.details.briefing}
          placeholder="Where the datum stake is, how deep to dig, whose land it is"
        ></textarea>
      </label>
      <h3>"Grid"</h3>
      <p class="muted">"Everything is in metres. The datum is any one point of the grid."</p>
      <div class="grid-fields">
        <Field label="Spacing" value={edit @draft.plan.grid.spacing} inputmode="decimal"/>
        <Field label="Datum north" value={edit @draft.plan.grid.datum.north}/>
        <Field label="Datum east" value={edit @draft.plan.grid.datum.east}/>
      </div>
      <h3>"Offsets"</h3>
      <p class="muted">
        "How far a digger may step aside from an obstacle. Keep it under half the spacing, or leave it at 0 for no offsets."
      </p>
      <div class="grid-fields">
        <Field label="Largest offset" value={edit @draft.plan.largest_offset} inputmode="decimal"/>
      </div>
      <h3>"Project limits"</h3>
      <p class="muted">
        "List the corners in order around the area. A hole on the line may be dug."
      </p>
      <Corners corners={edit @draft.plan.limits} saved={saved_limits}/>
      <div class="row">children()</div>
    </div>
    <figure>
      if @draft.plan.value() is some(plan) {
        <Preview board={Board { plan, markers }}/>
      } else {
        <p class="empty">"Fill in the grid and every corner to see the plan."</p>
      }
    </figure>
  </div>
}

view Corners(edit corners: Draft<List<Point>>, saved: List<Point>) {
  // A field is known only by its corner's number, which means another corner in other limits. So
  // the list's key is the saved limits that it was filled from, and Stet won't put back typing that
  // it kept under another key. Once the corners are edited, they no longer follow what's saved.
  var typed_over = copy saved

  task follow_saved {
    restart on @corners, saved

    if @corners.value() == saved { @typed_over = saved }
  }

  // The new corner starts halfway along a side, so the shape stays as it is until it's moved.
  fn add_after(index: Size) {
    (from, to) = (@corners[index].value(), @corners[(index + 1) % @corners.size].value())
    middle = if from is some(a) and to is some(b) {
      Draft.of(a.halfway_to(b))
    } else {
      Draft<Point>.blank()
    }

    @corners.insert(index + 1, middle)
  }

  <ol class="corners" key={@typed_over.map(corner => corner.label()).join(", ")}>
    for i, _ in @corners key i {
      <li tabindex="-1">
        <span class="number">"{i + 1}"</span>
        <div class="input">
          <span>"N"</span> <input aria-label="Corner {i + 1} north" value={edit @corners[i].north}/>
        </div>
        <div class="input">
          <span>"E"</span> <input aria-label="Corner {i + 1} east" value={edit @corners[i].east}/>
        </div>
        <button
          type="button"
          class="ghost icon"
          aria-label="Add a corner after {i + 1}"
          on.click={add_after(i)}
        >
          <Icon name={icons.plus}/>
        </button>
        // The key makes this a new button after a removal, so the rest of a double click is
        // dropped.
        <button
          key={@corners.size}
          type="button"
          class="ghost icon"
          aria-label="Remove corner {i + 1}"
          disabled={@corners.size <= 3}
          on.click={_ = @corners.remove(i)}
        >
          <Icon name={icons.trash_2}/>
        </button>
      </li>
    }
  </ol>
}

view Preview(board: Board) {
  if board.problem() is some(problem) {
    <p class="alert warning">{problem}</p>
  } else {
    sheet = Paper(board.plan)
    <div inert>
      <Drawing board={board}>
        <Margins plan={board.plan} sheet={sheet}/>
        for i, corner in board.plan.limits key i {
          <g
            class="corner"
            transform="translate({sheet.at(corner).text()}) scale({sheet.letter()})"
          >
            <circle r="0.9"/>
            <text>"{i + 1}"</text>
          </g>
        }
      </Drawing>
    </div>
    <figcaption>
      "{board.plan.holes().size.with_noun("point", "points")} of the grid inside the limits"
    </figcaption>
  }
}
