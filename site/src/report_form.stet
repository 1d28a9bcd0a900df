// The form that a digger fills in at the hole, most likely on a phone and in gloves.
import widgets/toasts
import /share/finding { Outcome }
import /share/points { Point }
import /src/holes
import ./layout { Field }
import ./map/spots { look_of }
import ./map/symbols { Swatch }

pub view ReportForm(project_id: Text, point: Point, has_result: Bool, on.saved) {
  var chosen: Outcome? = none

  // allow(unchecked-edit): A report is only ever added, and its fields start blank.
  <form
    key={point.label()}
    on.submit={
      hole = point.label()
      if await Server.holes.report(project_id, point, form) is :counts {
        toasts.show("{hole} is on the map.", kind: :success)
      } else {
        waits = "{hole} already had a result, so yours is waiting for a director."
        toasts.show(waits, kind: :warning, duration: 10s)
      }

      on.saved()
    }
  >
    if has_result {
      <p class="alert warning">
        "This hole already has a result. Yours will wait for a director, and the first stays on the map meanwhile."
      </p>
    }
    <fieldset name="outcome">
      <legend>"What did you find?"</legend>
      <div class="outcomes">
        for outcome in Outcome.all {
          <label>
            <input
              type="radio"
              name="outcome"
              value={outcome.name}
              required
              on.change={@chosen = outcome}
            />
            <Swatch look={look_of(outcome)}/>
            {outcome.label}
          </label>
        }
      </div>
    </fieldset>
    <div class="measures">
      <Field label="Depth (cm)" name="depth_cm" inputmode="numeric" placeholder="Optional"/>
      if @chosen is some(:finds) {
        <Field label="Number of finds" name="count" inputmode="numeric" placeholder="Optional"/>
      }
    </div>
    <label>"Note" <textarea name="note" placeholder={hint_for(@chosen)}></textarea></label>
    <button class="primary">"Report {point.label()}"</button>
  </form>
}

table hint_for(outcome: Outcome?) -> Str {
  some(:finds)      => "What were they, and how deep?"
  some(:undiggable) => "What's in the way?"
  else              => "Soil, or anything unusual"
}
