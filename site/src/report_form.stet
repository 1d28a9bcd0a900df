// The form that a digger fills in at the hole, most likely on a phone and in gloves.
import drafts
import editing { Draft }
import widgets/toasts
import /share/finding { Finding, Outcome }
import /share/plan { Plan }
import /share/points { Direction, Point, short }
import /src/holes
import ./layout { Field }
import ./map/spots { look_of }
import ./map/symbols { Swatch }

// Each hole's form is kept on the device until it's saved, so a digger with no signal can go on to
// the next.
pub fn has_unsent_report(point: Point) -> Bool { drafts.exists(draft_name(point)) }

fn draft_name(point: Point) -> Text { "report {point.label()}" }

pub view ReportForm(project_id: Text, plan: Plan, point: Point, has_result: Bool, on.saved) {
  var draft = Draft<Finding>.blank()
  live chosen = @draft.outcome.value()

  fn drop_what_does_not_suit(outcome: Outcome) {
    if outcome is not :finds { @draft.count.set(none) }
    if outcome is :undiggable { @draft.offset.switch(false) } else { @draft.has_no_room.set(false) }
  }

  <form
    edits={edit @draft}
    key={point.label()}
    on.submit={
      hole = point.label()
      if await Server.holes.report(project_id, point, form) is :counts {
        toasts.show("{hole} is on the map.", kind: :success)
      } else {
        waits = "{hole} already had a result, so yours is waiting for a director."
        toasts.show(waits, kind: :warning, duration: 10s)
      }

      on.saved()
    }
  >
    if has_result {
      <p class="alert warning">
        "This hole already has a result. Yours will wait for a director, and the first stays on the map meanwhile."
      </p>
    }
    <fieldset name="outcome">
      <legend>"What did you find at {point.label()}?"</legend>
      <div class="outcomes">
        for outcome in Outcome.all {
          <label>
            <input
              type="radio"
              name="outcome"
              value={outcome.name}
              required
              checked={edit @draft.outcome}
              on.change={drop_what_does_not_suit(outcome)}
            />
            <Swatch look={look_of(outcome)}/>
            {outcome.label}
          </label>
        }
      </div>
    </fieldset>
    <OffsetFields draft={edit @draft} plan={plan}/>
    <div class="measures">
      <Field
        label="Depth (cm)"
        value={edit @draft.depth_cm}
        inputmode="numeric"
        placeholder="Optional"
      />
      if @chosen is some(:finds) {
        <Field
          label="Number of finds"
          value={edit @draft.count}
          inputmode="numeric"
          placeholder="Optional"
        />
      }
    </div>
    <label>
      "Note" <textarea value={edit @draft.note} placeholder={hint_for(@chosen)}></textarea>
    </label>
    <drafts.Autosave name={draft_name(point)}/>
    <button class="primary">"Report {point.label()}"</button>
  </form>
}

// An offset or a tick that's been filled in stays in sight even if the setup no longer allows it.
// The server then refuses the report, and only its digger can take that part off.
view OffsetFields(edit draft: Draft<Finding>, plan: Plan) {
  live is_ticked = @draft.has_no_room.value() == true
  live is_offset = @draft.offset.is_on()

  if not plan.has_offsets() and not @is_ticked and not @is_offset { return }
  if @draft.outcome.value() is some(:undiggable) {
    <label>
      <input type="checkbox" checked={edit @draft.has_no_room}/>
      "No room for an offset either"
    </label>
  } else {
    <label><input type="checkbox" checked={edit @draft.offset}/>"Dug at an offset"</label>
    if @is_offset {
      <div class="measures">
        <div>
          <label>
            "Direction"
            <select value={edit @draft.offset.direction} required>
              <option value="">"Choose…"</option>
              for direction in Direction.all {
                <option value={direction.name}>{direction.name}</option>
              }
            </select>
          </label>
        </div>
        <Field
          label="Distance (m)"
          value={edit @draft.offset.distance}
          inputmode="decimal"
          placeholder="Up to {short(plan.largest_offset)}"
        />
      </div>
    }
  }
}

table hint_for(outcome: Outcome?) -> Str {
  some(:finds)      => "What were they, and how deep?"
  some(:undiggable) => "What's in the way?"
  else              => "Soil, or anything unusual"
}
