// A hole's reports, and what has become of each.
import calls
import locale
import widgets/dialog
import widgets/toasts
import /share/points { Point }
import /src/hole { Standing, Verdict }
import /src/holes { Entry, History }
import /src/review
import ./layout { Field }
import ./map/spots { look_of }
import ./map/symbols { Swatch }

// `picture` is drawn at the top of each report.
pub view HoleRecord(project_id: Text, history: History, may_decide: Bool, picture: view(Entry)) {
  live decision = calls.deciding_on(history.version)
  live hole = history.version.point.label()
  live has_waiting = history.entries.any(entry => entry.standing is :waiting)
  var striking: Size? = none
  var moving: Size? = none

  fn move(number: Size, to: Point) {
    moved = "The result for {@hole} was moved to {to.label()}"
    if await Server.review.move(project_id, @decision.seen, number, to) is :counts {
      toasts.show("{moved}, and is on the map.", kind: :success)
    } else {
      waits = "{moved}. That hole already had a result, so this one is waiting under Review."
      toasts.show(waits, kind: :warning, duration: 10s)
    }

    if @moving == number { @moving = none }
  }

  <ol class="record" aria-label="Reports for {@hole}" tabindex="-1">
    for entry in history.entries {
      <li class={entry.standing.name}>
        picture(entry)
        <EntryText entry={entry}/>
        if may_decide and entry.standing is :waiting {
          <div class="row actions">
            for verdict in [Verdict.accepted, Verdict.rejected] {
              <button
                on.click={
                  await Server.review.decide(project_id, @decision.seen, entry.number, verdict)
                }
              >
                if verdict is :accepted { "Use this result" } else { "Reject it" }
              </button>
            }
          </div>
        }
        if may_decide and entry.standing is :counts and not @has_waiting {
          <div class="row actions">
            <button class="small" on.click={@moving = entry.number}>"Move…"</button>
            <button class="small" on.click={@striking = entry.number}>"Strike out…"</button>
          </div>
        }
      </li>
    }
  </ol>
  if @striking is some(number) {
    <dialog.Dialog aria-label="Strike out {@hole}" on.close={@striking = none}>
      <form
        on.submit={
          await Server.review.decide(project_id, @decision.seen, number, :struck_out, form)
          if @striking == number { @striking = none }
        }
      >
        <h2>"Strike out the result for {@hole}?"</h2>
        <p>"The hole goes back to being undug. The report stays in the log, with your reason."</p>
        <Field label="Reason" name="reason" placeholder="Reported at the wrong flag" autofocus/>
        <footer>
          <button type="button" on.click={@striking = none}>"Cancel"</button>
          <button class="danger">"Strike it out"</button>
        </footer>
      </form>
    </dialog.Dialog>
  }
  if @moving is some(number) {
    <dialog.Dialog aria-label="Move {@hole}" on.close={@moving = none}>
      <form on.submit={await move(number, form)}>
        <h2>"Move the result for {@hole}?"</h2>
        <p>
          "Enter the hole that was really dug. If it has a result already, the moved one waits for a decision. {@hole} goes back to being undug."
        </p>
        // A phone's number pad has no minus sign, so these don't ask for it.
        <div class="coordinates">
          <Field label="North" name="north" required autofocus/>
          <Field label="East" name="east" required/>
        </div>
        <footer>
          <button type="button" on.click={@moving = none}>"Cancel"</button>
          <button class="primary">"Move it"</button>
        </footer>
      </form>
    </dialog.Dialog>
  }
}

view EntryText(entry: Entry) {
  live found = entry.finding

  <div class="row">
    <Swatch look={look_of(@found.outcome)}/>
    <strong>{@found.summary()}</strong>
    <StandingBadge standing={entry.standing}/>
  </div>
  if @found.offset_label() is some(offset) { <p class="offset">"Offset: " <b>{offset}</b></p> }
  if not @found.note.is_blank() { <p class="note">{@found.note}</p> }
  <small>"{entry.digger} · {locale.date_time(entry.at)}"</small>
  if entry.origin is some(origin) { <small class="origin">{origin}</small> }
  for i, ruling in entry.rulings key i {
    <small class="ruling">
      "{ruling.verdict.label} by {ruling.director} · {locale.date_time(ruling.at)}"
      if not ruling.reason.is_blank() { " · “{ruling.reason}”" }
    </small>
  }
}

view StandingBadge(standing: Standing) {
  <span class="badge" class.success={standing is :counts} class.warning={standing is :waiting}>
    {standing.label}
  </span>
}
