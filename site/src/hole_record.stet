// A hole's reports, and what has become of each.
import locale
import /src/hole { Standing, Verdict }
import /src/holes { Entry, History }
import ./map/spots { look_of }
import ./map/symbols { Swatch }

pub view HoleRecord(history: History) {
  <ol class="record" aria-label="Reports for {history.version.point.label()}">
    for entry in history.entries {
      <li class={entry.standing.name}><EntryText entry={entry}/></li>
    }
  </ol>
}

view EntryText(entry: Entry) {
  live found = entry.finding

  <div class="row">
    <Swatch look={look_of(@found.outcome)}/>
    <strong>{@found.summary()}</strong>
    <StandingBadge standing={entry.standing}/>
  </div>
  if not @found.note.is_blank() { <p class="note">{@found.note}</p> }
  <small>"{entry.digger} · {locale.date_time(entry.at)}"</small>
  for i, ruling in entry.rulings key i {
    <small class="ruling">
      "{verdict_label(ruling.verdict)} by {ruling.director} · {locale.date_time(ruling.at)}"
      if not ruling.reason.is_blank() { " · “{ruling.reason}”" }
    </small>
  }
}

pub view StandingBadge(standing: Standing) {
  <span class="badge" class.success={standing is :counts} class.warning={standing is :waiting}>
    {standing.label}
  </span>
}

table verdict_label(verdict: Verdict) -> Str {
  :accepted   => "Accepted"
  :rejected   => "Rejected"
  :struck_out => "Struck out"
}
