// Stet erases a draft once it's six months old, and has no setting for that. A report may wait that
// long between two seasons, so an old draft is dated afresh as the page starts, before Stet looks.
// This rests on how Stet stores a draft, and src/unsent.tests fails if that changes.

// A newer draft is left alone, since another tab may be writing it.
const renewal_age = 24h * 30

task renew_drafts {
  for key in Storage.keys(:unsent) {
    if not key.starts_with("stet-draft/") { continue }
    stored = Storage.get(:unsent, key) else continue
    _ = Storage.set_if_unchanged(:unsent, key, stored, renewed(stored, Clock.now()) else continue)
  }
}

fn renewed(draft: Str, now: Moment) -> Text? {
  field = `"changedAt":`
  (before, some(after)) = draft.cut_text(field) else return none
  end = try after.bytes.find_where(byte => not byte.is_digit())
  changed = try Moment.checked_from_ms(try after[..end].to_int())
  if now - changed < renewal_age { return none }
  "{before}{field}{now.ms()}{after[end..]}"
}
