# Site's Edge

A web app for archaeology crews who find a buried site's extent by digging small holes on a grid.
A director sets the grid and the project limits. Diggers report each hole from their phones as
holding finds, empty or impossible to dig. Everyone sees the pooled map as it changes, with each
site's outline drawn as closed, open or blocked, and the holes to dig next. A second result for a
hole waits for a director, who sees what it would do to the outline before deciding. Every report
stays in a log, which downloads as a spreadsheet.

## Starting it

    ADMIN_EMAIL=you@example.com ADMIN_PASSWORD=choose-a-password stet run --watch

Sign in at http://127.0.0.1:8081, and press **Add a practice project** to see a survey that's under
way. Invite directors and diggers under **People**, and put diggers on a project under **Crew**.
With no mail settings, `stet run` prints the mail that it would send. It needs Node 22.15 or later.

Anyone can create an account, but sees no project until a director adds them. Admins give roles, and
can demote or disable each other. Reporting needs a connection: with no signal the form keeps what
was typed, and the digger has to send it again.

NOTES.md has the rules, and any open question.

## What's proved, and what's only tested

`stet prove` shows these for every mutation on the server, including any that's added later:

- A second result for a hole waits. The result that counts is replaced or removed only along with a
  decision, and only a director makes those.
- No report or decision is edited or lost, or saved in someone else's name.
- Only a project's crew or a director reports its holes, and nobody does once it's finished.
- Only a director changes a project or its crew.
- A hole is on the grid and inside the limits when it's reported. Working out whether a point is on
  the grid, or inside the limits, is only tested.

It shows these for the functions that decide them:

- A side of a hole with finds is settled exactly when the method says so, and never by an undug or
  undiggable hole or by ground beyond the limits. A site is closed exactly when all those sides are
  settled. Gathering the results for the map, grouping them into sites, and tracing and drawing the
  outlines are only tested.
- The holes to dig next are exactly those that the method is waiting for. None has a result or is
  outside the limits. The fainter "likely after that" holes are only tested.
- Accepting, rejecting or striking out a result does just that to the hole's record.
- A pass to read a project goes only to its crew and to directors. The compiler checks that nothing
  else but the rules can open a project's details or its reports. That no reply gives an outsider a
  clue, such as which holes have been dug, is only tested.

That a new grid or new limits leave no result out is checked on every change, and tested. Everything
else is only tested, including the sites' numbers, all that the page shows, taking a hole, the log
and the accounts. The numbers are compared with a model, over generated reports and decisions.

    stet prove --thorough
    stet test --thorough --scripts    # also needs Chromium and Python 3

The tests cover people acting at once, screens that are out of date, lost replies, crashes and
strangers who call the server. test/largest.py fills the largest allowed project, of 10,000 holes.
Its map took about two seconds to open on a desktop machine, and hasn't been tried on a real phone.

## The code

- share/ has what the server and the page both use. Start with method.stet, which is the firm's
  method, and then sites.stet and outline.stet.
- src/ is the server. state.stet has the saved data and its rules, hole.stet is one hole's record,
  and access.stet says who may see what.
- site/src/ is the page, with the drawing in map/.

The page uses Stet's look, data tables, zoomable frame, dialog, toasts and combobox. It leaves these:

- **tabs,** since a project's sections are links with addresses of their own.
- **dialog's Sheet,** for the hole's panel on a phone. That's modal, and the map has to stay usable.
- **MultiSelect,** for the crew. It gives the whole list at each change, and people are added and
  removed one at a time so that two directors can't undo each other.
- **panes,** since the panel beside the map has one width that suits it, and moves below on a phone.

## Putting it online
Stet's pages are experimental.

For a hosting service, run `stet release --verify --target x86_64-linux-gnu` and then `stet deploy docker`, which adds a Dockerfile and out/backup. Ship everything in out/, and give it these settings. `stet doc DEPLOY BACKUPS` has the rest.
- HOST=0.0.0.0 serves other machines, and PORT is 8080 by default. HOSTS lists the names that people call it by, separated by commas, such as notes.example.com or a router's nas.lan or nas.fritz.box. The server refuses any other, apart from an address or a local name such as localhost.
- STET_BEHIND_PROXY=https says that a proxy in front of it handles TLS. With no proxy, as on a local network, set it to `none`. Passwords and cookies then travel unencrypted.
- DATA is the folder that it saves in, which has to be on a disk that lasts. After the first start, set DATA_THERE=1, so that it won't start empty if that disk is missing. Back it up with `out/backup --from FOLDER --to NEW_FOLDER`, and never with cp.
- ADMIN_EMAIL and ADMIN_PASSWORD add an admin. Use an address that's yours, since its mail can reset the password. If no admin can sign in, a new address adds another.
- SMTP is the mail relay's HOST:PORT, and SMTP_LOGIN is user:password@HOST if it needs a login. MAIL_FROM is the sender's address, and SITE_URL is where a mail's links lead.
