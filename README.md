# Site's Edge

A web app for archaeology crews who find a buried site's extent by digging small holes on a grid.
A director sets the grid and the project limits. Diggers report each hole from their phones as
holding finds, empty or impossible to dig. Everyone sees the pooled map as it changes, with each
site's outline drawn as closed, open or blocked, and the holes to dig next. A second result for a
hole waits for a director, who sees what it would do to the outline before deciding. If a director
sets a **Largest offset** under **Setup**, a digger can step aside from an obstacle and report where
they dug, and the app asks for that where an undiggable hole keeps a site open. If a digger misread a
flag, a director opens that hole and presses **Move…**. Every report stays in a log, which downloads
as a spreadsheet.

## Starting it

    ADMIN_EMAIL=you@example.com ADMIN_PASSWORD=choose-a-password stet run --watch

Sign in at http://127.0.0.1:8081, and press **Add a practice project** to see a survey that's under
way. Invite directors and diggers under **People**, and put diggers on a project under **Crew**.
With no mail settings, `stet run` prints the mail that it would send. It needs Node 22.15 or later.

Anyone can create an account, but sees no project until a director adds them. Admins give roles, and
can demote or disable each other. Reporting needs a connection. With no signal, each hole's form keeps
what was typed, and the digger sends them afterward from **Not sent yet**.

Working with no signal has these limits:

- With no signal, the app can't be opened or reloaded, and leaving the map takes it away until the
  signal returns.
- Unsent reports show only on their project's map. They can't be sent while it's finished, or reached
  while their digger is off its crew. So a director should ask about them first.

Unsent reports stay in the browser's storage until they're sent or discarded, even after a sign-out.
The app shows them only to their digger, but whoever has the phone could read that storage. So **send
or discard each one before giving a phone away.** They're lost if the browser's data for this site is
cleared, whether by a person or by the browser itself.

NOTES.md has the rules, and any open question.

## What's proved, and what's only tested

Anything that isn't called proved or checked here is only tested. The proofs don't rule out a panic,
and they trust Stet's store to save each change whole or not at all.

### The record

These are proved of every change that the server can make, including any that's added later. They're
also checked as each change is saved.

- A hole gets one report or decision at a time. A first result counts, and a second waits, even if
  it's an offset at a hole marked "Can't dig".
- Only a director's decision changes the result that counts, or ends a wait. It does just what it
  says, to the report that it names. Striking out takes a reason.
- No report or decision is edited or lost, or saved under someone else's account. The log shows only
  an account's name, though, and two people may have the same one.
- Only a project's crew or a director reports its holes. Only a director changes it or its crew.
- Every result that counts or waits is for a hole on the grid and inside the limits. Any offset is
  inside the limits too, and no more than the project's largest. No change of setup can break that.
- A report that's marked as moved has just what was recorded at the hole it came from, and names the
  same first digger. The same change leaves that hole with no result.
- A project isn't finished while a result waits. While it's finished, its holes, grid, limits and
  largest offset are fixed.
- New finds go last in the order that numbers the sites, whatever the clock says. A hole keeps its
  place for as long as it holds finds. A practice project's starting holes are all found together.

Some of those proofs start from saved holes that agree with their records and their project's setup.
It's proved that every change keeps that so, and another release's data is checked at the start.

These rules say what's never saved. That the server accepts all that it should, and saves the outcome
that was sent, is only tested, by comparing it with a plain model over runs of random requests.

**Moves.** It's proved that a move which succeeds leaves the wrong hole with no result, gives the right
hole one new report with all that the digger recorded, and changes no other hole. If the right hole
had a result, the moved one waits, and so is on the map at neither hole until it's accepted. Which
moves are refused, and that the new report is marked as moved, are only tested. So is that a crash
never leaves a move half done.

**Offsets.** Each report is checked as it arrives: "Can't dig" has no offset, and no other result has
the tick, "No room for an offset either". Two more checks are proved right, but that the server makes
them is only tested. They refuse a largest offset of half the spacing or more, and the tick in a
project that allows no offsets.

### The map

These are proved of the functions that work out the map:

- The map is made from the result that counts for each hole, and from no other.
- A side of a hole with finds is settled exactly when the next hole has finds, or is empty and the one
  after it is empty or has finds. A hole that's undug, undiggable or outside the limits never settles
  it. Only the holes matter, so a strip outside the limits that lies between two of them is ignored.
- An open side has "more to dig" exactly when it stops at an undug hole, or at an undiggable one that
  may take an offset. That needs a project that allows offsets, and a result without the tick. Any
  other open side "can't be closed", and no hole or offset that the app asks for can settle it.
- Each hole with finds is in just one site. Finds share a site if their holes touch, even at a
  corner, or have a single empty hole between them.
- A site is closed exactly when all its sides are settled, and has "more to dig" exactly when one
  of them has.
- The outline passes every outer side of a site, and no other. Beside a hole with finds it shows how
  that side stands. A closed site's is solid all round, and each open side shows somewhere on it.
- The holes to dig next are exactly those at which a side with "more to dig" stops. None of them, and
  none of the fainter "likely after that" holes, is outside the limits. None has a result, unless
  it's a "Can't dig" that may take an offset.
- Sites are numbered by their earliest found holes. Accepting a result of the same kind changes no
  number. A report that starts a new site, apart from the others, gives it the next number and changes
  no other. Other changes can shift the numbers, such as a move, a striking out or a new spacing.
- A point is on the grid exactly when it's a whole number of spacings from the datum, each way. It's
  inside the limits exactly when it's on their edge, or a line due east from it crosses their edge an
  odd number of times. Both are only for points within 10,000 km of zero.

The proofs stop short of the screen. That the page gives these functions the right values, and draws
their answers, is only tested. So are:

- the reason given for an open side, such as "Meets the project limit";
- a site's size and its count of finds;
- which points of the grid are drawn, which are the fainter ones, and how the outline is joined up;
- the marks for waiting results and offsets, and the director's preview;
- where the sites' names are written, and which hole a tap opens;
- that an upgrade changes no site's number;
- refusing limits that cross themselves or span too much.

### Who sees what

- Only a project's crew and the directors are let in to read it. No export can open a project's
  details or reports without being let in.
- A digger's list of projects has only those whose crew they're on.
- Anyone else who asks about a project gets the same refusal, whether or not it exists and whatever
  it holds. That's proved of the exports that src/privacy.stet lists, which today is all that take a
  project's id. It says nothing of how long a reply takes.

It's proved that only a director sets someone else's name. Every change is checked to see that nobody
takes a hole in someone else's name. That no other reply gives an outsider a clue, and that only
directors see email addresses, is only tested. So are the rest of taking a hole, such as that a freed
offset stays free, and also unsaved changes to the limits, unsent reports, the log, the accounts and
their roles.

### Running the checks

    stet prove --thorough
    stet test --thorough --scripts    # also needs Chromium and Python 3

The tests cover people acting at once, screens that are out of date, lost replies, crashes and
strangers who call the server. test/largest.py fills the largest allowed project, of 10,000 holes,
and moves 9,900 of its results. Its map took about two seconds to open on a desktop machine, and
hasn't been tried on a real phone.
test/large_maps.py checks in Chromium that nothing is painted over a large map's holes, and
test/lettering.py measures its coordinates and scale bar as it's zoomed and dragged. test/taps.py taps
it with a finger that slips, which is emulated.

## The code

- share/ has what the server and the page both use. Start with method.stet, which is the firm's
  method, and then sites.stet and outline.stet. grouping.stet says what a site is, for the claims.
- src/ is the server. state.stet has the saved data and its rules, hole.stet is one hole's record,
  and access.stet says who may see what.
- site/src/ is the page, with the drawing in map/. lasting_drafts.stet rests on how Stet stores a
  draft, so look at it when you upgrade Stet.
- Some files never run, and are only there to be proved: whole_map.stet, site_numbers.stet and
  privacy.stet in src/, and the lemmas in src/proofs/ and share/proofs/.

The page uses Stet's look, data tables, zoomable frame, dialog, toasts and combobox. It leaves these:

- **tabs,** since a project's sections are links with addresses of their own.
- **dialog's Sheet,** for the hole's panel on a phone. That's modal, and the map has to stay usable.
- **MultiSelect,** for the crew. It gives the whole list at each change, and people are added and
  removed one at a time so that two directors can't undo each other.
- **panes,** since the panel beside the map has one width that suits it, and moves below on a phone.

## Putting it online
Stet's pages are experimental.

For a hosting service, run `stet release --verify --target x86_64-linux-gnu` and then `stet deploy docker`, which adds a Dockerfile and out/backup. Ship everything in out/, and give it these settings. `stet doc DEPLOY BACKUPS` has the rest.
- HOST=0.0.0.0 serves other machines, and PORT is 8080 by default. HOSTS lists the names that people call it by, separated by commas, such as notes.example.com or a router's nas.lan or nas.fritz.box. The server refuses any other, apart from an address or a local name such as localhost.
- STET_BEHIND_PROXY=https says that a proxy in front of it handles TLS. With no proxy, as on a local network, set it to `none`. Passwords and cookies then travel unencrypted.
- DATA is the folder that it saves in, which has to be on a disk that lasts. After the first start, set DATA_THERE=1, so that it won't start empty if that disk is missing. Back it up with `out/backup --from FOLDER --to NEW_FOLDER`, and never with cp.
- A new release may check the saved holes as it starts. If one disagrees with its record or its project's plan, the server doesn't start and changes nothing, and its log says what to do.
- Once new finds have been reported, a release from before the order of finds was saved won't start on the data. Take a backup before that upgrade.
- A release from before offsets, or from before moves, won't open what this one saves, so take a backup before those upgrades too.
- ADMIN_EMAIL and ADMIN_PASSWORD add an admin. Use an address that's yours, since its mail can reset the password. If no admin can sign in, a new address adds another.
- SMTP is the mail relay's HOST:PORT, and SMTP_LOGIN is user:password@HOST if it needs a login. MAIL_FROM is the sender's address, and SITE_URL is where a mail's links lead.
