# Site's Edge

Site's Edge is a web app that helps an archaeology crew find how far a buried site extends. The crew
digs small holes on a grid, and reports each from a phone as holding finds, empty or impossible to
dig. The app pools the reports on one map, draws each site's outline, and says where to dig next. A
site is closed once each of its holes with finds has more finds or two empty holes beyond it, to the
north, east, south and west.

SPEC.md is the owner's brief, and NOTES.md has the app's rules.

## A first survey

Start the server from this folder. It needs Stet, and Node 22.15 or later.

    ADMIN_EMAIL=you@example.com ADMIN_PASSWORD=choose-a-password stet run --watch

1. Open http://127.0.0.1:8081, and sign in with that address and password.
2. Press **New project**, name it "Mill Creek", and press **Start the project**. Its holes are 10 m
   apart, from N500 E500 to N600 E600. Each is named by how many metres north and east it is.
3. Under **Find a hole**, enter 550 for both North and East, and press **Go**. Choose **Finds**, and
   press **Report N550 E550**. Site 1 appears, marked "Open: more to dig".
4. **Dig next** lists N560 E550, N550 E540, N550 E560 and N540 E550. Press each in turn, choose
   **Empty**, and report it.
5. It then lists N570 E550, N550 E530, N550 E570 and N530 E550. Report those as empty too.

Site 1 is now marked "Closed", its outline is solid, and the panel says "Nothing is left to dig. Every
site is closed." To see a larger survey that's under way, press **Add a practice project** under
**Projects**.

## Working with a crew

A director sets up projects and decides on their results, and diggers report holes. An admin can do
all that a director can, and also gives people their roles. Admins can demote or disable each other.

- Invite people under **People**, and put diggers on a project under **Crew**. Anyone can create an
  account, but sees no project until a director adds them. With no mail settings, `stet run` prints
  the mail that it would send.
- A second result for a hole waits under **Review**, where a director sees what it would do to the
  outline before deciding.
- If a director sets a **Largest offset** under **Setup**, a digger can step aside from an obstacle and
  report where they dug. The app asks for that wherever an undiggable hole keeps a site open.
- If a digger misread a flag, a director opens that hole and presses **Move…**.
- Every report stays under **Log**, which downloads as a spreadsheet.

A director should know these limits:

- Check the hole before moving a result. If it already has a result, the move can't be undone without
  typing one of the two in again.
- A moved result is the director's report, so it leaves its digger's tally under **Crew**.
- Sites can be renumbered with no warning or record, as when they merge, the spacing changes, or a
  site's earliest finds are moved or struck out. That matters if crews write the numbers on bags.
- Save new limits before leaving or reloading **Setup**, since a corner that was added or removed
  isn't put back.
- Two people with the same name look the same in the log and under **Crew**.

## Working with no signal

Reporting needs a connection. With no signal, each hole's form keeps what was typed, and the digger
sends the reports afterward from **Not sent yet**. Working this way has these limits:

- With no signal, the app can't be opened or reloaded, and leaving the map takes it away until the
  signal returns.
- Unsent reports show only on their project's map. They can't be sent while it's finished, or reached
  while their digger is off its crew. So a director should ask about them first.

Unsent reports stay in the browser's storage until they're sent or discarded, even after a sign-out.
The app shows them only to their digger, but whoever has the phone could read that storage. So **send
or discard each one before giving a phone away.** They're lost if the browser's data for this site is
cleared, whether by a person or by the browser itself.

## What's proved, and what's only tested

Anything that isn't called proved or checked here is only tested. The proofs don't rule out a panic,
and they trust Stet's store to save each change whole or not at all.

### The record

These are proved of every change that the server can make, including any that's added later. They're
also checked as each change is saved.

- A hole gets one report or decision at a time. A first result counts, and a second waits, even if
  it's an offset at a hole marked "Can't dig".
- Only a director's decision changes the result that counts, or ends a wait. It does just what it
  says, to the report that it names. Striking out takes a reason.
- No report or decision is edited or lost, or saved under someone else's account. The log shows only
  an account's name, though, and two people may have the same one.
- Only a project's crew or a director reports its holes. Only a director changes it or its crew.
- Every result that counts or waits is for a hole on the grid and inside the limits. Any offset is
  inside the limits too, and no more than the project's largest. No change of setup can break that.
- A report that's marked as moved has just what was recorded at the hole it came from, and names the
  same first digger. The same change leaves that hole with no result.
- A project isn't finished while a result waits. While it's finished, its holes, grid, limits and
  largest offset are fixed.
- New finds go last in the order that numbers the sites, whatever the clock says. A hole keeps its
  place for as long as it holds finds. A practice project's starting holes are all found together.

Some of those proofs start from saved holes that agree with their records and their project's setup.
It's proved that every change keeps that so, and another release's data is checked at the start.

These rules say what's never saved. That the server accepts all that it should, and saves the outcome
that was sent, is only tested, by comparing it with a plain model over runs of random requests.

**Moves.** It's proved that a move which succeeds leaves the wrong hole with no result, gives the right
hole one new report with all that the digger recorded, and changes no other hole. If the right hole
had a result, the moved one waits, and so is on the map at neither hole until it's accepted. Which
moves are refused, and that the new report is marked as moved, are only tested. So is that a crash
never leaves a move half done.

**Offsets.** Each report is checked as it arrives: "Can't dig" has no offset, and no other result has
the tick, "No room for an offset either". Two more checks are proved right, but that the server makes
them is only tested. They refuse a largest offset of half the spacing or more, and the tick in a
project that allows no offsets.

### The map

These are proved of the functions that work out the map:

- The map is made from the result that counts for each hole, and from no other.
- A side of a hole with finds is settled exactly when the next hole has finds, or is empty and the one
  after it is empty or has finds. A hole that's undug, undiggable or outside the limits never settles
  it. Only the holes matter, so a strip outside the limits that lies between two of them is ignored.
- An open side has "more to dig" exactly when it stops at an undug hole, or at an undiggable one that
  may take an offset. That needs a project that allows offsets, and a result without the tick. Any
  other open side "can't be closed", and no hole or offset that the app asks for can settle it.
- Each hole with finds is in just one site. Finds share a site if their holes touch, even at a
  corner, or have a single empty hole between them.
- A site is closed exactly when all its sides are settled, and has "more to dig" exactly when one
  of them has.
- The outline passes every outer side of a site, and no other. Beside a hole with finds it shows how
  that side stands. A closed site's is solid all round, and each open side shows somewhere on it.
- The holes to dig next are exactly those at which a side with "more to dig" stops. None of them, and
  none of the fainter "likely after that" holes, is outside the limits. None has a result, unless
  it's a "Can't dig" that may take an offset.
- Sites are numbered by their earliest found holes. Accepting a result of the same kind changes no
  number. A report that starts a new site, apart from the others, gives it the next number and changes
  no other. Other changes can shift the numbers, such as a move, a striking out or a new spacing.
- A point is on the grid exactly when it's a whole number of spacings from the datum, each way. It's
  inside the limits exactly when it's on their edge, or a line due east from it crosses their edge an
  odd number of times. Both are only for points within 10,000 km of zero.

The proofs stop short of the screen. That the page gives these functions the right values, and draws
their answers, is only tested. So are the reason that's given for an open side, a site's size and its
count of finds, which points of the grid are drawn and which are the fainter ones, and how the outline
is joined up. The marks for waiting results and offsets, the director's preview, where the sites'
names are written and which hole a tap opens are only tested too. So is that an upgrade changes no
site's number, and that limits are refused if they cross themselves or span too much.

### Who sees what

- Only a project's crew and the directors are let in to read it. No export can open a project's
  details or reports without being let in.
- A digger's list of projects has only those whose crew they're on.
- Anyone else who asks about a project gets the same refusal, whether or not it exists and whatever
  it holds. That's proved of the exports that src/privacy.stet lists, which today is all that take a
  project's id. It says nothing of how long a reply takes.

It's proved that a change sets someone else's name only if a director makes it. Every change is
checked to see that nobody takes a hole in someone else's name. That no other reply gives an outsider
a clue, and that only directors see email addresses, is only tested. So are the rest of taking a hole,
such as that a freed offset stays free, and also unsaved changes to the limits, unsent reports, the
log, the accounts and their roles.

### Running the checks

    stet prove --thorough
    stet test --thorough --scripts    # also needs Chromium and Python 3

The tests cover people acting at once, screens that are out of date, lost replies, crashes and
strangers who call the server. test/largest.py fills the largest allowed project, of 10,000 holes,
and moves 9,900 of its results. Its map took about two seconds to open on a desktop machine, and
hasn't been tried on a real phone.

test/large_maps.py checks in Chromium that nothing is painted over a large map's holes, and
test/lettering.py measures its coordinates and scale bar as it's zoomed and dragged. test/taps.py taps
it with a finger that slips, which is emulated.

## The code

- share/ has what the server and the page both use. Start with method.stet, which is the firm's
  method, and then sites.stet and outline.stet. grouping.stet says what a site is, for the claims.
- src/ is the server. hole.stet is one hole's record, access.stet says who may see what, and
  digging.stet says who is digging where, and each way that a dig ends.
- src/state.stet has the saved data. state/change_rules.stet has the rules for every change, and says
  which are proved. rules.stet has what they ask of one hole, and state/validity.stet says what makes
  the saved data valid.
- site/src/ is the page. lasting_drafts.stet rests on how Stet stores a draft, so look at it when you
  upgrade Stet.
- site/src/map/ is the map. paper.stet turns metres into positions, and drawing.stet draws them.
  viewer.stet is the frame that zooms, framing.stet says what's in view, lettering.stet writes the
  coordinates, and names.stet places the sites' names. viewer.css has the sizes that they share.
- Some files never run, and are only there to be proved. They're whole_map.stet, site_numbers.stet and
  privacy.stet in src/, and the lemmas in src/proofs/ and share/proofs/.

A module's tests are in the .tests file beside it. The scenes, which run the server and the page
together, are in src/. Offsets have no file of their own, and are tested with whatever they affect.

| To test | Look in src/ at |
|-|-|
| starting and finishing a project, and its crew | projects.tests, crews.tests |
| the grid, the limits and the largest offset | setup.tests, and corners.tests for unsaved changes |
| which reports the server takes | holes.tests |
| a hole's panel and its form | hole_panel.tests |
| reports that aren't sent yet | unsent.tests |
| taking a hole or an offset | digging.tests |
| decisions, moves and the log | review.tests, moves.tests, log.tests |
| what the map draws | boards.tests, outlines.tests, site_names.tests |
| the tally, the holes to dig and the sites' cards | overview.tests |
| the sites' numbers | numbering.tests, numbering_model.tests |
| accounts, and who may see what | account.tests, people.tests, reset.tests, access.tests |
| long names and double clicks, on every screen | long_names.tests, double_clicks.tests |
| any run of requests, against a model | season.tests |
| the first survey above | readme.tests |

The scenes share the helpers in fieldwork.tests and on_screen.tests. The scripts in test/ run the built
program, and share those in test/helpers/.

The page uses Stet's look, data tables, zoomable frame, dialog, toasts and combobox. It leaves out four
other parts:

- It has no **tabs,** since a project's sections are links with addresses of their own.
- The hole's panel on a phone isn't **dialog's Sheet.** That's modal, and the map has to stay usable.
- The crew isn't chosen with **MultiSelect.** That gives the whole list at each change, and people are
  added and removed one at a time so that two directors can't undo each other.
- It has no **panes,** since the panel beside the map has one width that suits it, and moves below on
  a phone.

## Putting it online
Stet's pages are experimental.

For a hosting service, run `stet release --verify --target x86_64-linux-gnu` and then `stet deploy docker`, which adds a Dockerfile and out/backup. Ship everything in out/, and give it these settings. `stet doc DEPLOY BACKUPS` has the rest.
- HOST=0.0.0.0 serves other machines, and PORT is 8080 by default. HOSTS lists the names that people call it by, separated by commas, such as notes.example.com or a router's nas.lan or nas.fritz.box. The server refuses any other, apart from an address or a local name such as localhost.
- STET_BEHIND_PROXY=https says that a proxy in front of it handles TLS. With no proxy, as on a local network, set it to `none`. Passwords and cookies then travel unencrypted.
- DATA is the folder that it saves in, which has to be on a disk that lasts. After the first start, set DATA_THERE=1, so that it won't start empty if that disk is missing. Back it up with `out/backup --from FOLDER --to NEW_FOLDER`, and never with cp.
- A new release may check the saved holes as it starts. If one disagrees with its record or its project's plan, the server doesn't start and changes nothing, and its log says what to do.
- Once new finds have been reported, a release from before the order of finds was saved won't start on the data. Take a backup before that upgrade.
- A release from before offsets, or from before moves, won't open what this one saves, so take a backup before those upgrades too.
- ADMIN_EMAIL and ADMIN_PASSWORD add an admin. Use an address that's yours, since its mail can reset the password. If no admin can sign in, a new address adds another.
- SMTP is the mail relay's HOST:PORT, and SMTP_LOGIN is user:password@HOST if it needs a login. MAIL_FROM is the sender's address, and SITE_URL is where a mail's links lead.
