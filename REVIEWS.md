# Reviews

## 2027-01-09, of fe2228b

Two small bugs. I found no lost data, wrong outline, leak or panic.

### What I tried

- **The built server, with its page in Chromium,** against a model written apart, on 60 random
  projects: odd limits, negative and UTM coordinates, offsets, second results, decisions and moves.
  What was refused, every hole's mark, and each site's number, size and standing all agreed.
- **Moves:** 4,031 of them from six callers at once, through six kills of the server. Each result
  ended at just one hole. Also odd numbers in the dialog, one move after another, and a stale dialog.
- **Unsent reports:** no signal, a slow or dead server, lost replies, a closed tab, two tabs, a
  sign-out in mid-send, 81 at once, and a setup that leaves their holes out. None was lost or doubled.
- **Four full projects of 10,000 holes,** one with 1,156 sites. The slowest screen took 4.3 s.
- A stranger, a digger taken off the crew, inviting an address twice, and the spreadsheet with
  negative coordinates and odd text. I had no real phone.

### Bugs, worst first

**1. On a grid in UTM coordinates, the holes under "Dig next" are printed over each other.**
- Input: limits from N4512300 E654300 to N4512390 E654390, with the datum at the first corner and a
  spacing of 7.5 m. Report finds at N4512337.5 E654337.5, and look at "Dig next" in a window that's
  390 or 1280 pixels wide.
- Right answer: four names that can be read, such as "N4512345 E654337.5". That list is how a digger
  learns which flag to walk to, and the app allows such coordinates on purpose.
- What it did: at 390 pixels, each name is 136 pixels wide on a button of 110. The end of one easting
  and the start of the next name are drawn on top of each other, so the digits that tell one hole
  from the next can't be read. They overlap at 1280 too, and at 390 even with a spacing of 10 m.

**2. An offset that was freed goes back to its old digger by itself.**
- Input: with a largest offset of 3 m, report finds at N500 E500 and "Can't dig" at N510 E500. Bo
  takes the offset at N510 E500. Dee strikes out or moves the finds, so Bo is no longer shown as
  digging, and has no "Give it up". Half an hour later, Ann reports finds at N500 E500.
- Right answer: N510 E500 is offered under "Dig next", and Ann can take it. NOTES.md says that an
  offset "is free again if it stops being asked for", and nobody has taken it since.
- What it did: the list says "Bo is digging N510 E500 at an offset", and Ann is refused with "Bo is
  already digging N510 E500." So the crew leaves a hole that nobody is digging, for up to two hours.

### For the owner to decide

I saw each of these. None breaks a written rule, but each could hurt someone.

- **A move to the wrong hole can't be undone if that hole has a result.** Dee means N500 E530, but
  types N500 E520, where Bo's "Empty" counts. Ann's finds wait there, with no "Move…". Rejecting them
  leaves them on the map nowhere. Accepting them and moving them on leaves Bo's result "Replaced", and
  his hole undug. Either way a result has to be typed in again, which "Move…" was meant to end.
- **Sites are renumbered with no warning or record,** though crews write the numbers on bags. With
  finds at N500 E500, N500 E510 and then N470 E470, halving the spacing turns Site 2 into Site 3, and
  gives its number to N500 E510. Moving or striking out a site's earliest finds can do the same.
- **A moved hole leaves its digger's tally.** Under Crew, Ann's "Holes" drops by one, though she dug it.
- **With no signal, the app can't be opened or reloaded.** Unsent reports are safe, but if a phone
  drops the tab, its digger has no map or form until the signal is back. README.md doesn't say so.
- **An unsent report can be out of its digger's reach.** Once they're off the crew, the app neither
  shows it nor lets them discard it, as README.md asks them to before giving a phone away. The
  browser's storage keeps an unsent report's hole and note as plain text, even after a sign-out.
- **Two people with one name** look the same in the log, and under Crew beside "Remove". The owner has
  already allowed shared names.

## 2027-01-09, of dd9e77e

A second review of the same code, which looked where the first didn't. It found three more bugs, all
in the page, and no lost report, wrong outline, leak or panic. The two above are still open.

### What I tried

All of this was with the built server and Chromium. Touches were emulated, and I had no real phone.

- **Setup:** two directors at once, and leaving or reloading in mid-edit.
- **The map:** taps, drags, turning the screen, sites on the limits, and printing it.
- **The report form:** 72 random runs of changes of mind, reloads and Back. Each saved just what the
  form showed. Also decimal commas, full storage, and two tabs on plain http.
- **Upgrades** from four earlier commits, each with 400 reports and a page left open. The log and the
  sites' cards stayed the same, as did unsent reports from the two commits that keep them.
- **Accounts:** joining with an invited or a taken address, being demoted or disabled with a hole
  open, and Back after signing out.
- Double clicks and taps, a long review queue, sorting and searching the log, large ragged sites, and
  a data file that's cut short or damaged, which stops the start.
- I couldn't try out/backup, since `stet deploy docker` needs a tool that wasn't installed.

### Bugs, worst first

**1. What was typed for one corner of the limits comes back in another, and is saved there.**
- Input: the limits are the square from N460 E460 to N540 E540, listed clockwise from the south-west.
  Under Setup, Dee changes corner 3's north to 560, to move the north-east corner, and doesn't save
  yet. Another director adds a corner after 1, at N500 E440, and saves. Dee reloads, as she well might
  on being told that the setup has changed, and presses Save. Going to Map and then Back does it too.
- Right answer: the north-east corner moves to N560 E540, or Dee is told that her change couldn't be
  put back. She never touched the north-west corner, and the limits say whose land may be dug.
- What it did: with no notice, the form put her 560 in the north-west corner, which is now the third.
  It saved that corner as N560 E460, and left the north-east one at N540 E540.

**2. A tap that slips a little can open a hole that's far from the one tapped.**
- Input: open a practice project on a touch screen of 390 by 800. Press N510 E610 under "Dig next",
  and close its panel. Tap N520 E590 on the map, and let the finger slip 11 or 12 pixels.
- Right answer: N520 E590 opens, as it does for the same tap on the map as it first appears, or else
  nothing does. Diggers tap in gloves, and the form that opens decides which hole gets their result.
- What it did: the map jumped under the finger, and N560 E550 opened, four holes away each way. A
  large map can do this as soon as it opens. With limits from N0 E0 to N590 E590, a spacing of 10 m,
  and finds at N30 E30, N40 E30 and N30 E40, that tap on N50 E30 opened the form for N70 E50.
- The panel does name the hole that opened. A slip of up to 10 pixels was fine, and one of 16 opened
  nothing. A real phone may draw those lines elsewhere.
- Before the tap, the practice map was left with 41 of its 156 holes outside the frame, or 50 on a
  desktop. "Show all" was greyed out as if nothing were hidden, though pressing it worked.

**3. On a phone, a site on the north or west limit has no readable number on the map.**
- Input: with the same square and a spacing of 10 m, report finds at N500 E500, N540 E460, N480 E460
  and N540 E520. Open the map in a window that's 390 pixels wide.
- Right answer: four names, from "Site 1" to "Site 4", as at 1280 pixels. They tie each outline to its
  card, and to the number on the bags.
- What it did: only "Site 1" can be read. The coordinates are drawn over the other three, and all
  that's left of them is one "ite". Zooming in brought Site 2's number back.

### For the owner to decide

- **With no signal, one tap on "Log" takes the map and the forms away.** It needs no reload. "Map" and
  Back then both say "The server can't be reached", so the digger can't fill in any more holes until
  the signal returns. Unsent reports are safe.
- **Unsent reports are easy to forget.** The list of projects doesn't mention them, so a digger has to
  open each project's map to find out. If the project is finished meanwhile, they can't be sent until
  it's reopened, and the director can't tell that there were any.
- **New limits that are half typed are easily lost.** After adding or removing a corner, a look at
  another screen or a reload puts the form back as it was, without asking. A notice quotes the bare
  numbers, such as "560", but not their corners, and there may be 40 of those.
