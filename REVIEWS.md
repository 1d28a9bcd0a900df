# Reviews

## 2027-01-09, of fe2228b

Two small bugs. I found no lost data, wrong outline, leak or panic.

### What I tried

- **The built server, with its page in Chromium,** against a model written apart, on 60 random
  projects: odd limits, negative and UTM coordinates, offsets, second results, decisions and moves.
  What was refused, every hole's mark, and each site's number, size and standing all agreed.
- **Moves:** 4,031 of them from six callers at once, through six kills of the server. Each result
  ended at just one hole. Also odd numbers in the dialog, one move after another, and a stale dialog.
- **Unsent reports:** no signal, a slow or dead server, lost replies, a closed tab, two tabs, a
  sign-out in mid-send, 81 at once, and a setup that leaves their holes out. None was lost or doubled.
- **Four full projects of 10,000 holes,** one with 1,156 sites. The slowest screen took 4.3 s.
- A stranger, a digger taken off the crew, inviting an address twice, and the spreadsheet with
  negative coordinates and odd text. I had no real phone.

### Bugs, worst first

**1. On a grid in UTM coordinates, the holes under "Dig next" are printed over each other.**
- Input: limits from N4512300 E654300 to N4512390 E654390, with the datum at the first corner and a
  spacing of 7.5 m. Report finds at N4512337.5 E654337.5, and look at "Dig next" in a window that's
  390 or 1280 pixels wide.
- Right answer: four names that can be read, such as "N4512345 E654337.5". That list is how a digger
  learns which flag to walk to, and the app allows such coordinates on purpose.
- What it did: at 390 pixels, each name is 136 pixels wide on a button of 110. The end of one easting
  and the start of the next name are drawn on top of each other, so the digits that tell one hole
  from the next can't be read. They overlap at 1280 too, and at 390 even with a spacing of 10 m.

**2. An offset that was freed goes back to its old digger by itself.**
- Input: with a largest offset of 3 m, report finds at N500 E500 and "Can't dig" at N510 E500. Bo
  takes the offset at N510 E500. Dee strikes out or moves the finds, so Bo is no longer shown as
  digging, and has no "Give it up". Half an hour later, Ann reports finds at N500 E500.
- Right answer: N510 E500 is offered under "Dig next", and Ann can take it. NOTES.md says that an
  offset "is free again if it stops being asked for", and nobody has taken it since.
- What it did: the list says "Bo is digging N510 E500 at an offset", and Ann is refused with "Bo is
  already digging N510 E500." So the crew leaves a hole that nobody is digging, for up to two hours.

### For the owner to decide

I saw each of these. None breaks a written rule, but each could hurt someone.

- **A move to the wrong hole can't be undone if that hole has a result.** Dee means N500 E530, but
  types N500 E520, where Bo's "Empty" counts. Ann's finds wait there, with no "Move…". Rejecting them
  leaves them on the map nowhere. Accepting them and moving them on leaves Bo's result "Replaced", and
  his hole undug. Either way a result has to be typed in again, which "Move…" was meant to end.
- **Sites are renumbered with no warning or record,** though crews write the numbers on bags. With
  finds at N500 E500, N500 E510 and then N470 E470, halving the spacing turns Site 2 into Site 3, and
  gives its number to N500 E510. Moving or striking out a site's earliest finds can do the same.
- **A moved hole leaves its digger's tally.** Under Crew, Ann's "Holes" drops by one, though she dug it.
- **With no signal, the app can't be opened or reloaded.** Unsent reports are safe, but if a phone
  drops the tab, its digger has no map or form until the signal is back. README.md doesn't say so.
- **An unsent report can be out of its digger's reach.** Once they're off the crew, the app neither
  shows it nor lets them discard it, as README.md asks them to before giving a phone away. The
  browser's storage keeps an unsent report's hole and note as plain text, even after a sign-out.
- **Two people with one name** look the same in the log, and under Crew beside "Remove". The owner has
  already allowed shared names.
