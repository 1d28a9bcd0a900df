# Notes

These are the app's rules, by subject. Under each, **Always** has the rules that must always hold,
and **Also** has the others that people will notice and that SPEC.md and README.md don't give.

## Who may do what

**Always**

| | Visitor | Digger | Director | Admin |
|-|-|-|-|-|
| See a project, its map, its log and its crew's names | no | if on its crew | all | all |
| Report a hole, or say that they're digging it | no | if on its crew | all | all |
| Start or finish a project, and set its grid, limits, largest offset and crew | no | no | yes | yes |
| Accept or reject a second result, or strike out or move a result | no | no | yes | yes |
| See email addresses, and invite or disable diggers | no | no | yes | yes |
| Give roles | no | no | no | yes |

Anyone can create an account. They start as a digger on no crew, so they can't tell that any project
exists. That matters, since a map of a buried site is a map for looters.

## The record

**Always**

- A second result for a hole waits for a director, and never replaces the first by itself. It waits
  even if it agrees with the first, is an offset at a hole marked "Can't dig", or comes from a
  director, who may then accept their own.
- Only a director changes the result that counts, or ends a result's wait.
- No report or decision is ever edited or lost.
- Nobody reports or decides in someone else's name. That's about accounts, and two people may have
  the same name.
- The holes of a finished project don't change.

**Also**

- A result can't be struck out until the hole's waiting results have been decided. The hole is then
  undug again, so its next report counts at once.
- A project can be finished with edges open, and they stay marked so. A director can reopen it.

## The grid and the limits

**Always**

- Every result that counts or waits is for a hole on the grid and inside the limits. It was dug
  inside the limits or on them, and no farther from its grid point than the project's largest offset.
- A change of setup that would break that is refused, and names such a hole. Rejected, replaced and
  struck-out reports stop nothing.
- The method uses the spacing as it is now, so halving it may open a closed site again.
- What's typed for one corner is never saved in another. After a reload or Back, an unsaved change to
  the limits comes back only if the saved limits are still those that it was typed over. Otherwise the
  form has the saved limits, and says that the change wasn't put back.

**Also**

- Everything is in metres, to a tenth. A hole that's exactly on the limits may be dug.
- The limits have 3 to 40 corners, and the north–south rectangle round them may hold up to 10,000
  points of the grid.

## The method

**Always**

- A hole with finds is settled in a compass direction when the next hole has finds, or the next is
  empty and the one after it is either empty or has finds. A site is closed only when every one of
  its holes with finds is settled in all four directions.
- Undiggable holes and the project limits never count as empty, so an edge that meets them stays open.
- Nothing beyond an undug or undiggable hole settles a side, whether it's finds or two empty holes.
  So one undiggable hole in the middle of a site keeps that site open. The app asks for no holes
  behind the obstacle, though diggers may still report them.
- The method looks only at the holes. A strip outside the limits that lies between two holes, such
  as a narrow road, doesn't keep an edge open.
- Nobody is sent to a hole that's outside the limits, or to one that already has a result, unless
  it's asked for as an offset.

## Offsets

**Always**

- A project's largest offset is less than half its spacing. 0 means no offsets, and every project
  starts there.
- Where offsets are allowed, a report of finds or empty may have one: a compass direction, and a
  distance from 0.1 m up to the largest. "Can't dig" may have the tick, "No room for an offset
  either". Any other use of an offset or the tick is refused, with the reason.
- An offset result is a result for its grid point. The method, the outline, and the sites' sizes and
  numbers all go by the grid point.
- Where offsets are allowed, a side that meets an undiggable hole has "more to dig", and the app
  asks for an offset there. If the result that counts has the tick, the side "can't be closed", even
  if the largest offset is later raised. An undiggable hole that no side meets isn't asked for.
- A report never loses its offset or its tick, whether it's moved or the setup changes while it's
  unsent. If a new report at that hole couldn't have it, the move or the report is refused.

**Also**

- A hole that's asked for as an offset counts under both "Can't dig" and "To dig", and is listed under
  "Dig next" as an offset. It has its own mark on the map, and its panel says which sides it would
  test and how far one may move.
- While any result waits at such a hole, it still counts under "To dig", but nobody can take it, and
  the list says that it's waiting for a director.
- "Likely after that" supposes that each offset which is asked for is empty. An undiggable hole that
  a side would meet only then is counted among the holes left, but is drawn as "Can't dig" until a
  side meets it.
- An offset result is drawn at its grid point, with a pointer toward where it was dug. The legend has
  the two marks for offsets only where offsets are allowed.
- A hole's record, the review and the log show each report's offset, as "2 m east" or "No room". The
  log has that column once any report has either. The spreadsheet always ends with "Offset", "Dug
  north" and "Dug east". The spot is the grid point if there was no offset, and blank for "Can't dig".
- In the form, choosing "Can't dig" takes the offset off, and choosing another result takes the tick
  off.

## Taking a hole

**Always**

- A hole that has been freed is nobody's until someone takes it again.
  - An offset is freed when it stops being asked for, for any reason. That includes finishing the
    project, and striking out its "Can't dig". One that's asked for both before and after a change,
    such as a move, stays taken.
  - A taken hole with no result isn't freed by finishing the project, or by a setup that leaves it
    out. Its digger is only hidden meanwhile, and has it again if the two hours aren't up.

**Also**

- A digger can take one hole or offset at a time on each project, which tells the crew to leave it.
  That lasts two hours, or until anyone reports the hole, and it never stops anyone from reporting.

## Moving a result

**Always**

- A move strikes the result out at the wrong hole, and is the director's own new report at the right
  one, so the rules for both of those hold for it. If the right hole has a result, the moved one waits.
- A move is all or nothing. It never leaves the result at both holes, or at neither.
- A move changes nothing that the digger recorded, except which hole it's for.

**Also**

- "Move…" is offered wherever "Strike out…" is, and asks only for the right hole, which can't be the
  same one. If it's refused, what was typed stays. Otherwise a message says whether the result is now
  on the map or waiting.
- At the wrong hole, a moved report is "Struck out", with a reason such as "Moved to N500 E520". At the
  right hole it has the time of the move, and says "Moved from N500 E500, first reported by Ann", in its
  record and, before any decision, in the log and the spreadsheet's "Decision". However often it's
  moved, that names the hole that it last left, and the digger who first reported it.

## The sites' numbers

**Always**

- Accepting a result of the same kind as the one that it replaces never changes any site's number,
  and nor does upgrading the app.
- A new site that's apart from the others takes the next number, and changes nobody else's, whatever
  the clock says.

**Also**

- Sites are numbered from 1, by the earliest found of their holes with finds. So numbers shift when
  sites merge or split, or one loses its earliest hole, as by a striking out or a move.
- A hole is found when it comes onto the map as holding finds, and goes last in the order, even within
  one millisecond. That's when it's reported or moved to, if that counts at once, or else when finds
  are accepted in place of an empty or undiggable result. It loses its place if it stops holding finds.
- A practice project's starting holes, and finds that were saved before that order was kept, come
  first. They go by their saved moments, and of those that tie, the southern comes first, and then
  the western.

## Unsent reports

**Always**

- An unsent report stays on the device, under its hole, until its digger sends or discards it. It
  outlasts a sign-out, the end of a session, and anyone else's signing in there.
- The app shows it to nobody else, whether they're signed in or a visitor, and nobody else can send it.
- It's never sent by itself later.

## The map

**Always**

- A tap opens the hole that it came down on, or nothing.
- The map doesn't jump under a finger, however it reached its position. A finger has to go 24 pixels
  before it drags the map, so a slip doesn't move it.
- "Show all" is greyed out only when the whole map is in view. A hole that's chosen from the panel is
  brought as near to the middle of the frame as the map's edges allow.

**Also**

- Wherever the map is zoomed or moved to, the columns in view are lettered along the top of its frame
  and the rows up the left, at the legend's size. Where labels would crowd, every other one is
  skipped, as many times as it takes. So is one that the frame would cut through.
- The scale bar and the north arrow stay in the frame's corner, and the bar shows a round distance.
  A press on any lettering goes to the hole under it.
- A site's name is north-west of its top row, or just above or below the site if that would be past
  the project's edge or over another name. While the whole map is shown, every name is inside the
  frame, and clear of the coordinates, the scale bar and the buttons.
- Wherever holes are listed, each name is whole and inside its own button. Long names get wider
  buttons, and not smaller letters.
