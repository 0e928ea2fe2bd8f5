# Notes

## Open questions
- May a booking that's waiting for late pieces add ice, if keeping that in for the wait would take
  another booking's room? The owner said that a booking's own extra time never blocks its own change.
  But nothing that a change takes may put another booking at risk, and that rule wins. So just that
  change is refused.
- Should a booking that's still waiting for late pieces at its pickup time keep its room only until
  it's planned for? The owner said until its return time, so it does. A booking that counted on the
  room in between is then flagged with no notice, and can miss its chill though everyone kept to
  the plan. The same goes if the gear is overdue and the pantry has nothing to come for.

## Rules that always hold

### Who may do what
| | Pantry lead | Warehouse staff | Coordinator |
|-|-|-|-|
| Search the catalog, and see the hours and how many are free | yes | yes | yes |
| See, make, change and cancel bookings | their own pantry's | any pantry's | any pantry's |
| See the desk and the freezer | no | yes | yes |
| Hand over, check in, chill, record a late return | no | yes | yes |
| Sign a piece off as washed | no | yes | no |
| Change the stock, the freezer's size and the pantries | no | no | yes |
| Change the opening hours | no | no | yes |
| Invite a pantry lead, or disable one | no | yes | yes |
| Give roles, and say who leads which pantry | no | no | yes |

Someone who has joined sees nothing until the coordinator gives them a pantry or a role. A pantry
never learns who else has borrowed something.

### Booking
- A booking is accepted exactly when its times are allowed, and staff who work only in open hours can
  have every piece clean and cold by pickup without overfilling the freezer, alongside everything
  that has been promised already.
- A new promise counts on a dirty piece only after its whole wash, counted from now, however long
  ago it was checked in. That goes for a booking, a change, a remedy and what the catalog shows as
  free. A line that asks for no more than the booking has already isn't questioned.
- An overdue piece is counted on as if it will be back 7 days from now, and will then need its whole
  recovery. That goes for bookings, changes, remedies, the catalog, warnings and the desk's plan. A
  time that staff record replaces the guess, until that time passes too. A piece that's set aside is
  never counted on. A promise that rests on the guess has no margin.
- The guess is never shown as a time when gear will be back or ready. The piece and its loan show as
  overdue.
- If two pantries ask for the last kit together, one gets it. A refused booking or change saves
  nothing, so the other's bookings stay as they were.
- Accepting a booking never puts another at risk, and nor does anything that a change or a remedy
  takes.
- Gear that's given up, by a cancellation, a change or a remedy, goes to the earliest pickup that
  lacks it, even if a later booking is then flagged. Freezer room that's given up goes to the
  earliest booking that lacks it in the same way.
- Warnings, the desk's plan and hand-overs agree on who has the freezer room. A booking that lacks
  room takes no room or chilled pieces from one that's on track, even once its own pickup time has
  passed. It still keeps its whole claim against new bookings.
- If staff follow the desk's plan, and pantries collect when it plans, every booking that's shown as
  on track leaves clean and cold, and no planned chill is refused for lack of room.
- A booking that's waiting for late pieces is a late pickup that's known in advance. All its gear
  keeps its freezer room until the desk's plan has the last of those pieces collected, and that
  extra time is served first. Pieces that are overdue, set aside or can't be ready before its return
  add no time.
- Whoever loses room to that is flagged at once. Bookings, changes, remedies, the catalog and the
  freezer's chart all count it as taken. A booking's own extra time doesn't block its own change.
- A late return never cancels or changes a booking by itself. It shows which ones will miss their
  chill and what could substitute, and a person decides. Nor does an overdue piece, a check-in, a
  change to the stock or someone else's booking.
- Each loan that's named under a warning has, or will have first, a piece that the booking is waiting
  for. Naming them changes no booking, and no warning's count, ready time or remedies.
- A loan is never removed or given to another pantry, and its terms are fixed once it's collected or
  canceled.

### Opening hours
- No promise or deadline needs anyone in the warehouse while it's closed. Until hours are set, it's
  always open.
- The hours are a time zone, an opening and a later closing for each day of the week that's open,
  and closed dates. They follow the zone's clock changes, and the moments of opening and closing
  both count as open. An unknown zone is refused, and so is a week with no open day.
- A pickup and a return must each fall when we're open, unless a change leaves that time as it was.
  A loan may run across closed days.
- A wash counts open hours only, and its sign-off needs an open moment. Drying and chilling carry on
  while we're closed.
- A chill can only be started while we're open, even a portable freezer's. If it would have to start
  at a closed time, the piece must be dry and go in by the last closing before that, and its freezer
  room is reserved from then. A piece that's chilling already counts from when it really went in.
- Those two rules go for bookings, changes, remedies, the catalog, warnings, hand-overs and the
  desk's plan. Each "Wash by", "Chill by" and "In by" is the last open moment that will do.
- Staff can record anything at any hour, and what they record counts.
- Changing the hours never changes or cancels a loan, and is never refused for a booking's sake. The
  coordinator is first shown which bookings it would newly put at risk.
- A waiting booking whose pickup or return is at a closed time is at risk. It says why, and keeps
  its gear until someone changes it.

### The gear
- Whatever comes back is dirty, and so is whatever is new or has been repaired.
- Only warehouse staff can sign a piece off as washed. The coordinator isn't warehouse staff.
- A key never signs off a piece that this person didn't choose, without asking.
- Nothing goes into the freezer dirty or wet, and the freezer never holds more than it has room for.
- Nothing leaves dirty, wet or warm, and no piece is out on two loans.
- Nothing is handed over that's due back more than 15 days later. Exactly 15 days is allowed, and
  staff are otherwise told to change the booking's times first. A late return isn't held to that.

## Other rules
- A booking is for so many of a model. Which pieces go is settled at the door, so a spare of the same
  model covers a late one without anyone's help.
- A piece warms up once it's out of the freezer. So its chill runs up to its pickup, and that's when
  its freezer room is reserved. Taking it out starts its chill again from nothing.
- A spare may sit in the freezer, but has no right to its slot. Bookings come first.
- A portable freezer chills on its own plug, and takes no freezer room unless the coordinator gives
  its model some slots.
- For warnings, the desk's plan and hand-overs, a wash's hours run from check-in, and it may be
  signed off at any open moment after that. So a booking isn't flagged while its wash is under way.
  Drying starts at the sign-off.
- On the desk, a wash or a chill takes one key. It asks first if the rows that were chosen have
  changed without this person's doing, as when a colleague signs one off. So after one that's
  reported as failed, for any reason, it asks before acting on any other piece, unless they've
  chosen a row afresh. The same piece can be tried again with no question.
- The desk opens within 3 seconds with a year of bookings and a shortage, and lists every booking at
  risk with all of its remedies. Its grid never waits for the warnings. Until they've come, or once
  they fail or take over 3 seconds, it says that they're missing, and never that all is on track.
- The desk shows every tag whole, on a phone too.
- A pickup is in the future, and within a year. A loan is booked for up to 14 days.
- A pantry may book as much as fits.
- A refusal for a closed time says whether that's the pickup or the return, and gives that day's
  hours or says that we're closed.
- The day that's chosen in the catalog is the "Pickup day", which may be before the distribution day.
- The catalog shows the hours, their zone and the coming closed dates. It first suggests the first
  open day that's at least 3 days off, and as much of 09:00 to 17:00 there as is open, or else that
  day's whole hours. The desk's week and the freezer's chart shade the closed times.
- Hours are in whole minutes, and a closing at 00:00 is the midnight that ends the day. They can be
  changed but not unset, so to be always open again, open every day from 00:00 to midnight.
- On the night that the clocks change, a time that comes twice counts the first time, and one that's
  skipped counts at the jump.
- Before hours are saved, the coordinator isn't shown a booking that's at risk already, even if they
  would make it worse.
- A booking that's at risk only for a closed time is offered no remedy, just a link to change it.
  Staff can still hand it over.
- A warning says when the gear will be ready, even if that's a closed time. The desk plans for it to
  be collected at the next opening, if that's before its return.
- For now, nobody is mailed about a booking at risk.
- A booking that isn't collected on time keeps its gear and its freezer room until its return time,
  and then lapses.
- When there isn't enough for everyone, the earlier pickup is served first. When there isn't enough
  freezer room, gear that had room at its pickup time stays in, and then the earlier booking is served.
- Staff are told to chill only as many of a booking's pieces as fit. The rest are still listed for
  washing, in case room comes free, but are kept from no other booking that has room.
- A line that still lacks room at a hand-over after its chill was due to start has missed that chill.
  Unless its pickup is moved, it then gets more room only while that leaves no other line shorter.
- A later pickup is offered only at an open time that's within about 8 hours of the one that was
  booked, or of now if that has passed.
- A warning gives no ready time if any of the pieces that it's missing is overdue. It says that the
  gear can't be counted on.
- A line that lacks both pieces and freezer room is shown with the worse of the two shortages. If
  they're as bad, its warning is about the room.
- A line waits for the late pieces that could be ready soonest, as many as it's missing, with ties as
  in the desk's plan. Its warning names the loan that has each of them last before this booking,
  whether that's out or still to be collected. So if an overdue piece is planned for an earlier
  booking, it's that booking that is named.
- Each such loan is named once for the line, with its pantry, the pantry's contact, how many of those
  pieces it has, when they're due back and a link. A later return that staff have recorded replaces
  that time, and an overdue loan is overdue since the last time that it was expected. The earliest
  time comes first, and then the pantry's name, ignoring case.
- No loan is named for a piece that's in the warehouse with no loan to go on first, for one that's
  set aside, or under a warning about freezer room or a closed time.
- Those loans are named wherever the warning is: on the desk, on the booking's screen, and among the
  later bookings on the screen of a loan that has been collected. Staff see every one. A lead is
  shown just their own pantry's, and nothing in place of the others.
- A booking that's at risk keeps its whole claim, so no new booking can take the gear that it's
  waiting for. A late piece is still planned for it, ahead of any later pickup, if it can be ready
  before the booking's return time.
- A late piece that has no freezer room adds no time, since it isn't planned to be collected. A change
  is judged against the others' extra time as it stands, though what it gives up may then alter that.
- Asking for fewer is always accepted, even if the booking is still short afterward.
- While a booking is being changed, the catalog still shows what could be newly promised. So it may
  say that a dirty piece isn't ready in time, though the booking is on track and can keep it.
- Staff may hand over early, or fewer than were booked, but never gear that another booking needs.
  That's judged as the warnings are, so an overdue piece can cover a pickup that's over a week off.
  Until its own chill is due to start, a booking can't take pieces that one without room is waiting
  for either.
- A substitute is the same kind of gear, or a portable freezer for a cooler. It holds at least as
  much in all, and stays cold as long as the original or for the whole loan.
- The coordinator may lengthen a recovery time or shrink the freezer, since those are facts. Bookings
  that no longer fit are then flagged.
- A piece that's broken, lost or retired is set aside, and is never deleted. Setting aside one that's
  out writes it off its loan.
- The list of loans has every open one, and the 300 that were booked most recently. A loan that has
  been collected is listed with what was handed over.
- The hours are shown in the warehouse's time zone, and other times in that of the reader's device.
- Sample data can be loaded only while there's no stock and no pantry. It starts in the middle of a
  week, so its pieces and loans don't go through the steps above. It leaves the hours alone, so
  any of its bookings that fall at closed times are flagged.
