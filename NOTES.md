# Notes

## Open questions
Narrowing the generated tests' exceptions showed three things that the program has been doing. None
can be mended without changing an answer, so they're as they were.
- When an uncollected booking lapses, may one that it had crowded out then go ahead of one that's on
  track? The first rule on freezer room says no, but a missed chill is only recorded at a hand-over.
  Say there are 2 slots, and three bookings of 2 packs. A isn't collected on Wednesday, so B lacks
  room for Thursday at 09:00. A lapses at 10:00, B keeps the room until Saturday, and C is flagged
  for Friday. B can take C's chilled pieces in the same way.
- May room that's given up flag a later booking when nobody ends up with it? It's first offered to an
  earlier booking, which takes the later one's share too. If that then loses it to gear that's past
  its pickup, the later one doesn't get its share back.
- May a hand-over take a chilled piece that the desk has planned for another booking, which is on
  track? The rule that they agree says no. It can if the booking at the door lacks room, and the plan
  kept that piece from it for a third booking that then lost its own room to a wait.

src/rehearsal.tests has examples of the first, and src/remedies.tests of the other two.

## Rules that always hold

### Who may do what
| | Pantry lead | Warehouse staff | Coordinator |
|-|-|-|-|
| Search the catalog, and see the hours and how many are free | yes | yes | yes |
| See, make, change and cancel bookings | their own pantry's | any pantry's | any pantry's |
| See the desk and the freezer | no | yes | yes |
| Hand over, check in, chill, record a late return | no | yes | yes |
| Sign a piece off as washed | no | yes | no |
| Change the stock, the freezer's size, the pantries and the hours | no | no | yes |
| Invite a pantry lead, or disable one | no | yes | yes |
| Give roles, and say who leads which pantry | no | no | yes |

Someone who has joined sees nothing until the coordinator gives them a pantry or a role. A pantry
never learns who else has borrowed something.

### Booking
- A booking is accepted exactly when its times are allowed, and staff who work only in open hours can
  have every piece clean and cold by pickup without overfilling the freezer, alongside everything
  that has been promised already. Changes, remedies and what the catalog shows as free go by the
  same rule, but a line that asks for no more than the booking has already isn't questioned. So
  asking for fewer is always accepted.
- A new promise counts on a dirty piece only after its whole wash, counted from now, however long
  ago it was checked in.
- An overdue piece is counted on everywhere as if it will be back 7 days from now, with no margin,
  and will then need its whole recovery. A time that staff record replaces that guess, until it
  passes too. The guess is never shown as a time when gear will be back or ready: the piece and its
  loan show as overdue, and a warning that's missing the piece says that it can't be counted on. A
  piece that's set aside is never counted on.
- If two pantries ask for the last kit together, one gets it. A refused booking or change saves
  nothing, so the other's bookings stay as they were.
- Nothing that a booking, a change or a remedy takes puts another booking at risk. Gear that's given
  up, by a cancellation, a change or a remedy, goes to the earliest pickup that lacks it, and
  freezer room to the earliest booking that lacks it, even if a later booking is then flagged.
- No booking is changed or canceled as a side effect, whether of a late return, an overdue piece, a
  check-in, a change to the stock or the hours, or someone else's booking. One that no longer fits
  is flagged, with what could substitute, and a person decides. Meanwhile it keeps its whole claim
  on pieces and freezer room against new bookings.
- Each loan that's named under a warning has, or will have first, a piece that the booking is waiting
  for.
- A loan is never removed or given to another pantry, and its terms are fixed once it's collected or
  canceled.

### Freezer room
- Warnings, the desk's plan and hand-overs agree on who has the room. When there isn't enough, gear
  that had room at its pickup time stays in, and then the earlier booking is served. A booking that
  lacks room takes no room or chilled pieces from one that's on track, even once its own pickup time
  has passed.
- A booking that's waiting for late pieces is a late pickup that's known in advance. All its gear
  keeps its room until the desk's plan has the last of those pieces collected. Pieces that are
  overdue, set aside, without room or not ready before its return add no time. That extra time is
  served first, so whoever loses room to it is flagged at once, and bookings, changes, remedies, the
  catalog and the freezer's chart all count it as taken. It doesn't block the booking's own change,
  unless that adds ice which would take another booking's room during the wait.
- If staff follow the desk's plan, and pantries collect when it plans, every booking that's shown as
  on track leaves clean and cold, and no planned chill is refused for lack of room. The exception is
  that a booking which is past its pickup time keeps its gear and its room until it's collected, or
  lapses at its return time. That holds even if it's waiting for late pieces that are planned for
  sooner, or are overdue, so a booking that counted on the room in between can lose it.

### Opening hours
- No promise, warning, hand-over or deadline counts on anyone being in the warehouse while it's
  closed. Until hours are set, it's always open. Staff can still record anything at any hour, and
  what they record counts.
- The hours are a time zone, an opening and a later closing for each day of the week that's open,
  and closed dates. They follow the zone's clock changes, and the moments of opening and closing
  both count as open. An unknown zone is refused, and so is a week with no open day.
- A pickup and a return must each fall when we're open, unless a change leaves that time as it was.
  A loan may run across closed days.
- A wash counts open hours only, and its sign-off needs an open moment. Drying and chilling carry on
  while we're closed.
- A chill can only be started while we're open, even a portable freezer's. If it would have to start
  at a closed time, the piece must be dry and go in by the last closing before that, and its freezer
  room is reserved from then. A piece that's chilling already counts from when it really went in.
- Each "Wash by", "Chill by" and "In by" is the last open moment that will do.
- A change of hours is never refused for a booking's sake, and changes no loan. The coordinator is
  first shown which bookings it would newly put at risk, which leaves out any that are at risk
  already. A waiting booking whose pickup or return is at a closed time is at risk, and says why.

### The gear
- Whatever comes back is dirty, and so is whatever is new or has been repaired.
- Only warehouse staff can sign a piece off as washed. The coordinator isn't warehouse staff.
- A key never signs off a piece that this person didn't choose, without asking.
- Nothing goes into the freezer dirty or wet, and the freezer never holds more than it has room for.
- Nothing leaves dirty, wet or warm, and no piece is out on two loans.
- Nothing is handed over that's due back more than 15 days later. Exactly 15 days is allowed, and
  staff are otherwise told to change the booking's times first. A late return isn't held to that.

## Other rules

### Booking and the catalog
- A booking is for so many of a model, and a pantry may book as much as fits. Which pieces go is
  settled at the door, so a spare of the same model covers a late one without anyone's help.
- A pickup is in the future, and within a year. A loan is booked for up to 14 days.
- The day that's chosen in the catalog is the "Pickup day", which may be before the distribution day.
- The catalog shows the hours, their zone and the coming closed dates. It first suggests the first
  open day that's at least 3 days off, and as much of 09:00 to 17:00 there as is open, or else that
  day's whole hours.
- A refusal for a closed time says whether that's the pickup or the return, and gives that day's
  hours or says that we're closed.
- While a booking is being changed, the catalog still shows what could be newly promised. So it may
  say that a dirty piece isn't ready in time, though the booking is on track and can keep it.
- A change is judged against the others' extra time in the freezer as it stands, though what it
  gives up may then alter that.

### The desk's plan
- A piece warms up once it's out of the freezer. So its chill runs up to its pickup, and that's when
  its room is reserved. Taking it out starts its chill again from nothing. A spare may sit in the
  freezer, but has no right to its slot.
- A portable freezer chills on its own plug, and takes no freezer room unless the coordinator gives
  its model some slots.
- For warnings, the plan and hand-overs, a wash's hours run from check-in, and it may be signed off
  at any open moment after that. So a booking isn't flagged while its wash is under way. Drying
  starts at the sign-off.
- When there aren't enough pieces, the earlier pickup is served first. A line waits for the late
  pieces that could be ready soonest, as many as it's missing. Each is planned for it, ahead of any
  later pickup, if it can be ready before the booking's return time. One that's ready at a closed
  time is planned to be collected at the next opening, if that's before the return.
- Staff are told to chill only as many of a line's pieces as have room. The rest are still listed for
  washing, in case room comes free, but are kept from no booking that has room. A line that still
  lacks room at a hand-over after its chill was due to start has missed that chill. Unless its pickup
  is moved, it then gets more room only while that leaves no other line shorter.
- Staff may hand over early, or fewer than were booked, but never gear that another booking needs.
  That's judged as the warnings are, so an overdue piece can cover a pickup that's over a week off.
  Until its own chill is due to start, a booking can't take pieces that one without room is waiting
  for either.

### Warnings and remedies
- A warning says when the gear will be ready, even if that's a closed time.
- A line that lacks both pieces and freezer room is shown with the worse of the two shortages. If
  they're as bad, its warning is about the room.
- A warning names the loan that has each awaited piece last before this booking in the desk's plan,
  whether that's out or still to be collected. So if an overdue piece is planned for an earlier
  booking, it's that booking that is named. No loan is named for a piece that's in the warehouse with
  no loan to go on first, for one that's set aside, or under a warning about room or a closed time.
- Each such loan is named once for the line, with its pantry, the pantry's contact, how many of those
  pieces it has, when they're due back and a link. A later return that staff have recorded replaces
  that time, and an overdue loan is overdue since the last time that it was expected. The earliest
  time comes first, and then the pantry's name, ignoring case.
- Those loans are named wherever the warning is: on the desk, on the booking's screen, and among the
  later bookings on the screen of a loan that has been collected. Staff see every one. A lead is
  shown just their own pantry's, and nothing in place of the others.
- A substitute is the same kind of gear, or a portable freezer for a cooler. It holds at least as
  much in all, and stays cold as long as the original or for the whole loan.
- A later pickup is offered only at an open time that's within about 8 hours of the one that was
  booked, or of now if that has passed.
- A booking that's at risk only for a closed time is offered no remedy, just a link to change it.
  Staff can still hand it over.

### The screens
- On the desk, a wash or a chill takes one key. It asks first if the rows that were chosen have
  changed without this person's doing, as when a colleague signs one off. So after one that's
  reported as failed, for any reason, it asks before acting on any other piece, unless they've
  chosen a row afresh. The same piece can be tried again with no question.
- The desk opens within 3 seconds with a year of bookings and a shortage, apart from the limit in
  README.md, and lists every booking at risk with all of its remedies. Its grid never waits for the
  warnings. Until they've come, or once they fail or take over 3 seconds, it says that they're
  missing, and never that all is on track.
- A click on a warning that someone else's change has just moved under the pointer does nothing, and
  says so.
- The desk shows every tag whole, on a phone too. Its week and the freezer's chart shade the closed
  times.
- The list of loans has every open one, and the 300 that were booked most recently. A loan that has
  been collected is listed with what was handed over.
- The hours are shown in the warehouse's time zone, and other times in that of the reader's device.

### Stock and hours
- The coordinator may lengthen a recovery time or shrink the freezer, since those are facts.
- A piece that's broken, lost or retired is set aside, and is never deleted. Setting aside one that's
  out writes it off its loan.
- A model can't become another kind of gear, and only a cooler is packed with ice.
- Hours are in whole minutes, and a closing at 00:00 is the midnight that ends the day. They can be
  changed but not unset, so to be always open again, open every day from 00:00 to midnight.
- On the night that the clocks change, a time that comes twice counts the first time, and one that's
  skipped counts at the jump.
- Sample data can be loaded only while there's no stock and no pantry. It starts in the middle of a
  week, so its pieces and loans don't go through the usual steps. It leaves the hours alone, so any
  of its bookings that fall at closed times are flagged.
