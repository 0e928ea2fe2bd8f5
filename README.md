# Cold Gear Loan Desk

A food bank's catalog of coolers, ice packs and portable freezers, which pantries book with the washing, drying and refreezing counted in.

- **Pantry leads** search by capacity and hours of cold, see what's free on their pickup day, and book it.
- **Staff** work from a grid of every piece, with one key for each job (`?` lists them). A late return shows at once which bookings will miss their chill, with substitutes that would fit. Each warning names the loans that have the gear, and whom to ring. A lead who reads it is shown only their own pantry's loans.
- **The coordinator** also keeps the stock, the pantries, the people and the opening hours. Any coordinator can demote or disable another.

Once the coordinator has set hours, on the Hours screen, everything is planned around them. Pickups and returns fall at open times, a wash pauses at closing, and a chill that would start at a closed time starts at the closing before. Until then the warehouse is always open.

Nobody knows when an overdue piece will be back, so it's counted on as if that will be 7 days from now. That's a guess: a booking can be accepted, and shown as on track, on a piece that never returns. The 7 days move with the clock, so such a booking is flagged at least a week before its pickup. Its warning gives no ready time, and says that the gear can't be counted on, until staff record when to expect it.

When the freezer is too small for all that's booked, staff are told to chill only what fits, and whoever lacks room is flagged. A booking that's waiting for late pieces keeps its room until they can be collected, so a late return can flag a booking that's for other gear.

[NOTES.md](NOTES.md) has the rules, and any open questions.

## Starting it
    ADMIN_EMAIL=you@example.com ADMIN_PASSWORD=a-long-password stet run --watch

That needs Node 22.15 or later. Sign in at http://127.0.0.1:8081 and press **Load sample data**. On People, invite someone as warehouse staff, since only they can sign off a wash, and invite a lead and give them a pantry. `stet run` prints the mail that it would send.

The server is in src/, the page in site/, and what they share in share/. Start reading at src/schedule.stet, which decides whether a booking fits, src/fit.stet, which says what that has to mean, and src/state.stet, which has the data and its rules. To check a change, run `stet prove --thorough` and `stet test --thorough --scripts`. After one that could slow the desk, run slow/shortages.py too.

## What's proved
A proof is about the calls that return, so a call that panics saves nothing and is outside it. The proofs take Stet's word for how its store and its sign-in work.

**Booking.** src/fit.stet says what it means to fit.
- If someone may make or change a booking, it's accepted exactly when its times are allowed, its gear is in the catalog, and it fits. A pickup or a return has to be at an open time, unless a change leaves it as it was.
- A booking fits when there are enough clean pieces, and enough freezer room, for it and for every booking that's waiting, at each moment that it needs them. The room that other bookings keep while they wait for late pieces counts as taken.
- A booking's own wait can be in the way only of a change that asks for more ice, or for ice at other times. Which of those changes are refused for it is only tested.
- Asking for fewer always fits, since gear that a booking has already isn't checked again. Even so, no booking or change reserves more pieces or freezer room than there are, or adds to a shortage.
- A new promise counts on a piece exactly from when it can be back, washed and dry, and not at all if it's set aside. A dirty piece is given its whole wash from now, however long ago it was checked in. An overdue one is given 7 days from now to come back.
- A piece is ready only after its whole chill, or once it's dry if it needs none.
- A wash is planned in open hours only, and ends at the first open moment by which it has had all of them. A chill is planned to start at an open moment, and its freezer room is reserved from the last one that leaves time for it.
- The times that are worked out for "Wash by", "Chill by" and "In by" are open ones. That each is the last that will do is only tested.

These rules share three gaps.
- They take from the desk's plan which bookings are waiting for late pieces, and for how long. Working that out is only tested, and the proofs assume that it finishes. So it's only tested that a booking or a change adds to nobody's wait.
- They count pieces. That the pieces can then be shared out among the bookings is only tested.
- They start from a list of the times when the warehouse is closed. Working that out from the saved hours is only tested, and the proofs assume that it finishes.

**Every save,** including any kind that's added later. These are checked as it runs too.
- A lead can't touch another pantry's loan or move a piece. Only the coordinator can add gear, edit a model or a pantry, resize the freezer, change the hours or give someone a pantry. Nobody can remove a loan, or give it to another pantry. A save that changes the hours touches no loan and no piece.
- Only warehouse staff sign off a wash, and they may do so before its planned hours are up. Nothing is chilled dirty or wet, and nothing goes out unready or while it's out already. Nothing is handed over that's due back more than 15 days later. No piece is removed or made another model.
- A new or changed booking fits, and any pickup or return time that's new is an open one. A loan's stage only moves forward, and its terms are fixed once it's collected or canceled.
- A booking that's waiting is never edited or canceled as a side effect of a late return, a check-in, a change to the stock or someone else's booking. It can still fall at risk, and the warnings about that are only tested.

The last three leave out one save, which loads the fixed sample into an empty desk. The compiler lets no other code use that exemption. None of them says anything of rows that an earlier release saved.

**Privacy.** src/privacy.stet has the first of these.
- A lead's replies and refusals don't depend on whose the other loans are, on their notes or history, or on other pantries' details. That includes the loans that are named under a warning. They may depend on where each piece is, on the order, times and quantities of the bookings that are waiting, and on which of those have missed a chill for lack of room, so a lead can work out how much is booked and when. This covers nine calls, and not how long they take: searching, previewing, booking, changing, canceling, and reading the hours, one loan, their list or their warnings.
- The loans that are picked for someone's list are the 300 most recent that they may see, and their older ones that are open. What the list then shows of them is only tested.
- Apart from the store's own indexes and rules, only two functions can look inside a saved loan. One opens it just for staff or its own pantry, and the other gives just the ids and terms of the bookings that are waiting.

## What's only checked on every save
- The freezer's contents fit in it. That they're counted correctly is proved.
- Every piece's model is in the catalog, and no model or pantry is removed.
- Only staff set someone else's name.

## What's only tested
- That counting pieces gives the same answer as searching every way to share them out, and that the catalog shows as free the most that a new booking could have. Both use generated bookings.
- That a booking is accepted exactly when staff who work only in open hours could serve it, against a search of every plan. Also that staff who do each job at the desk's deadline have everything ready, and never overfill the freezer. Both use generated hours and bookings.
- Which times are closed, across clock changes, midnight and closed dates, and that bad hours are refused. The zones' rules are built into the program, so if a country changes its clocks, build it again with a newer Stet.
- That a booking at a closed time is flagged, which bookings the coordinator is shown before saving hours, and that a later pickup is offered only at an open time.
- That an accepted booking, change, remedy or hand-over takes nothing from another booking, and that each remedy is accepted and ends its shortage, on generated desks. Gear or freezer room that's given up goes to the earliest booking that lacks it. That can leave a later one short, or start a wait that costs someone their room, and the tests allow for both.
- That the first later pickup and the first substitute that a change would accept are offered, on generated desks.
- Which bookings a late return affects, what may substitute, which hand-overs are refused for another booking's sake, and the deadlines on the desk. These allow that a dirty piece's wash may be under way.
- That the loans under a warning are those that have the awaited pieces last in the desk's plan, and that naming them changes no plan, count or ready time, on generated bookings. Their times, contacts and order are tested with examples.
- That warnings and the desk's plan give an overdue piece its 7 days, and never show that guess as a time, on generated bookings.
- That staff who follow the desk's plan have each booking ready, and that a chill which they start late holds up no other, on generated days. Also who loses freezer room when a pickup is late.
- That every planned chill fits, and that what's on track leaves in full, on generated days in which the freezer has shrunk or a return is late. Those leave out the case in the second open question in NOTES.md.
- That warnings, the plan and hand-overs agree on who has the room, what's listed for washing in case room comes free, and which chills have been missed.
- That a hand-over is allowed at exactly 15 days.
- That a late return's new time is saved, and that a loan is over when its last piece is back.
- That no other route tells a pantry who else has booked, and that it can't call what's for staff. One scene has loans that are out, overdue, late and at risk. Also who may invite people, disable them and give roles.
- Races for the last kit and the last freezer slot, a booking that races a change of hours, stale screens, lost replies and crashes.
- Everything on the page. The tests read back its figures, lists and drawings. They include that a key asks before it acts on a piece that wasn't chosen, that every tag is whole, and that the grid works while the warnings are slow or failing.
- Speed. test/busy_year.py runs the built server with about 400 pieces and 700 bookings, with and without opening hours, and with 1,750 that meet a shortage. Each screen's query has to take under 3 seconds. slow/shortages.py tries more shortages at that size.

Nobody is mailed when their booking falls at risk. A lead sees it on signing in, and staff have the pantry's contact on the loan's screen.

## Stet's parts
The page uses the look, data_table and its grid, shortcuts, dialog, toasts, tooltips, combobox, icons and avatar. It leaves out these:
- menus, since the desk's commands are always in view.
- tabs, since the desk's states and the Open and Past buttons filter one table, and have no panels.
- panes, since the desk's side panel has to drop below the grid on a narrow screen.
- `dialog.confirm` on the desk, since it starts on Cancel, and Enter should answer yes there.

## Putting it online
Stet's pages are experimental, and `stet doc KNOWN.pages` lists their known bugs.

For a hosting service, run `stet release --verify --target x86_64-linux-gnu` and then `stet deploy docker`, which adds a Dockerfile and out/backup. Ship everything in out/, and give it these settings. `stet doc DEPLOY BACKUPS` has the rest.
- HOST=0.0.0.0 serves other machines, and PORT is 8080 by default. HOSTS lists the names that people call it by, separated by commas, such as notes.example.com or a router's nas.lan or nas.fritz.box. The server refuses any other, apart from an address or a local name such as localhost.
- STET_BEHIND_PROXY=https says that a proxy in front of it handles TLS. With no proxy, as on a local network, set it to `none`. Passwords and cookies then travel unencrypted.
- DATA is the folder that it saves in, which has to be on a disk that lasts. After the first start, set DATA_THERE=1, so that it won't start empty if that disk is missing. Back it up with `out/backup --from FOLDER --to NEW_FOLDER`, and never with cp.
- ADMIN_EMAIL and ADMIN_PASSWORD add a coordinator. Use an address that's yours, since its mail can reset the password. If no coordinator can sign in, a new address adds another.
- SMTP is the mail relay's HOST:PORT, and SMTP_LOGIN is user:password@HOST if it needs a login. MAIL_FROM is the sender's address, and SITE_URL is where a mail's links lead.
