# Cold Gear Loan Desk

A food bank's catalog of coolers, ice packs and portable freezers, which pantries book with the washing, drying and refreezing counted in.

- **Pantry leads** search by capacity and hours of cold, see what's free on their distribution day, and book it.
- **Staff** work from a grid of every piece, with one key for each job (`?` lists them). A late return shows at once which bookings will miss their chill, with substitutes that would fit.
- **The coordinator** also keeps the stock, the pantries and the people. Any coordinator can demote or disable another.

[NOTES.md](NOTES.md) has the rules, and the open questions.

## Starting it
    ADMIN_EMAIL=you@example.com ADMIN_PASSWORD=a-long-password stet run --watch

That needs Node 22.15 or later. Sign in at http://127.0.0.1:8081 and press **Load sample data**. On People, invite someone as warehouse staff, since only they can sign off a wash, and invite a lead and give them a pantry. `stet run` prints the mail that it would send.

The server is in src/, the page in site/, and what they share in share/. Start reading at src/schedule.stet, which decides whether a booking fits, and src/state.stet, which has the data and its rules. To check a change, run `stet prove --thorough` and `stet test --thorough --scripts`.

## What's proved
- Given the pieces that can be counted on and the bookings so far, the booking check says yes exactly when enough pieces are clean, and the freezer has room, at every moment that the new booking needs them. Reading those from the saved rows is only tested.
- A piece's earliest free time is never while it would still be away, dirty or wet. It's ready only after its whole chill, or once it's dry if it needs none.
- No mutation lets anyone but warehouse staff sign off a wash, chills a piece that's dirty or wet, or sends out one that isn't ready or is out already. The exception is the coordinator's change to a desk that has no models or pantries yet, which is how the sample is loaded.
- No mutation lets a lead touch another pantry's loan or move a piece, or lets anyone but the coordinator add gear, edit a model, resize the freezer or give someone a pantry.
- Only two functions and the store's rules can look inside a saved loan. One function opens it just for staff or its own pantry. The other gives the times and quantities that availability needs, and that those don't leak is only tested.

## What's checked on every save
A new or changed booking passes the booking check, with the same exception for the sample, and the freezer's contents fit in it.

## What's only tested
- That counting pieces gives the same answer as searching every way to share them out, and that an accepted booking puts no other at risk. Both use generated bookings.
- Which bookings a late return affects, the substitutes, and the deadlines on the desk.
- That a pantry can't tell who else has booked, and that it can't call what's for staff.
- Races for the last kit and the last freezer slot, stale screens, lost replies and crashes.
- Everything on the page. The tests read back its figures, lists and drawings.
- Speed. test/busy_year.py runs the built server with about 400 pieces and 700 bookings.

Nobody is mailed when their booking falls at risk. A lead sees it on signing in, and staff have the pantry's contact on the loan's screen.

## Stet's parts
The page uses the look, data_table and its grid, shortcuts, dialog, toasts, tooltips, icons and avatar. It leaves out these:
- combobox and menus, since each choice is from a short list, and the desk's commands are always in view.
- tabs, since the desk's states and the Open and Past buttons filter one table, and have no panels.
- panes, since the desk's side panel has to drop below the grid on a narrow screen.
- `dialog.confirm` on the desk, since it starts on Cancel, and Enter should answer yes there.

## Putting it online
Stet's pages are experimental, and `stet doc KNOWN.pages` lists their known bugs.

For a hosting service, run `stet release --verify --target x86_64-linux-gnu` and then `stet deploy docker`, which adds a Dockerfile and out/backup. Ship everything in out/, and give it these settings. `stet doc DEPLOY BACKUPS` has the rest.
- HOST=0.0.0.0 serves other machines, and PORT is 8080 by default. HOSTS lists the names that people call it by, separated by commas, such as notes.example.com or a router's nas.lan or nas.fritz.box. The server refuses any other, apart from an address or a local name such as localhost.
- STET_BEHIND_PROXY=https says that a proxy in front of it handles TLS. With no proxy, as on a local network, set it to `none`. Passwords and cookies then travel unencrypted.
- DATA is the folder that it saves in, which has to be on a disk that lasts. After the first start, set DATA_THERE=1, so that it won't start empty if that disk is missing. Back it up with `out/backup --from FOLDER --to NEW_FOLDER`, and never with cp.
- ADMIN_EMAIL and ADMIN_PASSWORD add a coordinator. Use an address that's yours, since its mail can reset the password. If no coordinator can sign in, a new address adds another.
- SMTP is the mail relay's HOST:PORT, and SMTP_LOGIN is user:password@HOST if it needs a login. MAIL_FROM is the sender's address, and SITE_URL is where a mail's links lead.
