# Cold Gear Loan Desk

A food bank lends coolers, ice packs and portable freezers to its pantries. Gear that comes back has to be washed, dried and frozen again, in a freezer with limited room, before it can go out. This web app counts all of that in, so it accepts a booking only if the gear can be clean and cold by pickup. When a return runs late, it shows at once which bookings will be short and what could substitute.

Pantry leads search the catalog and book for their own pantry, and see nobody else's loans. Staff work from the desk, a grid of every piece with one key for each job. The coordinator also keeps the stock, the pantries, the people and the opening hours, and any coordinator can demote or disable another. [NOTES.md](NOTES.md) has the rules and the open questions, and [AGENTS.md](AGENTS.md) says how to work on the code.

## Trying it
You need Stet, and Node 22.15 or later. Start the app from this folder:

    ADMIN_EMAIL=admin@example.com ADMIN_PASSWORD=a-long-password stet run --watch

1. **Sign in** at http://127.0.0.1:8081 with that address and password, and press **Load sample data**. The desk fills with a made-up week, in which a booking for Despensa del Valle is already short. Sample data can't be removed, so keep your real data in another folder, which DATA names.
2. **Book a kit.** Open **Catalog**, which suggests a pickup in three days. Press **Add kit** on the Chest cooler. Your booking now has 1 cooler and 2 gel packs, and says "All of this can be clean and cold by pickup." Under **For pantry**, choose Eastside Community Pantry, and press **Book**.
3. **Record a late return.** Open **Desk**, press `/`, type `WC-01` and press Enter. Harbor Street Mission has that cooler, along with two eutectic plates. Press `L`, set **Day** to three days from today, and press **Record**.
4. **Choose a substitute.** A warning for St. Brigid's Table appears beside the grid. It says that 2 of its 4 plates won't be ready, and that Harbor Street Mission has them. Press **Substitute 4 × Ice brick**. The booking is changed, and its warning goes.

On the desk, `?` lists the keys. Only warehouse staff can sign off a wash, so invite some on **People**, where you can also invite a lead and give them a pantry. `stet run` prints the mail that it would send. The warehouse counts as always open until you fill in **Hours**.

## Limits
- A booking that's still waiting at its pickup time can flag another with no notice, and cost it its chill, though everyone kept to the plan.
- Nobody is mailed when their booking falls at risk. A lead sees it on signing in, and staff have the pantry's contact on the loan's screen.
- An overdue piece is counted on as if it will be back in 7 days, so a booking that's over a week off can be accepted on a piece that never returns.
- A later pickup that's offered on an overdue piece can be at risk again in minutes.
- With over 300 bookings to come, ended loans drop out of the staff's list, and Past says that none has ended.
- A line of a booking holds 99 pieces at most, and past that "Add kit" adds the cooler without its ice.
- A second Save on the Change screen undoes a colleague's change that it never showed.
- Handing over part of a booking gives up the rest, with no warning.
- Warehouse staff can enable a lead whom the coordinator disabled. A lead who's made staff and then a lead again gets their old pantry back.
- With about 2,000 bookings and 500 closed dates in a row, the desk and its warnings take several seconds.

## What's proved
`stet prove --thorough` proves these for every input. The proofs are about calls that return, since one that panics saves nothing, and they take Stet's word for how its store and its sign-in work.

**A booking or a change is accepted exactly when it fits,** if the person may make it, its times are allowed and its gear is in the catalog. To fit is to have enough clean pieces and enough freezer room, beside every other booking, at each moment that it needs them (src/fit.stet). That allows for each piece's return, its whole wash in open hours, its drying and its whole chill. Asking for fewer always fits, and nothing that's accepted reserves more than there is or adds to a shortage.

That proof counts pieces, and it's only tested that they can then be shared out. It also takes three things from code that's only tested, and assumes that this code finishes: the times when the warehouse is closed, how long each booking will wait for late pieces, and whether a waiting booking has room to add ice.

**Every save keeps these rules,** which are also checked as it runs. They say nothing of rows that an earlier release saved, and loading the sample into an empty desk is let off the last two.
- A lead can't touch another pantry's loan or move a piece, and nobody can remove a loan or give it to another pantry. Only the coordinator can add gear, edit a model or a pantry, resize the freezer, change the hours or give someone a pantry.
- Only warehouse staff sign off a wash. Nothing is chilled dirty or wet, and nothing goes out unready, while it's out already, or if it's due back more than 15 days later.
- A new or changed booking fits, and its new times are open ones. A waiting booking is never edited or canceled as a side effect, and a loan's terms are fixed once it's collected or canceled.

**A lead isn't told who else has borrowed.** Their replies and refusals don't depend on whose the other loans are, on those loans' notes or history, or on other pantries' details (src/privacy.stet). They may depend on where each piece is, on the order, times and quantities of the waiting bookings, and on which of those have missed a chill. This covers searching, previewing, booking, changing, canceling, and reading the hours, a loan, their list or their warnings. It doesn't cover how long a call takes.

## What's only tested
Each save is checked, though not proved, to leave the freezer within its size and to remove no model or pantry. `stet test --thorough --scripts` tests the rest, though it can miss a rare case, as the open questions in NOTES.md show.
- **Booking** is compared with slow searches of every plan on generated desks, with and without opening hours. The catalog's counts are compared with what would be accepted.
- **Warnings, remedies, hand-overs and the desk's plan** are tried on examples and on generated desks. There, every remedy is accepted, and a remedy, a change or a hand-over leaves a line short only as far as the gear or room that it frees, or a wait that it starts, accounts for.
- **Following the desk's plan** is played out on generated days. Every planned chill fits, and what's on track leaves clean and cold, unless a booking that's past its pickup time is in its way or has held up one that is.
- **The page, the other routes' permissions and time zones** are tested with examples, and so are races, lost replies and crashes. The zones' rules are built in, so if a country changes its clocks, build the program again with a newer Stet.
- **Speed** is tested by test/busy_year.py, which gives each screen's query 3 seconds with about 400 pieces and up to 1,750 bookings. slow/shortages.py tries more shortages at that size, and has to be run by hand.

## Stet's parts
The page uses the look, data_table and its grid, shortcuts, dialog, toasts, tooltips, combobox, icons and avatar. It leaves out these:
- menus, since the desk's commands are always in view.
- tabs, since the desk's states and the Open and Past buttons filter one table, and have no panels.
- panes, since the desk's side panel has to drop below the grid on a narrow screen.
- `dialog.confirm` on the desk, since it starts on Cancel, and Enter should answer yes there.

## Putting it online
Stet's pages are experimental, and `stet doc KNOWN.pages` lists their known bugs.

For a hosting service, run `stet release --verify --target x86_64-linux-gnu` and then `stet deploy docker`, which adds a Dockerfile and out/backup. Ship everything in out/, and give it these settings. `stet doc DEPLOY BACKUPS` has the rest.
- HOST=0.0.0.0 serves other machines, and PORT is 8080 by default. HOSTS lists the names that people call it by, separated by commas, such as notes.example.com or a router's nas.lan or nas.fritz.box. The server refuses any other, apart from an address or a local name such as localhost.
- STET_BEHIND_PROXY=https says that a proxy in front of it handles TLS. With no proxy, as on a local network, set it to `none`. Passwords and cookies then travel unencrypted.
- DATA is the folder that it saves in, which has to be on a disk that lasts. After the first start, set DATA_THERE=1, so that it won't start empty if that disk is missing. Back it up with `out/backup --from FOLDER --to NEW_FOLDER`, and never with cp.
- ADMIN_EMAIL and ADMIN_PASSWORD add a coordinator. Use an address that's yours, since its mail can reset the password. If no coordinator can sign in, a new address adds another.
- SMTP is the mail relay's HOST:PORT, and SMTP_LOGIN is user:password@HOST if it needs a login. MAIL_FROM is the sender's address, and SITE_URL is where a mail's links lead.
