# Reviews

## 2027-01-09, at 3a6905b
I read the server and the page, ran scenes, and drove the built server by HTTP and in Chromium.

These held up: eight callers racing for the last freezer, a stranger's calls, the loans after a kill and restart, times at the limits and in the years 1 and 9999, odd zone names, odd hours in every zone, staff inviting an existing member or a pending coordinator, keys pressed under a dialog, a ticked row that a colleague signs off, and a remedy followed by a holder's link, Back and a cancellation. I found no leak between pantries and no lost data.

### Bugs, worst first

**1. A booking that will lose its freezer room to a late return isn't flagged until it's nearly too late.**
- Input: start from `lent_out()` in src/helpers.tests, so it's Tuesday and the freezer has 6 slots. Eastside has 3 gel packs, and Westside has booked 3 for Thursday, 09:00 to 17:00. Set G-04 aside and wash both plates. North books the 2 plates for Thursday at 22:00, until Friday at 09:00, which takes 4 slots from Thursday at 10:00. Staff record that Eastside will be back on Wednesday at 12:00. They then check in, wash and chill the packs as soon as they can.
- Right answer: North is flagged as the late return is recorded. Westside's packs will be in the freezer until Thursday at 15:00, so 7 slots are needed from 10:00, and NOTES.md gives the room to gear that's past its pickup. SPEC.md says that a late return "immediately shows which later bookings will miss their chill".
- What it did: it flagged only Westside, as ready on Thursday at 15:00. On Thursday at 08:58 North was still on track, and the Freezer screen said "Most booked this week 4 of 6", with all 3 packs marked "Has to stay in" and both plates "In by Thu 10:00 AM". At 09:01, with nothing new recorded, North was flagged for freezer room. Chilling its plates at 09:59 was refused: "The freezer is 1 slot short for that. Take out a spare first." There was no spare.
- If North books after the late return has been recorded, it's accepted, and the same follows. It should be refused, since it can't be chilled without overfilling the freezer.

**2. With a year of bookings and too small a freezer, the desk takes many seconds to open, and then doesn't open at all.**
- Input: load the sample, and add 90 pieces each of CC, ST, GP and IB, for 398 in all. Each pantry books 2 CC, 4 GP, 1 ST and 2 IB once a week for 50 weeks, from 09:00 to 17:00, with the pantries spread evenly from Monday to Friday. No hours are set. The coordinator then shrinks the freezer to half of what a day needs, as if one of two had broken.
- Right answer: the desk opens in a second or so, and lists the bookings that no longer fit, as NOTES.md says. test/busy_year.py allows 3 seconds at about the size of the first row.
- What it did: `loans/at_risk`, which the desk waits for, took these times.

  | Pantries | Bookings | Freezer shrunk to | Before | After |
  |-|-|-|-|-|
  | 15 | 750 | 9 slots | 0.1 s | 7 s |
  | 25 | 1,250 | 15 slots | 0.2 s | 21 s |
  | 35 | 1,750 | 41 slots, just one too few | 0.3 s | 5 s |
  | 35 | 1,750 | 21 slots | 0.3 s | a 504 after 30 s |

  In the last case the desk was blank at 10 seconds, and from 40 seconds on said only "The server can't be reached. Please try again." So staff lose the grid, where they sign off washes. Setting aside most of the gel packs gave the same 504, with about 2,900 bookings.

**3. Past 99 packs, "Add kit" adds the cooler without its ice, and doesn't say so.** This is minor, since it takes a very large booking.
- Input: there are 52 coolers, 103 gel packs and 200 slots, and a kit has 2 packs. The card says "51 kits free". A lead presses "Add kit" 51 times.
- Right answer: 51 coolers and 102 packs, since NOTES.md says that "a pantry may book as much as fits". Failing that, the lead is told of the limit, which neither NOTES.md nor README.md gives.
- What it did: the basket had 51 coolers and 98 packs, and said "All of this can be clean and cold by pickup." The card still said "1 kit free".

### For the owner to decide
Each of these follows README.md or NOTES.md, and I saw each happen.
- **A remedy can rest on the 7-day guess, and last only minutes.** The only cooler is overdue, and at 08:10 on 3 March it's booked for 10 March at 09:00. The lead is told that it "can't be counted on", and is offered "Move pickup to Wed, Mar 10, 2:30 PM", a time that comes from the guess. They take it and see "Booked". It's at risk again 22 minutes later, and 3:00 PM is offered.
- **Nobody is mailed when a booking falls at risk.** So that lead leaves believing that it's mended.
- **The hours' preview leaves out a booking that's at risk already.** With Westside's packs late for Thursday, closing that Thursday previews no booking at all, though Westside's pickup and return are then both closed.
- **A pantry that doesn't come keeps its freezer room until its return time,** even if none of its packs was ever washed. One that missed a Thursday pickup for a five-day loan put Sunday's booking at risk.
- **A freezer warning can hide whom to ring.** Westside's warning named the late loan. Once the freezer was shrunk, it gave only the lack of room, though the packs were as late as before.
- **One pantry's cancellation can put another's booking at risk.** The cooler goes to an earlier booking that was short, and a later one that was on track loses it.
- **One pantry can book everything.** With 26 bookings, a lead held every cooler for a year.

## 2027-01-09, second review, at 3619e5e
I looked where the first review didn't, with scenes, and with the built server by HTTP and in Chromium. The code hasn't changed since then, so its three bugs are still open.

These held up: the Hours and Stock forms, with bad values and a second coordinator's save; two remedies in a row; Back after a change; a booking sent again with a new note after a lost reply; a booking that's changed under the hand-over dialog; the open tab of a lead who's moved, and of staff who are demoted; the catalog across both clock changes; the desk's keys after its side panel's buttons, and at speed with 398 pieces; the desk on a phone; data saved by the first release (d88a916); and an ADMIN_EMAIL that's a lead's. I found no leak between pantries.

### Bugs, worst first

**1. When the freezer is short, the desk's plan gives the room to the flagged booking, and the one that's on track misses its chill.**
- Input: start from `stocked()` in src/helpers.tests, and wash the four gel packs. Eastside books 2 for Thursday, 12:00 to 17:00. Then Westside books 2 for Thursday, 09:00 to 17:00. The coordinator shrinks the freezer from 6 slots to 2. Westside is flagged, as "won't fit in the freezer to chill", and nobody changes its booking. Staff do as the Freezer screen says.
- Right answer: Eastside's packs are chilled, and it collects them. It booked first and is shown as on track, and NOTES.md says that when there isn't enough room "the earlier booking is served". Staff shouldn't be told to put Westside's packs into that room.
- What it did: "Goes in next" began with G-01 and G-02, "In by Wed 9:00 AM, for Westside", and I chilled those. At 11:55 Eastside was still on track, and its chill was refused: "The freezer is 1 slot short for that. Take out a spare first." There was no spare, and both packs inside were marked "Has to stay in". At 12:05 Eastside was flagged, and at its pickup on Thursday its packs were still warm. Westside's warning still said that its packs wouldn't fit, while they were in the freezer.
- Going by the warning fails too. I left Westside's packs out, and at 11:55 chilled G-03 and G-04, which were listed "for Eastside". They at once became "for Westside". On Thursday at 12:00 they were cold, and handing them to Eastside was refused: "Another booking needs that gear first."
- A late pickup does the same, with no change to the freezer. Keep the 6 slots, and have North first book both plates from Wednesday at 08:00 to Friday at 17:00. Chill those, and don't collect them. Eastside's chill was refused in the same way.

**2. After a W that fails, the next W can sign off a cooler that nobody washed, without asking.**
- Input: start from `stocked()`. Val, of the warehouse staff, opens `/desk?show=dirty`, with the cursor on C-01. Her network drops, she presses W, and she's told "The server can't be reached. Please try again." Wes signs off C-01. Two minutes later her network is back, and once the page has caught up she presses W again.
- Right answer: it asks "Washed: C-02?", as it does if she hasn't pressed the first W. NOTES.md says that a wash "asks first if the rows that were chosen have changed without this person's doing, as when a colleague signs one off".
- What it did: it signed off C-02 with no question. So a dirty cooler is drying, and will show as ready to hand over in 4 hours. "Please try again" was still on the screen as she pressed.
- It needs no outage. If both sign off C-01 within a second, Val's W is refused with "C-01 has changed since you saw it", and her next W signs off C-02 in the same way.

**3. The desk cuts the number off a tag that has four letters.**
- Input: add 4 coolers with the letters COOL, which the form allows, and open the desk in Chromium, 1,400 pixels wide.
- Right answer: the rows read COOL-01 to COOL-04. Staff pick a row by its tag, and W asks no question.
- What it did: all four read "COOL…". Hovering shows no more, and the column has no handle to widen it. CLR-01 and GEL-01 do fit.

**4. Staff are told "No loans have ended yet" when some have.** This is minor.
- Input: load the sample, add stock, and book 50 weeks for each of 15 pantries. Check in the sample's overdue loan, and press Past on Loans.
- Right answer: it lists the two loans that have ended, or else says that older ones are left out.
- What it did: it said "No loans have ended yet." The limit behind this is in the list below.

### For the owner to decide
I saw each of these happen.
- **A loan can drop out of the staff's list as it's checked in.** NOTES.md keeps the 300 that were booked most recently, and bookings that are still to come count toward those. In bug 4, a loan that had come back a minute before was in neither Open nor Past, so staff couldn't look up who had just had a damaged cooler.
- **Handing over part of a booking gives up the rest for good.** Westside came 10 minutes early, with its packs 5 minutes from cold. The dialog said "None is ready yet" of those, and Enter handed over the cooler alone. Ten minutes later the loan had no packs and no Hand over button. Nothing warns of that, and one refusal advises "Hand over fewer, or wait."
- **A second Save on the Change screen wipes out a colleague's change, unseen.** While a lead had it open, staff moved the booking to the next Tuesday and swapped its packs for a plate. The lead was stopped once, with "Please check it and try again", but the screen showed nothing of the new day or gear. The next Save undid both. The history says only "Changed", so nobody can see what they were.
- **Warehouse staff can enable a lead whom the coordinator disabled.** That lead signed in again, and had their pantry. NOTES.md gives staff only inviting and disabling.
- **A lead who's made staff, and later made a lead again, gets their old pantry back at once.** The coordinator isn't asked.
