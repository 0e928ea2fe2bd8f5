# Reviews

## 2027-01-09, at 3a6905b
I read the server and the page, ran scenes, and drove the built server by HTTP and in Chromium.

These held up: eight callers racing for the last freezer, a stranger's calls, the loans after a kill and restart, times at the limits and in the years 1 and 9999, odd zone names, odd hours in every zone, staff inviting an existing member or a pending coordinator, keys pressed under a dialog, a ticked row that a colleague signs off, and a remedy followed by a holder's link, Back and a cancellation. I found no leak between pantries and no lost data.

### Bugs, worst first

**1. A booking that will lose its freezer room to a late return isn't flagged until it's nearly too late.**
- Input: start from `lent_out()` in src/helpers.tests, so it's Tuesday and the freezer has 6 slots. Eastside has 3 gel packs, and Westside has booked 3 for Thursday, 09:00 to 17:00. Set G-04 aside and wash both plates. North books the 2 plates for Thursday at 22:00, until Friday at 09:00, which takes 4 slots from Thursday at 10:00. Staff record that Eastside will be back on Wednesday at 12:00. They then check in, wash and chill the packs as soon as they can.
- Right answer: North is flagged as the late return is recorded. Westside's packs will be in the freezer until Thursday at 15:00, so 7 slots are needed from 10:00, and NOTES.md gives the room to gear that's past its pickup. SPEC.md says that a late return "immediately shows which later bookings will miss their chill".
- What it did: it flagged only Westside, as ready on Thursday at 15:00. On Thursday at 08:58 North was still on track, and the Freezer screen said "Most booked this week 4 of 6", with all 3 packs marked "Has to stay in" and both plates "In by Thu 10:00 AM". At 09:01, with nothing new recorded, North was flagged for freezer room. Chilling its plates at 09:59 was refused: "The freezer is 1 slot short for that. Take out a spare first." There was no spare.
- If North books after the late return has been recorded, it's accepted, and the same follows. It should be refused, since it can't be chilled without overfilling the freezer.

**2. With a year of bookings and too small a freezer, the desk takes many seconds to open, and then doesn't open at all.**
- Input: load the sample, and add 90 pieces each of CC, ST, GP and IB, for 398 in all. Each pantry books 2 CC, 4 GP, 1 ST and 2 IB once a week for 50 weeks, from 09:00 to 17:00, with the pantries spread evenly from Monday to Friday. No hours are set. The coordinator then shrinks the freezer to half of what a day needs, as if one of two had broken.
- Right answer: the desk opens in a second or so, and lists the bookings that no longer fit, as NOTES.md says. test/busy_year.py allows 3 seconds at about the size of the first row.
- What it did: `loans/at_risk`, which the desk waits for, took these times.

  | Pantries | Bookings | Freezer shrunk to | Before | After |
  |-|-|-|-|-|
  | 15 | 750 | 9 slots | 0.1 s | 7 s |
  | 25 | 1,250 | 15 slots | 0.2 s | 21 s |
  | 35 | 1,750 | 41 slots, just one too few | 0.3 s | 5 s |
  | 35 | 1,750 | 21 slots | 0.3 s | a 504 after 30 s |

  In the last case the desk was blank at 10 seconds, and from 40 seconds on said only "The server can't be reached. Please try again." So staff lose the grid, where they sign off washes. Setting aside most of the gel packs gave the same 504, with about 2,900 bookings.

**3. Past 99 packs, "Add kit" adds the cooler without its ice, and doesn't say so.** This is minor, since it takes a very large booking.
- Input: there are 52 coolers, 103 gel packs and 200 slots, and a kit has 2 packs. The card says "51 kits free". A lead presses "Add kit" 51 times.
- Right answer: 51 coolers and 102 packs, since NOTES.md says that "a pantry may book as much as fits". Failing that, the lead is told of the limit, which neither NOTES.md nor README.md gives.
- What it did: the basket had 51 coolers and 98 packs, and said "All of this can be clean and cold by pickup." The card still said "1 kit free".

### For the owner to decide
Each of these follows README.md or NOTES.md, and I saw each happen.
- **A remedy can rest on the 7-day guess, and last only minutes.** The only cooler is overdue, and at 08:10 on 3 March it's booked for 10 March at 09:00. The lead is told that it "can't be counted on", and is offered "Move pickup to Wed, Mar 10, 2:30 PM", a time that comes from the guess. They take it and see "Booked". It's at risk again 22 minutes later, and 3:00 PM is offered.
- **Nobody is mailed when a booking falls at risk.** So that lead leaves believing that it's mended.
- **The hours' preview leaves out a booking that's at risk already.** With Westside's packs late for Thursday, closing that Thursday previews no booking at all, though Westside's pickup and return are then both closed.
- **A pantry that doesn't come keeps its freezer room until its return time,** even if none of its packs was ever washed. One that missed a Thursday pickup for a five-day loan put Sunday's booking at risk.
- **A freezer warning can hide whom to ring.** Westside's warning named the late loan. Once the freezer was shrunk, it gave only the lack of room, though the packs were as late as before.
- **One pantry's cancellation can put another's booking at risk.** The cooler goes to an earlier booking that was short, and a later one that was on track loses it.
- **One pantry can book everything.** With 26 bookings, a lead held every cooler for a year.
