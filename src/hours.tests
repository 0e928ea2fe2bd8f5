// Setting the hours, and what they do to bookings.
import json
import tasks
import test_tabs { css, open_blank_tab }
import server/scenarios { TestClient, kill, start, wait }
import ../share/terms { Terms }
import ./account { joined, sign_in_by_form, signed_in }
import ./bookings
import ./catalog { Period }
import ./counter
import ./forecast { Cause }
import ./freezer { Level }
import ./helpers {
  Depot, at, book_for, date, desk_piece, hand_out, lead_of, line, make_move, office_hours,
  refusal_for, seen_booking, set_hours, shift, shown_free, status_of, stocked, terms_for,
  wait_until,
}
import ./loans
import ./main { play }
import ./sample

with scenarios

fn saved_hours(client: TestClient) -> OpeningHours? { client.send(Server.hours.show())?.hours }

// There's one cooler, which is washed, and one gel pack, which is dirty. Returns a lead too.
fn one_of_each(hours: OpeningHours? = office_hours()) -> (Depot, TestClient) {
  depot = stocked()
  make_move(depot.washer, :set_aside, ["C-02", "G-02", "G-03", "G-04", "P-01", "P-02"])
  make_move(depot.washer, :wash, ["C-01"])
  if hours is some(wanted) { set_hours(depot.coordinator, wanted) }
  (depot, lead_of("Eastside", "ann").client)
}

fn one(model_id: Str, pickup: Moment, due: Moment) -> Terms {
  terms_for(pickup, due, [line(model_id, 1)])
}

// ## Setting them

// Sends a week that's closed from Tuesday on. It's in JSON, since no OpeningHours can be invalid.
fn refusal_of_monday(client: TestClient, monday: Str) -> Text {
  week = "[{monday}, null, null, null, null, null, null]"
  wanted = "\{\"zone\": \"UTC\", \"week\": {week}, \"closed_dates\": []}"
  change = "\{\"was\": {json.encode(office_hours())}, \"now\": {wanted}}"
  reply = client.post("/_calls/hours/change", "\{\"change\": {change}}")
  expect reply.status() == 400
  reply.body
}

test "only the coordinator sets the hours, in a known zone, and they outlast a restart" {
  play(() => {
    (depot, ann) = (stocked(), lead_of("Eastside", "ann").client)
    expect saved_hours(ann) is none
    set_hours(depot.coordinator, office_hours())
    for client in [copy depot.washer, copy ann] {
      expect set_hours(client, office_hours("Europe/Berlin")) fails e and e.kind is :forbidden
      expect client.send(Server.hours.preview(office_hours())) fails e and e.kind is :forbidden
    }

    expect set_hours(depot.coordinator, office_hours(each("Mars/Olympus", ""))) fails e
      and e.message.starts_with("That time zone isn't known.")
    backward = `{"opens": "17:00", "closes": "08:00"}`
    expect refusal_of_monday(depot.coordinator, backward).contains("has to be after the opening")
    expect refusal_of_monday(depot.coordinator, "null").contains("at least one of the seven days")
    expect saved_hours(ann) == office_hours()
    kill()
    start([])
    expect saved_hours(ann) == office_hours()
    expect saved_hours(joined("mal")) fails e and e.kind is :forbidden
  })
}

test "closed dates are kept once each and in order, and a stale edit is refused" {
  play(() => {
    coordinator = signed_in("admin")
    set_hours(coordinator, office_hours(closed: [date(9), date(2), date(9)]))
    stale = Edit.of(some(office_hours()), some(office_hours("Europe/Berlin")))
    expect coordinator.send(Server.hours.change(stale)) fails e and e.code == "changed_elsewhere"
    expect saved_hours(coordinator) == office_hours(closed: [date(2), date(9)])
  })
}

test "the sample still loads once hours are set, and leaves them alone" {
  play(() => {
    coordinator = signed_in("admin")
    set_hours(coordinator, office_hours("America/Chicago"))
    coordinator.send(Server.sample.load(at(0, 0)))
    expect saved_hours(coordinator) == office_hours("America/Chicago")
  })
}

// ## Pickups and returns

const thursday = "On Thursday, March 4, we're open from 08:00 to 17:00 (UTC time)."
const saturday = "We're closed on Saturday, March 6 (UTC time)."

test "a pickup and a return must each fall when we're open, once there are hours" {
  has_hours = each(true, false)
  (pickup, due, answer) = each(
    (at(3, 7) + 30m, at(3, 17), Text("The pickup has to be while we're open. {thursday}")),
    (at(3, 9), at(3, 17) + 30m, Text("The return has to be while we're open. {thursday}")),
    (at(5, 10), at(7, 10), Text("The pickup has to be while we're open. {saturday}")),
    (at(3, 8), at(3, 17), Text("accepted")),
    (at(4, 9), at(7, 9), Text("accepted")),
  )
  play(() => {
    (depot, ann) = one_of_each(if has_hours { office_hours() } else { none })
    expected: Text = if has_hours { answer } else { "accepted" }
    shown = ann.send(Server.catalog.search(Period { pickup, due }, none))
    expect (shown.problem else "accepted") == expected
    expect refusal_for(ann, one(depot.cooler, pickup, due)) == expected
  })
}

test "a refusal gives both reasons if both times are closed" {
  play(() => {
    (depot, ann) = one_of_each()
    expect refusal_for(ann, one(depot.cooler, at(3, 18), at(5, 9)))
      == "The pickup has to be while we're open. {thursday} The return has to be while we're open. {saturday}"
  })
}

test "the hours follow the zone's clocks" {
  play(() => {
    (depot, ann) = one_of_each(office_hours("America/Chicago"))
    expect refusal_for(ann, one(depot.cooler, at(11, 13) + 30m, at(11, 20)))
      .ends_with("On Friday, March 12, we're open from 08:00 to 17:00 (America/Chicago time).")
    expect refusal_for(ann, one(depot.cooler, at(14, 13) + 30m, at(14, 20))) == "accepted"
  })
}

test "a change may keep a closed time, but not move to one" {
  play(() => {
    (depot, ann) = one_of_each(none)
    booked = one(depot.cooler, at(3, 6), at(3, 20))
    id = book_for(ann, booked)
    set_hours(depot.coordinator, office_hours())
    seen = seen_booking(ann, id)
    for wanted in [Terms { ..booked, pickup: at(3, 7) }, Terms { ..booked, due: at(3, 19) }] {
      expect ann.send(Server.bookings.change(seen, wanted)) fails e
        and e.message.ends_with(thursday)
    }

    wanted = each(Terms { ..booked, pickup: at(3, 9) }, Terms { ..booked, due: at(3, 17) })
    period = Period { pickup: wanted.pickup, due: wanted.due }
    expect ann.send(Server.catalog.search(period, id)).problem is none
    expect ann.send(Server.bookings.preview(wanted, id)) is :fits
    ann.send(Server.bookings.change(seen, wanted))
  })
}

// ## Recovery

test "a wash pauses at closing, and drying carries on" {
  play(() => {
    (depot, ann) = one_of_each()
    due = each(at(1, 16), at(1, 15))
    _ = book_for(ann, one(depot.cooler, at(1, 9), due))
    if due == at(1, 16) {
      too_soon = one(depot.cooler, at(2, 12) + 30m, at(2, 17))
      expect shown_free(ann, too_soon) == 0
      expect refusal_for(ann, too_soon).starts_with("No Cooler can be clean and dry")
    }

    in_time = one(depot.cooler, if due == at(1, 16) { at(2, 13) } else { at(2, 8) }, at(2, 17))
    expect shown_free(ann, in_time) == 1 and refusal_for(ann, in_time) == "accepted"
  })
}

test "a pack for Monday has to be dry by Friday's closing" {
  play(() => {
    (depot, ann) = one_of_each()
    due = at(4, 14) + each(0m, 30m)
    _ = book_for(ann, one(depot.gel, at(4, 9), due))
    if due > at(4, 14) {
      for pickup in [at(7, 8), at(7, 16)] {
        expect refusal_for(ann, one(depot.gel, pickup, at(7, 17)))
          .starts_with("No Gel pack can be clean and cold")
      }
    }

    day = if due > at(4, 14) { 8 } else { 7 }
    expect refusal_for(ann, one(depot.gel, at(day, 8), at(day, 17))) == "accepted"
  })
}

test "deadlines are at open times, and a chill that's started after hours counts" {
  play(() => {
    (depot, ann) = one_of_each()
    (wes, id) = (depot.washer, book_for(ann, one(depot.gel, at(7, 9), at(7, 17))))
    expect desk_piece(wes, "G-01").step == :wash_by(at(4, 16))
    wait_until(at(1, 9))
    make_move(wes, :wash, ["G-01"])
    wait_until(at(1, 11))
    expect desk_piece(wes, "G-01").step == :chill_by(at(4, 17))
    expect wes.send(Server.freezer.levels())
      == [Level { from: at(4, 17), until: at(7, 9), slots: 1 }]
    wait_until(at(4, 16) + 55m)
    expect status_of(ann, id) is :booked
    wait_until(at(4, 17) + 5m)
    expect status_of(ann, id) is :at_risk
    expect ann.send(Server.loans.one(id)).warnings.map(it => it.cause) == [:not_in_time(at(8, 8))]
    wait_until(at(4, 17) + 10m)
    make_move(wes, :chill, ["G-01"])
    expect status_of(ann, id) is :booked
    wait_until(at(7, 9))
    hand_out(wes, id, ["G-01"])
  })
}

test "a late return may be for a closed time, but a later pickup may not" {
  play(() => {
    (depot, ann) = one_of_each()
    (wes, out) = (depot.washer, book_for(ann, one(depot.cooler, at(1, 9), at(1, 15))))
    next = book_for(ann, one(depot.cooler, at(2, 12), at(3, 17)))
    wait_until(at(1, 9))
    hand_out(wes, out, ["C-01"])
    wes.send(Server.counter.expect_back(out, at(1, 18) + 30m))
    expect ann.send(Server.loans.one(next)).warnings
        .map(it => (it.cause, it.remedies.map(remedy => remedy.fix)))
      == [(Cause.not_in_time(at(2, 14)), [:pick_up_later(at(2, 14))])]
    wes.send(Server.counter.expect_back(out, at(2, 13)))
    [warning] = ann.send(Server.loans.one(next)).warnings else panic("it's still at risk")
    expect warning.cause == :not_in_time(at(2, 19)) and warning.remedies.is_empty()
    expect desk_piece(wes, "C-01").next?.at == at(3, 8)
  })
}

test "an early hand-over can't count on a wash that nobody is in to sign off" {
  play(() => {
    (depot, ann) = one_of_each()
    make_move(depot.washer, :soil, ["C-02"])
    _ = book_for(ann, one(depot.cooler, at(1, 8), at(1, 17)))
    early = book_for(ann, one(depot.cooler, at(3, 9), at(3, 17)))
    wait_until(at(0, 18))
    expect hand_out(depot.washer, early, ["C-01"]) fails e
      and e.message.starts_with("Another booking needs that gear first.")
    make_move(depot.washer, :wash, ["C-02"])
    hand_out(depot.washer, early, ["C-01"])
  })
}

// ## Changing them

// A has the cooler on Tuesday and B on Thursday, and C has both packs on Wednesday.
fn three_bookings() -> (Depot, TestClient, List<Text>) {
  (depot, ann) = one_of_each()
  make_move(depot.washer, :soil, ["G-02"])
  (
    depot,
    ann,
    [
      book_for(ann, one(depot.cooler, at(1, 9), at(1, 17))),
      book_for(ann, one(depot.cooler, at(3, 9), at(3, 17))),
      book_for(ann, terms_for(at(2, 10), at(2, 15), [line(depot.gel, 2)])),
    ],
  )
}

test "a closed date puts bookings at risk, and changes none of them" {
  play(() => {
    (depot, ann, ids) = three_bookings()
    [_, b, c] = ids else never
    (as_booked, holiday) =
      (ids.map(id => seen_booking(ann, id).value), office_hours(closed: [date(2)]))
    shown = depot.coordinator.send(Server.hours.preview(holiday))
    expect shown.map(it => (it.id, it.closed_ends, it.is_short))
      == [(c, [:pickup, :due], false), (b, [], true)]
    expect ids.all(id => status_of(ann, id) is :booked)

    set_hours(depot.coordinator, holiday)
    expect ids.map(id => seen_booking(ann, id).value) == as_booked
    expect ids.map(id => status_of(ann, id)) == [:booked, :at_risk, :at_risk]
    expect ann.send(Server.loans.one(b)).warnings.map(it => it.cause) == [:not_in_time(at(3, 14))]
    expect ann.send(Server.loans.one(c)).closed_ends == [:pickup, :due]
    expect depot.coordinator.send(Server.hours.preview(holiday)).is_empty()

    // It keeps its packs, which would otherwise be cold for Friday at 08:00.
    expect shown_free(ann, one(depot.gel, at(4, 8), at(4, 17))) == 0
    ann.send(Server.bookings.change(seen_booking(ann, c), one(depot.gel, at(2, 10), at(2, 15))))
    expect status_of(ann, c) is :at_risk
    set_hours(depot.coordinator, office_hours())
    expect ids.all(id => status_of(ann, id) is :booked)
  })
}

test "a booking that races the closing of its day is refused, or else is kept and flagged" {
  play(() => {
    (depot, ann) = one_of_each()
    closing = Edit.of(some(office_hours()), some(office_hours(closed: [date(3)])))
    wanted = one(depot.cooler, at(3, 9), at(3, 17))
    simulate(only: [], () => {
      replies = tasks.map_index(2, i => if i == 0 {
        depot.coordinator.post_call(Server.hours.change(closing))
      } else {
        ann.post_call(Server.bookings.book(wanted, "", none))
      })

      listed = ann.send(Server.loans.list()).map(it => (it.booking.terms, it.status))
      expect replies[0].status() == 200
      if replies[1].status() == 200 {
        expect listed == [(wanted, :at_risk)]
      } else {
        expect replies[1].contains("closed on Thursday, March 4") and listed.is_empty()
      }
    })
  })
}

test "a loan that's out keeps its return time, and a closed booking can still be handed over" {
  play(() => {
    (depot, ann, ids) = three_bookings()
    set_hours(depot.coordinator, office_hours(closed: [date(1)]))
    wait_until(at(1, 9))
    hand_out(depot.washer, ids[0], ["C-01"])
    set_hours(depot.coordinator, office_hours(closed: [date(1), date(9)]))
    shown = ann.send(Server.loans.one(ids[0]))
    expect shown.summary.status is :out and shown.summary.back == at(1, 17)
    expect shown.closed_ends.is_empty()
  })
}

test "a booking at a closed time says why, to its pantry and on the desk" with test_tabs {
  set_time_limit(3m)
  play(() => {
    (depot, ann, _) = three_bookings()
    set_hours(depot.coordinator, office_hours(closed: [date(2)]))
    why = "The warehouse is closed at this booking's pickup and return. Change its times"
    desk = depot.washer.open_tab("/desk")
    expect desk.texts(css(".desk-panel h2"))[0] == "At risk"
    expect desk.texts(css(".risk p"))
      == [why, "1 of 1 × Cooler won't be ready until Thu, Mar 4, 2:00 PM."]
    tab = ann.open_tab("/catalog")
    expect tab.texts(css(".notice")) == [
      "The warehouse is closed at the pickup and return of your booking for Wed, Mar 3. Change its times",
      "Some of your gear for Thu, Mar 4 won't be ready in time. See what could substitute",
    ]
    tab.click("Change its times")
    tab.click("One fewer Gel pack")
    tab.click("Save changes")
    expect tab.texts(css("h1")) == ["Wed, Mar 3 At risk"] and tab.texts(css(".risk")) == [why]
  })
}

// ## The coordinator's screen

test "the coordinator sets the first hours, and is told what's wrong with them" with test_tabs {
  set_time_limit(3m)
  play(() => {
    depot = stocked()
    expect not depot.washer.open_tab("/stock").is_visible("Hours")
    expect depot.washer.open_tab("/hours").is_visible("Only the coordinator can do that.")
    tab = depot.coordinator.open_tab("/stock")
    tab.click("Hours")
    expect tab.is_visible("Until you save some hours, the warehouse counts as always open.")

    tab.type("Time zone", "Mars/Olympus")
    expect tab.has_text(css(".panel"), "That time zone isn't known.")
      and tab.is_disabled("Save hours")
    tab.type("Time zone", "chicago")
    tab.click(css("[role=option]", text: "America/Chicago"))
    tab.type("Monday opens", "17:00")
    tab.type("Monday closes", "08:00")
    tab.click("Save hours")
    expect tab.is_visible("The closing time has to be after the opening time.")
    for day in ["Monday", "Tuesday", "Wednesday", "Thursday", "Friday"] { tab.click(day) }
    tab.click("Save hours")
    expect tab.is_visible("Open on at least one of the seven days.")
    expect saved_hours(depot.washer) is none

    tab.click("Saturday")
    tab.type("Saturday closes", "00:00")
    tab.click("Save hours")
    week = List.filled_by(7, day => if day == 5 { some(shift("08:00", "00:00")) } else { none })
    expect saved_hours(depot.washer)
      == OpeningHours { zone: "America/Chicago", week, closed_dates: [] }
  })
}

test "the coordinator is shown who a closed date puts at risk before saving it" with test_tabs {
  set_time_limit(3m)
  play(() => {
    (depot, ann, ids) = three_bookings()
    tab = depot.coordinator.open_tab("/hours")
    expect tab.is_visible("No booking would be newly put at risk.")
    tab.click("Add a closed date")
    tab.set_network(:late_request(1s), only: "hours/preview")
    tab.type("Closed date 1", "2027-03-03")
    expect tab.is_disabled("Save hours")
    tab.set_network(:ok)
    wait(2s)
    expect tab.texts(css(".affected li")) == [
      "Eastside Wed, Mar 3, 10:00 AM Closed at its pickup and return",
      "Eastside Thu, Mar 4, 9:00 AM Short of gear that's ready in time",
    ]
    expect saved_hours(ann) == office_hours()
    tab.click("Save hours")
    expect saved_hours(ann) == office_hours(closed: [date(2)])
    tab.click("Remove closed date 1")
    tab.click("Save hours")
    expect saved_hours(ann) == office_hours() and ids.all(id => status_of(ann, id) is :booked)
  })
}

// ## The catalog

test "the catalog shows the hours and the coming closed dates, and suggests open times"
    with test_tabs {
  play(() => {
    var wanted = office_hours("America/Chicago", closed: [date(-1), date(0), date(3), date(4)])
    wanted.week[5] = shift("10:30", "00:00")
    (depot, ann) = one_of_each(wanted)
    tab = ann.open_tab("/catalog")
    expect tab.texts(css(".opening-times p")) == [
      "Warehouse hours, in America/Chicago time",
      "Also closed on Mar 1, 2027; Mar 4, 2027; Mar 5, 2027",
    ]
    expect tab.texts(css(".opening-times dl div"))[4..]
      == ["Friday 08:00 to 17:00", "Saturday 10:30 to midnight", "Sunday Closed"]

    // The tab is in UTC.
    expect tab.texts(css("#basket dd")) == ["Sat, Mar 6, 4:30 PM", "Sat, Mar 6, 11:00 PM"]
    expect tab.texts(css(".offer .status"))[0] == "1 free, no ice"
    set_hours(depot.coordinator, office_hours())
    wait(5s)
    expect tab.has_text(css(".period .alert"), saturday)
  })
}

test "the suggestion is the whole shift if that's outside the usual day" {
  week = List.filled(7, some(shift("18:00", "00:00")))
  days = local_days.known(OpeningHours { ..office_hours(), week })
  expect suggest(days, date(0)) == Period { pickup: at(3, 18), due: at(4, 0) }
}

test "a pickup goes by the warehouse's hours, whatever zone the lead's device is in"
    with test_tabs {
  (device, pickup, back) = each(("UTC", "13:30", "20:00"), ("Asia/Tokyo", "22:30", "05:00"))
  play(() => {
    ann = one_of_each(office_hours("America/Chicago")).1
    tab = open_blank_tab()
    tab.set_time_zone(device)
    tab.visit("/catalog")
    sign_in_by_form(tab, "ann", "a-password")
    expect tab.count(css(".period .alert")) == 0
    tab.click("Add Cooler, cooler only")
    tab.type("Pickup day", "2027-03-12")
    tab.type("Pick up at", pickup)
    tab.type("Bring back", if back < pickup { "1" } else { "0" })
    tab.type("Back by", back)
    tab.click("Book")
    expect tab.has_text(css(".verdict"), "The pickup has to be while we're open.")
    tab.type("Pickup day", "2027-03-15")
    tab.click("Book")
    expect ann.send(Server.loans.list()).map(it => (it.booking.terms.pickup, it.back))
      == [(at(14, 13) + 30m, at(14, 20))]
  })
}

// ## The desk and the freezer

test "the desk and the freezer show open deadlines, and shade the closed times" with test_tabs {
  set_time_limit(3m)
  play(() => {
    (depot, ann) = one_of_each()
    _ = book_for(ann, one(depot.gel, at(7, 9), at(7, 17)))
    (tab, row) = (depot.washer.open_tab("/desk?show=dirty"), "tbody tr:has(.is-dirty)")
    expect tab.texts(css(row)) == ["G-01 Gel pack Dirty Wash by Fri 4:00 PM Eastside"]
    expect tab.count(css("{row} .shade")) == 5 * 2 + 2
    monday = "{row} .day:nth-last-child(7) .shade"
    expect tab.attribute(css("{monday}:first-child"), "style") == "left: 0%; width: 33%;"
    expect tab.attribute(css("{monday}:nth-child(2)"), "style") == "left: 70%; width: 30%;"
    expect tab.attribute(css("{row} .day:nth-last-child(3) .bar-chilling"), "style")
      == "left: 70%; width: 30%;"

    tab.click("Freezer")
    expect tab.texts(css(".waiting small")) == ["In by Fri 5:00 PM, for Eastside"]
    expect tab.attribute(css(".chart-day:nth-child(5) .level"), "style")
      == "left: 70%; width: 30%; height: 16%;"
    expect tab.count(css(".chart .shade")) == 5 * 2 + 2
    expect tab.attribute(css(".chart-day:nth-child(6) .shade"), "style") == "left: 0%; width: 100%;"
  })
}
