import test_tabs { css }
import server/private_rows { Private }
import server/scenarios { TestClient, wait }
import ./helpers {
  Depot, at, book_for, desk_piece, hand_out, lead_of, lent_out, line, make_move, make_ready,
  seen_booking, stocked, terms_for, wait_until,
}
import ./loans
import ./main { play }
import ./stock

with scenarios

// The desk once these pieces have gone, or none if another booking needs them. It's for tests with
// no server, which can't call `hand_over`, and is here so that it can reach `takes_needed_gear`.
pub fn after_hand_over(before: State, id: Str, booked: Terms, tags: [Text], now: Moment) -> State? {
  var db = copy before
  for tag in tags {
    db.pieces.put(tag, Piece { ..before.piece(tag), place: :out(id, booked.due) })
  }

  db.loans.put(id, Private("east", Loan { terms: booked, note: "", stage: :out }))
  db.missed_chills = missed_chills.so_far(planning.outlook(before, now))
  if takes_needed_gear(before, db, now, id, tags) { none } else { db }
}

test "a loan goes out ready, comes back dirty, and is over when its last piece is in" {
  play(() => {
    (depot, ann) = (stocked(), lead_of("Eastside", "ann").client)
    wes = depot.washer
    id = book_for(ann, terms_for(at(1, 13), at(1, 17), [line(depot.cooler, 1), line(depot.gel, 2)]))
    make_ready(depot, ["C-02", "G-02", "G-03"])
    expect wes.send(Server.counter.shelves(id)).map(it => it.ready) == [["C-02"], ["G-02", "G-03"]]
    hand_out(wes, id, ["C-02", "G-02", "G-03"])
    expect ann.send(Server.bookings.cancel(seen_booking(ann, id))) fails e
      and e.message == "That booking has already been collected."
    make_move(wes, :check_in, ["C-02", "G-02"])
    expect desk_piece(wes, "C-02").condition is :dirty and seen_booking(ann, id).value.stage is :out
    make_move(wes, :set_aside, ["G-03"])
    expect seen_booking(ann, id).value.stage is :returned
  })
}

test "nothing is handed over dirty, warm, twice or beyond the booking" {
  play(() => {
    (depot, ann) = (stocked(), lead_of("Eastside", "ann").client)
    wes = depot.washer
    ids = [1, 2].map(_ => book_for(ann, terms_for(at(3, 9), at(3, 17), [line(depot.gel, 1)])))
    make_ready(depot, ["C-01", "G-01", "G-02"])
    make_move(wes, :take_out, ["G-02"])
    for (tags, reason) in [
      (["G-03"], "G-03 is dirty, so it can't go out."),
      (["G-02"], "G-02 is warm, so it can't go out."),
      (["C-01"], "The booking is for 0 × Cooler."),
      (["G-09"], "No piece has that tag."),
    ] {
      expect hand_out(wes, ids[0], tags) fails e and e.message == reason
    }

    expect hand_out(wes, ids[0], ["G-01", "G-02"]) fails e and e.message.contains("1 × Gel pack")
    expect hand_out(ann, ids[0], ["G-01"]) fails e and e.kind is :forbidden
    hand_out(wes, ids[0], ["G-01"])
    expect hand_out(wes, ids[1], ["G-01"]) fails e
      and e.message == "G-01 is out, so it can't go out."
  })
}

// Both coolers are washed and dry, and East has booked them for Tuesday from 09:00 to 17:00.
// Returns its lead and the booking's id too.
fn both_coolers_booked() -> (Depot, TestClient, Text) {
  (depot, east) = (stocked(), lead_of("East", "eve").client)
  make_move(depot.washer, :wash, ["C-01", "C-02"])
  wait(4h)
  id = book_for(east, terms_for(at(1, 9), at(1, 17), [line(depot.cooler, 2)]))
  (depot, east, id)
}

test "a hand-over lists some pieces, each once, and a loan can't be late until it's out" {
  play(() => {
    (depot, _, id) = both_coolers_booked()
    wes = depot.washer
    expect hand_out(wes, id, []) fails e and e.message == "Tick the pieces that are going out."
    expect hand_out(wes, id, ["C-01", "C-01"]) fails e and e.message == "List each piece once."
    expect wes.send(Server.counter.expect_back(id, at(2, 9))) fails e
      and e.message == "Nothing is out on that loan."
  })
}

test "an early pickup can't take what an earlier booking needs" {
  play(() => {
    (depot, ann) = (stocked(), lead_of("Eastside", "ann").client)
    _ = book_for(ann, terms_for(at(2, 9), at(2, 17), [line(depot.cooler, 1)]))
    later = book_for(ann, terms_for(at(5, 9), at(5, 17), [line(depot.cooler, 2)]))
    make_ready(depot, ["C-01", "C-02"])
    expect hand_out(depot.washer, later, ["C-01", "C-02"]) fails e
      and e.message == "Another booking needs that gear first. Hand over fewer, or wait."
    hand_out(depot.washer, later, ["C-02"])
  })
}

test "an early pickup can't take a booking's packs while that's short of freezer room" {
  play(() => {
    (depot, ann) = (stocked(), lead_of("Eastside", "ann").client)
    tardy = book_for(ann, terms_for(at(1, 11), at(1, 20), [line(depot.plate, 2)]))
    crowded = book_for(ann, terms_for(at(2, 13), at(2, 17), [line(depot.gel, 4)]))
    early = book_for(ann, terms_for(at(5, 9), at(5, 17), [line(depot.gel, 2)]))
    make_ready(depot, ["G-01", "G-02", "P-01", "P-02"])
    wait(65m)
    expect ann.send(Server.loans.one(crowded)).warnings.map(it => it.cause) == [:no_room]
    expect hand_out(depot.washer, early, ["G-01", "G-02"]) fails e
      and e.message == "Another booking needs that gear first. Hand over fewer, or wait."
    hand_out(depot.washer, tardy, ["P-01", "P-02"])
    expect ann.send(Server.loans.at_risk()).is_empty()
  })
}

test "handing over fewer isn't refused for where the piece that's left goes" {
  play(() => {
    (depot, ann) = (stocked(), lead_of("Eastside", "ann").client)
    spares = depot.coordinator.send(Server.stock.add_pieces(depot.cooler, "C", 2))
    first = book_for(ann, terms_for(at(1, 11), at(1, 12), [line(depot.cooler, 2)]))
    due = each(at(1, 18), at(2, 12))
    long = book_for(ann, terms_for(at(1, 13), due, [line(depot.cooler, 1)]))
    last = book_for(ann, terms_for(at(1, 18), at(1, 19), [line(depot.cooler, 2)]))
    make_move(depot.washer, :set_aside, [spares[0][..], spares[1][..]])
    make_ready(depot, ["C-01", "C-02"])
    short: List<Text> = if due == at(1, 18) { [long] } else { [long, last] }
    expect ann.send(Server.loans.at_risk()).map(it => it.summary.booking.id) == short
    hand_out(depot.washer, first, ["C-01"])
    expect ann.send(Server.loans.at_risk()).map(it => it.summary.booking.id) == [last]
  })
}

const too_long = "That's due back more than 15 days from now. Change the booking's times first."

test "a booking that's due back in over 15 days isn't handed over until its times are changed" {
  play(() => {
    (depot, ann) = (stocked(), lead_of("Eastside", "ann").client)
    (wes, one) = (depot.washer, [line(depot.cooler, 1)])
    december = book_for(ann, terms_for(at(300, 9), at(300, 17), one))
    id = book_for(ann, terms_for(at(16, 8), at(16, 17), one))
    make_ready(depot, ["C-01"])
    (booking, cooler) = (seen_booking(wes, id), desk_piece(wes, "C-01").seen)
    expect hand_out(wes, each(december, id), ["C-01"]) fails e and e.message == too_long
    expect seen_booking(wes, id).value == booking.value and desk_piece(wes, "C-01").seen == cooler
    wes.send(Server.bookings.change(booking, terms_for(at(16, 8), at(16, 9), one)))
    hand_out(wes, id, ["C-01"])

    // A late return is a fact, so it has no such limit.
    wes.send(Server.counter.expect_back(id, at(40, 9)))
    expect desk_piece(wes, "C-01").out_on?.at == at(40, 9)
  })
}

test "exactly 15 days is allowed" {
  check_due_soon(at(16, 10), at(1, 10))
  expect check_due_soon(at(16, 10) + 1ms, at(1, 10)) fails e and e.message == too_long
}

test "overdue gear isn't promised for this week until someone says when it'll be back" {
  play(() => {
    (depot, ann) = (stocked(), lead_of("Eastside", "ann").client)
    (wes, both) = (depot.washer, [line(depot.cooler, 2)])
    id = book_for(ann, terms_for(at(1, 11), at(1, 12), both))
    make_ready(depot, ["C-01", "C-02"])
    hand_out(wes, id, ["C-01", "C-02"])
    expect wes.send(Server.counter.expect_back(id, at(1, 11))) fails e
      and e.message.contains("isn't late")
    wait(3h)
    expect desk_piece(wes, "C-01").condition is :overdue
    expect book_for(ann, terms_for(at(8, 9), at(8, 17), both)) fails _
    _ = book_for(ann, terms_for(at(30, 9), at(30, 17), both))
    expect wes.send(Server.counter.expect_back(id, at(1, 12))) fails e
      and e.message.contains("has passed")
    expect wes.send(Server.counter.expect_back(id, at(400, 9))) fails e
      and e.message.contains("a year")
    wes.send(Server.counter.expect_back(id, at(2, 9)))
    expect book_for(ann, terms_for(at(2, 14), at(2, 17), both)) fails _
    _ = book_for(ann, terms_for(at(2, 15), at(2, 17), both))
  })
}

// ## Through the page

test "staff hand over the suggested pieces, or swap one for another that's ready" with test_tabs {
  play(() => {
    (depot, ann) = (stocked(), lead_of("Eastside", "ann").client)
    id = book_for(ann, terms_for(at(1, 13), at(1, 17), [line(depot.gel, 2)]))
    make_ready(depot, ["G-01", "G-02", "G-04"])
    expect not ann.open_tab("/loans/{id}").is_visible("Hand over")
    tab = depot.washer.open_tab("/loans/{id}")
    tab.click("Hand over")
    expect tab.texts(css(".shelf label")) == ["G-01", "G-02", "G-04"]
    tab.click("G-04")
    tab.click("Hand over 3 pieces")
    expect tab.is_visible("The booking is for 2 × Gel pack.")
    tab.click("G-01")
    tab.click("Hand over 2 pieces")
    expect tab.texts(css(".gear li")) == ["G-02 Gel pack Out", "G-04 Gel pack Out"]
    expect tab.is_visible("Handed over to Eastside.") and not tab.is_visible(css("dialog"))
  })
}

test "staff are told to change the times of a booking that's too far off to hand over"
    with test_tabs {
  play(() => {
    (depot, ann) = (stocked(), lead_of("Eastside", "ann").client)
    id = book_for(ann, terms_for(at(300, 9), at(300, 17), [line(depot.cooler, 1)]))
    make_ready(depot, ["C-01"])
    tab = depot.washer.open_tab("/loans/{id}")
    tab.click("Hand over")
    tab.click("Hand over 1 piece")
    expect tab.is_visible(too_long) and seen_booking(ann, id).value.stage is :booked
  })
}

test "recording a late return shows at once who'll be short, and checking in clears it"
    with test_tabs {
  play(() => {
    week = lent_out()
    tab = week.depot.coordinator.open_tab("/loans/{week.out}")
    tab.click("Running late")
    tab.type("Time", "08:00")
    tab.click("Record")
    expect tab.is_visible("Expected back Wed, Mar 3, 8:00 AM. 1 booking will be short.")
    expect tab.texts(css(".facts div")).has("Expected Wed, Mar 3, 8:00 AM")
    expect tab.texts(css(".risk h3")) == ["Westside Thu, Mar 4, 9:00 AM"]
    expect tab.texts(css(".risk button"))
      == ["Substitute 1 × Ice plate", "Move pickup to Thu, Mar 4, 11:00 AM", "Go with 2 fewer"]
    tab.click("Check in all")
    tab.click("Check in")
    expect tab.is_visible("Checked in. No booking is affected.")
    expect tab.texts(css("h1")) == ["Tue, Mar 2 Returned"] and tab.count(css(".risk")) == 0
  })
}

test "a loan's history says what was checked in and what was written off" with test_tabs {
  play(() => {
    (depot, east, id) = both_coolers_booked()
    hand_out(depot.washer, id, ["C-01", "C-02"])
    make_move(depot.washer, :check_in, ["C-01"])
    make_move(depot.washer, :set_aside, ["C-02"])
    tab = east.open_tab("/loans/{id}")
    expect tab.texts(css("h1")) == ["Tue, Mar 2 Returned"]
    expect tab.texts(css(".history li")).last_items(2) == [
      "Checked in C-01 Mon, Mar 1, 1:00 PM, by wes",
      "Written off C-02 Mon, Mar 1, 1:00 PM, by wes",
    ]
  })
}

test "a booking that nobody collects is listed as past, with what was booked" with test_tabs {
  play(() => {
    (_, east, _) = both_coolers_booked()
    wait_until(at(1, 17) + 5m)
    tab = east.open_tab("/loans")
    tab.click("Past")
    expect tab.texts(css("tbody tr"))
      == ["Tue, Mar 2, 9:00 AM Not collected 2 × Cooler Tue, Mar 2, 5:00 PM"]
  })
}

test "an overdue loan leaves the desk's list once it's given the suggested time" with test_tabs {
  set_time_limit(3m)
  play(() => {
    (depot, _, id) = both_coolers_booked()
    hand_out(depot.washer, id, ["C-01", "C-02"])
    wait_until(at(1, 17) + 5m)
    tab = depot.washer.open_tab("/desk")
    expect tab.texts(css(".overdue li")) == ["East Was due Tue 5:00 PM 2 × Cooler New time"]
    tab.click("New time for East")
    tab.click("Record")
    expect tab.texts(css("tbody tr:has(.tag)"))[..2]
      == ["C-01 Cooler Out Due Wed 9:00 AM East", "C-02 Cooler Out Due Wed 9:00 AM East"]
    expect tab.count(css(".overdue")) == 0
  })
}
