import calls { Edit }
import test_tabs { css }
import server/scenarios { wait }
import ../share/gear { Model }
import ./counter
import ./helpers {
  at, book_for, gel_pack, hand_out, lead_of, lent_out, line, make_move, make_ready, seen_booking,
  stocked, terms_for,
}
import ./main { play }
import ./stock

with scenarios

test "a late return shows who will miss their chill, and what could substitute" {
  play(() => {
    week = lent_out()
    wes = week.depot.washer
    expect wes.send(Server.loans.at_risk()).is_empty()
    wes.send(Server.counter.expect_back(week.out, at(2, 8)))

    [shown] = wes.send(Server.loans.at_risk()) else panic("just one is at risk")
    [warning] = shown.warnings else panic("just its packs are")
    expect shown.summary.pantry == "Westside" and shown.summary.status is :at_risk
    expect warning.item.name == "Gel pack" and warning.missing == 2
    expect warning.cause == :not_in_time(at(3, 11))
    expect warning.remedies.map(it => it.fix)
      == [:substitute("Ice plate", 1), :pick_up_later(at(3, 11)), :go_without]

    remedy = warning.remedies[each(0, 1, 2)]
    wes.send(Server.bookings.change(seen_booking(wes, week.next), remedy.terms))
    expect wes.send(Server.loans.at_risk()).is_empty()
  })
}

test "checking gear in late has the same effect, and changes nobody's booking" {
  play(() => {
    week = lent_out()
    as_booked = seen_booking(week.bo, week.next).value
    wait(23h)
    expect week.ann.send(Server.loans.one(week.out)).summary.status is :overdue
    expect week.bo.send(Server.loans.one(week.next)).warnings[0].cause == :not_in_time(none)
    make_move(week.depot.washer, :check_in, ["G-01", "G-02", "G-03"])
    warning = copy week.bo.send(Server.loans.one(week.next)).warnings[0]
    expect warning.cause is :not_in_time(some(ready)) and ready.round_down(1h) == at(3, 12)
    expect seen_booking(week.bo, week.next).value == as_booked
  })
}

test "a substitute has to be free, last long enough and have freezer room" {
  play(() => {
    week = lent_out()
    coordinator = week.depot.coordinator
    brief =
      coordinator.send(Server.stock.add_model(Model { ..gel_pack(), name: "Sheet", cold_hours: 7 }))
    _ = coordinator.send(Server.stock.add_pieces(brief, "S", 5))
    if each(true, false) {
      _ = book_for(week.ann, terms_for(at(2, 9), at(3, 17), [line(week.depot.plate, 2)]))
    } else {
      _ = coordinator.send(Server.stock.resize_freezer(Edit.of(6, 2)))
    }

    coordinator.send(Server.counter.expect_back(week.out, at(5, 9)))
    remedies = copy coordinator.send(Server.loans.one(week.next)).warnings[0].remedies
    expect remedies.map(it => it.fix) == [:go_without]
  })
}

test "a substitute that's been taken meanwhile is refused" {
  play(() => {
    week = lent_out()
    wes = week.depot.washer
    wes.send(Server.counter.expect_back(week.out, at(2, 8)))
    swapped = copy wes.send(Server.loans.one(week.next)).warnings[0].remedies[0].terms
    _ = book_for(week.ann, terms_for(at(2, 9), at(3, 17), [line(week.depot.plate, 2)]))
    expect wes.send(Server.bookings.change(seen_booking(wes, week.next), swapped)) fails e
      and e.message.starts_with("No Ice plate can be clean and cold")
  })
}

test "a pantry sees only its own loans and risks" {
  play(() => {
    week = lent_out()
    week.depot.washer.send(Server.counter.expect_back(week.out, at(2, 8)))
    expect week.ann.send(Server.loans.list()).map(it => it.booking.id) == [week.out]
    expect week.ann.send(Server.loans.at_risk()).is_empty()
    expect week.ann.send(Server.loans.one(week.next)) fails e and e.kind is :not_found
    expect week.bo.send(Server.loans.at_risk()).size == 1
    expect week.depot.washer.send(Server.loans.list()).size == 2
  })
}

test "an old loan doesn't show where its pieces have gone since" {
  play(() => {
    week = lent_out()
    make_move(week.depot.washer, :check_in, ["C-01"])
    make_ready(week.depot, ["C-01"])
    hand_out(week.depot.washer, week.next, ["C-01"])
    pieces = week.ann.send(Server.loans.one(week.out)).pieces
    expect pieces.map(it => it.still_out is not none) == [false, true, true, true]
  })
}

test "a collected loan is listed with just what went, whether it's out, overdue or back" {
  (coolers, packs) = (each(0..=1), each(0..=3))
  if coolers + packs == 0 { return }
  play(() => {
    (depot, ann) = (stocked(), lead_of("Eastside", "ann").client)
    id = book_for(ann, terms_for(at(1, 13), at(1, 17), [line(depot.cooler, 1), line(depot.gel, 3)]))
    tags = ["C-01"][..coolers] + ["G-01", "G-02", "G-03"][..packs]
    went = [("Cooler", coolers), ("Gel pack", packs)].filter(it => it.1 > 0)
    make_ready(depot, tags)
    hand_out(depot.washer, id, tags)
    for status in [Status.out, :overdue, :returned] {
      if status is :overdue { wait(8h) }
      if status is :returned { make_move(depot.washer, :check_in, tags) }
      [listed] = ann.send(Server.loans.list()) else panic("there's one loan")
      expect listed.status == status and listed.items.map(it => (it.name[..], it.quantity)) == went
    }
  })
}

test "a smaller freezer puts the later booking at risk" {
  play(() => {
    (depot, ann) = (stocked(), lead_of("Eastside", "ann").client)
    ids = [depot.gel, depot.plate].map(id => book_for(ann, terms_for(at(3, 9), at(3, 17), [
      line(id, 2),
    ])))
    _ = depot.coordinator.send(Server.stock.resize_freezer(Edit.of(6, 5)))
    [shown] = ann.send(Server.loans.at_risk()) else panic("just one is at risk")
    expect shown.summary.booking.id == ids[1]
    expect shown.warnings.map(it => (it.missing, it.cause)) == [(1, :no_room)]
  })
}

test "a pantry that's late to collect keeps its freezer room, and whoever needed that is warned" {
  play(() => {
    (depot, ann) = (stocked(), lead_of("Eastside", "ann").client)
    next = book_for(ann, terms_for(at(2, 2), at(2, 17), [line(depot.plate, 2)]))
    tardy = book_for(ann, terms_for(at(1, 13), at(1, 20), [line(depot.gel, 4)]))
    tags = ["G-01", "G-02", "G-03", "G-04"]
    make_move(depot.washer, :wash, ["P-01", "P-02"])
    make_ready(depot, tags)
    wait(3h + 1m)
    [shown] = ann.send(Server.loans.at_risk()) else panic("just one is at risk")
    expect shown.summary.booking.id == next
    expect shown.warnings.map(it => (it.missing, it.cause)) == [(1, :no_room)]
    hand_out(depot.washer, tardy, tags)
    expect ann.send(Server.loans.at_risk()).is_empty()
  })
}

// ## Through the page

test "the list has a pantry's open loans in order, and its past ones apart" with test_tabs {
  play(() => {
    week = lent_out()
    _ = book_for(week.ann, terms_for(at(6, 9), at(7, 12), [line(week.depot.plate, 1)]))
    dropped = book_for(week.ann, terms_for(at(5, 9), at(5, 12), [line(week.depot.gel, 2)]))
    tab = week.ann.open_tab("/loans/{dropped}")
    tab.click("Cancel booking")
    tab.click("Yes, cancel it")
    tab.click("Loans")
    expect tab.texts(css("tbody tr")) == [
      "Tue, Mar 2, 1:00 PM Out 1 × Cooler, 3 × Gel pack Tue, Mar 2, 5:00 PM",
      "Sun, Mar 7, 9:00 AM Booked 1 × Ice plate Mon, Mar 8, 12:00 PM",
    ]
    tab.click("Past")
    expect tab.texts(css("tbody tr"))
      == ["Sat, Mar 6, 9:00 AM Canceled 2 × Gel pack Sat, Mar 6, 12:00 PM"]
    tab.visit("/loans/{week.next}")
    expect tab.is_visible("There's no such loan.")
    expect week.depot.washer.open_tab("/loans").count(css("tbody tr"), showing: "Westside") == 1
  })
}

test "a pantry that went without its packs isn't listed as having them" with test_tabs {
  play(() => {
    week = lent_out()
    make_ready(week.depot, ["C-02"])
    hand_out(week.depot.washer, week.next, ["C-02"])
    expect week.bo.open_tab("/loans").texts(css("tbody tr"))
      == ["Thu, Mar 4, 9:00 AM Out 1 × Cooler Thu, Mar 4, 5:00 PM"]
  })
}

test "a lead is warned that their packs will be late, and takes the substitute" with test_tabs {
  play(() => {
    week = lent_out()
    tab = week.bo.open_tab("/loans/{week.next}")
    expect tab.texts(css("h1")) == ["Thu, Mar 4 Booked"]
    week.depot.washer.send(Server.counter.expect_back(week.out, at(2, 8)))
    wait(5s)
    expect tab.texts(css(".shortfall p"))
      == ["2 of 3 × Gel pack won't be ready until Thu, Mar 4, 11:00 AM."]
    expect not tab.screen().contains("Eastside")
    expect week.ann.open_tab("/").count(css(".notice")) == 0
    tab.visit("/")
    expect tab.has_text(css(".notice"), "Some of your gear for Thu, Mar 4 won't be ready in time.")
    tab.click("See what could substitute")
    tab.click("Substitute 1 × Ice plate")
    expect tab.texts(css("h1")) == ["Thu, Mar 4 Booked"]
    expect tab.texts(css(".gear li")) == ["1 × Cooler", "1 × Gel pack", "1 × Ice plate"]
    expect tab.texts(css(".history li")).last() == "Changed Tue, Mar 2, 10:00 AM, by bo"
  })
}

test "a lead moves a booking, and is stopped once if staff have changed it meanwhile"
    with test_tabs {
  play(() => {
    week = lent_out()
    (wes, tab) = (week.depot.washer, week.bo.open_tab("/loans/{week.next}"))
    tab.click("Change")
    expect tab.value("Pickup day") == "2027-03-04"
    tab.type("Pickup day", "2027-03-05")
    tab.click("One more Gel pack")
    smaller = terms_for(at(3, 9), at(3, 17), [line(week.depot.cooler, 1)])
    wes.send(Server.bookings.change(seen_booking(wes, week.next), smaller))
    wait(5s)
    tab.click("Save changes")
    expect seen_booking(wes, week.next).value.terms == smaller
    wait(1s)
    tab.click("Save changes")
    expect tab.texts(css(".facts dd")) == ["Fri, Mar 5, 9:00 AM", "Fri, Mar 5, 5:00 PM"]
    expect tab.texts(css(".gear li")) == ["1 × Cooler", "4 × Gel pack"]
  })
}
