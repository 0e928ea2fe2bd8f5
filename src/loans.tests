import calls { Edit }
import server/scenarios { wait }
import ../share/gear { Model }
import ./helpers {
  at, book_for, gel_pack, lead_of, lent_out, line, make_move, seen_booking, stocked, terms_for,
}
import ./main { play }
import ./stock
import ./counter

with scenarios

test "a late return shows who will miss their chill, and what could substitute" {
  play(() => {
    week = lent_out()
    wes = week.depot.washer
    expect wes.send(Server.loans.at_risk()).is_empty()
    wes.send(Server.counter.expect_back(week.out, at(2, 8)))

    [shown] = wes.send(Server.loans.at_risk()) else panic("just one is at risk")
    [warning] = shown.warnings else panic("just its packs are")
    expect shown.summary.pantry == "Westside" and shown.summary.status is :at_risk
    expect warning.item.name == "Gel pack" and warning.missing == 2
    expect warning.cause == :not_in_time(at(3, 11))
    expect warning.remedies.map(it => it.fix)
      == [:substitute("Ice plate", 1), :pick_up_later(at(3, 11)), :go_without]

    remedy = warning.remedies[each(0, 1, 2)]
    wes.send(Server.bookings.change(seen_booking(wes, week.next), remedy.terms))
    expect wes.send(Server.loans.at_risk()).is_empty()
  })
}

test "checking gear in late has the same effect, and changes nobody's booking" {
  play(() => {
    week = lent_out()
    as_booked = seen_booking(week.bo, week.next).value
    wait(23h)
    expect week.ann.send(Server.loans.one(week.out)).summary.status is :overdue
    expect week.bo.send(Server.loans.one(week.next)).warnings[0].cause == :not_in_time(none)
    make_move(week.depot.washer, :check_in, ["G-01", "G-02", "G-03"])
    warning = copy week.bo.send(Server.loans.one(week.next)).warnings[0]
    expect warning.cause is :not_in_time(some(ready)) and ready.round_down(1h) == at(3, 12)
    expect seen_booking(week.bo, week.next).value == as_booked
  })
}

test "a substitute has to be free, last long enough and have freezer room" {
  play(() => {
    week = lent_out()
    coordinator = week.depot.coordinator
    brief =
      coordinator.send(Server.stock.add_model(Model { ..gel_pack(), name: "Sheet", cold_hours: 7 }))
    _ = coordinator.send(Server.stock.add_pieces(brief, "S", 5))
    if each(true, false) {
      _ = book_for(week.ann, terms_for(at(2, 9), at(3, 17), [line(week.depot.plate, 2)]))
    } else {
      _ = coordinator.send(Server.stock.resize_freezer(Edit.of(6, 2)))
    }

    coordinator.send(Server.counter.expect_back(week.out, at(5, 9)))
    remedies = copy coordinator.send(Server.loans.one(week.next)).warnings[0].remedies
    expect remedies.map(it => it.fix) == [:go_without]
  })
}

test "a substitute that's been taken meanwhile is refused" {
  play(() => {
    week = lent_out()
    wes = week.depot.washer
    wes.send(Server.counter.expect_back(week.out, at(2, 8)))
    swapped = copy wes.send(Server.loans.one(week.next)).warnings[0].remedies[0].terms
    _ = book_for(week.ann, terms_for(at(2, 9), at(3, 17), [line(week.depot.plate, 2)]))
    expect wes.send(Server.bookings.change(seen_booking(wes, week.next), swapped)) fails e
      and e.message.starts_with("No Ice plate can be clean and cold")
  })
}

test "a pantry sees only its own loans and risks" {
  play(() => {
    week = lent_out()
    week.depot.washer.send(Server.counter.expect_back(week.out, at(2, 8)))
    expect week.ann.send(Server.loans.list()).map(it => it.booking.id) == [week.out]
    expect week.ann.send(Server.loans.at_risk()).is_empty()
    expect week.ann.send(Server.loans.one(week.next)) fails e and e.kind is :not_found
    expect week.bo.send(Server.loans.at_risk()).size == 1
    expect week.depot.washer.send(Server.loans.list()).size == 2
  })
}

test "a smaller freezer puts the later booking at risk" {
  play(() => {
    (depot, ann) = (stocked(), lead_of("Eastside", "ann").client)
    ids = [depot.gel, depot.plate].map(id => book_for(ann, terms_for(at(3, 9), at(3, 17), [
      line(id, 2),
    ])))
    _ = depot.coordinator.send(Server.stock.resize_freezer(Edit.of(6, 5)))
    [shown] = ann.send(Server.loans.at_risk()) else panic("just one is at risk")
    expect shown.summary.booking.id == ids[1]
    expect shown.warnings.map(it => (it.missing, it.cause)) == [(1, :no_room)]
  })
}
