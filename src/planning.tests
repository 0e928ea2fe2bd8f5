// When a piece that's dirty or overdue is counted on, for a new promise and for a warning.
import server/scenarios { TestClient }
import ./bookings
import ./counter
import ./forecast { Cause }
import ./helpers {
  Depot, at, book_for, desk_piece, hand_out, lead_of, line, make_move, make_ready, seen_booking,
  shown_free, status_of, stocked, terms_for, wait_until, warnings,
}
import ./loans
import ./main { play }
import ./pieces { Place }
import ./state_helpers {
  Ago, Hours, Rota, Workshop, desk_of_packs, is_in, put_booking, time_when_ready,
}

with scenarios

// ## Against following the clock

test "a piece is promised for just the pickups that staff could have it ready for" (
  wash_hours: Hours,
  dry_hours: Hours,
  chill_hours: Hours,
  ago: Ago,
  some_rota: Rota,
) {
  (now, then, rota) = (at(0, 9), at(0, 9 - ago), each(none, some(some_rota)))
  recovery = Recovery { wash_hours, dry_hours, chill_hours, freezer_slots: 0 }
  (this_week, next_week) =
    (List.filled_by(60, i => at(0, 10 + i)), List.filled_by(60, i => at(7, 5 + i)))
  (away, overdue) = (Place.out("lent", now + 1h * ago), Place.out("lent", then - 1m))
  for place in [away, overdue, :dirty(then), :washed(then), :chilling(then), :shelved, :aside] {
    var db = desk_of_packs(recovery, [place], 0)
    db.hours = rota.map(it => it.hours())
    (ready, current) = (time_when_ready(place, recovery, rota, now), outlook(db, now))
    for pickup in this_week + next_week {
      wanted = terms_for(pickup, pickup + 1h, [line("gel", 1)])
      expect (obstacle(db.models, current, "new", wanted) is none)
        == (ready is some(from) and from <= wanted.pickup)
    }
  }
}

// ## Against a search of every plan, in opening hours

// Tries every piece for each of `units`, which are for one piece each and in order of pickup.
// `given` has the pieces of the first few.
fn has_plan(shop: Workshop, units: [Terms], given: List<Int>) -> Bool {
  unit = units.get(given.size) else return true
  any piece in 0..3 {
    place = match given.find_last_where(it => it == piece) {
      some(i) => Place.out("lent", units[i].due)
      none => shop.place(piece)
    }

    time_when_ready(place, shop.recovery(), shop.rota, shop.now()) is some(ready)
      and ready <= unit.pickup
      and has_plan(shop, units, given + [piece])
  }
}

// Staff put each piece in as late as they can, which takes the least room.
fn has_room(shop: Workshop, units: [Terms]) -> Bool {
  var taken = Map<Moment, Int>()
  for unit in units.filter(_ => shop.chill > 0) {
    var clock = unit.pickup
    while clock > shop.now()
        and not (is_in(shop.rota, clock) and clock + 1h * shop.chill <= unit.pickup) {
      clock -= 1h
      taken.get_or_insert(clock, 0) += 1
    }
  }

  taken.all((_, slots) => slots <= shop.room)
}

test "a booking is accepted exactly when staff who keep the hours could serve it and the rest" (
  shop: Workshop,
) {
  var db = shop.saved(), promised = List<Terms>()
  for i, wanted in shop.wanted() {
    units = (promised + [wanted])
      .flat_map(it => List.filled(it.quantity_of("gel"), it))
      .sorted_by(it => it.pickup)
    is_accepted = can_promise(db, shop.now(), "{i}", wanted)
    expect is_accepted == (has_plan(shop, units, []) and has_room(shop, units))
    if is_accepted {
      promised.push(wanted)
      put_booking(edit db, "{i}", wanted)
    }
  }
}

// ## Dirty pieces

// C-01 has been dirty since Monday at 09:00.
fn one_cooler() -> (Depot, TestClient) {
  depot = stocked()
  make_move(depot.washer, :set_aside, ["C-02"])
  (depot, lead_of("Eastside", "ann").client)
}

fn cooler_from(depot: Depot, pickup: Moment) -> Terms {
  terms_for(pickup, pickup.round_down(24h) + 20h, [line(depot.cooler, 1)])
}

test "a cooler that has sat dirty is only promised with time for its whole wash" {
  play(() => {
    (depot, ann) = one_cooler()
    wait_until(at(2, 9) + 5m)
    for pickup in [at(2, 13) + 30m, at(2, 15)] {
      expect shown_free(ann, cooler_from(depot, pickup)) == 0
      expect book_for(ann, cooler_from(depot, pickup)) fails e
        and e.message.starts_with("No Cooler can be clean and dry")
    }

    expect shown_free(ann, cooler_from(depot, at(2, 15) + 30m)) == 1
    _ = book_for(ann, cooler_from(depot, at(2, 15) + 30m))
  })
}

test "a booking isn't flagged until its cooler is signed off too late to dry" {
  play(() => {
    (depot, ann) = one_cooler()
    wait_until(at(2, 9) + 5m)
    id = book_for(ann, cooler_from(depot, at(2, 15) + 30m))
    wait_until(at(2, 11) + 25m)
    expect status_of(ann, id) is :booked
    is_washed = each(false, true)
    if is_washed { make_move(depot.washer, :wash, ["C-01"]) }
    wait_until(at(2, 11) + 35m)
    expect status_of(ann, id) == if is_washed { :booked } else { :at_risk }
    if not is_washed { return }
    wait_until(at(2, 15) + 30m)
    hand_out(depot.washer, id, ["C-01"])
  })
}

test "a wash counts from now even just after check-in, and not at all once it's signed off" {
  play(() => {
    (depot, ann) = one_cooler()
    wait_until(at(0, 10) + 5m)
    for pickup in [at(0, 15) + 30m, at(0, 16)] {
      expect book_for(ann, cooler_from(depot, pickup)) fails e
        and e.message.starts_with("No Cooler can be clean and dry")
    }

    expect ann.send(Server.bookings.preview(cooler_from(depot, at(0, 16) + 30m), none)) is :fits
    make_move(depot.washer, :wash, ["C-01"])
    _ = book_for(ann, cooler_from(depot, at(0, 14) + 30m))
  })
}

test "a moved pickup needs the whole wash, but asking for fewer doesn't" {
  play(() => {
    (depot, ann) = (stocked(), lead_of("Eastside", "ann").client)
    wait_until(at(1, 9))
    booked = terms_for(at(2, 15) + 30m, at(2, 20), [line(depot.cooler, 2)])
    id = book_for(ann, booked)
    wait_until(at(2, 10) + 55m)
    expect status_of(ann, id) is :booked
    seen = seen_booking(ann, id)
    expect ann.send(Server.bookings.change(seen, Terms { ..booked, pickup: at(2, 16) })) fails e
      and e.message.starts_with("No Cooler can be clean and dry")
    expect seen_booking(ann, id).value == seen.value
    wanted = each(Terms { ..booked, pickup: at(2, 17) }, cooler_from(depot, booked.pickup))
    ann.send(Server.bookings.change(seen, wanted))
    expect seen_booking(ann, id).value.terms == wanted and status_of(ann, id) is :booked
  })
}

test "a later pickup that's offered leaves time for the whole wash" {
  play(() => {
    (depot, ann) = one_cooler()
    id = book_for(ann, cooler_from(depot, at(2, 15) + 30m))
    wait_until(at(2, 11) + 35m)
    [warning] = ann.send(Server.loans.one(id)).warnings else panic("its cooler is late")
    expect warning.cause is :not_in_time(some(ready)) and ready.round_down(1m) == at(2, 15) + 35m
    expect warning.remedies.map(it => it.fix) == [:pick_up_later(at(2, 18))]
  })
}

// ## Overdue pieces

// A pack can't be out on a scene's first Monday, so these count their days from its second.
fn on(day: Int, hour: Int) -> Moment { at(7 + day, hour) }

fn pack_from(depot: Depot, pickup: Moment) -> Terms {
  terms_for(pickup, pickup + 8h, [line(depot.gel, 1)])
}

// G-01 is the only pack, and Ann has it until 17:00 on that Monday. Returns her loan's id too.
fn one_pack_out() -> (Depot, TestClient, Text) {
  (depot, ann) = (stocked(), lead_of("Eastside", "ann").client)
  make_move(depot.washer, :set_aside, ["G-02", "G-03", "G-04"])
  out = book_for(ann, pack_from(depot, on(0, 9)))
  make_ready(depot, ["G-01"])
  hand_out(depot.washer, out, ["G-01"])
  (depot, ann, out)
}

test "an overdue pack puts a booking at risk a week ahead, with no ready time until staff give one" {
  play(() => {
    (depot, ann, out) = one_pack_out()
    (wes, unknown) = (depot.washer, Cause.not_in_time(none))
    ids = [3, 10, 17].map(day => book_for(ann, pack_from(depot, on(day, 9))))
    as_booked = ids.map(id => seen_booking(ann, id).value)
    for moment in [on(0, 17) + 5m, on(2, 5) + 55m] {
      wait_until(moment)
      expect warnings(wes) == [(ids[0], 1, unknown)]
    }

    wait_until(on(2, 6) + 5m)
    expect warnings(wes) == [(ids[0], 1, unknown), (ids[1], 1, unknown)]
    expect ann.send(Server.loans.one(ids[1])).warnings[0].remedies.map(it => it.fix)
      == [:substitute("Ice plate", 1), :pick_up_later(on(10, 9) + 30m)]
    expect status_of(ann, out) is :overdue
      and ann.send(Server.loans.one(out)).summary.back == on(0, 17)
    wes.send(Server.counter.expect_back(out, on(2, 12)))
    expect warnings(wes) == [(ids[0], 1, :not_in_time(on(3, 15)))]
    wait_until(on(2, 12) + 5m)
    expect warnings(wes) == [(ids[0], 1, unknown), (ids[1], 1, unknown)]
    expect ids.map(id => seen_booking(ann, id).value) == as_booked
  })
}

test "an overdue pack can be booked for after a week and its recovery, but not once it's lost" {
  play(() => {
    (depot, ann, _) = one_pack_out()
    wait_until(on(0, 17) + 5m)
    (too_soon, in_time) = (pack_from(depot, on(8, 20)), pack_from(depot, on(8, 20) + 30m))
    expect shown_free(ann, too_soon) == 0 and shown_free(ann, in_time) == 1
    expect book_for(ann, too_soon) fails e
      and e.message.starts_with("No Gel pack can be clean and cold")
    id = book_for(ann, in_time)
    expect status_of(ann, id) is :booked
    make_move(depot.washer, :set_aside, ["G-01"])
    expect status_of(ann, id) is :at_risk
  })
}

test "a loan that's a minute overdue flags one of 26 weekly bookings, and December stays open" {
  play(() => {
    (depot, ann, _) = one_pack_out()
    ids = List.filled_by(26, week => book_for(ann, pack_from(depot, on(3 + 7 * week, 9))))
    wait_until(on(0, 17) + 1m)
    expect warnings(depot.washer).map(it => it.0) == [ids[0]]
    _ = book_for(ann, pack_from(depot, on(280, 9)))
  })
}

test "the desk plans an overdue pack for its next booking, and shows no time for its return" {
  play(() => {
    (depot, ann, _) = one_pack_out()

    // The first of these is late by the guess, though it would still be ready before its return.
    pickup = each(on(3, 9), on(10, 9))
    id = book_for(ann, terms_for(pickup, on(12, 9), [line(depot.gel, 1)]))
    wait_until(on(0, 17) + 5m)
    shown = desk_piece(depot.washer, "G-01")
    expect shown.condition is :overdue and shown.out_on?.at == on(0, 17)
    expect shown.next?.id == id and shown.next?.at == pickup and shown.chill_from == pickup - 24h
    expect shown.until is none
      and shown.step is none
      and shown.bars.map(it => it.phase) == [:overdue]
  })
}
