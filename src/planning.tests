// When a piece that's dirty or overdue is counted on, for a new promise and for a warning.
import server/scenarios { TestClient }
import ../share/gear { Model }
import ../share/terms { Status }
import ./bookings
import ./catalog { Period }
import ./helpers {
  Depot, at, book_for, gel_pack, hand_out, lead_of, line, make_move, seen_booking, stocked,
  terms_for, wait_until,
}
import ./loans
import ./main { play }
import ./pieces { Place }
import ./state { empty_desk }

with scenarios

fn status_of(client: TestClient, id: Str) -> Status {
  client.send(Server.loans.one(id)).summary.status
}

// How many of the booking's first line the catalog shows as free.
fn shown_free(client: TestClient, wanted: Terms) -> Int? {
  period = Period { pickup: wanted.pickup, due: wanted.due }
  offers = client.send(Server.catalog.search(period, none)).offers
  offers.first_where(it => it.id == wanted.lines[0].model_id)?.availability?.free
}

// ## Against a rehearsal of the work

type Hours = Int where 0 <= it <= 4
type Ago = Int where 0 <= it <= 6

// Staff start on a piece now, take each step's full time and never pause. Returns when it's ready.
fn rehearse(start: Place, recovery: Recovery, now: Moment) -> Moment? {
  var place = copy start, clock = now
  loop {
    match place.condition(recovery, clock) {
      :ready => return clock
      :aside | :overdue => return none
      :out if place == :out("lent", clock) => place = :dirty(clock)
      :dirty => {
        clock += 1h * recovery.wash_hours
        place = :washed(clock)
      }
      :warm => place = :chilling(clock)
      :out | :drying | :chilling => clock += 1h
    }
  }
}

test "a piece is promised for just the pickups that staff could have it ready for" (
  wash_hours: Hours,
  dry_hours: Hours,
  chill_hours: Hours,
  ago: Ago,
) {
  (now, then) = (at(0, 9), at(0, 9 - ago))
  recovery = Recovery { wash_hours, dry_hours, chill_hours, freezer_slots: 0 }
  var db = empty_desk()
  db.models.put("gel", Model { ..gel_pack(), recovery })
  away = Place.out("lent", now + 1h * ago)
  for place in [away, :dirty(then), :washed(then), :chilling(then), :shelved, :aside] {
    db.pieces.put("G-01", Piece { model_id: "gel", place })
    ready = rehearse(place, recovery, now)
    for hour in 10..30 {
      wanted = terms_for(at(0, hour), at(0, hour + 1), [line("gel", 1)])
      expect can_promise(db, now, "new", wanted) == (ready is some(from) and from <= wanted.pickup)
    }
  }
}

// ## Dirty pieces

// C-01 has been dirty since Monday at 09:00.
fn one_cooler() -> (Depot, TestClient) {
  depot = stocked()
  make_move(depot.washer, :set_aside, ["C-02"])
  (depot, lead_of("Eastside", "ann").client)
}

fn cooler_from(depot: Depot, pickup: Moment) -> Terms {
  terms_for(pickup, pickup.round_down(24h) + 20h, [line(depot.cooler, 1)])
}

test "a cooler that has sat dirty is only promised with time for its whole wash" {
  play(() => {
    (depot, ann) = one_cooler()
    wait_until(at(2, 9) + 5m)
    for pickup in [at(2, 13) + 30m, at(2, 15)] {
      expect shown_free(ann, cooler_from(depot, pickup)) == 0
      expect book_for(ann, cooler_from(depot, pickup)) fails e
        and e.message.starts_with("No Cooler can be clean and dry")
    }

    expect shown_free(ann, cooler_from(depot, at(2, 15) + 30m)) == 1
    _ = book_for(ann, cooler_from(depot, at(2, 15) + 30m))
  })
}

test "a booking isn't flagged until its cooler is signed off too late to dry" {
  play(() => {
    (depot, ann) = one_cooler()
    wait_until(at(2, 9) + 5m)
    id = book_for(ann, cooler_from(depot, at(2, 15) + 30m))
    wait_until(at(2, 11) + 25m)
    expect status_of(ann, id) is :booked
    is_washed = each(false, true)
    if is_washed { make_move(depot.washer, :wash, ["C-01"]) }
    wait_until(at(2, 11) + 35m)
    expect status_of(ann, id) == if is_washed { :booked } else { :at_risk }
    if not is_washed { return }
    wait_until(at(2, 15) + 30m)
    hand_out(depot.washer, id, ["C-01"])
  })
}

test "a wash counts from now even just after check-in, and not at all once it's signed off" {
  play(() => {
    (depot, ann) = one_cooler()
    wait_until(at(0, 10) + 5m)
    for pickup in [at(0, 15) + 30m, at(0, 16)] {
      expect book_for(ann, cooler_from(depot, pickup)) fails e
        and e.message.starts_with("No Cooler can be clean and dry")
    }

    expect ann.send(Server.bookings.preview(cooler_from(depot, at(0, 16) + 30m), none)) is :fits
    make_move(depot.washer, :wash, ["C-01"])
    _ = book_for(ann, cooler_from(depot, at(0, 14) + 30m))
  })
}

test "a moved pickup needs the whole wash, but asking for fewer doesn't" {
  play(() => {
    (depot, ann) = (stocked(), lead_of("Eastside", "ann").client)
    wait_until(at(1, 9))
    booked = terms_for(at(2, 15) + 30m, at(2, 20), [line(depot.cooler, 2)])
    id = book_for(ann, booked)
    wait_until(at(2, 10) + 55m)
    expect status_of(ann, id) is :booked
    seen = seen_booking(ann, id)
    expect ann.send(Server.bookings.change(seen, Terms { ..booked, pickup: at(2, 16) })) fails e
      and e.message.starts_with("No Cooler can be clean and dry")
    expect seen_booking(ann, id).value == seen.value
    wanted = each(Terms { ..booked, pickup: at(2, 17) }, cooler_from(depot, booked.pickup))
    ann.send(Server.bookings.change(seen, wanted))
    expect seen_booking(ann, id).value.terms == wanted and status_of(ann, id) is :booked
  })
}

test "a later pickup that's offered leaves time for the whole wash" {
  play(() => {
    (depot, ann) = one_cooler()
    id = book_for(ann, cooler_from(depot, at(2, 15) + 30m))
    wait_until(at(2, 11) + 35m)
    [warning] = ann.send(Server.loans.one(id)).warnings else panic("its cooler is late")
    expect warning.cause is :not_in_time(some(ready)) and ready.round_down(1m) == at(2, 15) + 35m
    expect warning.remedies.map(it => it.fix) == [:pick_up_later(at(2, 18))]
  })
}
