import server/private_rows { Private }
import ../share/moves { Move }
import ../share/terms { Terms }
import ./forecast { Forecast }
import ./helpers { line }
import ./pieces { Piece }
import ./planning
import ./state { Loan, State }
import ./state_helpers { Workshop, is_in, time_when_ready }
import ./outlook_helpers { always, hour, pack, packs }

test "a deadline leaves time for the drying and the whole chill" {
  next = [packs("a", 1, 20, 22), packs("b", 1, 50, 52)]
  expect next_step(:dirty(hour(0)), always(), pack, next, hour(0)) == :wash_by(hour(15))
  expect next_step(:shelved, always(), pack, next, hour(0)) == :chill_by(hour(16))
  expect next_step(:chilling(hour(0)), always(), pack, next, hour(0)) is none
  expect next_step(:dirty(hour(0)), always(), pack, [], hour(0)) is none
}

test "the bars show each loan with its recovery, up to a week ahead" {
  drawn = bars(
    :out("x", hour(5)),
    always(),
    pack,
    [packs("a", 1, 20, 22), packs("b", 1, 170, 172)],
    hour(0),
  )
  expect drawn.map(bar => (bar.phase, (bar.from - hour(0)) / 1h, (bar.until - hour(0)) / 1h)) == [
    (:out, 0, 5),
    (:cleaning, 5, 8),
    (:chilling, 16, 20),
    (:out, 20, 22),
    (:cleaning, 22, 25),
    (:chilling, 166, 168),
  ]
}

test "a deadline is the last open moment that will do" (shop: Workshop) {
  (now, recovery, booked) = (shop.now(), shop.recovery(), shop.wanted()[0])
  calendar = shop.saved().calendar(now)
  need = Need(calendar, "a", line("gel", 1), recovery, booked.pickup, booked.due)
  open = List.filled_by(24 * 4, n => booked.pickup - 1h * n).filter(it => is_in(shop.rota, it))
  wash_by = open.first_where(
    it => (time_when_ready(:washed(it), recovery, shop.rota, it) else never) <= booked.pickup
  )
  expect next_step(:dirty(now), calendar, recovery, [need], now)
    == wash_by.map(it => Step.wash_by(it))
  in_by = open.first_where(
    it => recovery.chill_hours > 0 and it + 1h * recovery.chill_hours <= booked.pickup
  )
  expect next_step(:shelved, calendar, recovery, [need], now) == in_by.map(it => Step.chill_by(it))
}

fn put(edit db: State, tag: Str, place: Place) {
  db.pieces.put(tag, Piece { model_id: "gel", place })
}

// Pantries bring gear back on time. Staff do each job at its deadline, and take every spare out.
test "staff who do just as the desk says, in open hours, serve every booking that was accepted" (
  shop: Workshop,
) {
  var db = shop.saved(), waiting = Map<Text, Terms>()
  for i, wanted in shop.wanted() {
    if not planning.can_promise(db, shop.now(), "{i}", wanted) { continue }
    db.loans.put("{i}", Private("east", Loan { terms: wanted, note: "" }))
    waiting["{i}"] = wanted
  }

  (tags, recovery) = (db.pieces.all().keys(), shop.recovery())
  var now = shop.now()
  while not waiting.is_empty() {
    for tag in tags {
      if db.piece(tag).place is :out(_, back) and back == now { put(edit db, tag, :dirty(now)) }
    }

    if is_in(shop.rota, now) {
      follow_plan(edit db, recovery, now, [:wash])
      stints = Forecast(planning.outlook(db, now)).stints.filter(it => it.need.pickup == now)
      expect stints.size
        == waiting.values().filter(it => it.pickup == now).sum(it => it.quantity_of("gel"))
      for stint in stints {
        expect db.condition_of(stint.tag, now) == :ready
        put(edit db, stint.tag, :out("lent", stint.need.due))
        db.loans.remove(stint.need.loan_id)
        _ = waiting.swap_remove(stint.need.loan_id)
      }

      // The freezer comes after the hand-overs, since a booking at the door still has its room.
      // With no drying, one job can follow another at the same moment.
      for _ in 0..2 { follow_plan(edit db, recovery, now, Move.all) }
      expect Forecast(planning.outlook(db, now)).risks.is_empty()
      expect db.slots_in_use() <= db.freezer_slots
    }

    expect waiting.all((_, booked) => now < booked.pickup)
    now += 1h
  }
}

fn follow_plan(edit db: State, recovery: Recovery, now: Moment, jobs: [Move]) {
  outlook = planning.outlook(db, now)
  stints = Forecast(outlook).stints
  for tag in db.pieces.all().keys() {
    (place, needs) = (db.piece(tag).place, stints.filter(it => it.tag == tag).map(it => it.need))
    is_wanted_in = needs.first() is some(need)
      and chill_by(need, outlook.calendar, now) is some(from)
      and from <= now
    move: Move = match next_step(place, outlook.calendar, recovery, needs, now) {
      some(:wash_by(at)) if at == now => :wash
      some(:chill_by(at)) if at == now => :chill
      _ if place is :chilling(_) and not is_wanted_in => :take_out
      else => continue
    }

    if not jobs.has(move) { continue }
    put(
      edit db,
      tag,
      place.after(move, recovery, now) else panic("the desk asks for what can be done"),
    )
  }
}
