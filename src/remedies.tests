// Changes, remedies and hand-overs on generated desks, where several bookings may be short at once.
import calls { Seen }
import server/saved_state
import ../share/gear { Kind, Recovery }
import ../share/roles { Role }
import ./access
import ./bookings { Booking }
import ./counter
import ./forecast { Forecast }
import ./helpers { at, cooler_with, gel_pack, ice_plate, line, terms_for }
import ./pieces { Piece, Place }
import ./planning
import ./schedule { Need, RoomLimit }
import ./state { Loan, State, empty_desk }
import ./state_helpers { Ask, Hour, Rota, desk_of_packs, is_in, packs_and_plates, put_booking }

type Room = Int where 2 <= it <= 9
type Index = Int where 0 <= it <= 3

type Spot = shelved | frozen | dirty | long_dirty | lost | back_at(Hour)

// The bookings aren't checked, as if gear had been lost or the freezer had shrunk, or the hours
// had changed since.
data Desk { packs: [Spot; 4], plates: [Spot; 3], room: Room, asks: [Ask; 4], rota: Rota? = none }

// So a pickup may have passed.
fn now() -> Moment { at(0, 2) }

fn Desk.saved(self) -> State {
  (packs, plates) = (@packs.map(it => it.place()), @plates.map(it => it.place()))
  var db = packs_and_plates(packs, plates, @room, 2)
  db.hours = @rota.map(it => it.hours())
  for i, ask in @asks { put_booking(edit db, "{i}", ask.terms()) }
  db
}

fn Spot.place(self) -> Place {
  match self {
    :shelved => :shelved
    :frozen => :chilling(at(0, 0))
    :dirty => :dirty(now())
    :long_dirty => :dirty(at(0, 0))
    :lost => :aside
    :back_at(hour) => :out("late", at(0, hour))
  }
}

fn forecast_of(db: State) -> Forecast { Forecast(planning.outlook(db, now())) }

fn missing(forecast: Forecast, loan_id: Str, model_id: Str) -> Int {
  forecast.risks_for(loan_id).filter(it => it.need.model_id == model_id).sum(it => it.missing)
}

// Returns the desk after staff have made the change, or none if it's refused.
fn changed(before: State, id: Str, booked: Terms, wanted: Terms) -> State? {
  var db = copy before, tx = saved_state.fake_tx("wes", now(), Role.warehouse.rank)
  seen = Seen.of(Booking { id, terms: booked, stage: :booked })
  bookings.change(edit db, edit tx, seen, wanted) catch _ { return none }
  db
}

// Returns the desk once all that's ready for a booking has gone, or none if another needs it.
fn handed_over(before: State, id: Str, booked: Terms) -> State? {
  going = booked.lines.flat_map(wanted => {
    tags = before.pieces.all_with_key(it => it.model, wanted.model_id).keys()
    tags.filter(it => before.condition_of(it, now()) == :ready).first_items(wanted.quantity).list()
  })

  counter.after_hand_over(before, id, booked, going, now())
}

// No other booking is shorter than it was. The one exception is that gear which was given up goes
// to an earlier pickup that was short of it, and that may then hold it past a later one's turn.
// Room that was given up may do the same, and a wait that comes of either may cost someone their
// room. So the callers also try a freezer with plenty.
fn expect_takes_nothing(before: State, after: State, id: Str) {
  (earlier, later) = (forecast_of(before), forecast_of(after))
  if has_passed_room_on(before, after) { return }
  others = planning.outlook(after, now()).without(id).needs
  has_new_wait = starts_a_wait(before, after, id)
  for need in others {
    if has_new_wait and later.risks.any(it => it.need == need and it.cause is :no_room) { continue }
    ahead = others.filter(it => it.model_id == need.model_id and it.pickup <= need.pickup)
    gained = ahead.sum(it => max(0, planned(later, it) - planned(earlier, it)))
    expect missing(later, need.loan_id, need.model_id)
      <= missing(earlier, need.loan_id, need.model_id) + gained
  }
}

// Whether a line that lacked room now has more of it, or all that it asks for.
fn has_passed_room_on(before: State, after: State) -> Bool {
  (earlier, later) = (forecast_of(before).limits, forecast_of(after).limits)
  planning.outlook(after, now()).needs.any(need => {
    room = room_of(need, later)
    earlier.any(it => it.is_for(need) and (room > it.pieces or room == need.quantity))
  })
}

// Whether another booking now waits for late pieces when it didn't, or for longer.
fn starts_a_wait(before: State, after: State, id: Str) -> Bool {
  earlier = planning.outlook(before, now()).waits
  planning.outlook(after, now()).without(id).waits.any(wait => {
    not earlier.any(it => it.loan_id == wait.loan_id and it.room.until >= wait.room.until)
  })
}

fn room_of(need: Need, limits: [RoomLimit]) -> Int {
  min(need.quantity, limits.first_where(it => it.is_for(need))?.pieces else need.quantity)
}

// What a change asks for anew leaves no other booking shorter, unless what it gives up starts a
// wait.
fn expect_new_gear_takes_nothing(before: State, after: State, id: Str) {
  if starts_a_wait(before, after, id) { return }
  (had, changed_to) = (planning.outlook(before, now()).needs, planning.outlook(after, now()))
  needs = changed_to.needs.filter(need => {
    had.any(it => {
      (it.loan_id, it.model_id, it.pickup) == (need.loan_id, need.model_id, need.pickup)
        and need.quantity <= it.quantity
        and need.due <= it.due
    })
  })

  (earlier, kept, later) =
    (forecast_of(before), Forecast(Outlook { ..changed_to, needs }), Forecast(changed_to))
  for Need { loan_id, model_id, .. } in needs.filter(it => it.loan_id != id) {
    expect missing(later, loan_id, model_id)
      <= max(missing(earlier, loan_id, model_id), missing(kept, loan_id, model_id))
  }
}

fn Desk.saved_with_or_without_room(self) -> State {
  var db = @saved()
  db.freezer_slots = each(@room, 99)
  db
}

fn planned(forecast: Forecast, need: Need) -> Int {
  forecast.stints.count(it => it.need.loan_id == need.loan_id and it.need.model_id == need.model_id)
}

test "an accepted booking is on track, and puts no other at risk" (desk: Desk, ask: Ask) {
  before = desk.saved()
  if not planning.can_promise(before, now(), "new", ask.terms()) { return }
  var after = copy before
  put_booking(edit after, "new", ask.terms())
  expect not forecast_of(after).is_worse_than(forecast_of(before))
}

test "an accepted change takes nothing from another booking" (
  desk: Desk,
  which: Index,
  ask: Ask,
  keeps_pickup: Bool,
) {
  (before, booked) = (desk.saved_with_or_without_room(), desk.asks[which])
  wanted = Ask { ..ask, pickup: if keeps_pickup { booked.pickup } else { ask.pickup } }
  after = changed(before, "{which}", booked.terms(), wanted.terms()) else return
  expect_takes_nothing(before, after, "{which}")
  expect_new_gear_takes_nothing(before, after, "{which}")
}

test "every remedy is accepted, ends its shortage and takes nothing from another booking" (
  desk: Desk,
) {
  before = desk.saved_with_or_without_room()
  for risk in forecast_of(before).risks {
    id = risk.need.loan_id
    booked = desk.asks[id.to_int() else never].terms()
    for remedy in remedies_for(before.models, planning.outlook(before, now()), booked, risk) {
      after = changed(before, id, booked, remedy.terms) else panic("a remedy was refused")
      expect missing(forecast_of(after), id, risk.need.model_id) == 0
        or (remedy.fix is not :pick_up_later(_) and has_passed_room_on(before, after))
        or starts_a_wait(before, after, id)
      if remedy.fix is :pick_up_later(later) { expect is_in(desk.rota, later) }
      expect_takes_nothing(before, after, id)
      expect_new_gear_takes_nothing(before, after, id)
    }
  }
}

type Day = Int where 0 <= it <= 3

// The bookings are spread out, so that some are too far off to matter to the others.
test "the first later pickup that a change would accept is offered, and so is a substitute" (
  desk: Desk,
  more: [(Ask, Day); 6],
) {
  var db = desk.saved()
  for i, (ask, day) in more {
    Terms { pickup, due, lines } = ask.terms()
    terms = terms_for(pickup + 9h * day, due + 9h * day, lines)
    put_booking(edit db, "more {i}", terms)
  }

  (outlook, all_terms) =
    (planning.outlook(db, now()), Map.of(access.booked_terms(db, now()), it => it))
  for risk in forecast_of(db).risks {
    (id, booked) = (risk.need.loan_id, all_terms[risk.need.loan_id])
    first = max(booked.pickup, now()) + 30m
    later = List
      .filled_by(17, n => first + 30m * n)
      .filter(pickup => pickup < booked.due)
      .map(pickup => Terms { ..booked, pickup })
    kept = with_more(booked.lines, risk.need.model_id, -risk.missing) else never
    swaps = substitutes(db.models, booked, kept, risk).map(it => it.terms)
    accepted = [swaps, later].filter_map(tries => {
      copy tries.first_where(it => changed(db, id, booked, it) is not none)
    })

    offered = remedies_for(db.models, outlook, booked, risk).filter(it => it.fix is not :go_without)
    expect offered.map(it => it.terms) == accepted
  }
}

// Room that's lacking may come free at any moment, so this judges an early one with plenty too.
test "a hand-over that's allowed takes no piece from another booking" (desk: Desk) {
  saved = desk.saved_with_or_without_room()
  for which, ask in desk.asks {
    if ask.terms().due <= now() { continue }
    var before = copy saved
    var after = handed_over(before, "{which}", ask.terms()) else continue
    expect_takes_nothing(before, after, "{which}")
    if ask.terms().pickup - 2h <= now() { continue }
    before.freezer_slots = 99
    after.freezer_slots = 99
    after.missed_chills = []
    expect_takes_nothing(before, after, "{which}")
  }
}

test "a pack that's given up goes to the earlier pickup, though a later one then falls short" {
  two = Ask { packs: 2, plates: 0, pickup: 4, length: 1 }
  long = Ask { packs: 1, plates: 0, pickup: 5, length: each(3, 8) }
  late = Ask { packs: 2, plates: 0, pickup: 9, length: 1 }
  apart = Ask { packs: 0, plates: 1, pickup: 12, length: 1 }
  packs = [Spot.shelved, :shelved, :lost, :lost]
  before =
    Desk { packs, plates: [Spot.shelved; 3], room: 9, asks: [two, long, late, apart] }.saved()

  // If it lasts until the first one's packs are cold again, the later one is short from the start.
  short: List<(Text, Int)> = if long.length == 3 { [("1", 1)] } else { [("1", 1), ("2", 1)] }
  expect forecast_of(before).risks.map(it => (it.need.loan_id, it.missing)) == short
  after =
    changed(before, "0", two.terms(), Ask { ..two, packs: 1 }.terms()) else panic("fewer fits")
  expect forecast_of(after).risks.map(it => (it.need.loan_id, it.missing)) == [("2", 1)]
}

test "a later pickup isn't offered if it would be over a year ahead" {
  pickup = now() + 24h * 366 - each(0m, 30m)
  var db = desk_of_packs(gel_pack().recovery, [Place.out("late", pickup - 26h - 30m)], 1)
  booked = terms_for(pickup, pickup + 8h, [line("gel", 1)])
  put_booking(edit db, "far", booked)
  [risk] = forecast_of(db).risks else panic("it's half an hour short")
  offered = remedies_for(db.models, planning.outlook(db, now()), booked, risk)
  expect offered.all(it => changed(db, "far", booked, it.terms) is not none)
  expect offered.size == if pickup < now() + 24h * 366 { 1 } else { 0 }
}

// What's offered for two coolers of 45 liters that keep cold for 12 hours, when there are plenty of
// `other` and the loan lasts `hours`.
fn substitute_for_coolers(other: Model, hours: Int) -> Fix? {
  var db = empty_desk()
  db.freezer_slots = 99
  db.models.put("cooler", cooler_with(none))
  db.models.put("other", Model { ..other, name: "Other" })
  for i in 0..9 {
    db.pieces.put("O-{i}", Piece { model_id: "other", place: :shelved })
  }

  booked = terms_for(at(3, 0), at(3, hours), [line("cooler", 2)])
  put_booking(edit db, "short", booked)
  [risk] = forecast_of(db).risks else panic("there are no coolers")
  remedies_for(db.models, planning.outlook(db, now()), booked, risk).first()?.fix
}

test "a substitute is the same kind or a freezer for a cooler, holds as much and lasts as long" {
  cooler = Model { ..cooler_with(none), kind: each(Kind.cooler, Kind.freezer) }
  expect substitute_for_coolers(Model { ..cooler, liters: 90 }, 20) == :substitute("Other", 1)
  expect substitute_for_coolers(Model { ..cooler, liters: 89 }, 20) == :substitute("Other", 2)
  expect substitute_for_coolers(Model { ..cooler, liters: 44 }, 20) == :substitute("Other", 3)
  expect substitute_for_coolers(Model { ..cooler, cold_hours: 11 }, 20) is none
  expect substitute_for_coolers(Model { ..cooler, cold_hours: 8 }, 8) == :substitute("Other", 2)
  expect substitute_for_coolers(Model { ..cooler, cold_hours: 7 }, 8) is none
  expect substitute_for_coolers(Model { ..cooler, kind: :ice_pack }, 8) is none
}

test "nothing else stands in for a portable freezer or an ice pack" {
  (kind, other_kind) = (each(Kind.freezer, Kind.ice_pack), each(Kind.all))
  booked = terms_for(at(3, 0), at(3, 8), [line("gel", 1)])
  expect can_replace(Model { ..gel_pack(), kind: other_kind }, Model { ..gel_pack(), kind }, booked)
    == (other_kind == kind)
}
