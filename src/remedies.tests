// Changes, remedies and hand-overs on generated desks, where several bookings may be short at once.
import calls { Seen }
import server/saved_state
import ../share/gear { Kind }
import ../share/roles { Role }
import ./access
import ./bookings { Booking }
import ./counter
import ./forecast { Forecast }
import ./helpers { at, cooler_with, gel_pack, line, terms_for }
import ./pieces { Piece, Place }
import ./planning
import ./schedule { Need, Outlook, Wait }
import ./state { State, empty_desk }
import ./state_helpers {
  Ask, Hour, Rota, desk_of_packs, is_in, packs_and_plates, pieces_in, put_booking,
}
import ./timeline { Span }

type Room = Int where 2 <= it <= 9
type Index = Int where 0 <= it <= 3

type Spot = shelved | frozen | dirty | long_dirty | lost | back_at(Hour)

// The bookings aren't checked, as if gear had been lost or the freezer had shrunk, or the hours
// had changed since.
data Desk { packs: [Spot; 4], plates: [Spot; 3], room: Room, asks: [Ask; 4], rota: Rota? = none }

// So a pickup may have passed.
fn now() -> Moment { at(0, 2) }

fn Desk.saved(self) -> State {
  (packs, plates) = (@packs.map(it => it.place()), @plates.map(it => it.place()))
  var db = packs_and_plates(packs, plates, @room, 2)
  db.hours = @rota.map(it => it.hours())
  for i, ask in @asks { put_booking(edit db, "{i}", ask.terms()) }
  db
}

fn Desk.saved_with_or_without_room(self) -> State {
  var db = @saved()
  db.freezer_slots = each(@room, 99)
  db
}

fn Spot.place(self) -> Place {
  match self {
    :shelved => :shelved
    :frozen => :chilling(at(0, 0))
    :dirty => :dirty(now())
    :long_dirty => :dirty(at(0, 0))
    :lost => :aside
    :back_at(hour) => :out("late", at(0, hour))
  }
}

fn forecast_of(db: State) -> Forecast { Forecast(planning.outlook(db, now())) }

// Returns the desk after staff have made the change, or none if it's refused.
fn changed(before: State, id: Str, booked: Terms, wanted: Terms) -> State? {
  var db = copy before, tx = saved_state.fake_tx("wes", now(), Role.warehouse.rank)
  seen = Seen.of(Booking { id, terms: booked, stage: :booked })
  bookings.change(edit db, edit tx, seen, wanted) catch _ { return none }
  db
}

// Returns the desk once all that's ready for a booking has gone, or none if another needs it.
fn handed_over(before: State, id: Str, booked: Terms) -> State? {
  going = booked.lines.flat_map(wanted => {
    tags = before.pieces.all_with_key(it => it.model, wanted.model_id).keys()
    tags.filter(it => before.condition_of(it, now()) == :ready).first_items(wanted.quantity).list()
  })

  counter.after_hand_over(before, id, booked, going, now())
}

// ## What may be lost to another booking
// A change or a hand-over takes nothing from anyone. But what it gives up goes to the lines that
// lacked it, which may hold it past another's turn, or start to wait for it. So a line is let off
// just as many pieces as those could take from it.

// A desk before and after the booking `id` has been changed or handed over.
data Outcome { id: Text, before: Outlook, after: Outlook, earlier: Forecast, later: Forecast }

fn Outcome.new(db_before: State, db_after: State, id: Str) -> Outcome {
  (before, after) = (planning.outlook(db_before, now()), planning.outlook(db_after, now()))
  Outcome { id, earlier: Forecast(before), later: Forecast(after), before, after }
}

fn Outcome.others(self) -> List<Need> { @after.without(@id).needs }

fn Outcome.expect_takes_nothing(self) {
  // This booking's own line can gain pieces only if lack of room had kept it from them.
  takers = @after.needs.filter(it => it.loan_id != @id or is_rationed(@earlier, it))
  for need in @others() {
    expect @earlier.room_for(need) - @later.room_for(need) <= @room_displaced(need)
    if is_flagged_for_room(@later, need) { continue }
    expect missing(@later, need) <= missing(@earlier, need) + @pieces_displaced(need, takers)
  }
}

// What's asked for anew leaves no other line shorter than the giving up alone would.
fn Outcome.expect_new_gear_takes_nothing(self) {
  kept = Forecast(Outlook { ..@after, needs: @after.needs.filter(it => not @is_new(it)) })
  for need in @others() {
    expect missing(@later, need)
      <= max(missing(@earlier, need), missing(kept, need)) + @lost_to_others_waits(need)
  }
}

// A line that has only been cut can still lose out to one that the freed room went to.
fn Outcome.expect_ends_shortage(self, model_id: Str) {
  need = @after.needs.first_where(it => it.loan_id == @id and it.model_id == model_id) else return
  excused = if @is_new(need) {
    @lost_to_others_waits(need)
  } else if is_flagged_for_room(@later, need) {
    @room_displaced(need)
  } else {
    @pieces_displaced(need, @others().filter(it => @room_gained(it) > 0))
  }

  expect missing(@later, need) <= excused
}

fn Outcome.is_new(self, need: Need) -> Bool {
  not @before.needs.any(it => {
    (it.loan_id, it.model_id, it.pickup) == (need.loan_id, need.model_id, need.pickup)
      and need.quantity <= it.quantity
      and need.due <= it.due
  })
}

// How many pieces have newly gone to those of `takers` that collect no later than this line. If it
// lacks room, it also gives way to any line whose chill is under way.
fn Outcome.pieces_displaced(self, need: Need, takers: [Need]) -> Int {
  rivals = @after.needs.filter(it => it.model_id == need.model_id and it != need)
  ahead = rivals.filter(it => {
    (takers.has(it) and it.pickup <= need.pickup)
      or (is_rationed(@later, need) and it.in_by < now())
  })

  ahead.sum(it => @pieces_gained(it))
}

// A piece that's in time is a gain even if it takes the place of a late one.
fn Outcome.pieces_gained(self, need: Need) -> Int {
  (had, has) = (collections(@earlier, need), collections(@later, need))
  in_time = has.count(it => it == need.pickup) - had.count(it => it == need.pickup)
  max(0, max(has.size - had.size, in_time))
}

// How many of a line's pieces may have lost their room, to a new wait or to a line that's served
// first and lacked it. This booking's own wait counts only if some line has gained room.
fn Outcome.room_displaced(self, need: Need) -> Int {
  has_freed_room = @after.needs.any(it => @room_gained(it) > 0)
  var taken = @extra_time(@after.waits.filter(it => it.loan_id != @id or has_freed_room))
  position = @after.needs.find(need) else never
  for i, other in @after.needs {
    if i == position { continue }
    amount = @room_offered(other) * other.recovery.freezer_slots
    if i < position or other.pickup <= now() { taken.push(Span { ..stay_of(other), amount }) }
    taken += @after.waits
      .filter(it => it.loan_id == other.loan_id and it.model_id == other.model_id)
      .map(it => Span { ..it.room, amount })
  }

  pieces_in(taken, need)
}

fn Outcome.lost_to_others_waits(self, need: Need) -> Int {
  if not is_flagged_for_room(@later, need) { return 0 }
  pieces_in(@extra_time(@after.without(@id).waits), need)
}

// The room that these hold at times when their bookings weren't waiting before.
fn Outcome.extra_time(self, waits: [Wait]) -> List<Span> {
  waits.map(wait => {
    from = @before.waits.first_where(it => it.loan_id == wait.loan_id)?.room.until
    Span { ..wait.room, from: from else wait.room.from, amount: wait.slots_held }
  })
}

// Freed room is offered to a line that lacks it at that time, even if that then loses it again to
// gear that's staying on. Any other line counts just for what it has gained.
fn Outcome.room_offered(self, need: Need) -> Int {
  freed = @before.needs.filter(it => not @after.needs.has(it)).map(stay_of)
    + @before.waits.filter(it => not @after.waits.has(it)).map(it => it.room)
  if schedule.peak(freed, stay_of(need)) == 0 { return @room_gained(need) }
  max(0, need.quantity - @earlier.room_for(need))
}

fn Outcome.room_gained(self, need: Need) -> Int {
  max(0, @later.room_for(need) - @earlier.room_for(need))
}

// All of a line's time in the freezer, including any that has passed.
fn stay_of(need: Need) -> Span { Span { ..need.chill(now()), from: need.in_by } }

fn missing(forecast: Forecast, need: Need) -> Int {
  forecast.risks.filter(it => it.need == need).sum(it => it.missing)
}

fn is_flagged_for_room(forecast: Forecast, need: Need) -> Bool {
  forecast.risks.any(it => it.need == need and it.cause is :no_room)
}

fn is_rationed(forecast: Forecast, need: Need) -> Bool { forecast.rations.has(need.line_id()) }

// When each piece that's planned for a line is to be collected.
fn collections(forecast: Forecast, need: Need) -> List<Moment> {
  planned = forecast.stints.map(it => it.need)
  planned
    .filter(it => it.loan_id == need.loan_id and it.model_id == need.model_id)
    .map(it => it.pickup)
}

// ## On generated desks

test "an accepted booking is on track, and puts no other at risk" (desk: Desk, ask: Ask) {
  before = desk.saved()
  if not planning.can_promise(before, now(), "new", ask.terms()) { return }
  var after = copy before
  put_booking(edit after, "new", ask.terms())
  expect not forecast_of(after).is_worse_than(forecast_of(before))
}

test "an accepted change takes nothing from another booking" (
  desk: Desk,
  which: Index,
  ask: Ask,
  keeps_pickup: Bool,
) {
  (before, booked) = (desk.saved_with_or_without_room(), desk.asks[which])
  wanted = Ask { ..ask, pickup: if keeps_pickup { booked.pickup } else { ask.pickup } }
  after = changed(before, "{which}", booked.terms(), wanted.terms()) else return
  outcome = Outcome(before, after, "{which}")
  outcome.expect_takes_nothing()
  outcome.expect_new_gear_takes_nothing()
}

fn expect_remedies_work(desk: Desk) {
  before = desk.saved_with_or_without_room()
  for risk in forecast_of(before).risks {
    id = risk.need.loan_id
    booked = desk.asks[id.to_int() else never].terms()
    for remedy in remedies_for(before.models, planning.outlook(before, now()), booked, risk) {
      after = changed(before, id, booked, remedy.terms) else panic("a remedy was refused")
      if remedy.fix is :pick_up_later(later) { expect is_in(desk.rota, later) }
      outcome = Outcome(before, after, id)
      outcome.expect_ends_shortage(risk.need.model_id)
      outcome.expect_takes_nothing()
      outcome.expect_new_gear_takes_nothing()
    }
  }
}

test "every remedy is accepted, ends its shortage and takes nothing from another booking" (
  desk: Desk,
) {
  expect_remedies_work(desk)
}

// Generated desks rarely come to this. A remedy frees room, and the lines that it's offered to take
// a later one's share, though gear that's past its pickup then leaves them without it.
test "a remedy's freed room may cost a later booking its own, and still no more than that" {
  asks = each(
    [Ask(3, 0, 5, 1), Ask(1, 0, 4, 1), Ask(1, 1, 3, 1), Ask(0, 1, 1, 3)],
    [Ask(1, 1, 9, 1), Ask(1, 1, 10, 1), Ask(1, 0, 11, 1), Ask(1, 0, 2, 7)],
  )
  var desk = Desk { packs: [Spot.frozen; 4], plates: [Spot.frozen; 3], room: 3, asks }
  for edit ask in desk.asks { ask.lists_plates_first = true }
  expect_remedies_work(desk)
}

type Day = Int where 0 <= it <= 3

// The bookings are spread out, so that some are too far off to matter to the others.
test "the first later pickup that a change would accept is offered, and so is a substitute" (
  desk: Desk,
  more: [(Ask, Day); 6],
) {
  var db = desk.saved()
  for i, (ask, day) in more {
    Terms { pickup, due, lines } = ask.terms()
    terms = terms_for(pickup + 9h * day, due + 9h * day, lines)
    put_booking(edit db, "more {i}", terms)
  }

  (outlook, all_terms) =
    (planning.outlook(db, now()), Map.of(access.booked_terms(db, now()), it => it))
  for risk in forecast_of(db).risks {
    (id, booked) = (risk.need.loan_id, all_terms[risk.need.loan_id])
    first = max(booked.pickup, now()) + 30m
    later = List
      .filled_by(17, n => first + 30m * n)
      .filter(pickup => pickup < booked.due)
      .map(pickup => Terms { ..booked, pickup })
    kept = with_more(booked.lines, risk.need.model_id, -risk.missing) else never
    swaps = substitutes(db.models, booked, kept, risk).map(it => it.terms)
    accepted = [swaps, later].filter_map(tries => {
      copy tries.first_where(it => changed(db, id, booked, it) is not none)
    })

    offered = remedies_for(db.models, outlook, booked, risk).filter(it => it.fix is not :go_without)
    expect offered.map(it => it.terms) == accepted
  }
}

// Room that's lacking may come free at any moment, so this judges an early one with plenty too.
test "a hand-over that's allowed takes no piece from another booking" (desk: Desk) {
  saved = desk.saved_with_or_without_room()
  for which, ask in desk.asks {
    if ask.terms().due <= now() { continue }
    var before = copy saved
    var after = handed_over(before, "{which}", ask.terms()) else continue
    Outcome(before, after, "{which}").expect_takes_nothing()
    if ask.terms().pickup - 2h <= now() { continue }
    before.freezer_slots = 99
    after.freezer_slots = 99
    after.missed_chills = []
    Outcome(before, after, "{which}").expect_takes_nothing()
  }
}

// ## By hand

test "a pack that's given up goes to the earlier pickup, though a later one then falls short" {
  two = Ask { packs: 2, plates: 0, pickup: 4, length: 1 }
  long = Ask { packs: 1, plates: 0, pickup: 5, length: each(3, 8) }
  late = Ask { packs: 2, plates: 0, pickup: 9, length: 1 }
  apart = Ask { packs: 0, plates: 1, pickup: 12, length: 1 }
  packs = [Spot.shelved, :shelved, :lost, :lost]
  before =
    Desk { packs, plates: [Spot.shelved; 3], room: 9, asks: [two, long, late, apart] }.saved()

  // If it lasts until the first one's packs are cold again, the later one is short from the start.
  short: List<(Text, Int)> = if long.length == 3 { [("1", 1)] } else { [("1", 1), ("2", 1)] }
  expect forecast_of(before).risks.map(it => (it.need.loan_id, it.missing)) == short
  after =
    changed(before, "0", two.terms(), Ask { ..two, packs: 1 }.terms()) else panic("fewer fits")
  expect forecast_of(after).risks.map(it => (it.need.loan_id, it.missing)) == [("2", 1)]
}

// This is the third open question in NOTES.md, and not a rule. It shows what happens today, and a
// long run of the test of hand-overs, with `--for`, can come upon the same.
test "a booking that lacks room can be handed a pack that's planned for one on track" {
  desk = Desk {
    packs: [Spot.shelved, :shelved, :back_at(0), :frozen],
    plates: [Spot.shelved; 3],
    room: 7,
    asks: [Ask(3, 0, 12, 1), Ask(1, 0, 11, 1), Ask(0, 2, 8, 4), Ask(3, 0, 0, 3)],
    rota: Rota { opens: 10, length: 3, has_holiday: false },
  }

  after = handed_over(desk.saved(), "3", desk.asks[3].terms()) else panic("it's allowed")
  expect not forecast_of(desk.saved()).is_at_risk("0") and forecast_of(after).is_at_risk("0")
}

test "a later pickup isn't offered if it would be over a year ahead" {
  pickup = now() + 24h * 366 - each(0m, 30m)
  var db = desk_of_packs(gel_pack().recovery, [Place.out("late", pickup - 26h - 30m)], 1)
  booked = terms_for(pickup, pickup + 8h, [line("gel", 1)])
  put_booking(edit db, "far", booked)
  [risk] = forecast_of(db).risks else panic("it's half an hour short")
  offered = remedies_for(db.models, planning.outlook(db, now()), booked, risk)
  expect offered.all(it => changed(db, "far", booked, it.terms) is not none)
  expect offered.size == if pickup < now() + 24h * 366 { 1 } else { 0 }
}

// What's offered for two coolers of 45 liters that keep cold for 12 hours, when there are plenty of
// `other` and the loan lasts `hours`.
fn substitute_for_coolers(other: Model, hours: Int) -> Fix? {
  var db = empty_desk()
  db.freezer_slots = 99
  db.models.put("cooler", cooler_with(none))
  db.models.put("other", Model { ..other, name: "Other" })
  for i in 0..9 {
    db.pieces.put("O-{i}", Piece { model_id: "other", place: :shelved })
  }

  booked = terms_for(at(3, 0), at(3, hours), [line("cooler", 2)])
  put_booking(edit db, "short", booked)
  [risk] = forecast_of(db).risks else panic("there are no coolers")
  remedies_for(db.models, planning.outlook(db, now()), booked, risk).first()?.fix
}

test "a substitute is the same kind or a freezer for a cooler, holds as much and lasts as long" {
  cooler = Model { ..cooler_with(none), kind: each(Kind.cooler, Kind.freezer) }
  expect substitute_for_coolers(Model { ..cooler, liters: 90 }, 20) == :substitute("Other", 1)
  expect substitute_for_coolers(Model { ..cooler, liters: 89 }, 20) == :substitute("Other", 2)
  expect substitute_for_coolers(Model { ..cooler, liters: 44 }, 20) == :substitute("Other", 3)
  expect substitute_for_coolers(Model { ..cooler, cold_hours: 11 }, 20) is none
  expect substitute_for_coolers(Model { ..cooler, cold_hours: 8 }, 8) == :substitute("Other", 2)
  expect substitute_for_coolers(Model { ..cooler, cold_hours: 7 }, 8) is none
  expect substitute_for_coolers(Model { ..cooler, kind: :ice_pack }, 8) is none
}

test "nothing else stands in for a portable freezer or an ice pack" {
  (kind, other_kind) = (each(Kind.freezer, Kind.ice_pack), each(Kind.all))
  booked = terms_for(at(3, 0), at(3, 8), [line("gel", 1)])
  expect can_replace(Model { ..gel_pack(), kind: other_kind }, Model { ..gel_pack(), kind }, booked)
    == (other_kind == kind)
}
