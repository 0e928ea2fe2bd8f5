// Plays out generated days, an hour at a time. Staff and pantries do as the desk's plan says, and
// nobody changes a booking.
import ../share/gear { Recovery, Slots }
import ../share/moves { Move }
import ../share/terms { Terms }
import ./counter
import ./forecast { Forecast }
import ./helpers { at, line, terms_for }
import ./outline { Step }
import ./outlook_helpers { Soon, Wish, pack }
import ./pieces { Piece, Place }
import ./planning
import ./schedule { Need, Outlook }
import ./state { State }
import ./state_helpers {
  Ask, Hour, Rota, Workshop, desk_of_packs, is_in, packs_and_plates, pieces_in, put_booking,
}
import ./timeline { Span }

// When staff sign off a wash: once it has had its hours, or at the desk's "Wash by".
type Washing = promptly | at_deadline

// Staff are in as `rota` says, and leave the freezer alone in the `busy` hours. `booked` has every
// booking that was accepted, and `collected` has when each went, and with how many pieces.
type Rehearsal {
  db: State,
  now: Moment,
  rota: Rota? = none,
  washing: Washing = :promptly,
  busy: List<Moment> = [],
  takes_spares_out: Bool = true,
  booked: Map<Text, Terms> = Map(),
  collected: Map<Text, (Moment, Int)> = Map(),
}

fn Rehearsal.plan(self) -> Forecast { Forecast(planning.outlook(@db, @now)) }

fn Rehearsal.waiting(self) -> List<(Text, Terms)> {
  @booked
    .map((id, terms) => (id, terms))
    .filter(((id, terms)) => @now < terms.due and not @collected.has(id))
}

fn Rehearsal.book(edit self, id: Str, wanted: Terms) {
  if wanted.pickup <= @now or not planning.can_promise(@db, @now, id, wanted) { return }
  before = @plan()
  put_booking(edit @db, id, wanted)
  @booked[id] = wanted
  expect not @plan().is_worse_than(before)
}

fn Rehearsal.left_in_full(self, id: Str, when: Moment) -> Bool {
  @collected.get(id) == (when, @booked[id].lines.sum(it => it.quantity))
}

// Does all that's due now. The freezer comes after the hand-overs, since a booking at the door
// still has its room, and a hand-over can bring a wash forward.
fn Rehearsal.work(edit self) {
  @check_in()
  if not is_in(@rota, @now) { return }
  @wash()
  @hand_over()
  @wash()
  if not @busy.has(@now) { @chill() }
  expect @db.slots_in_use() <= @db.freezer_slots
}

fn Rehearsal.check_in(edit self) {
  for tag in @db.pieces.all().keys() {
    if @db.piece(tag).place is :out(_, back) and back == @now { @move(tag, :check_in) }
  }
}

fn Rehearsal.wash(edit self) {
  plan = @plan()
  for tag in @db.pieces.all().keys() {
    :dirty(since) = @db.piece(tag).place else continue
    is_due = match @washing {
      :promptly => since + @recovery_of(tag).washing() == @now
      :at_deadline => @next_step(plan, tag) == :wash_by(@now)
    }

    if is_due { @move(tag, :wash) }
  }
}

// A pantry comes when the last of its pieces is planned for, and not at all if there are none.
fn Rehearsal.hand_over(edit self) {
  for (id, terms) in @waiting() {
    stints = @plan().stints.filter(it => it.need.loan_id == id)
    if stints.map(it => max(it.need.pickup, @now)).max() != @now { continue }
    tags = stints.map(it => it.tag)
    expect tags.all(tag => @db.condition_of(tag, @now) == :ready)
    @db = counter.after_hand_over(@db, id, terms, tags, @now)
      else panic("a planned hand-over is refused")
    @collected[id] = (@now, tags.size)
  }
}

// Each piece goes in at its deadline, which the desk has to be showing as its next step.
fn Rehearsal.chill(edit self) {
  (plan, calendar) = (@plan(), @db.calendar(@now))
  for tag in @db.pieces.all().keys() {
    is_inside = @db.piece(tag).place is :chilling(_)
    need = plan.stints.first_where(it => it.tag == tag)?.need
    if need is some(next)
        and outline.chill_by(next, calendar, @now) is some(from)
        and from <= @now {
      if is_inside { continue }
      expect @next_step(plan, tag) == :chill_by(@now)
      @move(tag, :chill)
    } else if is_inside and @takes_spares_out {
      @move(tag, :take_out)
    }
  }
}

fn Rehearsal.next_step(self, plan: Forecast, tag: Str) -> Step? {
  next = plan.stints.first_where(it => it.tag == tag)?.need
  outline.next_step(@db.piece(tag).place, @db.calendar(@now), @recovery_of(tag), next, @now)
}

fn Rehearsal.move(edit self, tag: Str, move: Move) {
  piece = @db.piece(tag)
  place = piece.place.after(move, @recovery_of(tag), @now)
    else panic("the plan asks for what can be done")
  @db.pieces.put(tag, Piece { ..piece, place })
}

fn Rehearsal.recovery_of(self, tag: Str) -> Recovery {
  @db.known_model(@db.piece(tag).model_id).recovery
}

// ## When there's enough for everyone

test "staff who do just as the desk says, in open hours, serve every booking that was accepted" (
  shop: Workshop,
) {
  var day = Rehearsal { db: shop.saved(), now: shop.now(), rota: shop.rota, washing: :at_deadline }
  for i, wanted in shop.wanted() { day.book("{i}", wanted) }
  while not day.waiting().is_empty() {
    day.work()
    if is_in(shop.rota, day.now) { expect day.plan().risks.is_empty() }
    day.now += 1h
  }

  expect day.booked.all((id, terms) => day.left_in_full(id, terms.pickup))
}

test "if staff follow the plan, a chill that they start late holds up no other booking" (
  wishes: [Wish; 5],
  busy_hours: [Soon; 4],
  takes_spares_out: Bool,
) {
  (db, busy) = (desk_of_packs(pack, [Place.shelved; 5], 99), busy_hours.map(hour => at(0, hour)))
  var day = Rehearsal { db, now: at(0, 0), busy, takes_spares_out }
  for i, wish in wishes {
    pickup = at(0, wish.pickup + 4)
    due = pickup + 1h * (1 + 2 * wish.length)
    day.book("{i}", terms_for(pickup, due, [line("gel", wish.packs + 1)]))
  }

  while not day.waiting().is_empty() {
    day.work()
    day.now += 1h
  }

  for id, terms in day.booked {
    var start = terms.pickup - 4h
    while busy.has(start) { start += 1h }
    if start + 4h < terms.due { expect day.left_in_full(id, start + 4h) }
  }
}

// ## When the freezer is too small, or gear is late

type Room = Int where 1 <= it <= 9
type Stock = Int where 2 <= it <= 9

// There are `stock` clean pieces of each model, with just time to chill them for the first pickup.
fn early_start(stock: Stock, room: Slots) -> Rehearsal {
  places = List.filled(stock, Place.shelved)
  Rehearsal { db: packs_and_plates(places, places, room, 4), now: at(0, -4) }
}

// A booking that's past its pickup keeps any room that it has until its return time, however soon
// it's planned for (NOTES.md). This is that extra room, wherever the freezer may not have it to
// spare. For one that has been `delayed` by another's, all the time since its pickup is extra.
fn overstays(outlook: Outlook, plan: Forecast, delayed: [Need]) -> List<Span> {
  now = outlook.now
  longest = outlook.needs.map(need => Span {
    ..need.chill(now),
    until: if need.pickup <= now or plan.is_at_risk(need.loan_id) { need.due } else { need.pickup },
  })

  stays = outlook.needs.filter(need => need.pickup <= now).map(need => {
    planned = plan.stints.filter(it => it.need.loan_id == need.loan_id).map(it => it.need.pickup)
    is_delayed = delayed.any(it => it.loan_id == need.loan_id)
    from = if is_delayed { now } else { max(now, planned.max() else now) }
    Span { from, until: need.due, amount: plan.room_for(need) * need.recovery.freezer_slots }
  })

  stays.filter(stay => schedule.peak(longest, stay) > outlook.freezer_slots)
}

// The lines that lack room, and no more of it than the overstays account for.
fn crowded_out(outlook: Outlook, plan: Forecast, delayed: [Need]) -> List<Need> {
  taken = overstays(outlook, plan, delayed)
  outlook.needs.filter(need => 0 < need.quantity - plan.room_for(need) <= pieces_in(taken, need))
}

// The lines that are short of no more pieces than `delayed` lines could have gone ahead and taken.
fn left_short(plan: Forecast, delayed: [Need]) -> List<Need> {
  short = plan.risks.filter(risk => {
    Need { loan_id, model_id, pickup, in_by, .. } = risk.need
    ahead = delayed.filter(it => {
      it.loan_id != loan_id
        and it.model_id == model_id
        and it.pickup <= pickup
        and in_by < it.recovered
    })

    risk.cause is not :no_room and risk.missing <= ahead.sum(it => it.quantity)
  })

  short.map(risk => risk.need)
}

// Plays to the end, while one of `later` is booked each hour. A booking that's shown as on track at
// any time before its pickup has to leave in full at that pickup, unless an overstay is in its way.
fn expect_on_track_leaves(edit day: Rehearsal, later: [Ask]) {
  var on_track = Set<Text>(), delayed = List<Need>(), hour = 0
  while hour < later.size or not day.waiting().is_empty() {
    if later.get(hour) is some(ask) { day.book("later {hour}", ask.terms()) }
    day.work()
    for id in on_track {
      if day.collected.has(id) { expect day.left_in_full(id, day.booked[id].pickup) }
    }

    plan = day.plan()
    crowded = crowded_out(planning.outlook(day.db, day.now), plan, delayed)
    for need in crowded + left_short(plan, delayed) {
      _ = on_track.swap_remove(need.loan_id)
      if not delayed.has(need) { delayed.push(need) }
    }

    for (id, terms) in day.waiting() {
      if day.now < terms.pickup and not plan.is_at_risk(id) { on_track.add(id) }
      if on_track.has(id) { expect day.now < terms.pickup }
    }

    day.now += 1h
    hour += 1
  }
}

test "in a freezer that has shrunk, every planned chill fits, and what's on track leaves in full" (
  stock: Stock,
  asks: [Ask; 6],
  room: Room,
) {
  var day = early_start(stock, 99)
  for i, ask in asks { day.book("{i}", ask.terms()) }
  day.db.freezer_slots = room
  expect_on_track_leaves(edit day, [])
}

// Some packs turn out to be away for so many hours, and bookings keep coming in.
fn play_late_returns(stock: Stock, room: Room, earlier: [Ask], returns: [Hour], later: [Ask]) {
  var day = early_start(stock, room)
  for i, ask in earlier { day.book("{i}", ask.terms()) }
  for i, hours in returns.first_items(stock) {
    day.db.pieces.put("G-{i}", Piece { model_id: "gel", place: :out("late", day.now + 1h * hours) })
  }

  expect_on_track_leaves(edit day, later)
}

test "after a late return, every planned chill fits, and what's on track leaves in full" (
  stock: Stock,
  room: Room,
  earlier: [Ask; 3],
  returns: [Hour; 3],
  later: [Ask; 4],
) {
  play_late_returns(stock, room, earlier, returns, later)
}

// Generated days rarely come to this, which is the first open question in NOTES.md. The booking
// that was crowded out goes on to take a third one's room, or on the other day its chilled pack.
test "when an overstay lapses, only those that are behind the booking it delayed fall short" {
  play_late_returns(3, 2, [Ask(2, 0, 2, 6), Ask(1, 0, 6, 8), Ask(0, 1, 10, 1)], [8, 8, 8], [])
  (first, later) = (Ask(1, 0, 0, 3), [Ask(1, 0, 11, 1), Ask(1, 0, 8, 1)])
  play_late_returns(3, 2, [first, first, Ask(1, 0, 7, 1)], [0, 7, 0], later)
}
